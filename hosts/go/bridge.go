package camtrap

// #cgo LDFLAGS: ${SRCDIR}/native/libcamtrap.a
// #include "bridge.h"
import "C"

import (
	_ "embed"
	"errors"
	"fmt"
	"runtime"
	"sync"
	"unicode/utf8"
	"unsafe"
)

// Go's cache doesn't look at an archive in LDFLAGS, so this makes it notice each new build.
//
//go:embed native/libcamtrap.a
var _ string

// A call that returns one of these has changed nothing. Test for them with errors.Is.
var (
	ErrInvalid       = errors.New("camtrap: invalid argument")
	ErrCardOverlaps  = errors.New("camtrap: overlapping card")
	ErrUnknownCard   = errors.New("camtrap: unknown card")
	ErrPhotoConflict = errors.New("camtrap: conflicting photograph")
	ErrUnknownPhoto  = errors.New("camtrap: unknown photograph")
	ErrClockConflict = errors.New("camtrap: conflicting clock checks")
	ErrClosed        = errors.New("camtrap: the register is closed")
)

// ErrAborted means that the library ran out of memory or hit a bug. If the call was changing the
// register, that's now closed, and a new one has to be filled. What the call held is never freed,
// and for a change that's the whole register, so it's best to restart the process.
var ErrAborted = errors.New("camtrap: the call was aborted")

// A Register holds a survey in memory. Any number of goroutines may use it at once.
type Register struct {
	mu     sync.RWMutex
	handle *C.camtrap_Register
}

// New returns an empty register. Its memory is outside Go's heap, so Close it when you're done.
func New() *Register {
	handle := (*C.camtrap_Register)(C.malloc(C.sizeof_camtrap_Register))
	C.camtrap_Register_new(handle)
	return &Register{handle: handle}
}

// Close frees the register. It's safe to call more than once.
func (r *Register) Close() {
	r.mu.Lock()
	defer r.mu.Unlock()
	if r.handle != nil {
		C.camtrap_drop_Register(r.handle)
		C.free(unsafe.Pointer(r.handle))
		r.handle = nil
	}
}

// edit makes a call that changes the register.
func (r *Register) edit(args *arguments, call func() C.camtrap_TryStatus) error {
	defer args.pinner.Unpin()
	if args.err != nil {
		return args.err
	}

	r.mu.Lock()
	defer r.mu.Unlock()
	err := r.attempt(call)
	if errors.Is(err, ErrAborted) {
		// It may be half changed, so it's unsafe even to drop what it holds.
		C.free(unsafe.Pointer(r.handle))
		r.handle = nil
	}
	return err
}

// read makes a call that leaves the register as it is.
func (r *Register) read(call func() C.camtrap_TryStatus) error {
	r.mu.RLock()
	defer r.mu.RUnlock()
	return r.attempt(call)
}

// attempt needs the lock to be held. Calls pass nil for the library's heap, since with a shared one
// they couldn't read side by side, and a read that was aborted would lose the register.
func (r *Register) attempt(call func() C.camtrap_TryStatus) error {
	if r.handle == nil {
		return ErrClosed
	}

	// The reason that a call stopped is kept for each thread.
	runtime.LockOSThread()
	defer runtime.UnlockOSThread()
	if call() != C.camtrap_RETURNED {
		return fmt.Errorf("%w: %s", ErrAborted, C.GoString(C.camtrap_stopped()))
	}
	return nil
}

// arguments lends Go's memory to the library for one call.
type arguments struct {
	pinner runtime.Pinner
	err    error
}

func (a *arguments) str(s string) C.camtrap_Str {
	// The library would abort the call, and that would cost the register.
	if !utf8.ValidString(s) {
		a.err = fmt.Errorf("%w: %q isn't UTF-8", ErrInvalid, s)
	}
	return C.camtrap_Str{data: (*C.char)(unsafe.Pointer(unsafe.StringData(s))), size: C.size_t(len(s))}
}

// text is for a string inside a record, which cgo needs to have pinned.
func (a *arguments) text(s string) C.camtrap_Text {
	str := a.str(s)
	a.pinner.Pin(str.data)
	return C.camtrap_Text{data: str.data, size: str.size}
}

func goString(text C.camtrap_Text) string {
	return string(unsafe.Slice((*byte)(unsafe.Pointer(text.data)), text.size))
}

// member returns a C union, which cgo shows as bytes, as one of its members.
func member[T any](union []byte) *T { return (*T)(unsafe.Pointer(&union[0])) }

// refusal turns the Problem in a result's union into an error, and frees it.
func refusal(union []byte) error {
	problem := member[C.camtrap_Problem](union)
	defer C.camtrap_drop_Problem(problem)

	kind := ErrInvalid
	switch problem.kind {
	case C.camtrap_Problem_card_overlaps:
		kind = ErrCardOverlaps
	case C.camtrap_Problem_unknown_card:
		kind = ErrUnknownCard
	case C.camtrap_Problem_photo_conflict:
		kind = ErrPhotoConflict
	case C.camtrap_Problem_unknown_photo:
		kind = ErrUnknownPhoto
	case C.camtrap_Problem_clock_runs_backward:
		kind = ErrClockConflict
	}

	// Even with no memory left for the message, the call was refused and the register is whole.
	var message C.camtrap_Text
	if C.camtrap_try_Problem_message(nil, problem, &message) != C.camtrap_RETURNED {
		return kind
	}
	defer C.camtrap_drop_Text(&message)
	return fmt.Errorf("%w: %s", kind, goString(message))
}

// editOrRefuse makes a call that changes the register, and has no result unless it's refused.
func (r *Register) editOrRefuse(args *arguments, call func(*C.camtrap_NothingOrProblem) C.camtrap_TryStatus) error {
	var result C.camtrap_NothingOrProblem
	if err := r.edit(args, func() C.camtrap_TryStatus { return call(&result) }); err != nil {
		return err
	}
	if result.kind != C.camtrap_NothingOrProblem_ok {
		return refusal(result.anon0[:])
	}
	return nil
}

func convert[A, B any](items []A, f func(A) B) []B {
	converted := make([]B, len(items))
	for i, item := range items {
		converted[i] = f(item)
	}
	return converted
}
