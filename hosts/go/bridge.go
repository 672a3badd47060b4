package camtrap

// #cgo LDFLAGS: ${SRCDIR}/native/libcamtrap.a
// #include "bridge.h"
import "C"

import (
	_ "embed"
	"errors"
	"fmt"
	"runtime"
	"unicode/utf8"
	"unsafe"
)

// Go's cache doesn't look at an archive in LDFLAGS, so this makes it notice each new build.
//
//go:embed native/libcamtrap.a
var _ string

// A call that returns one of these has changed nothing. Test for them with errors.Is.
var (
	ErrInvalid       = errors.New("camtrap: invalid argument")
	ErrCardOverlaps  = errors.New("camtrap: overlapping card")
	ErrUnknownCard   = errors.New("camtrap: unknown card")
	ErrPhotoConflict = errors.New("camtrap: conflicting photograph")
	ErrUnknownPhoto  = errors.New("camtrap: unknown photograph")
	ErrClockConflict = errors.New("camtrap: conflicting clock checks")
	ErrAliasConflict = errors.New("camtrap: conflicting aliases")
	ErrClosed        = errors.New("camtrap: the register is closed")
)

// ErrAborted means that the library ran out of memory or hit a bug. If the call was changing the
// register, that's now closed, and a new one has to be filled.
var ErrAborted = errors.New("camtrap: the call was aborted")

// A Register holds a survey in memory. Any number of goroutines may use it at once. Reports run side
// by side, and take turns with changes.
type Register struct {
	mu     turnLock
	handle *C.camtrap_Register
	// Every change uses this heap, so one that's aborted frees all that the register held.
	heap *C.camtrap_Heap
}

// New returns an empty register. Its memory is outside Go's heap, so Close it when you're done.
func New() *Register {
	handle := (*C.camtrap_Register)(C.malloc(C.sizeof_camtrap_Register))
	heap := newHeap()
	if heap == nil || C.camtrap_try_Register_new(heap, handle) != C.camtrap_RETURNED {
		panic("camtrap: no memory for an empty register")
	}
	return &Register{handle: handle, heap: heap}
}

// Close frees the register. It's safe to call more than once.
func (r *Register) Close() {
	r.mu.Lock()
	defer r.mu.Unlock()
	if r.handle != nil {
		r.free()
	}
}

func (r *Register) free() {
	freeHeap(r.heap)
	C.free(unsafe.Pointer(r.handle))
	r.handle, r.heap = nil, nil
}

// newHeap returns nil if there's no memory.
func newHeap() *C.camtrap_Heap { return (*C.camtrap_Heap)(C.calloc(1, C.sizeof_camtrap_Heap)) }

// freeHeap also frees every value that was made with the heap.
func freeHeap(heap *C.camtrap_Heap) {
	C.camtrap_free_heap(heap)
	C.free(unsafe.Pointer(heap))
}

// An outcome is how a call to the library ended. If that call can be refused, it also has the two
// fields of its result, whose union holds either the answer or a Problem.
type outcome struct {
	status C.camtrap_TryStatus
	kind   C.uint8_t
	union  []byte
}

// problem returns nil unless the call was refused. Every type of result numbers its kinds alike.
func (o outcome) problem() *C.camtrap_Problem {
	if o.kind != C.camtrap_NothingOrProblem_failed {
		return nil
	}
	return member[C.camtrap_Problem](o.union)
}

// edit makes a call that changes the register.
func (r *Register) edit(args *arguments, call func() outcome) error {
	defer args.pinner.Unpin()
	if args.err != nil {
		return args.err
	}

	r.mu.Lock()
	defer r.mu.Unlock()
	ended, err := r.attempt(call)
	if errors.Is(err, ErrAborted) {
		r.free()
	}
	if err != nil {
		return err
	}
	if problem := ended.problem(); problem != nil {
		// It's in the register's heap, so it has to be freed while the lock is held.
		defer C.camtrap_try_drop_Problem(r.heap, problem)
		return refusal(problem)
	}
	return nil
}

// editOrRefuse is edit for the usual call, which has no result unless it's refused.
func (r *Register) editOrRefuse(args *arguments, call func(*C.camtrap_NothingOrProblem) C.camtrap_TryStatus) error {
	var result C.camtrap_NothingOrProblem
	return r.edit(args, func() outcome {
		status := call(&result)
		return outcome{status, result.kind, result.anon0[:]}
	})
}

// read makes a call that leaves the register as it is. toGo copies the answer into Go, and has to
// take the type that the call's union holds.
//
// Each has a heap of its own, so that reads run side by side and an aborted one loses only that.
func read[Answer, T any](r *Register, toGo func(*Answer) T, call func(*C.camtrap_Heap) outcome) (T, error) {
	var nothing T
	heap := newHeap()
	if heap == nil {
		return nothing, ErrAborted
	}
	defer freeHeap(heap)

	r.mu.RLock()
	ended, err := r.attempt(func() outcome { return call(heap) })
	r.mu.RUnlock()
	if err != nil {
		return nothing, err
	}
	if problem := ended.problem(); problem != nil {
		return nothing, refusal(problem)
	}
	return toGo(member[Answer](ended.union)), nil
}

// attempt needs the lock to be held.
func (r *Register) attempt(call func() outcome) (outcome, error) {
	if r.handle == nil {
		return outcome{}, ErrClosed
	}

	// The reason that a call stopped is kept for each thread.
	runtime.LockOSThread()
	defer runtime.UnlockOSThread()
	ended := call()
	if ended.status != C.camtrap_RETURNED {
		return outcome{}, fmt.Errorf("%w: %s", ErrAborted, C.GoString(C.camtrap_stopped()))
	}
	return ended, nil
}

// arguments lends Go's memory to the library for one call.
type arguments struct {
	pinner runtime.Pinner
	err    error
}

func (a *arguments) str(s string) C.camtrap_Str {
	// The library would abort the call, and that would cost the register.
	if !utf8.ValidString(s) {
		a.err = fmt.Errorf("%w: %q isn't UTF-8", ErrInvalid, s)
	}
	return C.camtrap_Str{data: (*C.char)(unsafe.Pointer(unsafe.StringData(s))), size: C.size_t(len(s))}
}

// text is for a string inside a record, which cgo needs to have pinned.
func (a *arguments) text(s string) C.camtrap_Text {
	str := a.str(s)
	a.pinner.Pin(str.data)
	return C.camtrap_Text{data: str.data, size: str.size}
}

func (a *arguments) texts(strings []string) C.camtrap_TextSlice {
	items := convert(strings, a.text)
	a.pinner.Pin(unsafe.SliceData(items))
	return C.camtrap_TextSlice{data: unsafe.SliceData(items), size: C.size_t(len(items))}
}

func goString(text C.camtrap_Text) string {
	return string(unsafe.Slice((*byte)(unsafe.Pointer(text.data)), text.size))
}

func goStrings(list C.camtrap_TextList) []string {
	return convert(unsafe.Slice(list.data, list.size), goString)
}

// member returns a C union, which cgo shows as bytes, as one of its members.
func member[T any](union []byte) *T { return (*T)(unsafe.Pointer(&union[0])) }

// refusal turns a Problem into an error.
func refusal(problem *C.camtrap_Problem) error {
	kind := ErrInvalid
	switch problem.kind {
	case C.camtrap_Problem_card_overlaps, C.camtrap_Problem_card_shares_no_photo:
		kind = ErrCardOverlaps
	case C.camtrap_Problem_unknown_card:
		kind = ErrUnknownCard
	case C.camtrap_Problem_photo_conflict:
		kind = ErrPhotoConflict
	case C.camtrap_Problem_unknown_photo:
		kind = ErrUnknownPhoto
	case C.camtrap_Problem_clock_runs_backward, C.camtrap_Problem_clock_drifts_too_far:
		kind = ErrClockConflict
	case C.camtrap_Problem_alias_conflict, C.camtrap_Problem_alias_chain:
		kind = ErrAliasConflict
	}

	// Even with no memory left for the message, the call was refused and the register is whole.
	heap := newHeap()
	if heap == nil {
		return kind
	}
	defer freeHeap(heap)

	var message C.camtrap_Text
	if C.camtrap_try_Problem_message(heap, problem, &message) != C.camtrap_RETURNED {
		return kind
	}
	return fmt.Errorf("%w: %s", kind, goString(message))
}

func convert[A, B any](items []A, f func(A) B) []B {
	converted := make([]B, len(items))
	for i, item := range items {
		converted[i] = f(item)
	}
	return converted
}
