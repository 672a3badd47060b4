// Package camtrap groups camera trap photographs into visits, and counts working camera days.
//
// Times are kept to the second, and any fraction is dropped.
package camtrap

// #include "bridge.h"
import "C"

import (
	"time"
	"unsafe"
)

// A Span is a stretch of true time, which includes its start and not its end.
type Span struct{ Start, End time.Time }

func (s Span) toC() C.camtrap_Span {
	return C.camtrap_Span{start: C.int64_t(s.Start.Unix()), end: C.int64_t(s.End.Unix())}
}

// A Frame is a photograph as it's found on a card.
type Frame struct {
	// ID has to be the same each time the card is read, and differ from every other photograph's.
	// A hash of the image suits, and a file name doesn't.
	ID string
	// Stamp is the time by the camera's own clock. Parse a camera's stamps and its clock checks in
	// one fixed zone, since the camera knows nothing of summer time.
	Stamp time.Time
}

// A Card is one stint of a memory card in a camera.
type Card struct {
	Camera string
	// Span runs from when the card went in until it came out.
	Span   Span
	Frames []Frame
}

// Upload records a card, and returns how many of its photographs are new. Uploading it again changes
// nothing. Upload a card with no photographs too, since its camera was still watching.
func (r *Register) Upload(card Card) (int, error) {
	var args arguments
	frames := convert(card.Frames, func(frame Frame) C.camtrap_Frame {
		return C.camtrap_Frame{id: args.text(frame.ID), stamp: C.int64_t(frame.Stamp.Unix())}
	})
	args.pinner.Pin(unsafe.SliceData(frames))
	input := C.camtrap_Card{
		camera: args.text(card.Camera),
		span:   card.Span.toC(),
		frames: C.camtrap_FrameList{data: unsafe.SliceData(frames), size: C.size_t(len(frames))},
	}

	var result C.camtrap_IntOrProblem
	err := r.edit(&args, func() C.camtrap_TryStatus {
		return C.camtrap_try_Register_upload(nil, r.handle, &input, &result)
	})
	if err != nil {
		return 0, err
	}
	if result.kind != C.camtrap_IntOrProblem_ok {
		return 0, refusal(result.anon0[:])
	}
	return int(*member[C.int64_t](result.anon0[:])), nil
}

// WithdrawCard takes out a card and its photographs, so that it can be uploaded with the right
// camera or dates. Their votes count again when they come back.
func (r *Register) WithdrawCard(camera string, span Span) error {
	var args arguments
	name, dates := args.str(camera), span.toC()
	return r.editOrRefuse(&args, func(result *C.camtrap_NothingOrProblem) C.camtrap_TryStatus {
		return C.camtrap_try_Register_withdraw_card(nil, r.handle, name, &dates, result)
	})
}
