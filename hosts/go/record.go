// Package camtrap groups camera trap photographs into visits, and counts working camera days.
//
// Times are kept to the second, and any fraction is dropped, except that an outage's end is
// rounded up.
package camtrap

// #include "bridge.h"
import "C"

import (
	"time"
	"unsafe"
)

// A Span is a stretch of true time, which includes its start and not its end.
type Span struct{ Start, End time.Time }

func (s Span) toC() C.camtrap_Span {
	return C.camtrap_Span{start: C.int64_t(s.Start.Unix()), end: C.int64_t(s.End.Unix())}
}

// A Frame is a photograph as it's found on a card.
type Frame struct {
	// ID has to be the same each time the card is read, and differ from every other photograph's.
	// A hash of the image suits, and a file name doesn't.
	ID string
	// Stamp is the time by the camera's own clock. Parse a camera's stamps and its clock checks in
	// one fixed zone, since the camera knows nothing of summer time.
	Stamp time.Time
}

// A Card is one stint of a memory card in a camera.
type Card struct {
	Camera string
	// Span runs from when the card went in until it came out.
	Span   Span
	Frames []Frame
}

// Upload records a card, and returns how many of its photographs are new. Uploading it again changes
// nothing. Upload a card with no photographs too, since its camera was still watching.
//
// A card may go in by parts, with the same camera and dates. Once it has photographs, a part that has
// any has to repeat one of them. Otherwise it's taken for another card, and is ErrCardOverlaps.
func (r *Register) Upload(card Card) (int, error) {
	var args arguments
	frames := convert(card.Frames, func(frame Frame) C.camtrap_Frame {
		return C.camtrap_Frame{id: args.text(frame.ID), stamp: C.int64_t(frame.Stamp.Unix())}
	})
	args.pinner.Pin(unsafe.SliceData(frames))
	input := C.camtrap_Card{
		camera: args.text(card.Camera),
		span:   card.Span.toC(),
		frames: C.camtrap_FrameList{data: unsafe.SliceData(frames), size: C.size_t(len(frames))},
	}

	var result C.camtrap_IntOrProblem
	err := r.edit(&args, func() outcome {
		status := C.camtrap_try_Register_upload(r.heap, r.handle, &input, &result)
		return outcome{status, result.kind, result.anon0[:]}
	})
	if err != nil {
		return 0, err
	}
	return int(*member[C.int64_t](result.anon0[:])), nil
}

// WithdrawCard takes out a card and its photographs, so that it can be uploaded with the right
// camera or dates. That's all that was uploaded with this camera and these dates. The photographs'
// votes and rulings count again when they come back.
func (r *Register) WithdrawCard(camera string, span Span) error {
	var args arguments
	name, dates := args.str(camera), span.toC()
	return r.editOrRefuse(&args, func(result *C.camtrap_NothingOrProblem) C.camtrap_TryStatus {
		return C.camtrap_try_Register_withdraw_card(r.heap, r.handle, name, &dates, result)
	})
}

// SetOutages replaces all of a camera's outages. They may overlap. For one that isn't over yet, end
// it at AllTime().End.
func (r *Register) SetOutages(camera string, outages []Span) error {
	var args arguments
	name, spans := args.str(camera), convert(outages, outageToC)
	input := C.camtrap_SpanSlice{data: unsafe.SliceData(spans), size: C.size_t(len(spans))}
	return r.editOrRefuse(&args, func(result *C.camtrap_NothingOrProblem) C.camtrap_TryStatus {
		return C.camtrap_try_Register_set_outages(r.heap, r.handle, name, input, result)
	})
}

// outageToC takes in each second of AllTime that the outage touches, so that no part of it counts as
// watching. One that's empty or backward stays so, and is refused.
func outageToC(outage Span) C.camtrap_Span {
	span := outage.toC()
	if outage.End.Nanosecond() > 0 && outage.End.After(outage.Start) && outage.End.Before(AllTime().End) {
		span.end++
	}
	return span
}

// A ClockCheck says that at the true time Actual, the camera's clock said Shown.
type ClockCheck struct {
	Actual, Shown time.Time
	// WasSet means that the clock had just been set, or had reset itself, so earlier checks no
	// longer describe it. If you read a clock and then set it, give a check for each.
	//
	// Such a check only corrects photographs from Actual on. So date a reset to when it happened, and
	// not to when it was found: take the time that the clock has run since then off both times.
	WasSet bool
}

// SetClockChecks replaces all of a camera's clock checks. They may be in any order.
//
// From one check to the next, unless the later has WasSet, the clock has to run forward, and may gain
// or lose at most an hour plus a tenth of the true time between them. Otherwise it's
// ErrClockConflict, and the old list stays.
func (r *Register) SetClockChecks(camera string, checks []ClockCheck) error {
	var args arguments
	name := args.str(camera)
	items := convert(checks, func(check ClockCheck) C.camtrap_ClockCheck {
		return C.camtrap_ClockCheck{
			actual:  C.int64_t(check.Actual.Unix()),
			shown:   C.int64_t(check.Shown.Unix()),
			was_set: C.bool(check.WasSet),
		}
	})
	input := C.camtrap_ClockCheckSlice{data: unsafe.SliceData(items), size: C.size_t(len(items))}
	return r.editOrRefuse(&args, func(result *C.camtrap_NothingOrProblem) C.camtrap_TryStatus {
		return C.camtrap_try_Register_set_clock_checks(r.heap, r.handle, name, input, result)
	})
}

// Vote records the species that a volunteer saw in a photograph, in place of any earlier vote of
// theirs on it. Names are compared exactly, so take them from a fixed list, or see SetAliases.
func (r *Register) Vote(photo, volunteer, species string) error {
	return r.VoteSeveral(photo, volunteer, []string{species})
}

// VoteSeveral is a vote for one species or more, and replaces the volunteer's whole earlier vote.
// Order and repeats mean nothing. An empty list is refused, and isn't taken for blank.
func (r *Register) VoteSeveral(photo, volunteer string, species []string) error {
	var args arguments
	return r.vote(&args, photo, volunteer, args.speciesTag(species))
}

func (a *arguments) speciesTag(species []string) *C.camtrap_Tag {
	tag, names := C.camtrap_Tag{kind: C.camtrap_Tag_species}, a.texts(species)
	*member[C.camtrap_TextList](tag.anon0[:]) = C.camtrap_TextList{data: names.data, size: names.size}
	return &tag
}

// VoteBlank is a vote that a photograph has no animal in it.
func (r *Register) VoteBlank(photo, volunteer string) error {
	return r.vote(&arguments{}, photo, volunteer, &C.camtrap_Tag{kind: C.camtrap_Tag_blank})
}

func (r *Register) vote(args *arguments, photo, volunteer string, tag *C.camtrap_Tag) error {
	id, name := args.str(photo), args.str(volunteer)
	return r.editOrRefuse(args, func(result *C.camtrap_NothingOrProblem) C.camtrap_TryStatus {
		return C.camtrap_try_Register_vote(r.heap, r.handle, id, name, tag, result)
	})
}

// WithdrawVote takes back a volunteer's vote on a photograph, if they gave one.
func (r *Register) WithdrawVote(photo, volunteer string) error {
	var args arguments
	id, name := args.str(photo), args.str(volunteer)
	return r.edit(&args, func() outcome {
		return outcome{status: C.camtrap_try_Register_withdraw_vote(r.heap, r.handle, id, name)}
	})
}

// Rule records the species that an expert sees in each of the photographs, in place of any earlier
// ruling by anyone. That alone decides its species, though its votes are kept and can still change.
// Order and repeats mean nothing. If a list or a name is empty, or any photograph isn't on a card,
// none is ruled on. It's for the caller to decide who's an expert.
func (r *Register) Rule(photos []string, expert string, species []string) error {
	var args arguments
	return r.rule(&args, photos, expert, args.speciesTag(species))
}

// RuleBlank is a ruling that none of the photographs has an animal in it.
func (r *Register) RuleBlank(photos []string, expert string) error {
	return r.rule(&arguments{}, photos, expert, &C.camtrap_Tag{kind: C.camtrap_Tag_blank})
}

func (r *Register) rule(args *arguments, photos []string, expert string, tag *C.camtrap_Tag) error {
	ids, name := args.texts(photos), args.str(expert)
	return r.editOrRefuse(args, func(result *C.camtrap_NothingOrProblem) C.camtrap_TryStatus {
		return C.camtrap_try_Register_rule(r.heap, r.handle, ids, name, tag, result)
	})
}

// WithdrawRulings leaves each of the photographs with no ruling, so that its votes decide again. It's
// accepted even for one that has no ruling, or isn't on a card.
func (r *Register) WithdrawRulings(photos []string) error {
	var args arguments
	ids := args.texts(photos)
	return r.edit(&args, func() outcome {
		return outcome{status: C.camtrap_try_Register_withdraw_rulings(r.heap, r.handle, ids)}
	})
}

// An Alias says that the species Name counts as CountsAs, which needn't be in any vote.
type Alias struct{ Name, CountsAs string }

// SetAliases replaces the whole list of aliases, which starts empty. Every report is then as if each
// vote and ruling, earlier or later, had been given with the names that are counted. Names are
// compared exactly, and one with no alias counts as itself. Order and repeats mean nothing.
//
// An empty name is ErrInvalid. It's ErrAliasConflict if one name counts as two different ones, or as
// a second that counts as something other than itself. The old list then stays.
func (r *Register) SetAliases(aliases []Alias) error {
	var args arguments
	items := convert(aliases, func(alias Alias) C.camtrap_Alias {
		return C.camtrap_Alias{name: args.text(alias.Name), counts_as: args.text(alias.CountsAs)}
	})
	input := C.camtrap_AliasSlice{data: unsafe.SliceData(items), size: C.size_t(len(items))}
	return r.editOrRefuse(&args, func(result *C.camtrap_NothingOrProblem) C.camtrap_TryStatus {
		return C.camtrap_try_Register_set_aliases(r.heap, r.handle, input, result)
	})
}
