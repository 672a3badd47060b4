package camtrap

// #include "bridge.h"
import "C"

import (
	"time"
	"unsafe"
)

// AllTime is the years 1000 to 9999, which every time that's given has to be in.
func AllTime() Span {
	span := C.all_time()
	return Span{goTime(span.start), goTime(span.end)}
}

func goTime(seconds C.int64_t) time.Time { return time.Unix(int64(seconds), 0).UTC() }

// An Agreement is met by MinVotes votes that are also MinPercent of all the photograph's votes.
// MinVotes is at least 1, and MinPercent is from 51 to 100.
//
// A species is present if those who name it meet the agreement, absent if those who don't name it
// do, and otherwise open. Votes settle a photograph if they agree on blank, or if some species is
// present and none is open.
type Agreement struct{ MinVotes, MinPercent int }

func (a Agreement) toC() C.camtrap_Agreement {
	return C.camtrap_Agreement{min_votes: C.int64_t(a.MinVotes), min_percent: C.int64_t(a.MinPercent)}
}

// Rules say how photographs become visits. Each call may use different ones.
type Rules struct {
	Agreement Agreement
	// QuietGap is how long a camera has to go without a photograph of a species for its visit to end.
	QuietGap time.Duration
}

func (r Rules) toC() C.camtrap_Rules {
	// Photographs are whole seconds apart, so rounding up changes no answer.
	seconds := r.QuietGap / time.Second
	if r.QuietGap%time.Second > 0 {
		seconds++
	}
	return C.camtrap_Rules{agreement: r.Agreement.toC(), quiet_gap: C.int64_t(seconds)}
}

// Unsettled is a photograph that needs another opinion.
type Unsettled struct {
	Photo, Camera string
	// Time is corrected for the camera's clock.
	Time time.Time
	// InDoubt means that Time is a guess, as it does in a Shot.
	InDoubt bool
	// Voters have voted already, so ask someone else.
	Voters []string
	// Disputed means that two votes name different sets of species. Otherwise there are just too few.
	Disputed bool
	// Present has the species that it's already in visits for, and Open has those that somebody named
	// and that are still to be decided. Each is in order of name, and both may be empty.
	Present, Open []string
}

// NeedsOpinion returns the photographs that neither a ruling nor their votes settle, in order of
// camera and time.
func (r *Register) NeedsOpinion(agreement Agreement) ([]Unsettled, error) {
	input := agreement.toC()
	return read(r, goUnsettledList, func(heap *C.camtrap_Heap) outcome {
		var result C.camtrap_UnsettledListOrProblem
		status := C.camtrap_try_Register_needs_opinion(heap, r.handle, &input, &result)
		return outcome{status, result.kind, result.anon0[:]}
	})
}

func goUnsettledList(list *C.camtrap_UnsettledList) []Unsettled {
	return convert(unsafe.Slice(list.data, list.size), func(each C.camtrap_Unsettled) Unsettled {
		return Unsettled{
			Photo:    goString(each.photo),
			Camera:   goString(each.camera),
			Time:     goTime(each.time),
			InDoubt:  bool(each.is_in_doubt),
			Voters:   goStrings(each.voters),
			Disputed: bool(each.is_disputed),
			Present:  goStrings(each.present),
			Open:     goStrings(each.open),
		}
	})
}

// Overruled is a photograph whose votes alone would settle it on other species than its ruling has,
// or whose ruling leaves out a present species, even while another is open.
type Overruled struct {
	Photo, Camera string
	// Time is corrected for the camera's clock.
	Time time.Time
	// InDoubt means that Time is a guess, as it does in a Shot.
	InDoubt bool
	Expert  string
	// Ruled has the expert's species, and Present has the volunteers'. Each is in order of name, and
	// is empty for blank.
	Ruled, Present []string
}

// Overruled returns the photographs on which an expert and the volunteers differ, in order of camera,
// time and ID. It leaves out any whose card has been withdrawn.
func (r *Register) Overruled(agreement Agreement) ([]Overruled, error) {
	input := agreement.toC()
	return read(r, goOverruledList, func(heap *C.camtrap_Heap) outcome {
		var result C.camtrap_OverruledListOrProblem
		status := C.camtrap_try_Register_overruled(heap, r.handle, &input, &result)
		return outcome{status, result.kind, result.anon0[:]}
	})
}

func goOverruledList(list *C.camtrap_OverruledList) []Overruled {
	return convert(unsafe.Slice(list.data, list.size), func(each C.camtrap_Overruled) Overruled {
		return Overruled{
			Photo:   goString(each.photo),
			Camera:  goString(each.camera),
			Time:    goTime(each.time),
			InDoubt: bool(each.is_in_doubt),
			Expert:  goString(each.expert),
			Ruled:   goStrings(each.ruled),
			Present: goStrings(each.present),
		}
	})
}

// A Shot is a photograph in a visit.
type Shot struct {
	Photo string
	// Time is corrected for the camera's clock.
	Time time.Time
	// InWorkingTime means that the camera held a card at that time, and wasn't out of action.
	InWorkingTime bool
	// InDoubt means that Time is a guess: no setting of the clock fits the photograph and its card, or
	// several do and the outages don't leave just one. It's only a warning, and changes no count.
	InDoubt bool
	// Expert is whoever ruled on the photograph, and is empty if nobody has.
	Expert string
}

// A Visit has at least one shot, and they're in order of time.
type Visit struct {
	Camera, Species string
	Shots           []Shot
}

// Visits returns every visit, in order of camera, species and time. A photograph is in one for each
// of its species, ruled or else present.
func (r *Register) Visits(rules Rules) ([]Visit, error) {
	input := rules.toC()
	return read(r, goVisitList, func(heap *C.camtrap_Heap) outcome {
		var result C.camtrap_VisitListOrProblem
		status := C.camtrap_try_Register_visits(heap, r.handle, &input, &result)
		return outcome{status, result.kind, result.anon0[:]}
	})
}

func goVisitList(list *C.camtrap_VisitList) []Visit {
	return convert(unsafe.Slice(list.data, list.size), func(visit C.camtrap_Visit) Visit {
		shots := convert(unsafe.Slice(visit.shots.data, visit.shots.size), goShot)
		return Visit{goString(visit.camera), goString(visit.species), shots}
	})
}

func goShot(shot C.camtrap_Shot) Shot {
	var expert string
	if shot.expert.is_some {
		expert = goString(shot.expert.value)
	}
	return Shot{goString(shot.photo), goTime(shot.time), bool(shot.in_working_time), bool(shot.is_in_doubt), expert}
}

// A SpeciesRate gives a species' visits, and those for each working camera day.
type SpeciesRate struct {
	Species string
	Visits  int
	PerDay  float64
}

// A Tally is what one camera saw in a period, or what all of them did.
type Tally struct {
	WorkingSeconds int64
	WorkingDays    float64
	// Species has those that visited in the period, in order of name.
	Species []SpeciesRate
	// UncountedVisits are those at any date that no period counts, since they have no photograph in
	// working time. They often mean that a clock check is missing.
	UncountedVisits int
	// VisitsInDoubt is how many of the visits that count in the period have any photograph whose time
	// is in doubt, even one outside the period.
	VisitsInDoubt int
	// Waiting is how many photographs from the period's working time need another opinion. Until
	// they're settled, the rates may be wrong.
	Waiting int
}

// A CameraTally is one camera's part of the rates.
type CameraTally struct {
	Camera string
	Tally
}

// Rates are visits per working camera day.
type Rates struct {
	// Cameras has every camera that has a card, in order of name.
	Cameras []CameraTally
	// Overall is all the visits over all the working days, even of cameras that saw nothing.
	Overall Tally
	// CamerasWithNoCard names each camera that has an outage or a clock check and no card, in order of
	// name, whatever the period. Its card may be still to come, or its name may be misspelled.
	CamerasWithNoCard []string
}

// Rates returns the rates for a period, which may be AllTime(). A visit counts in the period that
// has its first photograph in working time.
func (r *Register) Rates(rules Rules, period Span) (Rates, error) {
	input, dates := rules.toC(), period.toC()
	return read(r, goRates, func(heap *C.camtrap_Heap) outcome {
		var result C.camtrap_RatesOrProblem
		status := C.camtrap_try_Register_rates(heap, r.handle, &input, &dates, &result)
		return outcome{status, result.kind, result.anon0[:]}
	})
}

func goRates(rates *C.camtrap_Rates) Rates {
	rows := unsafe.Slice(rates.cameras.data, rates.cameras.size)
	cameras := convert(rows, func(row C.camtrap_CameraTally) CameraTally {
		return CameraTally{goString(row.camera), goTally(row.tally)}
	})
	return Rates{cameras, goTally(rates.overall), goStrings(rates.cameras_with_no_card)}
}

func goTally(tally C.camtrap_Tally) Tally {
	rates := unsafe.Slice(tally.species.data, tally.species.size)
	return Tally{
		WorkingSeconds: int64(tally.working_seconds),
		WorkingDays:    float64(tally.working_days),
		Species: convert(rates, func(rate C.camtrap_SpeciesRate) SpeciesRate {
			return SpeciesRate{goString(rate.species), int(rate.visits), float64(rate.per_day)}
		}),
		UncountedVisits: int(tally.uncounted_visits),
		VisitsInDoubt:   int(tally.visits_in_doubt),
		Waiting:         int(tally.waiting),
	}
}
