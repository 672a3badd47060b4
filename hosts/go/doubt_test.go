package camtrap

import (
	"testing"
	"time"
)

var allOfMay = Span{may(1, 0, 0), may(31, 0, 0)}

type timing struct {
	time    time.Time
	inDoubt bool
}

func sure(time time.Time) timing    { return timing{time, false} }
func inDoubt(time time.Time) timing { return timing{time, true} }

// A visit gives the timing of each of its photographs, by name.
type visit map[string]timing

func hasVisits(t *testing.T, r *Register, want ...visit) {
	t.Helper()
	equal(t, convert(must(r.Visits(rules)), func(found Visit) visit {
		shots := visit{}
		for _, shot := range found.Shots {
			shots[shot.Photo] = timing{shot.Time, shot.InDoubt}
		}
		return shots
	}), want)
}

// putBack has a clock that was put back by an hour at noon on 11 May.
func putBack(t *testing.T) *Register {
	r := open(t)
	bothVote(r, "deer", upload(r, oakCard(allOfMay, may(11, 10, 59), may(11, 11, 15), may(11, 11, 20), may(11, 12, 0)))...)
	noon := may(11, 12, 0)
	is(t, r.SetClockChecks("oak", []ClockCheck{{noon, noon, false}, {noon, may(11, 11, 0), true}}), nil)
	return r
}

func TestStampsThatWereShownTwiceAreInDoubt(t *testing.T) {
	r := putBack(t)
	hasVisits(t, r, visit{
		"10:59": sure(may(11, 10, 59)),
		"11:15": inDoubt(may(11, 11, 15)),
		"11:20": inDoubt(may(11, 11, 20)),
	}, visit{"12:00": sure(may(11, 13, 0))})
	equal(t, tallyOf(t, r, AllTime()),
		Tally{WorkingSeconds: 30 * 86400, WorkingDays: 30, Species: []SpeciesRate{{"deer", 2, 2.0 / 30}}, VisitsInDoubt: 1})

	is(t, r.WithdrawVote("11:15", "B"), nil)
	equal(t, must(r.NeedsOpinion(rules.Agreement)), []Unsettled{{
		Photo: "11:15", Camera: "oak", Time: may(11, 11, 15), InDoubt: true,
		Voters: names("A"), Present: names(), Open: names("deer"),
	}})
}

func TestUploadingACardAsTwoClearsItsMarks(t *testing.T) {
	r := putBack(t)
	is(t, r.WithdrawCard("oak", allOfMay), nil)
	bothVote(r, "deer", upload(r, oakCard(Span{allOfMay.Start, may(11, 12, 0)}, may(11, 10, 59), may(11, 11, 15)))...)
	bothVote(r, "deer", upload(r, oakCard(Span{may(11, 12, 0), allOfMay.End}, may(11, 11, 20), may(11, 12, 0)))...)
	hasVisits(t, r,
		visit{"10:59": sure(may(11, 10, 59)), "11:15": sure(may(11, 11, 15))},
		visit{"11:20": sure(may(11, 12, 20))},
		visit{"12:00": sure(may(11, 13, 0))})
	equal(t, tallyOf(t, r, AllTime()),
		Tally{WorkingSeconds: 30 * 86400, WorkingDays: 30, Species: []SpeciesRate{{"deer", 3, 3.0 / 30}}})
}

func TestAClockThatIsPutForwardIsInDoubtUntilItsReadingIsGiven(t *testing.T) {
	r := open(t)
	bothVote(r, "deer", upload(r, oakCard(allOfMay, may(11, 12, 20), may(11, 12, 40)))...)
	set := ClockCheck{may(11, 12, 0), may(11, 13, 0), true}
	is(t, r.SetClockChecks("oak", []ClockCheck{set}), nil)
	hasVisits(t, r,
		visit{"12:40": inDoubt(may(11, 11, 40))},
		visit{"12:20": inDoubt(may(11, 12, 20))})
	equal(t, tallyOf(t, r, AllTime()),
		Tally{WorkingSeconds: 30 * 86400, WorkingDays: 30, Species: []SpeciesRate{{"deer", 2, 2.0 / 30}}, VisitsInDoubt: 2})

	is(t, r.SetClockChecks("oak", []ClockCheck{set, {may(11, 12, 0), may(11, 12, 45), false}}), nil)
	hasVisits(t, r, visit{"12:20": sure(may(11, 11, 35)), "12:40": sure(may(11, 11, 55))})
	equal(t, tallyOf(t, r, AllTime()),
		Tally{WorkingSeconds: 30 * 86400, WorkingDays: 30, Species: []SpeciesRate{{"deer", 1, 1.0 / 30}}})
}

func TestAnOutageClearsAMarkIfItLeavesOneSetting(t *testing.T) {
	r := open(t)
	bothVote(r, "deer", upload(r, oakCard(allOfMay, may(5, 6, 0)))...)
	is(t, r.SetClockChecks("oak", []ClockCheck{{may(11, 0, 0), may(3, 0, 0), true}}), nil)
	hasVisits(t, r, visit{"06:00": inDoubt(may(5, 6, 0))})

	is(t, r.SetOutages("oak", []Span{{may(3, 0, 0), may(11, 0, 0)}}), nil)
	hasVisits(t, r, visit{"06:00": sure(may(13, 6, 0))})

	is(t, r.SetOutages("oak", []Span{{may(3, 0, 0), may(20, 0, 0)}}), nil)
	hasVisits(t, r, visit{"06:00": inDoubt(may(5, 6, 0))})
	equal(t, tallyOf(t, r, AllTime()),
		Tally{WorkingSeconds: 13 * 86400, WorkingDays: 13, Species: []SpeciesRate{}, UncountedVisits: 1})
}

func TestAResetIsInDoubtUntilItIsBackdated(t *testing.T) {
	stamp, found := factoryTime.Add(5*day), factoryTime.Add(10*day)
	r := open(t)
	bothVote(r, "deer", upload(r, oakCard(allOfMay, stamp))...)
	is(t, r.SetClockChecks("oak", []ClockCheck{{may(31, 0, 0), found, true}}), nil)
	hasVisits(t, r, visit{"00:00": inDoubt(stamp)})
	equal(t, tallyOf(t, r, AllTime()),
		Tally{WorkingSeconds: 30 * 86400, WorkingDays: 30, Species: []SpeciesRate{}, UncountedVisits: 1})

	is(t, r.SetClockChecks("oak", []ClockCheck{
		{may(21, 0, 0), factoryTime, true},
		{may(31, 0, 0), found, false},
	}), nil)
	hasVisits(t, r, visit{"00:00": sure(may(26, 0, 0))})
	equal(t, tallyOf(t, r, AllTime()),
		Tally{WorkingSeconds: 30 * 86400, WorkingDays: 30, Species: []SpeciesRate{{"deer", 1, 1.0 / 30}}})
}

func TestATimePastItsOwnCardIsInDoubtUntilTheDatesAreCorrected(t *testing.T) {
	r := open(t)
	next := Span{allOfMay.End, allOfMay.End.Add(30 * day)}
	bothVote(r, "deer", upload(r, oakCard(allOfMay, may(30, 23, 50), may(31, 0, 0)))...)
	upload(r, oakCard(next))
	hasVisits(t, r, visit{"23:50": sure(may(30, 23, 50)), "00:00": inDoubt(may(31, 0, 0))})
	equal(t, tallyOf(t, r, allOfMay),
		Tally{WorkingSeconds: 30 * 86400, WorkingDays: 30, Species: []SpeciesRate{{"deer", 1, 1.0 / 30}}, VisitsInDoubt: 1})
	equal(t, tallyOf(t, r, next),
		Tally{WorkingSeconds: 30 * 86400, WorkingDays: 30, Species: []SpeciesRate{}})

	is(t, r.WithdrawCard("oak", allOfMay), nil)
	is(t, r.WithdrawCard("oak", next), nil)
	bothVote(r, "deer", upload(r, oakCard(Span{allOfMay.Start, may(31, 9, 0)}, may(30, 23, 50), may(31, 0, 0)))...)
	hasVisits(t, r, visit{"23:50": sure(may(30, 23, 50)), "00:00": sure(may(31, 0, 0))})
}
