package camtrap

import (
	"testing"
	"time"
)

func TestAMistypedYearInAClockCheckIsRefused(t *testing.T) {
	card := Card{"oak", tenDays, series("p", 40, may(1, 3, 0), 6*time.Hour)}
	right, mistyped := tenDays.End, tenDays.End.AddDate(1, 0, 0)
	for second, actual := range map[ClockCheck]string{
		{Actual: right, Shown: mistyped}: "2026-05-11T00:00:00.000Z",
		{Actual: mistyped, Shown: right}: "2027-05-11T00:00:00.000Z",
	} {
		r := open(t)
		bothVote(r, "deer", upload(r, card)...)
		is(t, r.SetClockChecks("oak", []ClockCheck{rightOnMay1}), nil)

		err := r.SetClockChecks("oak", []ClockCheck{second, rightOnMay1})
		equal(t, tallyOf(t, r, AllTime()).Species, []SpeciesRate{{"deer", 40, 4}})
		is(t, err, ErrClockConflict)
		equal(t, err.Error(), "camtrap: conflicting clock checks: by the check at "+actual+
			", the clock has gained or lost more than an hour plus a tenth of the time since the one before")

		second.WasSet = true
		is(t, r.SetClockChecks("oak", []ClockCheck{rightOnMay1, second}), nil)
	}
}

func TestAClockMayGainOrLose25HoursInTenDays(t *testing.T) {
	r := open(t)
	shows := func(first ClockCheck, shown time.Time) error {
		return r.SetClockChecks("oak", []ClockCheck{first, {tenDays.End, shown, false}})
	}
	is(t, shows(rightOnMay1, may(12, 1, 0)), nil)
	is(t, shows(rightOnMay1, may(9, 23, 0)), nil)
	is(t, shows(rightOnMay1, may(12, 1, 0).Add(time.Second)), ErrClockConflict)
	is(t, shows(rightOnMay1, may(9, 23, 0).Add(-time.Second)), ErrClockConflict)

	// The limit is on how much the error changes, and not on the error.
	reset := ClockCheck{tenDays.Start, factoryTime, false}
	is(t, r.SetClockChecks("oak", []ClockCheck{reset}), nil)
	reset.WasSet = true
	is(t, shows(reset, factoryTime.Add(10*day)), nil)
	is(t, shows(reset, factoryTime.Add(41*day)), ErrClockConflict)
}

func TestChecksWithTwoFaultsAreRefusedForTheEarlier(t *testing.T) {
	r := open(t)
	bothVote(r, "deer", upload(r, oakCard(tenDays, may(2, 10, 0)))...)
	tooFast := ClockCheck{Actual: may(3, 0, 0), Shown: may(10, 0, 0)}
	for made, wants := range map[time.Time]error{may(11, 0, 0): ErrClockConflict, may(2, 0, 0): ErrInvalid} {
		showsYear1 := ClockCheck{Actual: made}
		is(t, r.SetClockChecks("oak", []ClockCheck{rightOnMay1, tooFast, showsYear1}), wants)
		is(t, r.SetClockChecks("oak", []ClockCheck{showsYear1, tooFast, rightOnMay1}), wants)
		equal(t, must(r.Visits(rules))[0].Shots[0].Time, may(2, 10, 0))
	}
}

func TestRoundingCanPutAPhotographJustInsideAnOutage(t *testing.T) {
	r := open(t)
	p, q := Frame{"p", may(2, 12, 30).Add(9 * time.Second)}, Frame{"q", may(2, 12, 30).Add(10 * time.Second)}
	bothVote(r, "deer", upload(r, Card{"oak", tenDays, []Frame{p}})...)
	is(t, r.SetOutages("oak", []Span{{may(2, 9, 0), may(2, 11, 30)}}), nil)
	is(t, r.SetClockChecks("oak", []ClockCheck{
		{Actual: may(2, 0, 0), Shown: may(2, 1, 0)},
		{Actual: may(2, 12, 0), Shown: may(2, 13, 0).Add(10 * time.Second)},
	}), nil)

	inOutage := Shot{Photo: "p", Time: may(2, 11, 30).Add(-time.Second)}
	equal(t, must(r.Visits(rules)), []Visit{{"oak", "deer", []Shot{inOutage}}})
	equal(t, tallyOf(t, r, AllTime()).Species, []SpeciesRate{})
	equal(t, tallyOf(t, r, AllTime()).UncountedVisits, 1)

	upload(r, Card{"oak", tenDays, []Frame{p, q}})
	bothVote(r, "deer", "q")
	afterOutage := Shot{Photo: "q", Time: may(2, 11, 30), InWorkingTime: true}
	equal(t, must(r.Visits(rules)), []Visit{{"oak", "deer", []Shot{inOutage, afterOutage}}})
	equal(t, tallyOf(t, r, AllTime()).Species[0].Visits, 1)
	equal(t, tallyOf(t, r, AllTime()).UncountedVisits, 0)
}
