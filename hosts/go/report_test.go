package camtrap

import (
	"testing"
	"time"
)

func TestVotesSettleAndUnsettleAPhotograph(t *testing.T) {
	r := open(t, oakCard(days(0, 7), may(1, 0, 0)))
	equal(t, must(r.NeedsOpinion(rules.Agreement)), []Unsettled{{"00:00", "oak", may(1, 0, 0), false, names(), false, names(), names()}})

	is(t, r.Vote("00:00", "zoë", "fox"), nil)
	is(t, r.VoteBlank("00:00", "bob"), nil)
	equal(t, must(r.NeedsOpinion(rules.Agreement)), []Unsettled{{"00:00", "oak", may(1, 0, 0), false, names("bob", "zoë"), true, names(), names("fox")}})

	is(t, r.VoteBlank("00:00", "zoë"), nil)
	equal(t, must(r.NeedsOpinion(rules.Agreement)), []Unsettled{})
	equal(t, must(r.Visits(rules)), []Visit{})

	is(t, r.WithdrawVote("00:00", "bob"), nil)
	equal(t, must(r.NeedsOpinion(rules.Agreement)), []Unsettled{{"00:00", "oak", may(1, 0, 0), false, names("zoë"), false, names(), names()}})
}

func TestClockChecksRegroupVisits(t *testing.T) {
	r := open(t)
	bothVote(r, "deer", upload(r, oakCard(days(0, 7), may(2, 0, 0), may(2, 0, 31)))...)
	equal(t, len(must(r.Visits(rules))), 2)

	// The clock ran a fifteenth fast until it was put right, so 31 of its minutes were about 29.
	is(t, r.SetClockChecks("oak", []ClockCheck{
		{Actual: may(1, 0, 0), Shown: may(1, 0, 0)},
		{Actual: may(16, 0, 0), Shown: may(17, 0, 0)},
		{Actual: may(16, 0, 0), Shown: may(16, 0, 0), WasSet: true},
	}), nil)
	is(t, r.SetOutages("oak", []Span{{may(1, 22, 45), AllTime().End}}), nil)
	equal(t, must(r.Visits(rules)), []Visit{{"oak", "deer", []Shot{
		{"00:00", may(1, 22, 30), true, false, ""},
		{"00:31", may(1, 22, 59).Add(3 * time.Second), false, false, ""},
	}}})

	is(t, r.SetClockChecks("oak", nil), nil)
	equal(t, len(must(r.Visits(rules))), 2)
}

func TestAFractionOfASecondInTheGapIsNotLost(t *testing.T) {
	r := open(t)
	bothVote(r, "deer", upload(r, Card{"oak", days(0, 7), series("p", 2, may(1, 0, 0), time.Second)})...)
	equal(t, len(must(r.Visits(Rules{rules.Agreement, time.Second}))), 2)
	equal(t, len(must(r.Visits(Rules{rules.Agreement, time.Second + 1}))), 1)
}

func TestRatesLeaveOutOutages(t *testing.T) {
	r := open(t)
	frames := []Frame{{"p", may(1, 0, 0)}, {"q", may(1, 0, 1)}, {"r", may(2, 0, 0)}, {"s", may(4, 0, 0)}}
	bothVote(r, "deer", upload(r, Card{"oak", days(0, 6), frames})...)
	bothVote(r, "otter", upload(r, Card{"ford", days(0, 4), []Frame{{"t", may(2, 0, 0)}}})...)
	is(t, r.SetOutages("oak", []Span{days(2, 4), days(3, 4)}), nil)

	atFord := Tally{WorkingSeconds: 4 * 86400, WorkingDays: 4, Species: []SpeciesRate{{"otter", 1, 0.25}}}
	atOak := Tally{WorkingSeconds: 4 * 86400, WorkingDays: 4, Species: []SpeciesRate{{"deer", 2, 0.5}}, UncountedVisits: 1}
	both := []SpeciesRate{{"deer", 2, 0.25}, {"otter", 1, 0.125}}
	equal(t, must(r.Rates(rules, AllTime())), Rates{
		Cameras:           []CameraTally{{"ford", atFord}, {"oak", atOak}},
		Overall:           Tally{WorkingSeconds: 8 * 86400, WorkingDays: 8, Species: both, UncountedVisits: 1},
		CamerasWithNoCard: names(),
	})
	equal(t, must(r.Rates(rules, days(4, 9))).Overall,
		Tally{WorkingSeconds: 2 * 86400, WorkingDays: 2, Species: []SpeciesRate{}, UncountedVisits: 1})

	is(t, r.SetOutages("oak", nil), nil)
	equal(t, must(r.Rates(rules, AllTime())).Overall.WorkingDays, 10)
}

func TestBadCallsAreRefused(t *testing.T) {
	r := open(t, oakCard(days(0, 7), may(1, 0, 0)))
	is(t, r.Vote("unknown", "ann", "fox"), ErrUnknownPhoto)
	is(t, r.SetClockChecks("oak", []ClockCheck{{may(1, 0, 0), may(2, 0, 0), false}, {may(2, 0, 0), may(1, 0, 0), false}}), ErrClockConflict)

	for _, err := range []error{
		r.Vote("00:00", "ann", ""),
		r.Vote("00:00", "ann", "\xff"),
		r.VoteSeveral("00:00", "ann", nil),
		r.VoteSeveral("00:00", "ann", []string{"deer", "\xff"}),
		r.VoteBlank("00:00", ""),
		r.WithdrawVote("\xff", "ann"),
		r.SetOutages("oak", []Span{{Start: may(1, 0, 0)}}),
		r.SetClockChecks("oak", []ClockCheck{{Actual: may(1, 0, 0)}}),
		errorOf(r.NeedsOpinion(Agreement{2, 50})),
		errorOf(r.Overruled(Agreement{2, 50})),
		errorOf(r.Visits(Rules{Agreement: rules.Agreement})),
		errorOf(r.Visits(Rules{QuietGap: time.Hour})),
		errorOf(r.Rates(rules, Span{})),
	} {
		is(t, err, ErrInvalid)
	}

	r.Close()
	is(t, errorOf(r.Visits(rules)), ErrClosed)
}

func TestAVoteMovesAVisitToTheDayBefore(t *testing.T) {
	r := open(t, oakCard(tenDays, may(1, 23, 50), may(2, 0, 5)))
	may1, may2 := days(0, 1), days(1, 2)
	noVisit, oneVisit := []SpeciesRate{}, []SpeciesRate{{"deer", 1, 1}}

	bothVote(r, "deer", "00:05")
	equal(t, tallyOf(t, r, may1), Tally{WorkingSeconds: 86400, WorkingDays: 1, Species: noVisit, Waiting: 1})
	equal(t, tallyOf(t, r, may2), Tally{WorkingSeconds: 86400, WorkingDays: 1, Species: oneVisit})

	bothVote(r, "deer", "23:50")
	equal(t, tallyOf(t, r, may1), Tally{WorkingSeconds: 86400, WorkingDays: 1, Species: oneVisit})
	equal(t, tallyOf(t, r, may2), Tally{WorkingSeconds: 86400, WorkingDays: 1, Species: noVisit})
}
