package camtrap

import (
	"strings"
	"testing"
	"time"
)

func TestTheWrongAnimal(t *testing.T) {
	r := open(t, oakCard(tenDays, may(2, 10, 0), may(2, 10, 20), may(2, 10, 40)))
	bothVote(r, "fox", "10:00", "10:20", "10:40")
	is(t, r.Rule(names("10:20"), "X", names("marten")), nil)
	hasSeen(t, r, rules, "fox [10:00]", "fox [10:40]", "marten [10:20/X]")
	hasOverruled(t, r, rules.Agreement,
		Overruled{"10:20", "oak", may(2, 10, 20), false, "X", names("marten"), names("fox")})

	fiveVotes := Rules{Agreement{5, 66}, rules.QuietGap}
	hasSeen(t, r, fiveVotes, "marten [10:20/X]")
	equal(t, queue(r, fiveVotes.Agreement), names("10:00", "10:40"))
	hasOverruled(t, r, fiveVotes.Agreement)

	is(t, r.Rule(names("10:20"), "Y", names("marten", "fox")), nil)
	hasSeen(t, r, rules, "fox [10:00 10:20/Y 10:40]", "marten [10:20/Y]")
	hasOverruled(t, r, rules.Agreement,
		Overruled{"10:20", "oak", may(2, 10, 20), false, "Y", names("fox", "marten"), names("fox")})

	is(t, r.WithdrawRulings(names("10:20")), nil)
	hasSeen(t, r, rules, "fox [10:00 10:20 10:40]")
	hasOverruled(t, r, rules.Agreement)
}

func TestNinetyFrames(t *testing.T) {
	r, ninety := open(t), Card{"oak", tenDays, series("", 90, may(2, 10, 0), 20*time.Second)}
	ids := upload(r, ninety)
	allNinety := "deer [" + strings.Join(ids, "/X ") + "/X]"

	is(t, r.Rule(append(ids, "unknown"), "X", names("deer")), ErrUnknownPhoto)
	equal(t, tallyOf(t, r, AllTime()).Waiting, 90)

	is(t, r.Rule(ids, "X", names("deer")), nil)
	hasSeen(t, r, rules, allNinety)
	equal(t, tallyOf(t, r, AllTime()).Waiting, 0)
	hasOverruled(t, r, rules.Agreement)

	is(t, r.VoteBlank("0", "A"), nil)
	is(t, r.VoteBlank("0", "B"), nil)
	hasSeen(t, r, rules, allNinety)
	first := Overruled{"0", "oak", may(2, 10, 0), false, "X", names("deer"), names()}
	hasOverruled(t, r, rules.Agreement, first)

	is(t, r.WithdrawCard("oak", tenDays), nil)
	hasSeen(t, r, rules)
	hasOverruled(t, r, rules.Agreement)

	upload(r, ninety)
	hasSeen(t, r, rules, allNinety)
	hasOverruled(t, r, rules.Agreement, first)

	is(t, r.WithdrawCard("oak", tenDays), nil)
	is(t, r.WithdrawRulings(ids), nil)
	upload(r, ninety)
	hasSeen(t, r, rules)
	equal(t, tallyOf(t, r, AllTime()).Waiting, 89)
}

func TestRuledBlank(t *testing.T) {
	r := open(t, oakCard(tenDays, may(2, 10, 0)))
	bothVote(r, "deer", "10:00")
	is(t, r.Vote("10:00", "C", "fox"), nil)
	is(t, r.Vote("10:00", "D", "fox"), nil)
	is(t, r.RuleBlank(names("10:00"), "X"), nil)
	hasSeen(t, r, rules)
	equal(t, queue(r, rules.Agreement), names())
	hasOverruled(t, r, rules.Agreement)

	is(t, r.WithdrawVote("10:00", "D"), nil)
	hasSeen(t, r, rules)
	hasOverruled(t, r, rules.Agreement, Overruled{"10:00", "oak", may(2, 10, 0), false, "X", names(), names("deer")})

	is(t, r.WithdrawRulings(names("10:00")), nil)
	hasSeen(t, r, rules, "deer [10:00]")
}

func TestASlipWhileASpeciesIsOpen(t *testing.T) {
	r := open(t, oakCard(tenDays, may(2, 10, 0)))
	is(t, r.Vote("10:00", "A", "deer"), nil)
	is(t, r.VoteSeveral("10:00", "B", names("deer", "fox")), nil)
	is(t, r.RuleBlank(names("10:00"), "X"), nil)
	hasSeen(t, r, rules)
	equal(t, queue(r, rules.Agreement), names())
	hasOverruled(t, r, rules.Agreement, Overruled{"10:00", "oak", may(2, 10, 0), false, "X", names(), names("deer")})

	is(t, r.Rule(names("10:00"), "X", names("deer", "marten")), nil)
	hasSeen(t, r, rules, "deer [10:00/X]", "marten [10:00/X]")
	hasOverruled(t, r, rules.Agreement)

	is(t, r.Vote("10:00", "C", "deer"), nil)
	hasOverruled(t, r, rules.Agreement,
		Overruled{"10:00", "oak", may(2, 10, 0), false, "X", names("deer", "marten"), names("deer")})
}

func TestARulingWithAnOutageAndAClock(t *testing.T) {
	r := open(t, oakCard(tenDays, may(3, 12, 0), may(3, 13, 0)))
	is(t, r.SetOutages("oak", []Span{{may(3, 0, 0), may(4, 0, 0)}}), nil)
	is(t, r.Rule(names("12:00"), "X", names("deer", "fox")), nil)
	equal(t, tallyOf(t, r, AllTime()),
		Tally{WorkingSeconds: 9 * 86400, WorkingDays: 9, Species: []SpeciesRate{}, UncountedVisits: 2})
	equal(t, queue(r, rules.Agreement), names("13:00"))

	is(t, r.SetClockChecks("oak", []ClockCheck{{Actual: may(1, 0, 0), Shown: may(2, 0, 0)}}), nil)
	oneEach := []SpeciesRate{{"deer", 1, 1.0 / 9}, {"fox", 1, 1.0 / 9}}
	equal(t, tallyOf(t, r, AllTime()),
		Tally{WorkingSeconds: 9 * 86400, WorkingDays: 9, Species: oneEach, Waiting: 1})
	equal(t, tallyOf(t, r, Span{may(3, 0, 0), may(11, 0, 0)}),
		Tally{WorkingSeconds: 7 * 86400, WorkingDays: 7, Species: []SpeciesRate{}})
}

func TestARulingLeavesATimeInDoubt(t *testing.T) {
	r, noon := open(t, oakCard(tenDays, may(2, 11, 15))), may(2, 12, 0)
	is(t, r.SetClockChecks("oak", []ClockCheck{{noon, noon, false}, {noon, may(2, 11, 0), true}}), nil)
	bothVote(r, "deer", "11:15")
	is(t, r.Rule(names("11:15"), "X", names("deer", "fox")), nil)
	shots := []Shot{{Photo: "11:15", Time: may(2, 11, 15), InWorkingTime: true, InDoubt: true, Expert: "X"}}
	equal(t, must(r.Visits(rules)), []Visit{{"oak", "deer", shots}, {"oak", "fox", shots}})
	equal(t, tallyOf(t, r, AllTime()),
		Tally{WorkingSeconds: 10 * 86400, WorkingDays: 10, Species: []SpeciesRate{{"deer", 1, 0.1}, {"fox", 1, 0.1}}, VisitsInDoubt: 2})
	hasOverruled(t, r, rules.Agreement,
		Overruled{"11:15", "oak", may(2, 11, 15), true, "X", names("deer", "fox"), names("deer")})
}

func TestRulingsThatAreNotThereCanBeWithdrawn(t *testing.T) {
	r := open(t, oakCard(tenDays, may(2, 10, 0)))
	for _, photos := range [][]string{nil, {}, {""}, {"10:00", "unknown", "10:00"}} {
		is(t, r.WithdrawRulings(photos), nil)
	}
}

func TestBadRulingsLeaveTheLastOne(t *testing.T) {
	r := open(t, oakCard(tenDays, may(2, 10, 0)))
	is(t, r.Rule(names("10:00", "10:00"), "X", names("deer", "deer")), nil)
	for _, err := range []error{
		r.Rule(nil, "Y", names("fox")),
		r.Rule(names("10:00"), "", names("fox")),
		r.Rule(names("10:00"), "Y", nil),
		r.Rule(names("10:00"), "Y", names("fox", "")),
		r.RuleBlank(names("10:00", "\xff"), "Y"),
		r.WithdrawRulings(names("10:00", "\xff")),
	} {
		is(t, err, ErrInvalid)
	}
	hasSeen(t, r, rules, "deer [10:00/X]")
}
