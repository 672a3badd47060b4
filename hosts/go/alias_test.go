package camtrap

import "testing"

func TestTwoSpellings(t *testing.T) {
	r := open(t, oakCard(tenDays, may(2, 10, 0)))
	is(t, r.Vote("10:00", "A", "Fox"), nil)
	is(t, r.Vote("10:00", "B", "fox"), nil)
	hasSeen(t, r, rules)
	equal(t, must(r.NeedsOpinion(rules.Agreement)), []Unsettled{
		{"10:00", "oak", may(2, 10, 0), false, names("A", "B"), true, names(), names("Fox", "fox")},
	})

	is(t, r.SetAliases([]Alias{{"Fox", "fox"}}), nil)
	hasSeen(t, r, rules, "fox [10:00]")
	equal(t, queue(r, rules.Agreement), names())
	equal(t, tallyOf(t, r, AllTime()),
		Tally{WorkingSeconds: 10 * 86400, WorkingDays: 10, Species: []SpeciesRate{{"fox", 1, 0.1}}})
}

func TestStoatOrWeasel(t *testing.T) {
	r := open(t, oakCard(tenDays, may(2, 10, 0), may(2, 10, 20), may(2, 10, 40)))
	bothVote(r, "stoat", "10:00")
	bothVote(r, "weasel", "10:40")
	is(t, r.Vote("10:20", "A", "stoat"), nil)
	is(t, r.Vote("10:20", "B", "weasel"), nil)
	hasSeen(t, r, rules, "stoat [10:00]", "weasel [10:40]")
	firstTally, firstQueue := tallyOf(t, r, AllTime()), must(r.NeedsOpinion(rules.Agreement))
	equal(t, firstTally.Waiting, 1)

	is(t, r.SetAliases([]Alias{{"stoat", "mustelid"}, {"weasel", "mustelid"}}), nil)
	hasSeen(t, r, rules, "mustelid [10:00 10:20 10:40]")
	equal(t, tallyOf(t, r, AllTime()).Waiting, 0)

	is(t, r.SetAliases([]Alias{{"weasel", "stoat"}}), nil)
	hasSeen(t, r, rules, "stoat [10:00 10:20 10:40]")

	is(t, r.SetAliases(nil), nil)
	hasSeen(t, r, rules, "stoat [10:00]", "weasel [10:40]")
	equal(t, tallyOf(t, r, AllTime()), firstTally)
	equal(t, must(r.NeedsOpinion(rules.Agreement)), firstQueue)
}

func TestTheListComesFirst(t *testing.T) {
	r := open(t)
	is(t, r.SetAliases([]Alias{{"Fox", "fox"}}), nil)
	upload(r, oakCard(tenDays, may(2, 10, 0)))
	is(t, r.VoteSeveral("10:00", "A", names("Fox", "badger")), nil)
	is(t, r.VoteSeveral("10:00", "B", names("fox", "badger")), nil)
	hasSeen(t, r, rules, "badger [10:00]", "fox [10:00]")
	equal(t, tallyOf(t, r, AllTime()).Species, []SpeciesRate{{"badger", 1, 0.1}, {"fox", 1, 0.1}})
	equal(t, must(r.NeedsOpinion(Agreement{3, 66})), []Unsettled{
		{"10:00", "oak", may(2, 10, 0), false, names("A", "B"), false, names(), names("badger", "fox")},
	})
}

func TestAliasesApplyToARuling(t *testing.T) {
	r := open(t, oakCard(tenDays, may(2, 10, 0)))
	bothVote(r, "roe", "10:00")
	is(t, r.Rule(names("10:00"), "X", names("fallow")), nil)
	hasOverruled(t, r, rules.Agreement,
		Overruled{"10:00", "oak", may(2, 10, 0), false, "X", names("fallow"), names("roe")})

	is(t, r.SetAliases([]Alias{{"roe", "deer"}, {"fallow", "deer"}}), nil)
	hasSeen(t, r, rules, "deer [10:00/X]")
	hasOverruled(t, r, rules.Agreement)

	is(t, r.SetAliases([]Alias{{"fallow", "deer"}}), nil)
	hasSeen(t, r, rules, "deer [10:00/X]")
	hasOverruled(t, r, rules.Agreement,
		Overruled{"10:00", "oak", may(2, 10, 0), false, "X", names("deer"), names("roe")})
}

func TestBadListsLeaveTheLastOne(t *testing.T) {
	r := open(t, oakCard(tenDays, may(2, 10, 0)))
	bothVote(r, "roe", "10:00")
	is(t, r.SetAliases([]Alias{{"roe", "deer"}, {"roe", "deer"}, {"deer", "deer"}}), nil)
	hasSeen(t, r, rules, "deer [10:00]")

	for _, bad := range []struct {
		list  []Alias
		wants error
	}{
		{[]Alias{{"roe", ""}}, ErrInvalid},
		{[]Alias{{"", "deer"}}, ErrInvalid},
		{[]Alias{{"roe", "\xff"}}, ErrInvalid},
		{[]Alias{{"\xff", "deer"}}, ErrInvalid},
		{[]Alias{{"roe", "fox"}, {"roe", "deer"}}, ErrAliasConflict},
		{[]Alias{{"Roe", "roe"}, {"roe", "deer"}}, ErrAliasConflict},
		{[]Alias{{"roe", "deer"}, {"deer", "roe"}}, ErrAliasConflict},
	} {
		is(t, r.SetAliases(bad.list), bad.wants)
		hasSeen(t, r, rules, "deer [10:00]")
	}
}

func TestARefusedListSaysWhichNameIsAtFault(t *testing.T) {
	r := open(t)
	equal(t, r.SetAliases([]Alias{{"roe", "fox"}, {"roe", "deer"}}).Error(),
		`camtrap: conflicting aliases: "roe" can't count as two different names`)
	equal(t, r.SetAliases([]Alias{{"Roe", "roe"}, {"roe", "deer"}}).Error(),
		`camtrap: conflicting aliases: a name counts as "roe", so that can't count as another`)
}

func TestAnAliasReopensAPhotograph(t *testing.T) {
	r := open(t, oakCard(tenDays, may(2, 10, 0)))
	bothVote(r, "deer", "10:00")
	is(t, r.VoteSeveral("10:00", "C", names("deer", "stoat")), nil)
	is(t, r.VoteSeveral("10:00", "D", names("deer", "weasel")), nil)
	equal(t, queue(r, rules.Agreement), names())

	is(t, r.SetAliases([]Alias{{"stoat", "mustelid"}, {"weasel", "mustelid"}}), nil)
	equal(t, must(r.NeedsOpinion(rules.Agreement)), []Unsettled{{
		Photo: "10:00", Camera: "oak", Time: may(2, 10, 0),
		Voters: names("A", "B", "C", "D"), Disputed: true, Present: names("deer"), Open: names("mustelid"),
	}})
	hasSeen(t, r, rules, "deer [10:00]")
	equal(t, tallyOf(t, r, AllTime()).Waiting, 1)
}
