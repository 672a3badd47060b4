package camtrap

import "testing"

func TestAFoxBehindADeer(t *testing.T) {
	r := open(t, oakCard(tenDays, may(2, 10, 0), may(2, 10, 20), may(2, 10, 40)))
	bothVote(r, "deer", "10:00", "10:40")
	is(t, r.VoteSeveral("10:20", "A", names("deer", "fox")), nil)
	is(t, r.VoteSeveral("10:20", "B", names("fox", "deer", "fox")), nil)
	hasSeen(t, r, rules, "deer [10:00 10:20 10:40]", "fox [10:20]")
	equal(t, tallyOf(t, r, AllTime()).Species, []SpeciesRate{{"deer", 1, 0.1}, {"fox", 1, 0.1}})
	equal(t, queue(r, rules.Agreement), names())

	is(t, r.Vote("10:20", "B", "fox"), nil)
	hasSeen(t, r, rules, "deer [10:00]", "deer [10:40]", "fox [10:20]")
	equal(t, tallyOf(t, r, AllTime()).Waiting, 1)
	equal(t, must(r.NeedsOpinion(rules.Agreement)), []Unsettled{
		{"10:20", "oak", may(2, 10, 20), false, names("A", "B"), true, names("fox"), names("deer")},
	})

	is(t, r.Vote("10:20", "C", "fox"), nil)
	hasSeen(t, r, rules, "deer [10:00]", "deer [10:40]", "fox [10:20]")
	equal(t, queue(r, rules.Agreement), names())
}

func TestNoAgreement(t *testing.T) {
	r := open(t, oakCard(tenDays, may(2, 10, 0), may(2, 11, 0), may(2, 12, 0)))
	is(t, r.Vote("10:00", "A", "deer"), nil)
	is(t, r.Vote("10:00", "B", "fox"), nil)
	is(t, r.Vote("10:00", "C", "badger"), nil)
	is(t, r.VoteSeveral("11:00", "A", names("deer", "fox")), nil)
	is(t, r.VoteBlank("12:00", "A"), nil)
	is(t, r.VoteBlank("12:00", "B"), nil)
	is(t, r.VoteSeveral("12:00", "C", names("deer", "fox")), nil)
	hasSeen(t, r, rules)
	equal(t, tallyOf(t, r, AllTime()).Waiting, 2)
	want := []Unsettled{
		{"10:00", "oak", may(2, 10, 0), false, names("A", "B", "C"), true, names(), names()},
		{"11:00", "oak", may(2, 11, 0), false, names("A"), false, names(), names("deer", "fox")},
	}
	equal(t, must(r.NeedsOpinion(rules.Agreement)), want)

	is(t, r.VoteSeveral("11:00", "A", names()), ErrInvalid)
	is(t, r.VoteSeveral("11:00", "A", names("deer", "")), ErrInvalid)
	equal(t, must(r.NeedsOpinion(rules.Agreement)), want)
}

func TestEachSpeciesIsJudgedAlone(t *testing.T) {
	r := open(t, oakCard(tenDays, may(2, 10, 0)))
	is(t, r.VoteSeveral("10:00", "A", names("deer", "fox")), nil)
	is(t, r.VoteSeveral("10:00", "B", names("fox", "badger")), nil)
	is(t, r.VoteSeveral("10:00", "C", names("badger", "deer")), nil)
	hasSeen(t, r, rules, "badger [10:00]", "deer [10:00]", "fox [10:00]")
	equal(t, queue(r, rules.Agreement), names())

	stricter := Rules{Agreement{2, 67}, rules.QuietGap}
	hasSeen(t, r, stricter)
	equal(t, must(r.NeedsOpinion(stricter.Agreement)), []Unsettled{
		{"10:00", "oak", may(2, 10, 0), false, names("A", "B", "C"), true, names(), names("badger", "deer", "fox")},
	})
}

func TestBlankIsANameLikeAnyOther(t *testing.T) {
	r := open(t, oakCard(tenDays, may(2, 10, 0)))
	bothVote(r, "deer", "10:00")
	bothVote(r, "blank", "10:00")
	hasSeen(t, r, rules, "blank [10:00]")
	equal(t, tallyOf(t, r, AllTime()).Species, []SpeciesRate{{"blank", 1, 0.1}})

	is(t, r.VoteBlank("10:00", "B"), nil)
	hasSeen(t, r, rules)
	equal(t, must(r.NeedsOpinion(rules.Agreement)), []Unsettled{{
		Photo: "10:00", Camera: "oak", Time: may(2, 10, 0),
		Voters: names("A", "B"), Disputed: true, Present: names(), Open: names("blank"),
	}})
}
