package camtrap

import "testing"

func TestAnotherCamerasCardIsNotTakenForMoreOfThisOne(t *testing.T) {
	r := open(t)
	bothVote(r, "deer", upload(r, Card{"oak", tenDays, []Frame{{"p", may(2, 10, 0)}}})...)

	ashs := []Frame{{"q", may(3, 10, 0)}}
	err := errorOf(r.Upload(Card{"oak", tenDays, ashs}))
	is(t, err, ErrCardOverlaps)
	equal(t, err.Error(), "camtrap: overlapping card: the camera already has a card with those dates, "+
		"and this one shares no photograph with it")
	equal(t, tallyOf(t, r, AllTime()),
		Tally{WorkingSeconds: 10 * 86400, WorkingDays: 10, Species: []SpeciesRate{{"deer", 1, 0.1}}})

	bothVote(r, "deer", upload(r, Card{"ash", tenDays, ashs})...)
	equal(t, must(r.Rates(rules, AllTime())).Overall,
		Tally{WorkingSeconds: 20 * 86400, WorkingDays: 20, Species: []SpeciesRate{{"deer", 2, 0.1}}})
}

func TestACardGoesInByPartsThatShareAPhotograph(t *testing.T) {
	r := open(t)
	part := func(ids ...string) (int, error) {
		return r.Upload(Card{"oak", tenDays, convert(ids, func(id string) Frame { return Frame{id, may(2, 10, 0)} })})
	}
	equal(t, must(part()), 0)
	equal(t, must(part("p")), 1)
	equal(t, must(part("p", "q")), 1)
	equal(t, must(part("q")), 0)
	equal(t, must(part()), 0)
	is(t, errorOf(part("r")), ErrCardOverlaps)
	equal(t, must(part("r", "q")), 1)

	is(t, r.WithdrawCard("oak", tenDays), nil)
	equal(t, must(part("s")), 1)
}
