package camtrap

import (
	"testing"
	"time"
)

func TestAnotherCamerasCardIsNotTakenForMoreOfThisOne(t *testing.T) {
	r := open(t)
	bothVote(r, "deer", upload(r, Card{"oak", tenDays, []Frame{{"p", may(2, 10, 0)}}})...)

	ashs := []Frame{{"q", may(3, 10, 0)}}
	err := errorOf(r.Upload(Card{"oak", tenDays, ashs}))
	is(t, err, ErrCardOverlaps)
	equal(t, err.Error(), "camtrap: overlapping card: the camera already has a card with those dates, "+
		"and this one shares no photograph with it")
	equal(t, tallyOf(t, r, AllTime()),
		Tally{WorkingSeconds: 10 * 86400, WorkingDays: 10, Species: []SpeciesRate{{"deer", 1, 0.1}}})

	bothVote(r, "deer", upload(r, Card{"ash", tenDays, ashs})...)
	equal(t, must(r.Rates(rules, AllTime())).Overall,
		Tally{WorkingSeconds: 20 * 86400, WorkingDays: 20, Species: []SpeciesRate{{"deer", 2, 0.1}}})
}

func TestACardGoesInByPartsThatShareAPhotograph(t *testing.T) {
	r := open(t)
	part := func(ids ...string) (int, error) {
		return r.Upload(Card{"oak", tenDays, convert(ids, func(id string) Frame { return Frame{id, may(2, 10, 0)} })})
	}
	equal(t, must(part()), 0)
	equal(t, must(part("p")), 1)
	equal(t, must(part("p", "q")), 1)
	equal(t, must(part("q")), 0)
	equal(t, must(part()), 0)
	is(t, errorOf(part("r")), ErrCardOverlaps)
	equal(t, must(part("r", "q")), 1)

	is(t, r.WithdrawCard("oak", tenDays), nil)
	equal(t, must(part("s")), 1)
}

func TestACardsOwnFaultComesBeforeItsOverlap(t *testing.T) {
	r := open(t)
	bothVote(r, "deer", upload(r, oakCard(tenDays, may(2, 10, 0)))...)
	is(t, errorOf(r.Upload(Card{"oak", tenDays, []Frame{{"q", time.Time{}}}})), ErrInvalid)
	is(t, errorOf(r.Upload(Card{"oak", tenDays, []Frame{{"q", may(3, 10, 0)}}})), ErrCardOverlaps)
	is(t, r.Vote("q", "A", "deer"), ErrUnknownPhoto)
	equal(t, tallyOf(t, r, AllTime()),
		Tally{WorkingSeconds: 10 * 86400, WorkingDays: 10, Species: []SpeciesRate{{"deer", 1, 0.1}}})
}

func TestAnEmptyCardIsTheSameCard(t *testing.T) {
	r, card := open(t), oakCard(tenDays, may(2, 10, 0))
	bothVote(r, "deer", upload(r, card)...)
	equal(t, must(r.Upload(oakCard(tenDays))), 0)

	is(t, r.WithdrawCard("oak", tenDays), nil)
	equal(t, must(r.Rates(rules, AllTime())),
		Rates{Cameras: []CameraTally{}, Overall: Tally{Species: []SpeciesRate{}}, CamerasWithNoCard: names()})

	equal(t, must(r.Upload(card)), 1)
	equal(t, tallyOf(t, r, AllTime()),
		Tally{WorkingSeconds: 10 * 86400, WorkingDays: 10, Species: []SpeciesRate{{"deer", 1, 0.1}}})
}

func TestACardInAnotherTimeZoneIsTheSameCard(t *testing.T) {
	r, east := open(t), time.FixedZone("two hours east", 2*60*60)
	span, stamp := Span{tenDays.Start.In(east), tenDays.End.In(east)}, may(2, 10, 0)
	equal(t, must(r.Upload(Card{"oak", span, []Frame{{"p", stamp.Add(900 * time.Millisecond).In(east)}}})), 1)
	equal(t, must(r.Upload(Card{"oak", tenDays, []Frame{{"p", stamp}}})), 0)
	equal(t, must(r.NeedsOpinion(rules.Agreement)), []Unsettled{
		{Photo: "p", Camera: "oak", Time: stamp, Voters: names(), Present: names(), Open: names()},
	})
}
