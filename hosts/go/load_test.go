package camtrap

import (
	"fmt"
	"testing"
	"time"
)

func TestUploadersVolunteersAndReadersAtOnce(t *testing.T) {
	r := open(t)
	same := Card{"oak", days(0, 2), series("p", 90, may(1, 0, 0), time.Minute)}

	added := make([]int, 8)
	allAtOnce(len(added), func(worker int) {
		added[worker] = must(r.Upload(same))
		for _, frame := range same.Frames {
			must(0, r.Vote(frame.ID, fmt.Sprint("volunteer ", worker), "deer"))

			// Everyone votes in order, so what's settled is always one unbroken run.
			tally := must(r.Rates(rules, AllTime())).Overall
			if tally.WorkingDays != 2 || len(must(r.Visits(rules))) > 1 {
				t.Errorf("saw a half-made change: %+v", tally)
			}
		}
	})

	total := 0
	for _, count := range added {
		total += count
	}
	equal(t, total, 90)
	equal(t, must(r.NeedsOpinion(Agreement{MinVotes: 8, MinPercent: 100})), []Unsettled{})
	equal(t, must(r.Rates(rules, AllTime())).Overall.Species, []SpeciesRate{{"deer", 1, 0.5}})
}

func TestExpertsVolunteersAndReadersAtOnce(t *testing.T) {
	r := open(t)
	photos := upload(r, oakCard(tenDays, may(2, 10, 0), may(2, 10, 20), may(2, 10, 40)))
	bothVote(r, "fox", photos...)

	allAtOnce(8, func(worker int) {
		name := fmt.Sprint("worker ", worker)
		for range 50 {
			must(0, r.Rule(photos, name, names(name+"'s marten")))
			must(0, r.Vote("10:20", name, "fox"))

			// Each ruling and each withdrawal takes all three photographs at once.
			visits, overruled := must(r.Visits(rules)), must(r.Overruled(rules.Agreement))
			if len(visits) != 1 || len(visits[0].Shots) != 3 || len(overruled)%3 != 0 {
				t.Errorf("saw a half-made change: %+v and %+v", visits, overruled)
			}
			must(0, r.WithdrawRulings(photos))
		}
	})

	hasSeen(t, r, rules, "fox [10:00 10:20 10:40]")
	equal(t, queue(r, Agreement{MinVotes: 10, MinPercent: 100}), names("10:00", "10:40"))
}

func TestAliasesVolunteersAndReadersAtOnce(t *testing.T) {
	r := open(t, oakCard(tenDays, may(2, 10, 0), may(2, 10, 20), may(2, 10, 40)))
	bothVote(r, "stoat", "10:00", "10:20")
	is(t, r.Rule(names("10:40"), "X", names("weasel")), nil)

	allAtOnce(8, func(worker int) {
		name := fmt.Sprint("worker ", worker)
		for range 50 {
			must(0, r.SetAliases([]Alias{{"stoat", name + "'s mustelid"}, {"weasel", name + "'s mustelid"}}))
			must(0, r.Vote("10:20", name, "weasel"))

			// Whoever gave the list, it makes one species of the two.
			if visits := must(r.Visits(rules)); len(visits) != 1 || len(visits[0].Shots) != 3 {
				t.Errorf("saw a half-made change: %+v", visits)
			}
		}
	})

	is(t, r.SetAliases([]Alias{}), nil)
	hasSeen(t, r, rules, "stoat [10:00]", "weasel [10:20 10:40/X]")
}

// 100 cameras run for 20 cards of 30 days. Each card has 50 visits of 10 photographs.
func TestAMillionPhotographs(t *testing.T) {
	if testing.Short() {
		t.Skip("it's too slow under the race detector")
	}

	r := open(t)
	var ids []string
	t.Log("fill", timeOf(func() {
		for camera := range 100 {
			name := fmt.Sprint("camera ", camera)
			var checks []ClockCheck
			var outages []Span
			for month := range time.Duration(20) {
				span := days(month*30, month*30+30)
				photos := upload(r, busyCard(name, span))
				bothVote(r, "deer", photos...)
				ids = append(ids, photos...)
				outages = append(outages, days(month*30+25, month*30+30))
				checks = append(checks,
					ClockCheck{span.Start, span.Start, true},
					ClockCheck{span.End, span.End.Add(5 * time.Minute), false})
			}
			must(0, r.SetOutages(name, outages))
			must(0, r.SetClockChecks(name, checks))
		}
	}))
	t.Log("rates", timeOf(func() {
		equal(t, must(r.Rates(rules, AllTime())).Overall,
			Tally{WorkingSeconds: 50_000 * 86400, WorkingDays: 50_000, Species: []SpeciesRate{{"deer", 100_000, 2}}})
	}))
	t.Log("visits", timeOf(func() { equal(t, len(must(r.Visits(rules))), 100_000) }))
	t.Log("needs opinion", timeOf(func() { equal(t, len(must(r.NeedsOpinion(Agreement{3, 66}))), 1_000_000) }))
	t.Log("rule", timeOf(func() { is(t, r.Rule(ids, "X", names("marten")), nil) }))
	t.Log("overruled", timeOf(func() { equal(t, len(must(r.Overruled(rules.Agreement))), 1_000_000) }))
	t.Log("withdraw rulings", timeOf(func() { is(t, r.WithdrawRulings(ids), nil) }))
	t.Log("rates with every vote renamed", timeOf(func() {
		is(t, r.SetAliases([]Alias{{"deer", "roe"}}), nil)
		equal(t, must(r.Rates(rules, AllTime())).Overall.Species, []SpeciesRate{{"roe", 100_000, 2}})
	}))
	t.Log("withdraw", timeOf(func() { is(t, r.WithdrawCard("camera 0", days(0, 30)), nil) }))
}

// A list of species has no limit, so nothing may go through one for each of its names.
func TestAMillionSpeciesInOnePhotograph(t *testing.T) {
	if testing.Short() {
		t.Skip("it's too slow under the race detector")
	}

	r, species := open(t, oakCard(tenDays, may(2, 10, 0))), make([]string, 1_000_000)
	for i := range species {
		species[i] = fmt.Sprint(i)
	}
	is(t, r.VoteSeveral("10:00", "A", species), nil)
	equal(t, len(must(r.NeedsOpinion(rules.Agreement))[0].Open), len(species))
	is(t, r.VoteSeveral("10:00", "B", species), nil)
	equal(t, len(must(r.Rates(rules, AllTime())).Overall.Species), len(species))
	is(t, r.Rule(names("10:00"), "X", species[1:]), nil)
	equal(t, len(must(r.Overruled(rules.Agreement))), 1)

	// One species is now open, and the ruling has all the others.
	is(t, r.VoteSeveral("10:00", "B", species[1:]), nil)
	hasOverruled(t, r, rules.Agreement)

	// A list of aliases has no limit either.
	aliases := make([]Alias, len(species))
	for i, name := range species {
		aliases[i] = Alias{name, fmt.Sprint("pair ", i/2)}
	}
	is(t, r.SetAliases(aliases), nil)
	equal(t, len(must(r.Visits(rules))), len(species)/2)
	hasOverruled(t, r, rules.Agreement)
}

func busyCard(camera string, span Span) Card {
	frames := make([]Frame, 500)
	for i := range frames {
		stamp := span.Start.Add(time.Duration(i/10)*12*time.Hour + time.Duration(i%10)*time.Second)
		frames[i] = Frame{fmt.Sprintf("%s %054d", camera, stamp.Unix()), stamp}
	}
	return Card{camera, span, frames}
}
