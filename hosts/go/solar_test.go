package camtrap

import (
	"fmt"
	"slices"
	"testing"
	"time"
)

const tenYears = 3650

// solarLog has an outage on each day until 06:00, when the clock starts again at factoryTime.
func solarLog() (outages []Span, checks []ClockCheck) {
	for i := range time.Duration(tenYears) {
		dawn := surveyStart.Add(i*day + 6*time.Hour)
		outages = append(outages, Span{surveyStart.Add(i * day), dawn})
		checks = append(checks, ClockCheck{dawn, factoryTime, true})
	}
	return outages, checks
}

// solarCard has photographs in tens, stamped 200 seconds apart from the first.
func solarCard(first time.Time, count int) Card {
	frames := make([]Frame, count)
	for i := range frames {
		frames[i] = Frame{fmt.Sprint(i), first.Add(time.Duration(i%10) * 200 * time.Second)}
	}
	return Card{"oak", days(0, tenYears), frames}
}

func TestASolarCameraThatResetsEachNight(t *testing.T) {
	if testing.Short() {
		t.Skip("it's too slow under the race detector")
	}

	r, card := open(t), solarCard(factoryTime, 10*tenYears)
	outages, checks := solarLog()
	ids := upload(r, card)
	bothVote(r, "deer", ids...)
	is(t, r.SetOutages("oak", outages), nil)
	is(t, r.SetClockChecks("oak", checks), nil)

	var rates Rates
	var found int
	const limit = 10 * time.Second
	returnsWithin(t, limit, "rates", func() { rates = must(r.Rates(rules, AllTime())) })
	equal(t, rates.Overall,
		Tally{WorkingSeconds: 2737.5 * 86400, WorkingDays: 2737.5, Species: []SpeciesRate{{"deer", 1, 1 / 2737.5}}, VisitsInDoubt: 1})
	returnsWithin(t, limit, "visits", func() { found = len(must(r.Visits(rules))) })
	equal(t, found, 1)
	returnsWithin(t, limit, "needs opinion", func() { found = len(must(r.NeedsOpinion(Agreement{3, 66}))) })
	equal(t, found, len(card.Frames))
	is(t, r.RuleBlank(ids, "X"), nil)
	returnsWithin(t, limit, "overruled", func() { found = len(must(r.Overruled(rules.Agreement))) })
	equal(t, found, len(card.Frames))
}

// Every setting ties for these stamps, in each way that settings can. No photograph may then cost
// the settings times the outages, which would be several milliseconds.
func TestSolarLogsDoNotMultiplyInAnyReport(t *testing.T) {
	if testing.Short() {
		t.Skip("it's too slow under the race detector")
	}

	inOrder, checks := solarLog()
	backward := slices.Clone(inOrder)
	slices.Reverse(backward)
	logs := map[string][]Span{"in order": inOrder, "backward and twice": slices.Concat(backward, backward)}

	for stamps, first := range map[string]time.Duration{
		"in working time":         0,
		"in an outage":            20 * time.Hour,
		"never shown":             30 * time.Hour,
		"never shown, in outages": -3 * time.Hour,
	} {
		for order, outages := range logs {
			t.Run(stamps+" "+order, func(t *testing.T) {
				r, card := open(t), solarCard(factoryTime.Add(first), 2000)
				ids := upload(r, card)
				bothVote(r, "deer", ids...)
				is(t, r.SetOutages("oak", outages), nil)
				is(t, r.SetClockChecks("oak", checks), nil)

				const limit = 2 * time.Second
				untagged := Rules{Agreement{3, 66}, rules.QuietGap}
				returnsWithin(t, limit, "rates", func() { must(r.Rates(rules, AllTime())) })
				returnsWithin(t, limit, "rates, untagged", func() { must(r.Rates(untagged, AllTime())) })
				returnsWithin(t, limit, "visits", func() { must(r.Visits(rules)) })
				returnsWithin(t, limit, "needs opinion", func() { must(r.NeedsOpinion(untagged.Agreement)) })
				is(t, r.RuleBlank(ids, "X"), nil)
				returnsWithin(t, limit, "overruled", func() { must(r.Overruled(rules.Agreement)) })
			})
		}
	}
}
