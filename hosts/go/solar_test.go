package camtrap

import (
	"fmt"
	"testing"
	"time"
)

const tenYears = 3650

var factoryTime = date(2020, time.January, 1)

// solarLog has an outage on each day until 06:00, when the clock starts again at factoryTime.
func solarLog() (outages []Span, checks []ClockCheck) {
	for i := range time.Duration(tenYears) {
		dawn := at(i*day + 6*time.Hour)
		outages = append(outages, Span{at(i * day), dawn})
		checks = append(checks, ClockCheck{dawn, factoryTime, true})
	}
	return outages, checks
}

// solarCard has ten photographs for each day, stamped 200 seconds apart from the first.
func solarCard(first time.Time) Card {
	frames := make([]Frame, 10*tenYears)
	for i := range frames {
		frames[i] = Frame{fmt.Sprint(i), first.Add(time.Duration(i%10) * 200 * time.Second)}
	}
	return Card{"oak", days(0, tenYears), frames}
}

func TestASolarCameraThatResetsEachNight(t *testing.T) {
	if testing.Short() {
		t.Skip("it's too slow under the race detector")
	}

	r, card := open(t), solarCard(factoryTime)
	outages, checks := solarLog()
	uploadSeen(r, card, "deer")
	is(t, r.SetOutages("oak", outages), nil)
	is(t, r.SetClockChecks("oak", checks), nil)

	var rates Rates
	var found int
	const limit = 10 * time.Second
	returnsWithin(t, limit, "rates", func() { rates = must(r.Rates(rules, AllTime())) })
	equal(t, rates.Overall, Tally{2737.5 * 86400, 2737.5, []SpeciesRate{{"deer", 1, 1 / 2737.5}}, 0, 1, 0})
	returnsWithin(t, limit, "visits", func() { found = len(must(r.Visits(rules))) })
	equal(t, found, 1)
	returnsWithin(t, limit, "needs opinion", func() { found = len(must(r.NeedsOpinion(Agreement{3, 66}))) })
	equal(t, found, len(card.Frames))
	is(t, r.RuleBlank(idsOn(card), "X"), nil)
	returnsWithin(t, limit, "overruled", func() { found = len(must(r.Overruled(rules.Agreement))) })
	equal(t, found, len(card.Frames))
}
