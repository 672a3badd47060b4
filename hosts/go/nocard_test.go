package camtrap

import "testing"

func TestTheRatesNameCamerasWithALogAndNoCard(t *testing.T) {
	r := open(t)
	areNamed := func(want ...string) {
		t.Helper()
		for _, period := range []Span{AllTime(), days(31, 61)} {
			equal(t, must(r.Rates(rules, period)).CamerasWithNoCard, names(want...))
		}
	}

	bothVote(r, "deer", upload(r, oakCard(tenDays, may(2, 10, 0)))...)
	outages, checks := []Span{{may(3, 0, 0), may(8, 0, 0)}}, []ClockCheck{rightOnMay1}
	is(t, r.SetClockChecks("ash", checks), nil)
	is(t, r.SetOutages("Oak", outages), nil)
	areNamed("Oak", "ash")
	is(t, r.SetClockChecks("Oak", checks), nil)
	areNamed("Oak", "ash")
	equal(t, tallyOf(t, r, AllTime()),
		Tally{WorkingSeconds: 10 * 86400, WorkingDays: 10, Species: []SpeciesRate{{"deer", 1, 0.1}}})

	is(t, r.SetOutages("Oak", nil), nil)
	is(t, r.SetClockChecks("Oak", nil), nil)
	is(t, r.SetOutages("oak", outages), nil)
	areNamed("ash")
	equal(t, tallyOf(t, r, AllTime()),
		Tally{WorkingSeconds: 5 * 86400, WorkingDays: 5, Species: []SpeciesRate{{"deer", 1, 0.2}}})

	upload(r, Card{"ash", tenDays, nil})
	areNamed()
	is(t, r.WithdrawCard("ash", tenDays), nil)
	is(t, r.WithdrawCard("oak", tenDays), nil)
	areNamed("ash", "oak")
}
