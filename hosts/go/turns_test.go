package camtrap

import (
	"fmt"
	"testing"
	"time"
)

// These tests stand in for a large register by holding its lock as a report would, so that their
// times don't depend on how fast the machine is.
const reportTime = 200 * time.Millisecond

func slowReport(r *Register) func() {
	return func() {
		r.mu.RLock()
		defer r.mu.RUnlock()
		time.Sleep(reportTime)
	}
}

// cardOfOne has one photograph, whose ID is its camera's name.
func cardOfOne(camera string) Card { return Card{camera, tenDays, []Frame{{camera, tenDays.Start}}} }

// Each may be made once for each card that numberedCards gives, in any order.
var numberedChanges = map[string]func(r *Register, n string) error{
	"upload":           func(r *Register, n string) error { return errorOf(r.Upload(cardOfOne("new " + n))) },
	"withdraw card":    func(r *Register, n string) error { return r.WithdrawCard(n, tenDays) },
	"outages":          func(r *Register, n string) error { return r.SetOutages(n, []Span{days(0, 1)}) },
	"checks":           func(r *Register, n string) error { return r.SetClockChecks(n, []ClockCheck{rightOnMay1}) },
	"vote":             func(r *Register, n string) error { return r.Vote(n, "cy", "fox") },
	"several":          func(r *Register, n string) error { return r.VoteSeveral(n, "cy", names("fox", "deer")) },
	"blank":            func(r *Register, n string) error { return r.VoteBlank(n, "cy") },
	"withdraw vote":    func(r *Register, n string) error { return r.WithdrawVote(n, "A") },
	"rule":             func(r *Register, n string) error { return r.Rule(names(n), "X", names("fox")) },
	"rule blank":       func(r *Register, n string) error { return r.RuleBlank(names(n), "X") },
	"withdraw rulings": func(r *Register, n string) error { return r.WithdrawRulings(names(n)) },
	"aliases":          func(r *Register, n string) error { return r.SetAliases([]Alias{{"deer", n}}) },
}

func numberedCards(t *testing.T, count int) *Register {
	r := open(t)
	for i := range count {
		bothVote(r, "deer", upload(r, cardOfOne(fmt.Sprint(i)))...)
	}
	return r
}

func withPauses(count int, call func(int)) {
	for i := range count {
		call(i)
		if i%20 == 0 {
			time.Sleep(reportTime / 20)
		}
	}
}

func TestNoKindOfChangeWaitsForAReportEach(t *testing.T) {
	orders := map[string]func(int, func(int)){"at once": allAtOnce, "in a row": oneAfterAnother, "with pauses": withPauses}
	for kind, change := range numberedChanges {
		for order, give := range orders {
			t.Run(kind+" "+order, func(t *testing.T) {
				t.Parallel()
				r, errs := numberedCards(t, 200), make([]error, 200)
				defer keepAsking(reportTime/2, slowReport(r))()
				returnsWithin(t, 15*reportTime, "200 changes", func() {
					give(200, func(i int) { errs[i] = change(r, fmt.Sprint(i)) })
				})
				equal(t, errs, make([]error, 200))
			})
		}
	}
}

func TestChangesDoNotHoldUpReportsForLong(t *testing.T) {
	for name, change := range map[string]func(*Register){
		"one vote": func(r *Register) { bothVote(r, "fox", "0") },
		"votes without pause": func(r *Register) {
			end := time.Now().Add(10 * reportTime)
			allAtOnce(4, func(int) {
				for time.Now().Before(end) {
					bothVote(r, "fox", "0")
				}
			})
		},
		"a queue of slow changes": func(r *Register) {
			allAtOnce(40, func(int) {
				r.mu.Lock()
				defer r.mu.Unlock()
				time.Sleep(reportTime / 4)
			})
		},
	} {
		t.Run(name, func(t *testing.T) {
			t.Parallel()
			r := numberedCards(t, 1)
			stop := keepAsking(reportTime/2, slowReport(r))
			change(r)
			var slowest time.Duration
			returnsWithin(t, 5*reportTime, "the last reports", func() { slowest = stop() })
			if slowest > 5*reportTime {
				t.Fatal("a report took", slowest)
			}
		})
	}
}

func TestReportsRunSideBySide(t *testing.T) {
	r := numberedCards(t, 1)
	r.mu.RLock()
	defer r.mu.RUnlock()
	returnsWithin(t, 30*time.Second, "a second report", func() { must(r.Visits(rules)) })
}

func TestAReportSeesEachChangeThatHasReturned(t *testing.T) {
	r := numberedCards(t, 8)
	allAtOnce(8, func(caller int) {
		camera := fmt.Sprint(caller)
		for out := int64(1); out <= 200; out++ {
			must(0, r.SetOutages(camera, []Span{{surveyStart, surveyStart.Add(time.Duration(out) * time.Second)}}))
			if got := must(r.Rates(rules, AllTime())).Cameras[caller].WorkingSeconds; got != 10*86400-out {
				t.Errorf("after an outage of %d seconds, camera %s had worked for %d", out, camera, got)
			}
		}
	})
}
