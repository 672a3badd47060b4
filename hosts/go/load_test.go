package camtrap

import (
	"fmt"
	"sync"
	"testing"
	"time"
)

func TestUploadersVolunteersAndReadersAtOnce(t *testing.T) {
	r := open(t)
	stamps := make([]time.Duration, 90)
	for i := range stamps {
		stamps[i] = time.Duration(i) * time.Minute
	}
	same := card("oak", days(0, 2), stamps...)

	added := make([]int, 8)
	var group sync.WaitGroup
	for worker := range added {
		group.Add(1)
		go func() {
			defer group.Done()
			added[worker] = must(r.Upload(same))
			for _, frame := range same.Frames {
				must(0, r.Vote(frame.ID, fmt.Sprint("volunteer ", worker), "deer"))

				// Everyone votes in order, so what's settled is always one unbroken run.
				tally := must(r.Rates(rules, AllTime())).Overall
				if tally.WorkingDays != 2 || len(must(r.Visits(rules))) > 1 {
					t.Errorf("saw a half-made change: %+v", tally)
				}
			}
		}()
	}
	group.Wait()

	total := 0
	for _, count := range added {
		total += count
	}
	equal(t, total, 90)
	equal(t, must(r.NeedsOpinion(Agreement{MinVotes: 8, MinPercent: 100})), []Unsettled{})
	equal(t, must(r.Rates(rules, AllTime())).Overall.Species, []SpeciesRate{{"deer", 1, 0.5}})
}

// 100 cameras run for 20 cards of 30 days. Each card has 50 visits of 10 photographs.
func TestAMillionPhotographs(t *testing.T) {
	if testing.Short() {
		t.Skip("it's too slow under the race detector")
	}

	r := open(t)
	timed := func(name string, step func()) {
		start := time.Now()
		step()
		t.Log(name, time.Since(start).Round(time.Millisecond))
	}

	timed("fill", func() {
		for camera := range 100 {
			name := fmt.Sprint("camera ", camera)
			var checks []ClockCheck
			var outages []Span
			for month := range time.Duration(20) {
				span := days(month*30, month*30+30)
				uploadSeen(r, busyCard(name, span), "deer")
				outages = append(outages, days(month*30+25, month*30+30))
				checks = append(checks,
					ClockCheck{span.Start, span.Start, true},
					ClockCheck{span.End, span.End.Add(5 * time.Minute), false})
			}
			must(0, r.SetOutages(name, outages))
			must(0, r.SetClockChecks(name, checks))
		}
	})
	timed("rates", func() {
		equal(t, must(r.Rates(rules, AllTime())).Overall,
			Tally{50_000 * 86400, 50_000, []SpeciesRate{{"deer", 100_000, 2}}, 0, 0, 0})
	})
	timed("visits", func() { equal(t, len(must(r.Visits(rules))), 100_000) })
	timed("needs opinion", func() { equal(t, len(must(r.NeedsOpinion(Agreement{3, 66}))), 1_000_000) })
	timed("withdraw", func() { is(t, r.WithdrawCard("camera 0", days(0, 30)), nil) })
}

func busyCard(camera string, span Span) Card {
	frames := make([]Frame, 500)
	for i := range frames {
		stamp := span.Start.Add(time.Duration(i/10)*12*time.Hour + time.Duration(i%10)*time.Second)
		frames[i] = Frame{fmt.Sprintf("%s %054d", camera, stamp.Unix()), stamp}
	}
	return Card{camera, span, frames}
}
