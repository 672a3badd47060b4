package camtrap

import (
	"testing"
	"time"
)

func millis(start, end time.Duration) Span {
	return Span{surveyStart.Add(start * time.Millisecond), surveyStart.Add(end * time.Millisecond)}
}

func workingSeconds(r *Register) int64 {
	return must(r.Rates(rules, AllTime())).Overall.WorkingSeconds
}

func TestTheLastFractionOfAnOutageIsNotWorkingTime(t *testing.T) {
	r := open(t, oakCard(millis(0, 100_000)))
	is(t, r.SetOutages("oak", []Span{millis(10_000, 20_900)}), nil)
	equal(t, workingSeconds(r), 89)
}

func TestABriefOutageDoesNotCostTheOthers(t *testing.T) {
	r := open(t, oakCard(millis(0, 100_000)))
	is(t, r.SetOutages("oak", []Span{millis(0, 50_000), millis(60_100, 60_900)}), nil)
	equal(t, workingSeconds(r), 49)
}

// This tries every pair of quarter seconds, on a card of four seconds at each of several dates.
func TestASecondOnlyCountsIfAnOutageLeavesAllOfIt(t *testing.T) {
	const length, step = 4 * time.Second, time.Second / 4
	for _, base := range []time.Time{AllTime().Start, time.Unix(-2, 0), surveyStart, AllTime().End.Add(-length)} {
		r := open(t, oakCard(Span{base, base.Add(length)}))
		for start := time.Duration(0); start < length; start += step {
			for end := time.Duration(0); end < length+time.Second; end += step {
				err := r.SetOutages("oak", []Span{{base.Add(start), base.Add(end)}})
				if end <= start {
					is(t, err, ErrInvalid)
					continue
				}

				var want int64
				for second := time.Duration(0); second < length; second += time.Second {
					if second+time.Second <= start || end <= second {
						want++
					}
				}
				if got := workingSeconds(r); err != nil || got != want {
					t.Fatalf("out from %v to %v after %v: got %d seconds and %v, want %d", start, end, base, got, err, want)
				}
			}
		}
	}
}
