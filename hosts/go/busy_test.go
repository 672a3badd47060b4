package camtrap

import (
	"fmt"
	"testing"
	"time"
)

// slow/busy.sh runs this.
func TestABusyPage(t *testing.T) {
	if testing.Short() {
		t.Skip("it's too slow under the race detector")
	}

	r := open(t)
	var untagged []string
	for camera := range 100 {
		name := fmt.Sprint("camera ", camera)
		ids := upload(r, Card{name, days(0, 365), series(name+"-", 10_000, may(1, 0, 0), 50*time.Minute)})
		bothVote(r, "deer", ids[:9000]...)
		untagged = append(untagged, ids[9000:]...)
	}

	// The times are in proportion to one report's, which is taken as 0.8 seconds. That's the quickest
	// of three, so that the reports are sure to overlap.
	rates := func() { must(r.Rates(rules, AllTime())) }
	second := min(timeOf(rates), timeOf(rates), timeOf(rates)) * 5 / 4
	vote := func(volunteer string) func(int) {
		return func(i int) {
			if err := r.Vote(untagged[i%len(untagged)], volunteer, "deer"); err != nil && !t.Failed() {
				t.Error(err)
			}
		}
	}

	stop := keepAsking(second/2, rates)
	defer func() {
		slowest := stop()
		t.Log("the slowest report", slowest)
		equal(t, slowest < 5*second, true)
	}()

	returnsWithin(t, 5*second, "200 votes at once", func() { allAtOnce(200, vote("ann")) })
	time.Sleep(second)
	returnsWithin(t, 5*second, "200 votes in a row", func() { oneAfterAnother(200, vote("bob")) })
	equal(t, must(r.Rates(rules, AllTime())).Overall.Waiting, len(untagged)-200)

	end := time.Now().Add(6 * second)
	allAtOnce(4, func(caller int) {
		for i, give := 0, vote(fmt.Sprint(caller)); time.Now().Before(end); i++ {
			give(i)
		}
	})
}
