package camtrap

import (
	"fmt"
	"sync"
	"testing"
	"time"
)

// keepAsking starts a report at each interval, whether or not the last has returned. Its result stops
// that, waits for them all, and returns how long the slowest took.
func keepAsking(interval time.Duration, report func()) (stop func() time.Duration) {
	var group sync.WaitGroup
	var mu sync.Mutex
	var slowest time.Duration
	ticker, stopped := time.NewTicker(interval), make(chan bool)
	go func() {
		for {
			group.Add(1)
			go func() {
				defer group.Done()
				took := timeOf(report)
				mu.Lock()
				defer mu.Unlock()
				slowest = max(slowest, took)
			}()
			select {
			case <-ticker.C:
			case <-stopped:
				return
			}
		}
	}()

	time.Sleep(interval / 2)
	return func() time.Duration {
		stopped <- true
		ticker.Stop()
		group.Wait()
		return slowest
	}
}

func timeOf(call func()) time.Duration {
	start := time.Now()
	call()
	return time.Since(start)
}

func allAtOnce(count int, call func(int)) {
	var group sync.WaitGroup
	for i := range count {
		group.Add(1)
		go func() {
			defer group.Done()
			call(i)
		}()
	}
	group.Wait()
}

func oneAfterAnother(count int, call func(int)) {
	for i := range count {
		call(i)
	}
}

// returnsWithin doesn't wait beyond the limit, so the call may still be under way if the test fails.
func returnsWithin(t *testing.T, limit time.Duration, name string, call func()) {
	t.Helper()
	took := make(chan time.Duration, 1)
	go func() { took <- timeOf(call) }()
	select {
	case elapsed := <-took:
		t.Log(name, elapsed.Round(time.Millisecond))
	case <-time.After(limit):
		t.Fatalf("%s took over %v", name, limit)
	}
}

// slow/busy.sh runs this.
func TestABusyPage(t *testing.T) {
	if testing.Short() {
		t.Skip("it's too slow under the race detector")
	}

	r := open(t)
	var untagged []string
	for camera := range 100 {
		stamps := make([]time.Duration, 10_000)
		for i := range stamps {
			stamps[i] = time.Duration(i) * 50 * time.Minute
		}
		year := card(fmt.Sprint("camera ", camera), days(0, 365), stamps...)
		must(r.Upload(year))
		bothVote(r, "deer", idsOn(year)[:9000]...)
		untagged = append(untagged, idsOn(year)[9000:]...)
	}

	// The times are in proportion to one report's, which is taken as 0.8 seconds. That's the quickest
	// of three, so that the reports are sure to overlap.
	rates := func() { must(r.Rates(rules, AllTime())) }
	second := min(timeOf(rates), timeOf(rates), timeOf(rates)) * 5 / 4
	vote := func(volunteer string) func(int) {
		return func(i int) {
			if err := r.Vote(untagged[i%len(untagged)], volunteer, "deer"); err != nil && !t.Failed() {
				t.Error(err)
			}
		}
	}

	stop := keepAsking(second/2, rates)
	defer func() {
		slowest := stop()
		t.Log("the slowest report", slowest.Round(time.Millisecond))
		equal(t, slowest < 5*second, true)
	}()

	returnsWithin(t, 5*second, "200 votes at once", func() { allAtOnce(200, vote("ann")) })
	time.Sleep(second)
	returnsWithin(t, 5*second, "200 votes in a row", func() { oneAfterAnother(200, vote("bob")) })
	equal(t, must(r.Rates(rules, AllTime())).Overall.Waiting, len(untagged)-200)

	end := time.Now().Add(6 * second)
	allAtOnce(4, func(caller int) {
		for i, give := 0, vote(fmt.Sprint(caller)); time.Now().Before(end); i++ {
			give(i)
		}
	})
}
