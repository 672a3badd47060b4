package camtrap

// The helpers that more than one file of tests uses.

import (
	"errors"
	"fmt"
	"reflect"
	"strings"
	"sync"
	"testing"
	"time"
)

func equal[T any](t *testing.T, got, want T) {
	t.Helper()
	if !reflect.DeepEqual(got, want) {
		t.Fatalf("got  %+v\nwant %+v", got, want)
	}
}

func is(t *testing.T, got, want error) {
	t.Helper()
	if !errors.Is(got, want) {
		t.Fatalf("got error %v, want %v", got, want)
	}
}

func must[T any](value T, err error) T {
	if err != nil {
		panic(err)
	}
	return value
}

func errorOf[T any](_ T, err error) error { return err }

// names is never nil, and nor is a list in an answer.
func names(each ...string) []string { return append([]string{}, each...) }

const day = 24 * time.Hour

// may is a time in May 2026, when the tests' surveys begin.
func may(day, hour, minute int) time.Time {
	return time.Date(2026, time.May, day, hour, minute, 0, 0, time.UTC)
}

var surveyStart = may(1, 0, 0)

// factoryTime is what a camera's clock shows when it has just reset.
var factoryTime = time.Date(2020, time.January, 1, 0, 0, 0, 0, time.UTC)

// days counts from surveyStart.
func days(start, end time.Duration) Span {
	return Span{surveyStart.Add(start * day), surveyStart.Add(end * day)}
}

var tenDays = Span{may(1, 0, 0), may(11, 0, 0)}

var rightOnMay1 = ClockCheck{tenDays.Start, tenDays.Start, false}

var rules = Rules{Agreement{MinVotes: 2, MinPercent: 66}, 30 * time.Minute}

// oakCard names each photograph for the time of day that it's stamped with, as in "10:20".
func oakCard(span Span, stamps ...time.Time) Card {
	return Card{"oak", span, convert(stamps, func(stamp time.Time) Frame {
		return Frame{stamp.Format("15:04"), stamp}
	})}
}

// series returns photographs at a steady interval. Their IDs are the prefix and a number, from 0.
func series(prefix string, count int, first time.Time, interval time.Duration) []Frame {
	frames := make([]Frame, count)
	for i := range frames {
		frames[i] = Frame{fmt.Sprint(prefix, i), first.Add(time.Duration(i) * interval)}
	}
	return frames
}

// open returns a register that holds these cards, and closes it when the test ends.
func open(t *testing.T, cards ...Card) *Register {
	r := New()
	t.Cleanup(r.Close)
	for _, card := range cards {
		upload(r, card)
	}
	return r
}

// upload returns the IDs of the card's photographs.
func upload(r *Register, card Card) []string {
	must(r.Upload(card))
	return convert(card.Frames, func(frame Frame) string { return frame.ID })
}

// bothVote has volunteers A and B name the species in each photograph.
func bothVote(r *Register, species string, photos ...string) {
	for _, photo := range photos {
		must(0, r.Vote(photo, "A", species))
		must(0, r.Vote(photo, "B", species))
	}
}

// hasSeen takes each visit as its species, its photographs and their experts, as in "fox [10:00 10:20/X]".
func hasSeen(t *testing.T, r *Register, rules Rules, want ...string) {
	t.Helper()
	equal(t, convert(must(r.Visits(rules)), func(visit Visit) string {
		return fmt.Sprint(visit.Species, " ", convert(visit.Shots, func(shot Shot) string {
			return strings.TrimSuffix(shot.Photo+"/"+shot.Expert, "/")
		}))
	}), names(want...))
}

func hasOverruled(t *testing.T, r *Register, agreement Agreement, want ...Overruled) {
	t.Helper()
	equal(t, must(r.Overruled(agreement)), append([]Overruled{}, want...))
}

func queue(r *Register, agreement Agreement) []string {
	return convert(must(r.NeedsOpinion(agreement)), func(each Unsettled) string { return each.Photo })
}

// tallyOf checks that oak is the only camera, and that its figures are the overall ones.
func tallyOf(t *testing.T, r *Register, period Span) Tally {
	t.Helper()
	rates := must(r.Rates(rules, period))
	equal(t, rates.Cameras, []CameraTally{{"oak", rates.Overall}})
	return rates.Overall
}

func timeOf(call func()) time.Duration {
	start := time.Now()
	call()
	return time.Since(start).Round(time.Millisecond)
}

// returnsWithin doesn't wait beyond the limit, so the call may still be under way if the test fails.
func returnsWithin(t *testing.T, limit time.Duration, name string, call func()) {
	t.Helper()
	took := make(chan time.Duration, 1)
	go func() { took <- timeOf(call) }()
	select {
	case elapsed := <-took:
		t.Log(name, elapsed)
	case <-time.After(limit):
		t.Fatalf("%s took over %v", name, limit)
	}
}

// allAtOnce makes each call in its own goroutine, and waits for them all.
func allAtOnce(count int, call func(int)) {
	var group sync.WaitGroup
	for i := range count {
		group.Add(1)
		go func() {
			defer group.Done()
			call(i)
		}()
	}
	group.Wait()
}

func oneAfterAnother(count int, call func(int)) {
	for i := range count {
		call(i)
	}
}

// keepAsking starts a report at each interval, whether or not the last has returned. Its result stops
// that, waits for them all, and returns how long the slowest took.
func keepAsking(interval time.Duration, report func()) (stop func() time.Duration) {
	var group sync.WaitGroup
	var mu sync.Mutex
	var slowest time.Duration
	ticker, stopped := time.NewTicker(interval), make(chan bool)
	go func() {
		for {
			group.Add(1)
			go func() {
				defer group.Done()
				took := timeOf(report)
				mu.Lock()
				defer mu.Unlock()
				slowest = max(slowest, took)
			}()
			select {
			case <-ticker.C:
			case <-stopped:
				return
			}
		}
	}()

	time.Sleep(interval / 2)
	return func() time.Duration {
		stopped <- true
		ticker.Stop()
		group.Wait()
		return slowest
	}
}
