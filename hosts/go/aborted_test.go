//go:build probe

package camtrap

import (
	"errors"
	"strings"
	"testing"
)

func answers(r *Register) []any {
	return convert(reports, func(each report) any { return must(each.make(r)) })
}

// starve makes a call on one register after another, and has memory run out at each of its
// allocations in turn. It checks each of those, and that none leaks, and returns how many there were.
func starve(t *testing.T, c call, check func(r *Register, err error)) int {
	for allowed := 0; ; allowed++ {
		before := blocksInUse()
		r := fill(open(t))
		var err error
		if !ration(allowed, func() { err = c.make(r) }) {
			is(t, err, c.wants)
			return allowed
		}
		check(r, err)
		r.Close()
		equal(t, blocksInUse(), before)
	}
}

func isOutOfMemory(t *testing.T, err error) {
	t.Helper()
	is(t, err, ErrAborted)
	equal(t, err.Error(), "camtrap: the call was aborted: Memory")
}

func TestAnAbortedReportLeavesTheRegisterAsItWas(t *testing.T) {
	want := answers(fill(open(t)))
	for i, report := range reports {
		t.Run(report.name, func(t *testing.T) {
			var got any
			ask := func(r *Register) (err error) { got, err = report.make(r); return err }
			aborts := 0
			starve(t, call{report.name, ask, nil}, func(r *Register, err error) {
				if err == nil {
					// A heap sometimes asks for a block that it can do without.
					equal(t, got, want[i])
				} else {
					isOutOfMemory(t, err)
					aborts++
				}
				equal(t, answers(r), want)
			})
			equal(t, aborts > 0, true)
		})
	}
}

func TestRetryingAnAbortedReportDoesNotUseUpMemory(t *testing.T) {
	r := fill(open(t))
	before := blocksInUse()
	for allowed := 0; ration(allowed, func() { r.Rates(rules, AllTime()) }); allowed++ {
		equal(t, blocksInUse(), before)
	}
}

func TestAnAbortedChangeClosesOnlyItsOwnRegister(t *testing.T) {
	other := fill(open(t))
	want := answers(other)
	each(t, func(t *testing.T, c call) {
		aborts := starve(t, c, func(r *Register, err error) {
			isOutOfMemory(t, err)
			is(t, c.make(r), ErrClosed)
			is(t, errorOf(r.Visits(rules)), ErrClosed)
		})
		equal(t, aborts > 0, !strings.HasPrefix(c.name, "withdraw"))
	}, changes)
	equal(t, answers(other), want)
}

// A refusal is still one if there's no memory left to word it.
func TestARefusalOutlastsALackOfMemory(t *testing.T) {
	want := answers(fill(open(t)))
	each(t, func(t *testing.T, c call) {
		var last error
		starve(t, c, func(r *Register, err error) {
			last = err
			if errors.Is(err, ErrAborted) {
				is(t, c.make(r), ErrClosed)
				return
			}
			is(t, err, c.wants)
			equal(t, answers(r), want)
		})
		if last != nil {
			is(t, last, c.wants)
		}
	}, refusedReads, refusedChanges)
}

func TestCallersThatWaitedForAnAbortedChangeFindItClosed(t *testing.T) {
	r := fill(open(t))
	errs := make([]error, 8)
	ration(0, func() {
		allAtOnce(len(errs), func(i int) { errs[i] = r.Vote(settled, "cy", fox) })
	})

	aborted := 0
	for _, err := range errs {
		if errors.Is(err, ErrAborted) {
			aborted++
		} else {
			is(t, err, ErrClosed)
		}
	}
	equal(t, aborted, 1)
}
