//go:build probe

package camtrap

import (
	"runtime"
	"strings"
	"testing"
	"time"
	"unsafe"
)

// A heap pools its small blocks, so only a long name or list is sure to be one that the probe sees.
func long(name string) string { return name + strings.Repeat(".", 1<<16) }

var oak, ford, elm = long("oak"), long("ford"), long("elm")
var deer, otter, fox = long("deer"), long("otter"), long("fox")

func dailyChecks(count time.Duration) (checks []ClockCheck) {
	for i := range count {
		checks = append(checks, ClockCheck{at(i * day), at(i * day), true})
	}
	return checks
}

// fill gives a register something for every list in every report.
func fill(r *Register) *Register {
	uploadSeen(r, card(oak, days(0, 7), 0, time.Minute, day), deer)
	must(r.Upload(card(ford, days(0, 7), 0)))
	must(0, r.Vote(ford+"-0s", long("ann"), otter))
	must(0, r.Rule(names(oak+"-1m0s"), long("xi"), names(otter, fox)))
	must(0, r.SetAliases([]Alias{{otter, long("mustelid")}}))
	must(0, r.SetOutages(oak, []Span{days(2, 3)}))
	must(0, r.SetClockChecks(oak, []ClockCheck{{at(day), at(day), true}}))
	must(0, r.SetOutages(long("Oak"), []Span{days(2, 3)}))
	return r
}

// A call is made on a filled register, and wants is the error that it should return.
type call struct {
	name  string
	make  func(*Register) error
	wants error
}

type report struct {
	name string
	make func(*Register) (any, error)
}

var reports = []report{
	{"visits", func(r *Register) (any, error) { return r.Visits(rules) }},
	{"rates", func(r *Register) (any, error) { return r.Rates(rules, AllTime()) }},
	{"needs opinion", func(r *Register) (any, error) { return r.NeedsOpinion(rules.Agreement) }},
	{"overruled", func(r *Register) (any, error) { return r.Overruled(rules.Agreement) }},
}

var reads = convert(reports, func(each report) call {
	return call{each.name, func(r *Register) error { return errorOf(each.make(r)) }, nil}
})

var refusedReads = []call{
	{"bad visits", func(r *Register) error { return errorOf(r.Visits(Rules{})) }, ErrInvalid},
	{"bad rates", func(r *Register) error { return errorOf(r.Rates(rules, Span{})) }, ErrInvalid},
	{"bad agreement", func(r *Register) error { return errorOf(r.NeedsOpinion(Agreement{})) }, ErrInvalid},
	{"bad overruled", func(r *Register) error { return errorOf(r.Overruled(Agreement{})) }, ErrInvalid},
}

var changes = []call{
	{"upload", func(r *Register) error { return errorOf(r.Upload(card(elm, days(0, 7), 0, day))) }, nil},
	{"withdraw card", func(r *Register) error { return r.WithdrawCard(oak, days(0, 7)) }, nil},
	{"outages", func(r *Register) error { return r.SetOutages(elm, []Span{days(0, 1)}) }, nil},
	{"checks", func(r *Register) error { return r.SetClockChecks(oak, dailyChecks(4096)) }, nil},
	{"vote", func(r *Register) error { return r.Vote(oak+"-0s", "ann", fox) }, nil},
	{"several", func(r *Register) error { return r.VoteSeveral(oak+"-0s", "ann", names(fox, deer, fox)) }, nil},
	{"blank", func(r *Register) error { return r.VoteBlank(ford+"-0s", long("bob")) }, nil},
	{"withdraw vote", func(r *Register) error { return r.WithdrawVote(oak+"-0s", "ann") }, nil},
	{"rule", func(r *Register) error { return r.Rule(names(oak+"-0s", oak+"-1m0s"), "yan", names(fox, deer)) }, nil},
	{"rule blank", func(r *Register) error { return r.RuleBlank(names(ford+"-0s"), long("yan")) }, nil},
	{"withdraw rulings", func(r *Register) error { return r.WithdrawRulings(names(oak+"-0s", oak+"-1m0s")) }, nil},
	{"aliases", func(r *Register) error { return r.SetAliases([]Alias{{otter, fox}, {deer, fox}}) }, nil},
}

var refusedChanges = []call{
	{"overlap", func(r *Register) error { return errorOf(r.Upload(card(oak, days(6, 9), 8*day))) }, ErrCardOverlaps},
	{"another card", func(r *Register) error { return errorOf(r.Upload(card(oak, days(0, 7), 2*day))) }, ErrCardOverlaps},
	{"conflict", func(r *Register) error { return errorOf(r.Upload(card(oak, days(7, 9), 0))) }, ErrPhotoConflict},
	{"unknown card", func(r *Register) error { return r.WithdrawCard(oak, days(0, 6)) }, ErrUnknownCard},
	{"unknown photograph", func(r *Register) error { return r.Vote(elm+"-0s", "ann", fox) }, ErrUnknownPhoto},
	{"unknown in a ruling", func(r *Register) error {
		return r.Rule(names(oak+"-0s", elm+"-0s"), long("yan"), names(fox))
	}, ErrUnknownPhoto},
	{"empty ruling", func(r *Register) error { return r.Rule(nil, long("yan"), names(fox)) }, ErrInvalid},
	{"clock conflict", func(r *Register) error {
		return r.SetClockChecks(oak, []ClockCheck{{at(0), at(day), false}, {at(day), at(0), false}})
	}, ErrClockConflict},
	{"clock drift", func(r *Register) error {
		return r.SetClockChecks(oak, []ClockCheck{{at(0), at(0), false}, {at(day), at(2 * day), false}})
	}, ErrClockConflict},
	{"alias conflict", func(r *Register) error { return r.SetAliases([]Alias{{otter, fox}, {otter, deer}}) }, ErrAliasConflict},
	{"alias chain", func(r *Register) error { return r.SetAliases([]Alias{{otter, fox}, {fox, deer}}) }, ErrAliasConflict},
	{"not UTF-8", func(r *Register) error { return r.Vote(oak+"-0s", "ann", "\xff") }, ErrInvalid},
}

func each(t *testing.T, test func(*testing.T, call), lists ...[]call) {
	for _, list := range lists {
		for _, c := range list {
			t.Run(c.name, func(t *testing.T) { test(t, c) })
		}
	}
}

func TestReportsAndRefusalsAreFreed(t *testing.T) {
	each(t, func(t *testing.T, c call) {
		r := fill(open(t))
		before := blocksInUse()
		is(t, c.make(r), c.wants)
		equal(t, blocksInUse(), before)
	}, reads, refusedReads, refusedChanges)
}

func TestCloseFreesAllThatARegisterHeld(t *testing.T) {
	each(t, func(t *testing.T, c call) {
		before := blocksInUse()
		r := fill(New())
		is(t, c.make(r), nil)
		if blocksInUse() <= before {
			t.Fatal("the probe doesn't see the register's memory")
		}

		r.Close()
		equal(t, blocksInUse(), before)
	}, changes)
}

// leaks reports whether each call leaves some of malloc's memory behind. Each thread that Go starts
// meanwhile takes a few kilobytes too, so the line is drawn at half of malloc's smallest block.
func leaks(t *testing.T, call func()) bool {
	const calls, smallestBlock = 100_000, 16
	before, known := bytesInUse()
	if !known {
		t.Skip("this malloc can't say how much is in use")
	}

	for range calls {
		call()
	}
	after, _ := bytesInUse()
	t.Logf("%d calls left %d bytes", calls, after-before)
	return after-before >= calls*smallestBlock/2
}

func TestManyReportsLeaveNothingBehind(t *testing.T) {
	each(t, func(t *testing.T, c call) {
		r := open(t)
		equal(t, leaks(t, func() { is(t, c.make(r), nil) }), false)
	}, reads)
}

func TestManyClosedRegistersLeaveNothingBehind(t *testing.T) {
	equal(t, leaks(t, func() { New().Close() }), false)

	// Registers that are left open do show, so the probe isn't blind.
	equal(t, leaks(t, func() { open(t) }), true)
}

// An id that stayed pinned would never be collected.
func TestAnUploadLetsGoOfItsCard(t *testing.T) {
	for _, camera := range []string{"oak", "", "\xff"} {
		collected := make(chan bool, 1)
		id := new([64]byte)
		runtime.SetFinalizer(id, func(*[64]byte) { collected <- true })
		open(t).Upload(Card{camera, days(0, 7), []Frame{{unsafe.String(&id[0], len(id)), at(0)}}})

		runtime.GC()
		select {
		case <-collected:
		case <-time.After(30 * time.Second):
			t.Fatalf("the card for %q is still held", camera)
		}
	}
}
