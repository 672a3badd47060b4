//go:build probe

package camtrap

import (
	"runtime"
	"testing"
	"time"
	"unsafe"
)

func TestReportsAndRefusalsAreFreed(t *testing.T) {
	each(t, func(t *testing.T, c call) {
		r := fill(open(t))
		before := blocksInUse()
		is(t, c.make(r), c.wants)
		equal(t, blocksInUse(), before)
	}, reads, refusedReads, refusedChanges)
}

func TestCloseFreesAllThatARegisterHeld(t *testing.T) {
	each(t, func(t *testing.T, c call) {
		before := blocksInUse()
		r := fill(New())
		is(t, c.make(r), nil)
		if blocksInUse() <= before {
			t.Fatal("the probe doesn't see the register's memory")
		}

		r.Close()
		equal(t, blocksInUse(), before)
	}, changes)
}

// leaks reports whether each call leaves some of malloc's memory behind. Each thread that Go starts
// meanwhile takes a few kilobytes too, so the line is drawn at half of malloc's smallest block.
func leaks(t *testing.T, call func()) bool {
	const calls, smallestBlock = 100_000, 16
	before, known := bytesInUse()
	if !known {
		t.Skip("this malloc can't say how much is in use")
	}

	for range calls {
		call()
	}
	after, _ := bytesInUse()
	t.Logf("%d calls left %d bytes", calls, after-before)
	return after-before >= calls*smallestBlock/2
}

func TestManyReportsLeaveNothingBehind(t *testing.T) {
	each(t, func(t *testing.T, c call) {
		r := open(t)
		equal(t, leaks(t, func() { is(t, c.make(r), nil) }), false)
	}, reads)
}

func TestManyClosedRegistersLeaveNothingBehind(t *testing.T) {
	equal(t, leaks(t, func() { New().Close() }), false)

	// Registers that are left open do show, so the probe isn't blind.
	equal(t, leaks(t, func() { open(t) }), true)
}

// An id that stayed pinned would never be collected.
func TestAnUploadLetsGoOfItsCard(t *testing.T) {
	for _, camera := range []string{"oak", "", "\xff"} {
		collected := make(chan bool, 1)
		id := new([64]byte)
		runtime.SetFinalizer(id, func(*[64]byte) { collected <- true })
		open(t).Upload(Card{camera, days(0, 7), []Frame{{unsafe.String(&id[0], len(id)), may(1, 0, 0)}}})

		runtime.GC()
		select {
		case <-collected:
		case <-time.After(30 * time.Second):
			t.Fatalf("the card for %q is still held", camera)
		}
	}
}
