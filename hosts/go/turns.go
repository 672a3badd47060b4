package camtrap

import (
	"sync"
	"time"
)

const longestTurn = 500 * time.Millisecond

// A turnLock is a reader-writer lock at which reports and changes take turns.
//
// A sync.RWMutex lets the waiting reports in after every change, so each change would wait for a
// whole report. Here a change that had to wait begins a turn, in which any number of others can
// follow it while the reports wait. The turn runs its time even if no change is waiting, since a
// caller only gives its next after the last has returned.
type turnLock struct {
	// Each report holds this for reading. It's held for writing throughout a turn of changes.
	turns sync.RWMutex
	// Each change holds this, and it guards the fields below.
	change   sync.Mutex
	inTurn   bool
	turnEnds time.Time
}

func (l *turnLock) RLock()   { l.turns.RLock() }
func (l *turnLock) RUnlock() { l.turns.RUnlock() }

func (l *turnLock) Lock() {
	l.change.Lock()
	if l.inTurn {
		return
	}

	// If no report is in the way, the turn is just this change.
	l.inTurn, l.turnEnds = true, time.Time{}
	if l.turns.TryLock() {
		return
	}

	// The turn is shorter than the wait, so that reports keep most of the time and don't pile up.
	asked := time.Now()
	l.turns.Lock()
	length := min(time.Since(asked)/2, longestTurn)
	l.turnEnds = time.Now().Add(length)
	time.AfterFunc(length, func() {
		l.change.Lock()
		l.Unlock()
	})
}

// Unlock also ends the turn, if its time is up.
func (l *turnLock) Unlock() {
	if l.inTurn && (l.turnEnds.IsZero() || time.Until(l.turnEnds) <= 0) {
		l.inTurn = false
		l.turns.Unlock()
	}
	l.change.Unlock()
}
