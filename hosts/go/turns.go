package camtrap

import (
	"sync"
	"time"
)

const longestTurn = 500 * time.Millisecond

// A turnLock is a reader-writer lock at which reports and changes take turns.
//
// A sync.RWMutex lets the waiting reports in after every change, so each change would wait for a
// whole report. Here a change that had to wait begins a turn, in which any number of others can
// follow it while the reports wait. The turn runs its time even if no change is waiting, since a
// caller only gives its next after the last has returned.
type turnLock struct {
	// Each report holds this for reading. It's held for writing throughout a turn of changes.
	turns sync.RWMutex
	// Each change holds this, and it guards the fields below.
	change sync.Mutex
	turn   turnKind
	// This only has a meaning in a timedTurn.
	turnEnds time.Time
}

type turnKind int

const (
	noTurn turnKind = iota
	// No report was in the way, so the turn ends with the change that began it.
	singleChange
	// The first change had to wait, so the turn lasts until turnEnds.
	timedTurn
)

func (l *turnLock) RLock()   { l.turns.RLock() }
func (l *turnLock) RUnlock() { l.turns.RUnlock() }

func (l *turnLock) Lock() {
	l.change.Lock()
	if l.turn == noTurn {
		l.beginTurn()
	}
}

func (l *turnLock) Unlock() {
	l.endTurnIfOver()
	l.change.Unlock()
}

// beginTurn waits for the reports that are under way. It needs l.change to be held.
func (l *turnLock) beginTurn() {
	if l.turns.TryLock() {
		l.turn = singleChange
		return
	}

	// The turn is shorter than the wait, so that reports keep most of the time and don't pile up.
	asked := time.Now()
	l.turns.Lock()
	length := min(time.Since(asked)/2, longestTurn)
	l.turn, l.turnEnds = timedTurn, time.Now().Add(length)

	// No more changes may come, so a timer ends the turn if none has. It takes l.change so that it
	// never lets the reports in halfway through one.
	//
	// A late timer can't cut the next turn short, so it needn't be stopped. It goes by that turn's own
	// turnEnds, and it never sees a singleChange, which holds l.change from beginning to end.
	time.AfterFunc(length, func() {
		l.change.Lock()
		defer l.change.Unlock()
		l.endTurnIfOver()
	})
}

// endTurnIfOver needs l.change to be held. Any goroutine may end a turn that another began, since
// Go's locks have no owner.
func (l *turnLock) endTurnIfOver() {
	if l.turn == singleChange || (l.turn == timedTurn && time.Until(l.turnEnds) <= 0) {
		l.turn = noTurn
		l.turns.Unlock()
	}
}
