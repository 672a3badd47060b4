//go:build probe

package camtrap

// A filled register and every kind of call on it, for probe_test.go and aborted_test.go.

import (
	"strings"
	"testing"
	"time"
)

// A heap pools its small blocks, so only a long name or list is sure to be one that the probe sees.
func long(name string) string { return name + strings.Repeat(".", 1<<16) }

var oak, ford, elm = long("oak"), long("ford"), long("elm")
var deer, otter, fox = long("deer"), long("otter"), long("fox")

// These IDs say what each photograph is in a filled register.
var settled, ruled, waiting, unknown = long("settled"), long("ruled"), long("waiting"), long("unknown")

func dailyChecks(count time.Duration) (checks []ClockCheck) {
	for i := range count {
		midnight := surveyStart.Add(i * day)
		checks = append(checks, ClockCheck{midnight, midnight, true})
	}
	return checks
}

// fill gives a register something for every list in every report.
func fill(r *Register) *Register {
	frames := []Frame{{settled, may(1, 0, 0)}, {ruled, may(1, 0, 1)}, {long("later"), may(2, 0, 0)}}
	bothVote(r, deer, upload(r, Card{oak, days(0, 7), frames})...)
	upload(r, Card{ford, days(0, 7), []Frame{{waiting, may(1, 0, 0)}}})
	must(0, r.Vote(waiting, long("A"), otter))
	must(0, r.Rule(names(ruled), long("xi"), names(otter, fox)))
	must(0, r.SetAliases([]Alias{{otter, long("mustelid")}}))
	must(0, r.SetOutages(oak, []Span{days(2, 3)}))
	must(0, r.SetClockChecks(oak, []ClockCheck{{may(2, 0, 0), may(2, 0, 0), true}}))
	must(0, r.SetOutages(long("Oak"), []Span{days(2, 3)}))
	return r
}

// A call is made on a filled register, and wants is the error that it should return.
type call struct {
	name  string
	make  func(*Register) error
	wants error
}

type report struct {
	name string
	make func(*Register) (any, error)
}

var reports = []report{
	{"visits", func(r *Register) (any, error) { return r.Visits(rules) }},
	{"rates", func(r *Register) (any, error) { return r.Rates(rules, AllTime()) }},
	{"needs opinion", func(r *Register) (any, error) { return r.NeedsOpinion(rules.Agreement) }},
	{"overruled", func(r *Register) (any, error) { return r.Overruled(rules.Agreement) }},
}

var reads = convert(reports, func(each report) call {
	return call{each.name, func(r *Register) error { return errorOf(each.make(r)) }, nil}
})

var refusedReads = []call{
	{"bad visits", func(r *Register) error { return errorOf(r.Visits(Rules{})) }, ErrInvalid},
	{"bad rates", func(r *Register) error { return errorOf(r.Rates(rules, Span{})) }, ErrInvalid},
	{"bad agreement", func(r *Register) error { return errorOf(r.NeedsOpinion(Agreement{})) }, ErrInvalid},
	{"bad overruled", func(r *Register) error { return errorOf(r.Overruled(Agreement{})) }, ErrInvalid},
}

func uploading(card Card) func(*Register) error {
	return func(r *Register) error { return errorOf(r.Upload(card)) }
}

var changes = []call{
	{"upload", uploading(Card{elm, days(0, 7), series(unknown, 2, may(1, 0, 0), day)}), nil},
	{"withdraw card", func(r *Register) error { return r.WithdrawCard(oak, days(0, 7)) }, nil},
	{"outages", func(r *Register) error { return r.SetOutages(elm, []Span{days(0, 1)}) }, nil},
	{"checks", func(r *Register) error { return r.SetClockChecks(oak, dailyChecks(4096)) }, nil},
	{"vote", func(r *Register) error { return r.Vote(settled, "A", fox) }, nil},
	{"several", func(r *Register) error { return r.VoteSeveral(settled, "A", names(fox, deer, fox)) }, nil},
	{"blank", func(r *Register) error { return r.VoteBlank(waiting, long("B")) }, nil},
	{"withdraw vote", func(r *Register) error { return r.WithdrawVote(settled, "A") }, nil},
	{"rule", func(r *Register) error { return r.Rule(names(settled, ruled), "yan", names(fox, deer)) }, nil},
	{"rule blank", func(r *Register) error { return r.RuleBlank(names(waiting), long("yan")) }, nil},
	{"withdraw rulings", func(r *Register) error { return r.WithdrawRulings(names(settled, ruled)) }, nil},
	{"aliases", func(r *Register) error { return r.SetAliases([]Alias{{otter, fox}, {deer, fox}}) }, nil},
}

var refusedChanges = []call{
	{"overlap", uploading(Card{oak, days(6, 9), []Frame{{unknown, may(9, 0, 0)}}}), ErrCardOverlaps},
	{"another card", uploading(Card{oak, days(0, 7), []Frame{{unknown, may(3, 0, 0)}}}), ErrCardOverlaps},
	{"conflict", uploading(Card{oak, days(7, 9), []Frame{{settled, may(1, 0, 0)}}}), ErrPhotoConflict},
	{"unknown card", func(r *Register) error { return r.WithdrawCard(oak, days(0, 6)) }, ErrUnknownCard},
	{"unknown photograph", func(r *Register) error { return r.Vote(unknown, "A", fox) }, ErrUnknownPhoto},
	{"unknown in a ruling", func(r *Register) error {
		return r.Rule(names(settled, unknown), long("yan"), names(fox))
	}, ErrUnknownPhoto},
	{"empty ruling", func(r *Register) error { return r.Rule(nil, long("yan"), names(fox)) }, ErrInvalid},
	{"clock conflict", func(r *Register) error {
		return r.SetClockChecks(oak, []ClockCheck{{may(1, 0, 0), may(2, 0, 0), false}, {may(2, 0, 0), may(1, 0, 0), false}})
	}, ErrClockConflict},
	{"clock drift", func(r *Register) error {
		return r.SetClockChecks(oak, []ClockCheck{{may(1, 0, 0), may(1, 0, 0), false}, {may(2, 0, 0), may(3, 0, 0), false}})
	}, ErrClockConflict},
	{"alias conflict", func(r *Register) error { return r.SetAliases([]Alias{{otter, fox}, {otter, deer}}) }, ErrAliasConflict},
	{"alias chain", func(r *Register) error { return r.SetAliases([]Alias{{otter, fox}, {fox, deer}}) }, ErrAliasConflict},
	{"not UTF-8", func(r *Register) error { return r.Vote(settled, "A", "\xff") }, ErrInvalid},
}

func each(t *testing.T, test func(*testing.T, call), lists ...[]call) {
	for _, list := range lists {
		for _, c := range list {
			t.Run(c.name, func(t *testing.T) { test(t, c) })
		}
	}
}
