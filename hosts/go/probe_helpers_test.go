//go:build probe

package camtrap

// A filled register and every kind of call on it, for probe_test.go and aborted_test.go.

import (
	"strings"
	"testing"
	"time"
)

// A heap pools its small blocks, so only a long name or list is sure to be one that the probe sees.
func long(name string) string { return name + strings.Repeat(".", 1<<16) }

var oak, ford, elm = long("oak"), long("ford"), long("elm")
var deer, otter, fox = long("deer"), long("otter"), long("fox")

func dailyChecks(count time.Duration) (checks []ClockCheck) {
	for i := range count {
		checks = append(checks, ClockCheck{at(i * day), at(i * day), true})
	}
	return checks
}

// fill gives a register something for every list in every report.
func fill(r *Register) *Register {
	uploadSeen(r, card(oak, days(0, 7), 0, time.Minute, day), deer)
	must(r.Upload(card(ford, days(0, 7), 0)))
	must(0, r.Vote(ford+"-0s", long("ann"), otter))
	must(0, r.Rule(names(oak+"-1m0s"), long("xi"), names(otter, fox)))
	must(0, r.SetAliases([]Alias{{otter, long("mustelid")}}))
	must(0, r.SetOutages(oak, []Span{days(2, 3)}))
	must(0, r.SetClockChecks(oak, []ClockCheck{{at(day), at(day), true}}))
	must(0, r.SetOutages(long("Oak"), []Span{days(2, 3)}))
	return r
}

// A call is made on a filled register, and wants is the error that it should return.
type call struct {
	name  string
	make  func(*Register) error
	wants error
}

type report struct {
	name string
	make func(*Register) (any, error)
}

var reports = []report{
	{"visits", func(r *Register) (any, error) { return r.Visits(rules) }},
	{"rates", func(r *Register) (any, error) { return r.Rates(rules, AllTime()) }},
	{"needs opinion", func(r *Register) (any, error) { return r.NeedsOpinion(rules.Agreement) }},
	{"overruled", func(r *Register) (any, error) { return r.Overruled(rules.Agreement) }},
}

var reads = convert(reports, func(each report) call {
	return call{each.name, func(r *Register) error { return errorOf(each.make(r)) }, nil}
})

var refusedReads = []call{
	{"bad visits", func(r *Register) error { return errorOf(r.Visits(Rules{})) }, ErrInvalid},
	{"bad rates", func(r *Register) error { return errorOf(r.Rates(rules, Span{})) }, ErrInvalid},
	{"bad agreement", func(r *Register) error { return errorOf(r.NeedsOpinion(Agreement{})) }, ErrInvalid},
	{"bad overruled", func(r *Register) error { return errorOf(r.Overruled(Agreement{})) }, ErrInvalid},
}

var changes = []call{
	{"upload", func(r *Register) error { return errorOf(r.Upload(card(elm, days(0, 7), 0, day))) }, nil},
	{"withdraw card", func(r *Register) error { return r.WithdrawCard(oak, days(0, 7)) }, nil},
	{"outages", func(r *Register) error { return r.SetOutages(elm, []Span{days(0, 1)}) }, nil},
	{"checks", func(r *Register) error { return r.SetClockChecks(oak, dailyChecks(4096)) }, nil},
	{"vote", func(r *Register) error { return r.Vote(oak+"-0s", "ann", fox) }, nil},
	{"several", func(r *Register) error { return r.VoteSeveral(oak+"-0s", "ann", names(fox, deer, fox)) }, nil},
	{"blank", func(r *Register) error { return r.VoteBlank(ford+"-0s", long("bob")) }, nil},
	{"withdraw vote", func(r *Register) error { return r.WithdrawVote(oak+"-0s", "ann") }, nil},
	{"rule", func(r *Register) error { return r.Rule(names(oak+"-0s", oak+"-1m0s"), "yan", names(fox, deer)) }, nil},
	{"rule blank", func(r *Register) error { return r.RuleBlank(names(ford+"-0s"), long("yan")) }, nil},
	{"withdraw rulings", func(r *Register) error { return r.WithdrawRulings(names(oak+"-0s", oak+"-1m0s")) }, nil},
	{"aliases", func(r *Register) error { return r.SetAliases([]Alias{{otter, fox}, {deer, fox}}) }, nil},
}

var refusedChanges = []call{
	{"overlap", func(r *Register) error { return errorOf(r.Upload(card(oak, days(6, 9), 8*day))) }, ErrCardOverlaps},
	{"another card", func(r *Register) error { return errorOf(r.Upload(card(oak, days(0, 7), 2*day))) }, ErrCardOverlaps},
	{"conflict", func(r *Register) error { return errorOf(r.Upload(card(oak, days(7, 9), 0))) }, ErrPhotoConflict},
	{"unknown card", func(r *Register) error { return r.WithdrawCard(oak, days(0, 6)) }, ErrUnknownCard},
	{"unknown photograph", func(r *Register) error { return r.Vote(elm+"-0s", "ann", fox) }, ErrUnknownPhoto},
	{"unknown in a ruling", func(r *Register) error {
		return r.Rule(names(oak+"-0s", elm+"-0s"), long("yan"), names(fox))
	}, ErrUnknownPhoto},
	{"empty ruling", func(r *Register) error { return r.Rule(nil, long("yan"), names(fox)) }, ErrInvalid},
	{"clock conflict", func(r *Register) error {
		return r.SetClockChecks(oak, []ClockCheck{{at(0), at(day), false}, {at(day), at(0), false}})
	}, ErrClockConflict},
	{"clock drift", func(r *Register) error {
		return r.SetClockChecks(oak, []ClockCheck{{at(0), at(0), false}, {at(day), at(2 * day), false}})
	}, ErrClockConflict},
	{"alias conflict", func(r *Register) error { return r.SetAliases([]Alias{{otter, fox}, {otter, deer}}) }, ErrAliasConflict},
	{"alias chain", func(r *Register) error { return r.SetAliases([]Alias{{otter, fox}, {fox, deer}}) }, ErrAliasConflict},
	{"not UTF-8", func(r *Register) error { return r.Vote(oak+"-0s", "ann", "\xff") }, ErrInvalid},
}

func each(t *testing.T, test func(*testing.T, call), lists ...[]call) {
	for _, list := range lists {
		for _, c := range list {
			t.Run(c.name, func(t *testing.T) { test(t, c) })
		}
	}
}
