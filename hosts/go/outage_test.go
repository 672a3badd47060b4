package camtrap

import (
	"testing"
	"time"
)

func millis(start, end time.Duration) Span {
	return Span{at(start * time.Millisecond), at(end * time.Millisecond)}
}

func workingSeconds(r *Register) int64 {
	return must(r.Rates(rules, AllTime())).Overall.WorkingSeconds
}

func TestTheLastFractionOfAnOutageIsNotWorkingTime(t *testing.T) {
	r := open(t)
	must(r.Upload(card("oak", millis(0, 100_000))))
	is(t, r.SetOutages("oak", []Span{millis(10_000, 20_900)}), nil)
	equal(t, workingSeconds(r), 89)
}

func TestABriefOutageDoesNotCostTheOthers(t *testing.T) {
	r := open(t)
	must(r.Upload(card("oak", millis(0, 100_000))))
	is(t, r.SetOutages("oak", []Span{millis(0, 50_000), millis(60_100, 60_900)}), nil)
	equal(t, workingSeconds(r), 49)
}
