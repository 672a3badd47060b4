package camtrap

import (
	"fmt"
	"strings"
	"testing"
)

func TestAMisspelledCameraShowsInTheRates(t *testing.T) {
	r := open(t)
	uploadDeer(r, tenDays, may(2, 10, 0))
	is(t, r.SetOutages("Oak", []Span{{may(3, 0, 0), may(8, 0, 0)}}), nil)
	if rates := fmt.Sprintf("%+v", must(r.Rates(rules, AllTime()))); !strings.Contains(rates, "Oak") {
		t.Fatalf("nothing mentions Oak in %s", rates)
	}
}
