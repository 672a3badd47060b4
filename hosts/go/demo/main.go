// Demo plays the part of an upload service through one small survey, and prints the rates as
// mistakes are corrected.
package main

import (
	"fmt"
	"log"
	"time"

	"camtrap"
)

var rules = camtrap.Rules{
	Agreement: camtrap.Agreement{MinVotes: 2, MinPercent: 66},
	QuietGap:  30 * time.Minute,
}

func may(day, hour, minute int) time.Time {
	return time.Date(2026, time.May, day, hour, minute, 0, 0, time.UTC)
}

func main() {
	register := camtrap.New()
	defer register.Close()

	// A deer lingers for ninety photographs, and something passes on two later nights. A real
	// service would use a hash of each image as its ID.
	card := camtrap.Card{Camera: "oak", Span: camtrap.Span{Start: may(1, 12, 0), End: may(11, 12, 0)}}
	for i := range 90 {
		card.Frames = append(card.Frames, camtrap.Frame{ID: fmt.Sprint("lingering-", i), Stamp: may(2, 5, i)})
	}
	card.Frames = append(card.Frames,
		camtrap.Frame{ID: "blurred", Stamp: may(4, 23, 10)},
		camtrap.Frame{ID: "last-night", Stamp: may(11, 12, 30)})

	upload(register, card)
	for _, frame := range card.Frames {
		check(register.Vote(frame.ID, "ann", "roe deer"))
		check(register.Vote(frame.ID, "bob", "roe deer"))
	}
	check(register.Vote("blurred", "bob", "fox"))
	report(register, "Two volunteers have tagged it")

	upload(register, card)
	report(register, "Nothing has changed")

	check(register.Vote("blurred", "cy", "fox"))
	report(register, "A third opinion settles the blurred one")

	check(register.SetClockChecks("oak", []camtrap.ClockCheck{
		{Actual: may(1, 12, 0), Shown: may(2, 0, 0)},
		{Actual: may(11, 12, 0), Shown: may(12, 0, 4)},
	}))
	report(register, "The clock was twelve hours fast, and gaining")

	check(register.SetOutages("oak", []camtrap.Span{{Start: may(6, 0, 0), End: may(8, 0, 0)}}))
	report(register, "A branch hid the lens for two days")
}

func upload(register *camtrap.Register, card camtrap.Card) {
	added, err := register.Upload(card)
	check(err)
	fmt.Printf("Uploaded a card with %d new photographs.\n", added)
}

func report(register *camtrap.Register, heading string) {
	rates, err := register.Rates(rules, camtrap.AllTime())
	check(err)
	unsettled, err := register.NeedsOpinion(rules.Agreement)
	check(err)

	fmt.Printf("%s:\n", heading)
	for _, rate := range rates.Overall.Species {
		fmt.Printf("  %-8s  %d in %.1f working days, or %.3f visits a day\n",
			rate.Species, rate.Visits, rates.Overall.WorkingDays, rate.PerDay)
	}
	if count := rates.Overall.UncountedVisits; count > 0 {
		fmt.Printf("  visits outside working time: %d\n", count)
	}
	for _, each := range unsettled {
		fmt.Printf("  %q needs an opinion from someone other than %v\n", each.Photo, each.Voters)
	}
}

func check(err error) {
	if err != nil {
		log.Fatal(err)
	}
}
