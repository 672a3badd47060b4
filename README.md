# camtrap

A register that groups camera trap photographs into visits and counts working camera days. It's a
library for a Go service to call. Give it cards, volunteers' votes, outages and clock checks, and ask
for visits, visits per working camera day, or the photographs that need another opinion. Each answer
is worked out afresh, so a corrected tag or clock regroups the visits at once.

## Build it and run the demo
You need Stet, Go 1.22 or later, and a C compiler for cgo.

    stet release camtrap.stet --lib c -o hosts/go/native
    cd hosts/go
    go run ./demo
    go test ./...

To use it from your own module, run
`go mod edit -require camtrap@v0.0.0 -replace camtrap=PATH/hosts/go`, where PATH is this folder.

```go
package main

import (
	"fmt"
	"log"
	"time"

	"camtrap"
)

func main() {
	register := camtrap.New()
	defer register.Close()

	start := time.Date(2026, time.May, 1, 0, 0, 0, 0, time.UTC)
	_, err := register.Upload(camtrap.Card{
		Camera: "oak",
		Span:   camtrap.Span{Start: start, End: start.AddDate(0, 0, 10)},
		Frames: []camtrap.Frame{{ID: "sha256:9f2c", Stamp: start.Add(5 * time.Hour)}},
	})
	check(err)
	check(register.Vote("sha256:9f2c", "ann", "roe deer"))
	check(register.Vote("sha256:9f2c", "bob", "roe deer"))

	rates, err := register.Rates(camtrap.Rules{
		Agreement: camtrap.Agreement{MinVotes: 2, MinPercent: 66},
		QuietGap:  30 * time.Minute,
	}, camtrap.AllTime())
	check(err)
	fmt.Printf("%+v\n", rates.Overall.Species) // [{Species:roe deer Visits:1 PerDay:0.1}]
}

func check(err error) {
	if err != nil {
		log.Fatal(err)
	}
}
```

| To | Call |
|-|-|
| Add a card, or take out one with the wrong camera or dates | `Upload`, `WithdrawCard` |
| Give, change or take back a volunteer's tag | `Vote`, `VoteBlank`, `WithdrawVote` |
| Give or correct a camera's whole list of outages or clock checks | `SetOutages`, `SetClockChecks` |
| Get answers | `Visits`, `Rates`, `NeedsOpinion` |

`go doc -all` in hosts/go has the details, and NOTES.md has the finer rules. Three things matter most:
- **A photograph's ID has to be the same each time its card is read.** Use a hash of the image.
- **A card's span is when its camera was in the field.** Working time is that, less the outages.
- **The register saves nothing.** Keep what you give it, and fill it again when the service starts,
  with each card before its votes.

Goroutines may share a register, and a change waits for any report that's under way. With a million
photographs and two million votes, filling it took 4 seconds, each report took 2 to 3, and the
process peaked at 1.5 GB.

## What's proved
These hold for every call of the Stet library that returns.
- Each photograph with a settled species is in exactly one visit, for that species and its own
  camera. No other photograph is in any.
- Within a visit, each photograph follows the last by less than the quiet gap. Two visits of one
  species to one camera are at least the gap apart.
- After an upload succeeds, the register holds that card and its photographs. Uploading a card that
  it holds leaves it exactly as it was, and so does any change that's refused.
- A camera's working seconds are exactly those of the period in which it held a card and had no
  outage, each counted once. The overall figure is their sum.
- A tag is only settled with the votes and the share that you ask for, and more votes than all
  others together. Nobody has two votes on a photograph. The photographs that need another opinion
  are exactly those with no such tag.
- While nobody sets a clock, correcting for its drift agrees with each of its readings, and never
  puts a later stamp before an earlier one.

## What's only tested
The first four are compared with a plain model, through generated runs of uploads and corrections.
- Which cards and clock checks are accepted, and what withdrawing a card takes with it.
- Which checks apply to a photograph, and so the exact time that it's given.
- Which period a visit counts in, and the counts and rates that are made from the visits.
- That a correction leaves no trace of the mistake, and disturbs nothing else.
- All of the Go wrapper, including many callers at once.

Indexes and arithmetic that aren't proved safe are checked at run time. If a check failed, the call
would return `ErrAborted`. No test reaches that path.
