# camtrap

One deer that lingers by a camera trap can leave ninety photographs, which should count as one visit. This
library groups photographs into visits, and says how many visits each species made for each day that the
cameras were working. It's written in Stet, for a Go service to call.

Your service keeps the images, and tells a *register* what happened in the field:
- A **card** is one stint of a memory card in a camera. It has the times when it went in and came out, and
  each photograph's ID and **stamp**, which is the time by the camera's own clock.
- A **vote** says which species a volunteer sees in a photograph. A species counts once its votes meet the
  **agreement** that you choose, such as two votes and 66 percent. An expert's **ruling** overrides the votes.
- An **outage** is a stretch when a camera was out of action. A camera's **working time** is the time that
  its uploaded cards cover, less its outages.
- A **clock check** says what a camera's clock showed at a known time, so that its stamps can be corrected.

A **visit** is a run of photographs of one species at one camera. It ends when the camera goes for the
**quiet gap**, such as 30 minutes, without another. You can ask for the visits, their rates, or the
photographs that need another opinion. Each answer is worked out afresh, so a corrected vote or clock check
regroups the visits at once.

## Build it
You need Stet, Go 1.22 or later, and a C compiler for cgo. Start in the folder that has this README.md.
These commands build the library, run a demo of a small survey, and run the quick Go tests.

    stet build --lib c camtrap.stet -o hosts/go/native
    cd hosts/go
    go run ./demo
    go test -short ./...

For a library that you'll ship, write `stet release` in place of `stet build`. That also checks the proofs,
which takes a few minutes.

## Count visits from your own program
Make an empty folder somewhere else, and save this in it as main.go.

```go
package main

import (
	"fmt"
	"log"
	"time"

	"camtrap"
)

func main() {
	register := camtrap.New()
	defer register.Close()

	// The card was in for ten days. A deer stayed for two photographs, and came back the next day.
	start := time.Date(2026, time.May, 1, 0, 0, 0, 0, time.UTC)
	card := camtrap.Card{
		Camera: "oak",
		Span:   camtrap.Span{Start: start, End: start.AddDate(0, 0, 10)},
		Frames: []camtrap.Frame{
			{ID: "sha256:9f2c", Stamp: start.Add(5 * time.Hour)},
			{ID: "sha256:41d7", Stamp: start.Add(5*time.Hour + time.Minute)},
			{ID: "sha256:e08b", Stamp: start.Add(30 * time.Hour)},
		},
	}
	_, err := register.Upload(card)
	check(err)

	for _, frame := range card.Frames {
		check(register.Vote(frame.ID, "ann", "roe deer"))
		check(register.Vote(frame.ID, "bob", "roe deer"))
	}

	rates, err := register.Rates(camtrap.Rules{
		Agreement: camtrap.Agreement{MinVotes: 2, MinPercent: 66},
		QuietGap:  30 * time.Minute,
	}, camtrap.AllTime())
	check(err)
	for _, rate := range rates.Overall.Species {
		fmt.Printf("%s: %d visits, or %g a day\n", rate.Species, rate.Visits, rate.PerDay)
	}
}

func check(err error) {
	if err != nil {
		log.Fatal(err)
	}
}
```

Then run these commands in that new folder. In place of PATH, write the full path of the top of this
repository, which is the folder that has this README.md and camtrap.stet.

    go mod init survey
    go mod edit -require camtrap@v0.0.0 -replace camtrap=PATH/hosts/go
    go run .

The program prints this line.

    roe deer: 2 visits, or 0.2 a day

## The calls
| To | Call |
|-|-|
| Add a card, or take out one with the wrong camera or dates | `Upload`, `WithdrawCard` |
| Give, change or take back a volunteer's vote | `Vote`, `VoteSeveral`, `VoteBlank`, `WithdrawVote` |
| Give, replace or take back an expert's ruling on a list of photographs | `Rule`, `RuleBlank`, `WithdrawRulings` |
| Give or replace the whole list of species names that count as others | `SetAliases` |
| Give or correct a camera's whole list of outages or clock checks | `SetOutages`, `SetClockChecks` |
| Ask for one of the four reports | `Visits`, `Rates`, `NeedsOpinion`, `Overruled` |

`go doc -all` in hosts/go has the details, and NOTES.md has the finer rules. Three things matter most:
- **A photograph's ID has to be the same each time its card is read.** Use a hash of the image.
- **A card's span is when its camera was in the field.** Working time is that, less the outages.
- **The register saves nothing.** Keep what you give it, and fill it again when the service starts,
  with each card before its votes and rulings. Give those, and a card's parts, in the order that they
  were first given, and include the cards that were withdrawn (see Known limits).
  The latest list of aliases can go in at any point.

## Cards in parts, and cards with the wrong camera
A camera holds one card at a time, so a card whose dates overlap another's is refused.

A card is known by its camera and dates. It can go in by parts, if **each later part repeats a photograph
that's already on the card**. An upload is refused with `ErrCardOverlaps` if it has a held card's camera and
dates, both have photographs, and they share none. That's what happens when two cameras are visited on
the same days, and one's card is given the other's name.

**If either has no photographs, they're taken for the same card,** so that slip then goes unnoticed. And
**`WithdrawCard` takes out all that was uploaded with that camera and those dates.** So when you withdraw a
card that had the wrong camera, upload that camera's own card for those dates again, if it has one.

## Several species, and rulings
A vote names one species or several, or is *blank* if there's no animal. It replaces that volunteer's whole
earlier vote. Each species that somebody named is judged alone, among all who voted on the photograph.

| A species is | If the agreement is met by |
|-|-|
| present | those who name it |
| absent | those who don't name it, counting blank votes |
| open | neither |

A photograph joins a visit for each present species, even while another is open. Its votes *settle* it
if they agree on blank, or if some species is present and none is open. Until then it's in the queue
that `NeedsOpinion` returns, with its present species and its open ones. That can leave a rate wrong, so
`Rates` says how many photographs from the period's working time are `Waiting` in the queue.

An expert's ruling alone decides a photograph's species, and takes it out of the queue. Each of its
visits then gives the `Expert`. **The library takes any name, so your service decides who's an expert.**

```go
check(register.VoteSeveral("sha256:9f2c", "cy", []string{"roe deer", "fox"}))
check(register.Rule([]string{"sha256:9f2c"}, "dr lee", []string{"roe deer", "pine marten"}))
```

A ruled photograph's votes are kept, and can still change. If they alone would settle it on a different
set of species, or if the ruling leaves out a present species, even while another is open, `Overruled`
lists it. So look there for an expert's slips.

## When one name should count as another
Names are compared exactly, so "Roe deer" and "roe deer" never agree. An *alias* makes them one species,
without anybody voting again.

```go
check(register.SetAliases([]camtrap.Alias{
	{Name: "Roe deer", CountsAs: "roe deer"},
	{Name: "stoat", CountsAs: "mustelid"},
	{Name: "weasel", CountsAs: "mustelid"},
}))
```

All four reports are then as if each vote and ruling, earlier or later, had been given with the names
that are counted. So a vote for "stoat, weasel" is one vote for mustelid. Each list replaces the last
one whole, and an empty one brings back the names as they were given.

A list is refused, and the old one stays, if a name is empty (`ErrInvalid`), or if one name counts as two
different ones or there's a chain (`ErrAliasConflict`). To add "Stoat" to the list above, pair it with
"mustelid", since "Stoat" as "stoat" would make a chain.

With every vote on a million photographs renamed, a report took up to 0.4 seconds longer.

## Logs with no card
A camera's outages and clock checks are its *log*. That's accepted for any name, since it may come before
its card. So a log for "Oak" does nothing for "oak". **Look in `Rates.CamerasWithNoCard` for such slips.** It
names each camera that has an outage or a clock check and no card, once, in order of name, whatever the
period, and changes no row or figure. To clear a misspelled name, give it empty lists of outages and checks.

## Slips in clock checks
From one check to the next, unless the later has `WasSet`, a clock may gain or lose at most **an hour plus
a tenth of the true time between them**. That's 25 hours in ten days. A list that goes beyond it is refused
with `ErrClockConflict`, the message gives the later check's true time, and the old list stays. The slip may
be in that check or in the one before.

**Smaller slips still pass,** such as a reading that's a day out after ten days, and are taken for drift.
So does a slip of any size in a check that has no neighbour to be compared with, such as a camera's only one.

| If the clock really | Give |
|-|-|
| Jumped | A check with `WasSet`, at the true time of the jump, with what it showed just after |
| Stood still | A check with `WasSet`, at the true time that it started again, with what it showed then. Leave out readings from while it stood. If the camera was off meanwhile, give that as an outage too |

## When a time is in doubt
If a clock is set with a card in, its stamps may not say which side of that they came from. Photographs
can then be swapped, and two visits can count as one, or one as two. So each photograph in `Visits`,
`NeedsOpinion` and `Overruled` has `InDoubt`, and `Rates` has `VisitsInDoubt` for each camera and
overall. It's only a warning, and changes no time, visit, count or rate.

A *setting* is the clock from one time that it was set until the next. A clock with no checks has one.
A setting *fits* a photograph if it puts it at a time when that setting and the
photograph's own card were both in use. A time is sure if exactly one setting fits, or if several do
and exactly one of those keeps it out of the outages. Any other time is in doubt.

**The mark trusts the checks, so a wrong or missing check can leave a wrong time unmarked.**

| If | Clear the mark by |
|-|-|
| The clock was put back, and showed some stamps twice | Withdrawing the card, and uploading it as two that meet when the clock was set, each with its own photographs |
| The clock was put forward, and seems to have skipped some stamps | Giving the reading that was made before it was set |
| The clock reset itself, and that was only found later | Backdating the reset |
| The time is outside the card's dates, and they're wrong | Withdrawing the card, and uploading it with the right dates |

Say that a card comes out on 31 May 2026, and the clock shows 11 January 2020. If that's given as the
reset, a photograph stamped 6 January 2020 keeps its stamp, in doubt and uncounted. But this camera
restarts at 1 January 2020, so it has run for ten days, and it reset on 21 May. Give these two checks
instead, and the photograph gets 26 May, is sure, and counts.

| `Actual` | `Shown` | `WasSet` |
|-|-|-|
| 21 May 2026 | 1 January 2020 | true |
| 31 May 2026 | 11 January 2020 | false |

## Known limits
- **A refill after a restart has to replay withdrawn cards,** for their votes and rulings to last. Upload
  each, give its votes and rulings, and withdraw it again. Otherwise its votes are refused, and so is the
  whole of any ruling that lists one of its photographs.
- **A service that runs `go mod vendor` doesn't build,** since that leaves out headers in hosts/go/native.
- **One photograph with no date has its whole card refused,** and the error doesn't say which it is.
- **A card with no photographs hides a wrong camera name.** Uploaded for both "ash" and "Ash", its days
  count twice. Given another card's camera and dates, it becomes that card, and withdrawing takes out both.
- **A rate can still change when its period has nothing `Waiting`.** A vote on a photograph from just before
  the period can move a visit out of it. And a card with no votes, whose clock had reset, adds its days with
  no warning in `Rates`. Only `NeedsOpinion` shows its photographs.
- **An alias can put a settled photograph back in the queue,** if two absent species make one that's open.
- **Rounding can lose a visit.** On a clock that drifts, a photograph from the first second or so of working
  time can be put just before it.
- **A wrong time can be called sure.** If a clock was put back, a photograph that was really taken in an
  outage can get the later time, and count. If a clock reset twice and only the second reset is given,
  photographs from after the first are dated from the second. A small slip in a check is taken for drift.
- **Some jobs are slow with a million photographs.** Withdrawing and uploading each of 2,000 cards can take
  minutes, where filling a new register takes seconds. A report can take minutes too, if one card lasts
  through thousands of settings of the clock.

## What's proved
These hold for every call of the Stet library that returns. The proofs stop at its C interface, so
none covers the Go wrapper. In a report, a species is the name that's counted.

**Visits and votes**
- Each photograph is in exactly one visit for each of its species, ruled or else present, and in no
  other. Those visits are at its own camera, and name the expert who ruled on it, if any.
- Within a visit, each photograph follows the last by less than the quiet gap. Two visits of one
  species to one camera are at least the gap apart.
- A species is only present, and votes only settle on blank, with the votes and the share that you ask
  for, and a majority. If votes settle a photograph, any species that half of them name is present.
  Nobody has two votes on a photograph, and order and repeats in a list of species mean nothing.
- The photographs that need another opinion are exactly those that have no ruling and that their votes
  don't settle. Each is listed once, with just those who have voted on it, and with its present and open
  species in order of name. It's marked as disputed exactly when two of its votes name different sets.
- If no vote on a photograph names several species, its votes settle it exactly when one species, or
  blank, meets the agreement. Only that species is present.

**Rulings**
- While a photograph has a ruling, no vote on it changes a visit, or any figure in the rates. Nor does
  a ruling that has been replaced or withdrawn.
- The overruled photographs are exactly those on a card whose ruling leaves out a present species, or
  differs from what the votes alone would settle. Each is listed once, with its own camera, time, mark
  and expert, and with its ruled and present species in order of name.

**Aliases**
- A list is accepted exactly when no name is empty, none counts as two different ones, and there's no
  chain. Each name then counts as the list says, or else as itself, whatever the order and the repeats.
- The visits, the figures in the rates, and the entries in the queue and the overruled list are those
  of a register with no aliases that holds each vote and ruling with the names that are counted.
- A register starts with no aliases, and with none, votes and rulings count as they were given. A new
  list leaves nothing of the old one, and changes no vote or ruling.
- If a species is present with no aliases, then under any list, so is the name that it counts as.
  Its photograph may still go back in the queue, since two absent species can make one that's open.

**Rates**
- Each camera that has a card gets one row. Its working seconds are exactly those of the period in
  which it held a card and had no outage, each counted once. The overall figure is their sum.
- Each camera that has an outage or a clock check and no card is named once, in order of name, and no other is.
- A visit counts if its first photograph in working time is in the period. It then counts once under
  its own species at its own camera, and once overall. One with no photograph in working time is
  reported as uncounted. The visits and seconds of two periods that meet add up to the whole's.
- Each rate is its visits divided by its working days, in floating point. No rate divides by zero,
  and each is a finite number.
- The photographs that are waiting at a camera are exactly its own that are in the queue, and timed in
  its working time within the period. The overall figure is their sum.

**Clocks**
- A camera's checks are accepted exactly when its name isn't empty, their times are in the calendar, and
  between settings the clock runs forward and keeps within the limit on drift. Its clock is then made of
  those checks and no others.
- If one setting corrects two stamps, and no check's reading comes between them, they're as far apart as
  their corrected times, give or take an hour, a tenth of the gap, and a second or so for rounding.
- A photograph's time is its stamp, corrected by the checks of one setting of its own camera's clock.
  Drift is spread evenly between checks, and the time is rounded down to the second. Outside them the
  error stays as it was at the nearest. A camera with no checks is taken to be right.
- The setting that's chosen puts the photograph in, or nearest to, the time when that setting and its
  card were both in use. At a tie, one that keeps it out of the outages wins, and then the earliest.
- If a stamp is *exact* (see below) for some time when the camera held that card and had no outage,
  the photograph is given such a time.
- The correction agrees with a check, unless the clock was set with the card in or between the card
  and the check. It never swaps two of a camera's photographs, on one card or on two, unless the clock
  was set between the first card going in and the last coming out.

A stamp is *exact* for a time if correcting it, by the setting that was then in use, gives that very
second. **On a clock that drifts, many photographs come out a second off, even with good checks, and the
two rules about exact stamps aren't proved for those.** It matters at the edges: one from the first
second or so of working time can be put just before it, and go uncounted. If the clock was also set with
its card in, and showed the same stamp again in working time, it gets that other time and is called sure.

**Times in doubt**
- A photograph is marked exactly when its time is in doubt, as defined above. Marked or not, its
  time, its visit and the rates follow the same rules.
- If a photograph was taken in working time on its own card, and its stamp is exact for that time, it
  gets its true time or is marked. So two such photographs are never swapped unless one is marked,
  however the clock was set.
- If the clock wasn't set with a card in, a photograph on it is marked exactly when its time is outside
  that card's dates.
- The visits in doubt, for each camera and overall, are exactly those that count in the period and
  have a marked photograph at any date.

**Changes**
- A change is accepted exactly when its input is well formed and contradicts nothing that's held,
  and the card to be withdrawn, or each photograph to be voted or ruled on, is there. Withdrawing a
  vote or rulings is always accepted. A change that's refused leaves the register exactly as it was,
  and so does uploading a card again with the same camera, dates, IDs and stamps.
- An upload with a held card's camera and dates is refused if both have photographs and they share none.
  So if a card has photographs, and all are new, uploading and then withdrawing it leaves just the
  photographs that there were.
- An upload adds that card and its photographs. Withdrawing a card takes out just those, and keeps
  their votes and rulings. A vote, or its withdrawal, replaces only that volunteer's vote on that
  photograph. A ruling replaces only those on its own photographs, and withdrawing them leaves none.
  New outages or checks replace all of that camera's earlier ones. Nothing else changes.

**Panics.** No change can panic, and nor can listing the visits, the queue or the overruled
photographs. That isn't proved for `Rates`, and any call can still run out of memory.

## What's only tested
The first two are compared with a plain model, through generated runs of uploads and corrections.
- The answers after any run of corrections are those of a survey with no mistakes. Each
  correction's effect is proved, but not that the order of the changes never shows in an answer.
- Each list is in its stated order, and so are photographs that were taken in the same second. The order
  of a photograph's species, and of the cameras with no card, is proved too.
- A refusal gives the right reason and message.
- Calls return in good time.
- The Go wrapper works. That includes how it rounds fractions of a second, many callers at once and
  their turns, that it frees the library's reports, refusals and registers and its own blocks, and what
  it does when any one of the library's requests for memory fails. Those last two run with
  `go test -short -tags probe .` in hosts/go. The tests of its own blocks need glibc 2.33 or later, and
  are skipped elsewhere.

## What's checked at run time
- The sums in `Rates` are checked for overflow. If one overflowed, the call would return `ErrAborted`, as any
  call does that runs out of memory. Tests only reach that error by a lack of memory.
- The dates in a refusal's message are checked before they're printed.
- The wrapper checks that text is UTF-8, and returns `ErrInvalid` if it isn't.

## Many callers, and what calls cost
Goroutines may share a register. Reports run side by side, and take turns with changes. A change waits for
the reports that are under way, and then begins a turn in which any others go straight in. That lasts half
as long as it waited, up to half a second, and new reports wait for it to end. A report sees every change
that returned before it was asked for, and never half of one.

These times are for a million photographs and two million votes, on four shared cores, and can double when
those are busy. Filling a register took about three seconds, each report took one or two, and the process
peaked at 1.3 to 2 GB. Repeated reports took that to 2.5 GB, since glibc keeps freed memory for each thread.
With `MALLOC_ARENA_MAX=1` it stayed at 1.3 GB.

With the rates asked for every half second, 200 votes were in within 1.5 seconds, at once or one after
another. While four callers voted without pause, each report returned within 4.5 seconds. Changes get a
third of the time or less while reports keep coming, so a run of them that's long anyway takes several
times as long. `WithdrawCard` goes through every photograph, and takes about 40 ms.

A report goes through a camera's cards and clock settings for each of its photographs, so long logs slow
it. `Rates` does that for untagged photographs too, to see which are waiting. With an outage and a setting
on every day of ten years, a report took:

| Each morning, the clock | Cards of 30 days | One card |
|-|-|-|
| Resets to the same reading | 4 s | 2 s, and under 0.1 s for 36,500 photographs |
| Is set to the right time | 5 s | 28 s |
| Resets, and every stamp falls in an outage on every day, which is the worst case | 7 s | 110 s, and 4 s for 36,500 photographs |

## Working on the library
| To find | Look in |
|-|-|
| What a register holds | camtrap.stet |
| The calls that change it, and those that read it | changes/ and reports/ |
| How votes are judged | tags.stet and aliases.stet |
| How stamps are corrected | clock.stet and drift.stet |
| How working time, visits and rates are worked out | camera.stet, spans.stet, visits.stet and rates.stet |
| Claims that span several calls | The files that end in _laws.stet |
| The slow, plain model that the library is compared with | tests/model.tests |
| The Go wrapper and its tests | hosts/go, where helpers_test.go has the helpers that tests share |

Before you commit, run `stet prove --thorough` and then `stet test --thorough --scripts`, which includes the
Go tests of a million photographs. `sh slow/busy.sh` times votes beside reports at full size, and needs four
idle cores. So does `go test` without `-short`, since it includes that test.
