# Reviews

## 8 January 2027, at f5899d5
I found one bug, which is about speed, and no answer that breaks the rules. Unless a case says
otherwise, there's one camera, "oak", whose card is in from 1 to 11 May 2026. Times are in UTC on 2 May,
two volunteers vote deer on each photograph, agreement is 2 votes and 66 percent, and the gap is 30 minutes.

### What I tried
All of it went through a Go caller of my own, against a release build.
- 20,000 random runs of 150 changes of every kind, against a separate model. All four reports agreed,
  and so did which calls were refused. The runs had ties, both ends of the calendar, and names with NULs,
  commas, accents and emoji. Each string was overwritten as soon as its call returned.
- 900,000 photographs with known true times, from clocks that drift and are set. Each unmarked one was
  within a second. But 71% were a second off, which puts them outside the proof of "true time or marked".
- Twelve callers at once, with a `Close` among them, under the race detector and cgo's strict checks.
- A million photographs in one second, 100,000 cameras, 87,600 cards or outages at one camera, 20,000
  votes on one photograph, and three million changes of vote and aliases, in which memory didn't grow.
- Extreme gaps, agreements and times, the demo, and README.md's first example and its backdated reset.

### Bugs
**1. A report can take minutes if a camera's clock keeps resetting after outages.** Think of a solar
camera that loses power each night. It takes years of that to be serious.

- **Input.** On each of 3,650 days from 1 May 2026, there's an outage from 00:00 to 06:00, and a check
  with `Actual` 06:00, `Shown` 00:00 on 1 January 2020, and `WasSet`. Each day's photographs are stamped
  200 seconds apart, from that `Shown` time on, and have their own ids. The cards run end to end from
  1 May 2026. Call `Rates` for all time.
- **The right answer** comes in seconds. README.md says, of a million photographs, "With an outage and a
  setting on every day of ten years, a report takes from 6 to 17 seconds."
- **What it did.** It took the times below, and a `Vote` made meanwhile waited as long. The last column
  has the same survey, but with the clock set to the right time each morning.

| Cards | Photographs | `Rates` took | With no resets |
|-|-|-|-|
| One, of 3,650 days | 36,500 (10 a day) | 139 s | 0.6 s |
| 365 days each | 73,000 (20 a day) | 29 s | 0.4 s |
| 30 days each | 1,000,100 (274 a day) | 38 s | 4.7 s |

`Visits` and `NeedsOpinion` are as slow: with the one card and just 1,000 photographs, each of the three
took 3.8 s. The visits were rightly reported as in doubt.

### For the owner to decide
These follow the rules or are known gaps, but each could hurt a user. I saw each one happen.
1. **A misspelled camera loses its outages silently.** An outage from 3 to 8 May for "Oak" is accepted,
   since outages may come before cards. "oak" keeps all 10 working days, and no report mentions "Oak".
   Clock checks go the same way. Should a report name the cameras that have a log but no card?
2. **An untagged card with a reset clock lowers a rate, with no warning in `Rates`.** With one deer visit,
   add a card for 11 to 21 May, with an untagged photograph stamped 6 January 2020. The rate falls from
   0.1 to 0.05, with nothing waiting, uncounted or in doubt. Only the queue shows it. Should `Rates`?
3. **A photograph from an outage can count, and be called sure.** The camera is out from 09:00 to 12:00,
   when its clock is read as 12:00 and set to 11:00. One that was really taken at 11:30 gets 12:30, is
   sure, and counts. Should a time that only the outages decided be marked?
4. **Rounding can lose a visit, or hide a wrong time.** The clock shows 01:00 when the card goes in, and
   13:00:10 at 12:00. An outage runs from 09:00 to 11:30, and a photograph taken as it ends is stamped
   12:30:09. It gets 11:29:59, is sure, and is uncounted, which the last sentence of rule 6 in NOTES.md
   doesn't allow for. If the clock is also put right at 12:00, it gets 12:30:09, an hour late and sure.
5. **An alias can put a settled photograph back in the queue.** Four people vote deer. One adds stoat,
   and another weasel. If those two count as one name, that's open, though the deer's visit stays.
6. **Correcting many cards' dates is slow.** With a million photographs on 2,000 cards, withdrawing and
   uploading each in turn took 31 s, where filling a new register took 1.4 s.
7. **A service that runs `go mod vendor` doesn't build.** It stops at "native/camtrap.h: No such file or
   directory". README.md's own steps work, and don't promise this.
