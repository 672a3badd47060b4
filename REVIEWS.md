# Reviews

## 8 January 2027, at f5899d5
I found one bug, which is about speed, and no answer that breaks the rules. Unless a case says
otherwise, there's one camera, "oak", whose card is in from 1 to 11 May 2026. Times are in UTC on 2 May,
two volunteers vote deer on each photograph, agreement is 2 votes and 66 percent, and the gap is 30 minutes.

### What I tried
All of it went through a Go caller of my own, against a release build.
- 20,000 random runs of 150 changes of every kind, against a separate model. All four reports agreed,
  and so did which calls were refused. The runs had ties, both ends of the calendar, and names with NULs,
  commas, accents and emoji. Each string was overwritten as soon as its call returned.
- 900,000 photographs with known true times, from clocks that drift and are set. Each unmarked one was
  within a second. But 71% were a second off, which puts them outside the proof of "true time or marked".
- Twelve callers at once, with a `Close` among them, under the race detector and cgo's strict checks.
- A million photographs in one second, 100,000 cameras, 87,600 cards or outages at one camera, 20,000
  votes on one photograph, and three million changes of vote and aliases, in which memory didn't grow.
- Extreme gaps, agreements and times, the demo, and README.md's first example and its backdated reset.

### Bugs
**1. A report can take minutes if a camera's clock keeps resetting after outages.** Think of a solar
camera that loses power each night. It takes years of that to be serious.

- **Input.** On each of 3,650 days from 1 May 2026, there's an outage from 00:00 to 06:00, and a check
  with `Actual` 06:00, `Shown` 00:00 on 1 January 2020, and `WasSet`. Each day's photographs are stamped
  200 seconds apart, from that `Shown` time on, and have their own ids. The cards run end to end from
  1 May 2026. Call `Rates` for all time.
- **The right answer** comes in seconds. README.md says, of a million photographs, "With an outage and a
  setting on every day of ten years, a report takes from 6 to 17 seconds."
- **What it did.** It took the times below, and a `Vote` made meanwhile waited as long. The last column
  has the same survey, but with the clock set to the right time each morning.

| Cards | Photographs | `Rates` took | With no resets |
|-|-|-|-|
| One, of 3,650 days | 36,500 (10 a day) | 139 s | 0.6 s |
| 365 days each | 73,000 (20 a day) | 29 s | 0.4 s |
| 30 days each | 1,000,100 (274 a day) | 38 s | 4.7 s |

`Visits` and `NeedsOpinion` are as slow: with the one card and just 1,000 photographs, each of the three
took 3.8 s. The visits were rightly reported as in doubt.

### For the owner to decide
These follow the rules or are known gaps, but each could hurt a user. I saw each one happen.
1. **A misspelled camera loses its outages silently.** An outage from 3 to 8 May for "Oak" is accepted,
   since outages may come before cards. "oak" keeps all 10 working days, and no report mentions "Oak".
   Clock checks go the same way. Should a report name the cameras that have a log but no card?
2. **An untagged card with a reset clock lowers a rate, with no warning in `Rates`.** With one deer visit,
   add a card for 11 to 21 May, with an untagged photograph stamped 6 January 2020. The rate falls from
   0.1 to 0.05, with nothing waiting, uncounted or in doubt. Only the queue shows it. Should `Rates`?
3. **A photograph from an outage can count, and be called sure.** The camera is out from 09:00 to 12:00,
   when its clock is read as 12:00 and set to 11:00. One that was really taken at 11:30 gets 12:30, is
   sure, and counts. Should a time that only the outages decided be marked?
4. **Rounding can lose a visit, or hide a wrong time.** The clock shows 01:00 when the card goes in, and
   13:00:10 at 12:00. An outage runs from 09:00 to 11:30, and a photograph taken as it ends is stamped
   12:30:09. It gets 11:29:59, is sure, and is uncounted, which the last sentence of rule 6 in NOTES.md
   doesn't allow for. If the clock is also put right at 12:00, it gets 12:30:09, an hour late and sure.
5. **An alias can put a settled photograph back in the queue.** Four people vote deer. One adds stoat,
   and another weasel. If those two count as one name, that's open, though the deer's visit stays.
6. **Correcting many cards' dates is slow.** With a million photographs on 2,000 cards, withdrawing and
   uploading each in turn took 31 s, where filling a new register took 1.4 s.
7. **A service that runs `go mod vendor` doesn't build.** It stops at "native/camtrap.h: No such file or
   directory". README.md's own steps work, and don't promise this.

## 8 January 2027, at dba888d
I looked where the review above didn't, and found one more bug, again about speed. The code hasn't changed
since that review, so its bug and its questions still stand. My cases have the same defaults as its cases.

### What I tried
All of it went through a Go caller of my own, against a release build, on four cores.
- Votes while other goroutines keep asking for reports, which is bug 1.
- 3,000 surveys built from known visits, with 3.3 million photographs, outages, and clocks that are set but
  don't drift. They had mixed time zones, and ran across 1970, 2038 and a leap day. Splitting the cards as
  README.md says cleared all 56,916 marks. Every time was then true, and so was each period's count. A
  second register, filled in a shuffled order and with each card in parts, gave the same answers.
- Mistakes in the field notes, README.md's ways to correct them, and filling a register after a restart.
- Half a million photographs with long, nearly equal ids, or with stamps in awkward orders. No call took
  half a second. Memory levelled off over 400 rounds of uploading, ruling on and withdrawing a card.
- Long logs of outages, nil lists, and the demo built static, position-independent and with `-asan`.

### Bugs
**1. While reports overlap, votes go in at about one for each report, so they can wait for minutes.**
Think of a busy page of rates, on the day that volunteers tag a new card.

- **Input.** Upload a million photographs, as one card of 365 days at each of 100 cameras, with no outages
  or checks. Two volunteers vote deer on nine in ten. `Rates` for all time then takes under a second. Start
  that call in a new goroutine every half second. Meanwhile, have 200 goroutines each `Vote` once.
- **The right answer** is that all 200 are in within a second or two. README.md says "Goroutines may share
  a register, and a change waits for any report that's under way", and the votes alone take under 1 ms.
- **What it did.** The last `Vote` returned after 139 s, having waited through some 280 reports. The machine
  wasn't overloaded: the reports kept up, and 200 votes on a second register took under 1 ms beside them.

| `Rates` is called | 200 votes, one after another, took |
|-|-|
| Never | under 1 ms |
| Every second, so that no two overlap | 0.6 s |
| Every half second | 122 s |
| By four goroutines, each in a loop | 150 s |

`NeedsOpinion` does the same: with two goroutines calling it in a loop, 47 votes went in during 10 s. And
with just 100,000 photographs, two that loop on `Rates` held votes to 21 a second. No vote was lost.

### For the owner to decide
These follow the rules or are known gaps, but each could hurt a user. I saw each one happen.
1. **Correcting a card's camera can take out another card, with no warning.** Cameras "oak" and "ash" are
   visited on the same days, and each card has one deer. Ash's is uploaded as "oak" by mistake. Its dates
   are the same, so it's accepted as more of oak's card. Withdraw it and upload it as "ash", as README.md
   says, and oak is gone from the answers: 1 visit in 10 days, where rule 7 in NOTES.md would give 2 in 20.
   Uploading oak's card again mends that, but nothing says to. Should a card have an id of its own?
2. **One mistyped clock check can merge a card's visits, with nothing in doubt.** There are 40 photographs,
   six hours apart from 03:00 on 1 May. The clock is checked, and right, on 1 and 11 May, but the second
   `Shown` is typed as 2027. That's accepted as a clock that runs 37 times too fast, and 40 visits become 1.
   README.md warns that the mark trusts the checks. Should a drift that no clock could have be refused?
3. **Backdating a reset hides an earlier one.** The clock resets to 1 January 2020 on both 3 and 7 May, and
   its reading on 11 May only shows the second. Photographs are taken at 00:00 on 4 May and 00:10 on 8 May.
   After README.md's backdating, both are on 8 May, sure, and in one visit. Should such times stay marked?
4. **Votes and rulings may not outlast a card's withdrawal across a restart.** If the service refills the
   register from just the cards that are in, a withdrawn card's votes are refused, and it comes back
   untagged. A ruling that lists one of its photographs is refused whole, even for those on other cards.
   Should README.md say to replay withdrawals too, or should such votes and rulings be accepted?
5. **One photograph with no date refuses its whole card, and isn't named.** With a zero `time.Time` as one
   `Stamp`, the error is just "a time has to be in the years 1000 to 9999". Should it give the id?
6. **A card with no photographs can be counted twice.** Upload one for "ash", and again for "Ash". With no
   ids to clash, both are accepted. Beside oak's one visit, the overall rate is 0.033 for a true 0.05.
7. **A rate can still change when its period has none waiting.** A deer at 00:05 on 2 May is that day's one
   visit, and an untagged photograph at 23:50 on 1 May isn't waiting in that day. Once that's tagged deer,
   2 May has no visit. Should `Waiting` reach back by the quiet gap?
8. **Long logs slow `Rates` even with no photographs.** With an outage on each of 3,650 days at 1,000
   cameras, the rates for a single day took 9.7 s. One camera with 50,000 outages took 1.7 s, and with
   100,000 it took 6.8 s. README.md only gives a cost for each photograph.
