# Notes

## Open questions
- **Should the mark allow for rounding?** It doesn't, since "fits" is defined exactly. Correcting for
  drift rounds down, so a photograph from the first second or so after a card goes in, or an outage
  ends, can be put just before that. If the clock was also set with that card in, and showed the same
  stamp again in working time, the photograph gets that other time and is called sure. So rule 8 takes
  "ran as its checks say" to mean to the second, after rounding. The alternative is to mark a time
  when a second setting misses by only a tick of the clock.

## Rules that must always hold
1. Each photograph with a settled species is in exactly one visit, which is for that species and
   that camera. No other photograph is in any.
2. An animal that lingers is one visit, and one that comes back after the quiet gap is another.
3. Uploading the same card again changes no count, and neither does an upload that's refused.
4. Time when a camera was out of action never counts as time spent watching, and no time counts
   twice.
5. A species is only settled when enough different volunteers agree, and they're a majority. Every
   photograph that isn't settled is offered for another opinion.
6. From one setting of a clock to the next, correcting for drift agrees with each clock check, and
   never swaps two photographs. If it was set with a card in, each photograph gets the setting that
   puts it in, or nearest to, the time when that setting and that card were both in use. One
   that can have been taken in working time is never put outside it.
7. After a correction, the answers are what they'd have been if the mistake had never been made.
8. If a photograph was taken in working time, by a clock that ran as its checks say, it gets its true
   time or is marked as in doubt. So two such photographs are never swapped unless one is marked,
   even across a setting of the clock.
9. A photograph is never marked if its time is within its card's dates and the clock wasn't set with
   that card in.
10. The mark is only a warning. It changes no time, visit, count or rate.
11. A report, and a closed register, give back all their memory.

## Other rules
- The service keeps the data. The register lives in memory, and is filled again after a restart.
- Each card comes with the times when it went in and came out, and a camera only watches while it
  holds a card that has been uploaded. So a card that's still in the field doesn't dilute a rate.
- A camera holds one card at a time, so a card whose dates overlap another's is refused. One with
  the very same dates is the same card, and any new photographs on it are added.
- Two photographs are the same one if the service gives them the same id. That has to be the same
  each time a card is read, so a hash of the image suits. The order of a card's photographs means
  nothing.
- A photograph belongs to one card. A card that repeats an id with another camera, other dates or
  another stamp is refused whole. So if a card went back out without being wiped, the service has to
  leave out the photographs that it already has.
- A vote on a photograph that isn't on any card is refused. Votes outlast their card's withdrawal.
- Ids and names are compared exactly, and can't be empty. "Roe deer" and "roe deer" are two species.
- A photograph settles on one species at most.
- "Blank" is a tag like any other. A photograph that settles as blank is in no visit, and needs no
  more opinions. A later vote can unsettle any photograph.
- A quiet of exactly the gap starts a new visit. Only a settled photograph of the same species at the
  same camera keeps a visit going. A change of card, an outage or another species doesn't end one.
- A camera with no clock checks is taken to be right. Between two checks its clock drifts steadily,
  and the corrected time is rounded down to the second. Outside them its error stays as it was at
  the nearest.
- A check marked as "set" starts the clock afresh. Without that mark, a check that shows a time no
  later than an earlier check did is refused. An unmarked check in the same second as a marked one
  is taken to have been made before the clock was set.
- A reset doesn't reach back from when it was found. The service backdates it.
- A stamp that the clock seems never to have shown gets the nearer setting. One that two settings
  suit equally well, as when it was shown twice, gets the earlier, unless only the later keeps it out
  of an outage. So correcting an outage can change a photograph's time.
- A setting *fits* a photograph if it puts it at a time when that setting and the photograph's own
  card were both in use. A clock with no checks has one setting. A time is sure if exactly one setting
  fits, or if several fit and exactly one of those keeps it out of the outages. Any other is *in
  doubt*, even one that misses by a second. The mark follows corrections, as times do.
- A clock that's set just as a card goes in, or just as it comes out, isn't set with that card in.
- Cards' dates, outages and periods are in true time, so clock checks don't move them.
- A visit counts once, in the period that has its first photograph in working time. It's in doubt
  there if any of its photographs is, even one outside the period.
- A photograph taken during an outage still belongs to a visit. But a visit with no photograph in
  working time is left out of the rates, which say how many such visits there are. It's never among
  their visits in doubt.
- A photograph outside its own card's dates still counts if another of that camera's cards has that
  time.
- A species with no counted visit in a period has no row, so a camera that never worked has no rates.
- If memory runs out in a report, the register is unharmed. If it does in a change, the register is
  closed. Either way, what the call held is freed. If it does while a refusal is being worded, the
  refusal comes without its details.
- A second that an outage touches at all isn't working time. Any other time loses its fraction.
- A day is 86,400 seconds, and part of a day counts as that fraction.
