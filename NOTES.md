# Notes

## Open questions
None.

## Rules that must always hold
1. Each photograph is in exactly one visit for each of its species, ruled or else present, and in no
   other. Those visits are at its own camera.
2. An animal that lingers is one visit, and one that comes back after the quiet gap is another. A
   change of card, an outage or another species doesn't end a visit.
3. Uploading the same card again changes no count, and neither does an upload that's refused.
4. Time when a camera was out of action never counts as time spent watching, and no time counts
   twice.
5. A species is only present when enough different volunteers name it, and they're a majority. Every
   photograph that has no ruling, and that its votes don't settle, is offered for another opinion.
6. From one setting of a clock to the next, correcting for drift agrees with each clock check, and
   never swaps two photographs. If it was set with a card in, each photograph gets the setting that
   puts it in, or nearest to, the time when that setting and that card were both in use. If a setting
   corrects its stamp to such a time outside the outages, it's never put outside working time. But
   corrections are rounded down, so one that was really taken in the first second or so of working
   time can be put just before it.
7. After a correction, the answers are what they'd have been if the mistake had never been made, with
   one limit. An upload with no photographs is the same card as one with its camera and dates, and
   withdrawing takes out both.
8. If a photograph was taken in working time, by a clock that ran as its checks say, it gets its true
   time or is marked as in doubt. So two such photographs are never swapped unless one is marked,
   even across a setting of the clock. "As its checks say" means to the second, after rounding. A
   photograph is never marked if its time is within its card's dates and the clock wasn't set with that
   card in. The mark is only a warning, and changes no time, visit, count or rate.
9. From one check to the next, unless the later is marked as set, a clock that's accepted runs forward,
   and gains or loses at most an hour plus a tenth of the true time between them.
10. A photograph's latest ruling, whoever gave it, alone decides its species, so no vote on it changes a
    visit or a rate. Once that's withdrawn, every answer is as if it had never had a ruling.
11. Every answer is as if each vote and ruling had been given with the names that the latest list of
    aliases counts, and an earlier list leaves no trace. The other rules here speak of those names.
12. A camera that has an outage or a clock check has a row in the rates, or else is named as having no card.
13. A report sees every change that returned before it was asked for, and never half of one. Reports run
    side by side. A run of changes doesn't wait for a report each, and a steady stream of them doesn't
    hold up a report for long.
14. A report, and a closed register, give back all their memory.

## Other rules
- Ids and names are compared exactly, and can't be empty. The order of a card's photographs means nothing.
- A photograph belongs to one card. A card that repeats an id with another camera, other dates or
  another stamp is refused whole. So if a card went back out without being wiped, the service has to
  leave out the photographs that it already has.
- A card is refused for a fault in its own photographs before it's refused as overlapping. A list of
  checks with several faults is refused for the earliest, by true time.
- A vote or a ruling is refused whole if a name or a list is empty, or if a photograph isn't on any
  card. Order and repeats in a ruling's photographs mean nothing.
- A blank vote or ruling is the empty set of species, and a species named "blank" is like any other.
- A later vote can unsettle any photograph that has no ruling. One in the queue may have no present
  species and no open one. It can be waiting even if it's already in a visit, or its time is in doubt.
- The name that an alias counts as needn't be in any vote. A name may be paired with itself, which makes
  no chain, but it then can't count as another too.
- A check that isn't marked as set, in the same second as one that is, was made before the clock was set.
- A clock that's set just as a card goes in, or just as it comes out, isn't set with that card in.
- Cards' dates, outages and periods are in true time, so clock checks don't move them.
- A photograph outside working time still belongs to a visit. One outside its own card's dates still
  counts if another of that camera's cards has that time.
- A species with no counted visit in a period has no row, so a camera that never worked has no rates.
- If memory runs out in a report, the register is unharmed. If it does in a change, the register is
  closed. Either way, what the call held is freed. If it does while a refusal is being worded, the
  refusal comes without its details.
- Times may be given in any zone, and come back in UTC. A second that an outage touches at all isn't
  working time. Any other time loses its fraction.
- A day is 86,400 seconds, and part of a day counts as that fraction.
