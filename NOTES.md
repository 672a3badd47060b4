# Notes

## Open questions
None.

## Rules that must always hold
1. Each photograph is in exactly one visit for each of its species, ruled or else present, and in no
   other. Those visits are at its own camera.
2. An animal that lingers is one visit, and one that comes back after the quiet gap is another.
3. Uploading the same card again changes no count, and neither does an upload that's refused.
4. Time when a camera was out of action never counts as time spent watching, and no time counts
   twice.
5. A species is only present when enough different volunteers name it, and they're a majority. Every
   photograph that has no ruling, and that its votes don't settle, is offered for another opinion.
6. From one setting of a clock to the next, correcting for drift agrees with each clock check, and
   never swaps two photographs. If it was set with a card in, each photograph gets the setting that
   puts it in, or nearest to, the time when that setting and that card were both in use. If a setting
   corrects its stamp to such a time outside the outages, it's never put outside working time. But
   corrections are rounded down, so one that was really taken in the first second or so of working
   time can be put just before it.
7. After a correction, the answers are what they'd have been if the mistake had never been made, with
   one limit. An upload with no photographs is the same card as one with its camera and dates, and
   withdrawing takes out both.
8. If a photograph was taken in working time, by a clock that ran as its checks say, it gets its true
   time or is marked as in doubt. So two such photographs are never swapped unless one is marked,
   even across a setting of the clock. "As its checks say" means to the second, after rounding.
9. A photograph is never marked if its time is within its card's dates and the clock wasn't set with
   that card in.
10. The mark is only a warning. It changes no time, visit, count or rate.
11. A report, and a closed register, give back all their memory.
12. While a photograph has a ruling, no vote on it changes a visit or a rate. Once it has none, every
    answer is as if it had never had one.
13. With no rulings, and no vote for several species, a photograph settles on the one species, or on
    blank, whose votes meet the agreement. If there's none, it's in no visit and needs another opinion.
14. Every answer is as if each vote and ruling had been given with the names that are counted. The
    other rules on this page speak of those names. With an empty list of aliases, they're the names
    that were given.
15. A list of aliases that has been replaced leaves no trace in any answer.
16. From one check to the next, unless the later is marked as set, a clock that's accepted gains or loses
    at most an hour plus a tenth of the true time between them.
17. A camera that has an outage or a clock check has a row in the rates, or else is named as having no card.
18. A report sees every change that returned before it was asked for, and never half of one.
19. Reports run side by side. A run of changes doesn't wait for a report each, and a steady stream of
    them doesn't hold up a report for long.

## Other rules
- The service keeps the data. The register lives in memory, and is filled again after a restart.
- Each card comes with the times when it went in and came out, and a camera only watches while it
  holds a card that has been uploaded. So a card that's still in the field doesn't dilute a rate.
- A camera holds one card at a time, so a card whose dates overlap another's is refused. One with
  the very same dates is the same card, and any new photographs on it are added, unless both have
  photographs and they share none. That's refused too, after any fault in its own photographs.
- Two photographs are the same one if the service gives them the same id. That has to be the same
  each time a card is read, so a hash of the image suits. The order of a card's photographs means
  nothing.
- A photograph belongs to one card. A card that repeats an id with another camera, other dates or
  another stamp is refused whole. So if a card went back out without being wiped, the service has to
  leave out the photographs that it already has.
- A vote or a ruling is refused whole if a name or a list is empty, or if a photograph isn't on any
  card. Order and repeats in its lists mean nothing. Both outlast their card's withdrawal.
- Ids and names are compared exactly, and can't be empty. "Roe deer" and "roe deer" are two species,
  unless an alias makes them one.
- An *alias* is a species name and the name that it counts as, which needn't be in any vote. Any other
  name counts as itself. The list applies to all votes and rulings, given before it or after.
- A register starts with no aliases. A new list, which may be empty, replaces the old one whole. Order
  and repeats in it mean nothing, and a name may be paired with itself.
- A list is refused whole if a name is empty, if one name counts as two different ones, of which itself
  may be one, or if one counts as a second that counts as something other than itself.
- A vote or a ruling with several names that count as one names that species once.
- A vote names one species, several or blank, and replaces that volunteer's whole earlier vote.
- Each species that somebody named is judged alone, among all who voted on the photograph. It's
  *present* if those who name it meet the agreement, *absent* if those who don't name it do, counting
  blank votes, and otherwise *open*. A present species has its visit even while another is open.
- The votes *settle* a photograph if they agree on blank, or if some species is present and none is
  open. A blank one is in no visit. A later vote can unsettle any photograph that has no ruling.
- A photograph in the queue for another opinion gives its present species and its open ones, and may
  have neither. It's disputed if two votes name different sets. Species are in order of name.
- A ruling alone decides a photograph's species, and takes it out of the queue. Each of its visits names
  the expert. A later ruling replaces it, whoever gave it. The service decides who's an expert.
- A ruled photograph's votes are kept, and can still be given, changed and withdrawn.
- Withdrawing rulings brings no earlier one back. It's accepted even with no ruling, no card or an
  empty list. As in every call, Go refuses text that isn't UTF-8.
- A photograph is *overruled* if it's on a card, has a ruling, and either the votes alone would settle
  it on a different set of species, or the ruling leaves out a present species, even while another is
  open. Blank is the empty set.
- A photograph is *waiting* if it's in the queue, and timed in its camera's working time within the
  period. That's so even if it's already in a visit, or its time is in doubt.
- A quiet of exactly the gap starts a new visit. Only a photograph that has the same species at the
  same camera keeps a visit going. A change of card, an outage or another species doesn't end one.
- A camera with no clock checks is taken to be right. Between two checks its clock drifts steadily,
  and the corrected time is rounded down to the second. Outside them its error stays as it was at
  the nearest.
- A check marked as "set" starts the clock afresh. Without that mark, a check that shows a time no
  later than an earlier check did is refused. An unmarked check in the same second as a marked one
  is taken to have been made before the clock was set.
- A list of checks with several faults is refused for the earliest, by true time.
- A reset doesn't reach back from when it was found. The service backdates it.
- A stamp that the clock seems never to have shown gets the nearer setting. One that two settings
  suit equally well, as when it was shown twice, gets the earlier, unless only the later keeps it out
  of an outage. So correcting an outage can change a photograph's time.
- A setting *fits* a photograph if it puts it at a time when that setting and the photograph's own
  card were both in use. A clock with no checks has one setting. A time is sure if exactly one setting
  fits, or if several fit and exactly one of those keeps it out of the outages. Any other is *in
  doubt*, even one that misses by a second. The mark follows corrections, as times do.
- The mark doesn't allow for rounding. Correcting for drift can put a photograph from the first second
  or so after a card goes in, or an outage ends, just before that. If the clock was also set with that
  card in, and showed the same stamp again in working time, it gets that other time and is called sure.
- A clock that's set just as a card goes in, or just as it comes out, isn't set with that card in.
- Cards' dates, outages and periods are in true time, so clock checks don't move them.
- A visit counts once, in the period that has its first photograph in working time. It's in doubt
  there if any of its photographs is, even one outside the period.
- A photograph taken during an outage still belongs to a visit. But a visit with no photograph in
  working time is left out of the rates, which say how many such visits there are. It's never among
  their visits in doubt.
- A photograph outside its own card's dates still counts if another of that camera's cards has that
  time.
- A species with no counted visit in a period has no row, so a camera that never worked has no rates.
- If memory runs out in a report, the register is unharmed. If it does in a change, the register is
  closed. Either way, what the call held is freed. If it does while a refusal is being worded, the
  refusal comes without its details.
- A second that an outage touches at all isn't working time. Any other time loses its fraction.
- A day is 86,400 seconds, and part of a day counts as that fraction.
