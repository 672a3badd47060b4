# Notes

## Open questions
- **Which time does a stamp get if the clock showed it twice with one card in?** That happens when a
  clock is put back or resets itself in the field. Unless an outage rules one out, it gets the
  earlier, and no answer shows that this was a guess. So photographs can be swapped, and one
  lingering animal can count as two visits. That's why rule 6 stops where a clock is set. If the
  service knows which photographs came after, it can upload the card as two that meet then. The
  alternatives are to mark such photographs, or to have the service give their order on the card.
- **And a stamp that it seems never to have shown?** That happens when a clock has drifted, and is
  put forward with a card in and without being read first. Each such stamp gets the nearer setting,
  which can also swap photographs and split a visit. Reading the clock before setting it avoids that.
  The alternative is always the earlier setting, which is far out if the setting was logged late.
- **Should a reset reach back from when it was found?** It doesn't. The service has to date the check
  to when the clock reset, or the photographs since then get the old setting, and usually go uncounted.
- **Should a photograph count if its time is outside its own card's dates?** It does if another of
  that camera's cards has that time, though its clock or its card's dates must be wrong. The
  alternative is to report it as uncounted, even if it's only a few seconds out.
- **When was a camera in the field?** SPEC.md gives outages, but nothing to take them from. Each
  card comes with the times when it went in and came out, and a camera only watches while it holds
  a card that has been uploaded. So a card that's still in the field doesn't dilute a rate.
- **What makes two photographs the same one?** The service's id for it. That has to be the same
  each time a card is read, so a hash of the image suits. A fresh id at each upload would add
  photographs, and a file name such as IMG_0001.JPG would clash with other cards.
- **What about a photograph taken during an outage?** It still belongs to a visit, as SPEC.md asks.
  But a visit with no photograph in working time is left out of the rates, since the time that it
  happened in is left out too. The rates say how many such visits there are.
- **Can a photograph show two species?** Here it settles on one at most.
- **Who keeps the data?** The service. The register lives in memory, and is filled again after a
  restart.

## Rules that must always hold
1. Each photograph with a settled species is in exactly one visit, which is for that species and
   that camera. No other photograph is in any.
2. An animal that lingers is one visit, and one that comes back after the quiet gap is another.
3. Uploading the same card again changes no count, and neither does an upload that's refused.
4. Time when a camera was out of action never counts as time spent watching, and no time counts
   twice.
5. A species is only settled when enough different volunteers agree, and they're a majority. Every
   photograph that isn't settled is offered for another opinion.
6. From one setting of a clock to the next, correcting for drift agrees with each clock check, and
   never swaps two photographs. If it was set with a card in, each photograph gets the setting that
   puts it in, or nearest to, the time when that setting and that card were both in use. One
   that can have been taken in working time is never put outside it.
7. After a correction, the answers are what they'd have been if the mistake had never been made.

## Other rules
- A camera holds one card at a time, so a card whose dates overlap another's is refused. One with
  the very same dates is the same card, and any new photographs on it are added.
- A photograph belongs to one card. A card that repeats an id with another camera, other dates or
  another stamp is refused whole. So if a card went back out without being wiped, the service has to
  leave out the photographs that it already has.
- A vote on a photograph that isn't on any card is refused. Votes outlast their card's withdrawal.
- Ids and names are compared exactly, and can't be empty. "Roe deer" and "roe deer" are two species.
- "Blank" is a tag like any other. A photograph that settles as blank is in no visit, and needs no
  more opinions. A later vote can unsettle any photograph.
- A quiet of exactly the gap starts a new visit. Only a settled photograph of the same species at the
  same camera keeps a visit going. A change of card, an outage or another species doesn't end one.
- A camera with no clock checks is taken to be right. Between two checks its clock drifts steadily,
  and the corrected time is rounded down to the second. Outside them its error stays as it was at
  the nearest.
- A check marked as "set" starts the clock afresh. Without that mark, a check that shows a time no
  later than an earlier check did is refused. An unmarked check in the same second as a marked one
  is taken to have been made before the clock was set.
- A stamp that fits two settings of a clock equally well gets the earlier, unless only the later
  keeps it out of an outage. So correcting an outage can change a photograph's time.
- Cards' dates, outages and periods are in true time, so clock checks don't move them.
- A visit counts once, in the period that has its first photograph in working time.
- A species with no counted visit in a period has no row, so a camera that never worked has no rates.
- If memory runs out in a report, the register is unharmed. If it does in a change, the register is
  closed. Either way, what the call held is freed. If it does while a refusal is being worded, the
  refusal comes without its details.
- A second that an outage touches at all isn't working time. Any other time loses its fraction.
- A day is 86,400 seconds, and part of a day counts as that fraction.
