# Notes

## Open questions
- **When was a camera in the field?** SPEC.md gives outages, but nothing to take them from. Each
  card comes with the times when it went in and came out, and a camera only watches while it holds
  a card that has been uploaded. So a card that's still in the field doesn't dilute a rate.
- **What makes two photographs the same one?** The service's id for it. That has to be the same
  each time a card is read, so a hash of the image suits. A fresh id at each upload would add
  photographs, and a file name such as IMG_0001.JPG would clash with other cards.
- **What about a photograph taken during an outage?** It still belongs to a visit, as SPEC.md asks.
  But a visit with no photograph in working time is left out of the rates, since the time that it
  happened in is left out too. The rates say how many such visits there are.
- **Can a photograph show two species?** Here it settles on one at most.
- **Who keeps the data?** The service. The register lives in memory, and is filled again after a
  restart.

## Rules that must always hold
1. Each photograph with a settled species is in exactly one visit, which is for that species and
   that camera. No other photograph is in any.
2. An animal that lingers is one visit, and one that comes back after the quiet gap is another.
3. Uploading the same card again changes no count, and neither does an upload that's refused.
4. Time when a camera was out of action never counts as time spent watching, and no time counts
   twice.
5. A species is only settled when enough different volunteers agree, and they're a majority. Every
   photograph that isn't settled is offered for another opinion.
6. Correcting for drift agrees with each clock check, and never swaps two photographs.
7. After a correction, the answers are what they'd have been if the mistake had never been made.
