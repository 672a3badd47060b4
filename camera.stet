// One camera: when it held a card, when it was out of action, and so when it was watching.

import ./clock { CameraClock }
import ./problems { Problem }
import ./spans { Span, SpanSet, covers, depth }

pub type Camera {
  // These aren't a SpanSet, which would sort and merge them. Two cards that meet are still two, and
  // a refusal names the first to be uploaded of those that are in the way.
  pub readonly cards: List<Span> = [],
  pub outages: SpanSet = SpanSet(),
  pub clock: CameraClock = CameraClock(),
}
  // A camera holds one card at a time.
  claim every time: Int { depth(@cards, time) <= 1 }

pub fn Camera.new() -> Camera {
  claim result.cards.is_empty() and result.outages.is_empty() and result.clock.follows([])

  Camera {}
}

// This is the other camera with the card, which it may have had already.
pub spec fn Camera.is_with_card(self, other: Camera, card: Span) -> Bool {
  cards = if other.cards.has(card) { other.cards } else { other.cards + [card] }
  @cards == cards and identical(@outages, other.outages) and identical(@clock, other.clock)
}

pub spec fn Camera.is_without_card(self, other: Camera, card: Span) -> Bool {
  @cards == other.cards.filter(each => each != card)
    and identical(@outages, other.outages)
    and identical(@clock, other.clock)
}

// A card that's already known is left as it is.
pub fn Camera.add_card(edit self, card: Span) fails Problem {
  claim if (old @cards).has(card) { succeeds and identical(self, old self) }
  claim if not (old @cards).has(card) {
    fails == (old @cards).any(other => other.overlaps(card))
      and (fails or identical(self, Camera { ..old self, cards: old @cards + [card] }))
  }

  claim if fails { identical(self, old self) }

  if @cards.has(card) { return }
  if @cards.first_where(other => other.overlaps(card)) is some(other) { fail :card_overlaps(other) }
  @cards.push(card)
}

pub fn Camera.remove_card(edit self, card: Span) fails Problem {
  claim succeeds == (old @cards).has(card)
  claim @is_without_card(old self, card)

  if not @cards.has(card) { fail :unknown_card }
  @cards.retain(other => other != card)
}

pub fn Camera.has_log(self) -> Bool {
  claim result == ((any time: Int { @outages.covers(time) }) or @clock.has_checks())

  not @outages.is_empty() or @clock.has_checks()
}

pub spec fn Camera.is_watching(self, time: Int) -> Bool {
  covers(@cards, time) and not @outages.covers(time)
}

// Goes from start to end a second at a time, and counts those in which the camera was watching.
pub spec fn Camera.seconds_watching(self, start: Int, end: Int) -> Int {
  claim 0 <= result <= max(0, end - start)
  claim (result > 0) == any time in start..end { @is_watching(time) }
  decreases max(0, end - start)

  if end <= start {
    0
  } else {
    @seconds_watching(start, end - 1) + Int(@is_watching(end - 1))
  }
}

pub fn Camera.is_working(self, time: Int) -> Bool {
  claim result == @is_watching(time)

  @cards.any(card => card.has(time)) and not @outages.has(time)
}

pub fn Camera.working_seconds(self, period: Span) -> Int {
  claim result == @seconds_watching(period.start, period.end)

  // Neither an outage nor time with no card in ever adds to the count.
  claim if (every time in period.start..period.end { @outages.covers(time) }) { result == 0 }

  claim if not @cards.any(card => card.overlaps(period)) { result == 0 }

  working = spans.without(@cards, @outages)
  spans.seconds_within(working, period)
}
