// What correcting a clock never does. The public laws speak only of the checks that a caller gave,
// and the lemmas come last.

part of clock

pub proof fn unchecked_clock_is_right(stamp: Time, card: Span, outages: SpanSet) {
  require card.is_valid()
  claim CameraClock().timing(stamp, card, outages).time == stamp
  claim CameraClock.of([]).timing(stamp, card, outages).time == stamp
}

pub proof fn any_check_shows(checks: [ClockCheck]) {
  claim not CameraClock().has_checks()
  claim if CameraClock.of(checks) returns clock { clock.has_checks() == not checks.is_empty() }
}

// A photograph stays on its own side of a check, and one that was taken at the check gets its time.
pub proof fn agrees_with_check(
  checks: [ClockCheck],
  check: ClockCheck,
  stamp: Time,
  card: Span,
  outages: SpanSet,
) {
  require card.is_valid(), checks.has(check), bears_on(checks, check, card)
  claim if CameraClock.of(checks) returns clock {
    time = clock.timing(stamp, card, outages).time
    (stamp > check.shown or time <= check.actual) and (stamp < check.shown or time >= check.actual)
  }
}

// Nobody set the clock while the card was in, or between then and the check.
spec fn bears_on(checks: [ClockCheck], check: ClockCheck, card: Span) -> Bool {
  every set in checks {
    if set.was_set {
      if check.is_after(set.actual) { set.actual <= card.start } else { set.actual >= card.end }
    }
  }
}

// Two photographs keep the order of their stamps, on one card or on two.
pub proof fn never_swaps(
  checks: [ClockCheck],
  earlier: Time,
  its_card: Span,
  later: Time,
  other_card: Span,
  outages: SpanSet,
) {
  require its_card.is_valid(), other_card.is_valid(), earlier <= later

  // Nobody set the clock from when the first card went in until the last came out.
  require not any set in checks {
    set.was_set
      and min(its_card.start, other_card.start) < set.actual < max(its_card.end, other_card.end)
  }

  claim if CameraClock.of(checks) returns clock {
    clock.timing(earlier, its_card, outages).time <= clock.timing(later, other_card, outages).time
  }

  if CameraClock.of(checks) returns clock {
    start = min(its_card.start, other_card.start)
    if clock.settings.find_where(setting => setting.span.has(start)) is some(at) {
      setting = clock.settings[at]

      // This one setting lasts through both cards, so its drift gives both times.
      prove setting.span.end >= max(its_card.end, other_card.end)
      drift.order_is_kept(setting.drift, earlier, later)
    }
  }
}

// Two photographs that were taken in working time keep their order unless one is marked, however
// the clock was set.
pub proof fn never_swaps_unmarked(
  clock: CameraClock,
  stamps: (Time, Time),
  cards: (Span, Span),
  taken: (Int, Int),
  outages: SpanSet,
) {
  require cards.0.is_valid(), cards.1.is_valid(), taken.0 < taken.1
  require clock.showed(stamps.0, taken.0), cards.0.has(taken.0), not outages.covers(taken.0)
  require clock.showed(stamps.1, taken.1), cards.1.has(taken.1), not outages.covers(taken.1)
  claim {
    first = clock.timing(stamps.0, cards.0, outages)
    second = clock.timing(stamps.1, cards.1, outages)
    first.time < second.time or first.is_in_doubt or second.is_in_doubt
  }
}

// If nobody set the clock with the card in, only a time outside the card's dates is marked.
pub proof fn no_needless_mark(checks: [ClockCheck], stamp: Time, card: Span, outages: SpanSet) {
  require card.is_valid()
  require not any set in checks { set.was_set and card.start < set.actual < card.end }
  claim if CameraClock.of(checks) returns clock {
    timing = clock.timing(stamp, card, outages)
    timing.is_in_doubt == not card.has(timing.time)
  }
}

proof fn order_is_ignored(a: [ClockCheck], b: [ClockCheck]) {
  require (every check in a { b.has(check) }) and every check in b { a.has(check) }
  claim are_consistent(a) == are_consistent(b)
  claim every setting: Setting { setting.follows(a) == setting.follows(b) }
}

proof fn later_settings_dont_fit(
  settings: [Setting],
  at: Int,
  stamp: Time,
  card: Span,
  outages: SpanSet,
) {
  require 0 <= at <= settings.size,
    every setting in settings[at..] { setting.span.start >= card.end }
  claim fits_count(settings, stamp, card) == fits_count(settings[..at], stamp, card)
  claim working_fits_count(settings, stamp, card, outages)
    == working_fits_count(settings[..at], stamp, card, outages)
}
