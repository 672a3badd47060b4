// A camera's clock through its life, in which it drifts, and now and then is set.

part clock_laws

import ./drift { Drift, Reading, keeps_pace }
import ./problems { Problem }
import ./spans { Span, SpanSet, Time, TrueTime, covers, earliest_time, is_time, latest_time }

// At the true time `actual`, the camera's clock said `shown`.
pub data ClockCheck {
  actual: Int,
  shown: Int,
  // The clock had just been set, or had reset itself, so earlier checks no longer describe it.
  was_set: Bool = false,
}

// This reaches past both ends of the calendar, so that a clock can be set at any Time.
const all_time = Span { start: earliest_time - 1, end: latest_time + 1 }

// The clock from one time that it was set until the next.
data Setting { span: Span, drift: Drift = Drift() }

pub type CameraClock { settings: List<Setting> = [Setting { span: all_time }] }
  claim fill_time(@settings, all_time.end)

// The settings are in order, and one or another has each time before the end.
spec fn fill_time(settings: [Setting], end: Int) -> Bool {
  (every setting in settings {
    all_time.start <= setting.span.start < setting.span.end <= end
  })
    and (every j in 0..settings.size {
      every i in 0..j { settings[i].span.end <= settings[j].span.start }
    })
    and every time in all_time.start..end {
      any setting in settings { setting.span.has(time) }
    }
}

// Whether a check was made after the clock was set at this time. A clock is often read and then set
// in the same minute, so at a tie the reading comes first.
spec fn ClockCheck.is_after(self, set_at: Int) -> Bool {
  @actual > set_at or (@actual == set_at and @was_set)
}

spec fn ClockCheck.is_in(self, setting: Span) -> Bool {
  @is_after(setting.start) and not @is_after(setting.end)
}

spec fn ClockCheck.is_reading(self, reading: Reading) -> Bool {
  @actual == reading.actual and @shown == reading.shown
}

// It starts when the clock was set and lasts until the next time, and its readings are the checks
// that were made meanwhile.
spec fn Setting.follows(self, checks: [ClockCheck]) -> Bool {
  (@span.start == all_time.start
      or any check in checks { check.was_set and check.actual == @span.start })
    and (@span.end == all_time.end
      or any check in checks { check.was_set and check.actual == @span.end })
    and (every check in checks {
      not (check.was_set and @span.start < check.actual < @span.end)
    })
    and (every check in checks {
      if check.is_in(@span) {
        any reading in @drift.readings { check.is_reading(reading) }
      }
    })
    and every reading in @drift.readings {
      any check in checks { check.is_in(@span) and check.is_reading(reading) }
    }
}

pub spec fn CameraClock.follows(self, checks: [ClockCheck]) -> Bool {
  every setting in @settings { setting.follows(checks) }
}

// Each check is in the calendar. Unless it was set, the clock ran forward between any two, and kept
// pace from each to the next.
pub spec fn are_consistent(checks: [ClockCheck]) -> Bool {
  every a in checks {
    is_time(a.actual) and is_time(a.shown) and every b in checks {
      (a == b or was_set_between(checks, a, b) or runs_forward(a, b) or runs_forward(b, a))
        and if is_next(checks, a, b) and not b.was_set {
          keeps_pace(b.actual - a.actual, b.shown - a.shown)
        }
    }
  }
}

spec fn is_next(checks: [ClockCheck], a: ClockCheck, b: ClockCheck) -> Bool {
  comes_before(a, b)
    and not any check in checks { comes_before(a, check) and comes_before(check, b) }
}

spec fn was_set_between(checks: [ClockCheck], a: ClockCheck, b: ClockCheck) -> Bool {
  any check in checks {
    check.was_set and a.is_after(check.actual) != b.is_after(check.actual)
  }
}

spec fn runs_forward(a: ClockCheck, b: ClockCheck) -> Bool {
  a.actual < b.actual and a.shown < b.shown
}

// A clock that has never been checked is taken to be right.
pub fn CameraClock.new() -> CameraClock {
  claim result.follows([])

  CameraClock {}
}

// The checks may be in any order, and may repeat.
pub fn CameraClock.of(checks: [ClockCheck]) -> CameraClock fails Problem {
  claim succeeds == are_consistent(checks)
  claim if succeeds { result.follows(checks) }

  var in_order = checks.sorted_by(check => (check.actual, check.was_set, check.shown))
  in_order.dedup()
  proof order_is_ignored(checks, in_order)
  CameraClock.of_sorted(in_order)
}

spec fn comes_before(a: ClockCheck, b: ClockCheck) -> Bool {
  (a.actual, a.was_set, a.shown) < (b.actual, b.was_set, b.shown)
}

fn CameraClock.of_sorted(checks: [ClockCheck]) -> CameraClock fails Problem {
  proved require every j in 0..checks.size {
    every i in 0..j { comes_before(checks[i], checks[j]) }
  }

  claim succeeds == are_consistent(checks)
  claim if succeeds { result.follows(checks) }

  var settings = List<Setting>()
  var current = Setting { span: all_time }
  for at, check in checks {
    invariant every each in checks[at..] {
      each.is_after(current.span.start) or not is_time(each.actual)
    }

    invariant every setting in settings { setting.follows(checks[..at]) }
    invariant current.follows(checks[..at])
    invariant fill_time(settings, current.span.start)
    invariant all_time.start <= current.span.start < current.span.end == all_time.end

    actual = Time.of(check.actual) else fail :invalid_time
    shown = Time.of(check.shown) else fail :invalid_time

    // A second setting at the same moment is left to clash with the first.
    if check.was_set and actual > current.span.start {
      current.span.end = actual
      next = Setting { span: Span { start: actual, end: all_time.end } }
      settings.push(replace(edit current, next))
    }

    current.drift.add(Reading { actual, shown })
  }

  settings.push(current)
  CameraClock { settings }
}

pub fn CameraClock.has_checks(self) -> Bool {
  @settings.any(setting => not setting.drift.readings.is_empty())
}

// Whether the setting that was in use at this time would put the stamp there.
pub spec fn CameraClock.showed(self, stamp: Time, time: Int) -> Bool {
  any setting in @settings {
    setting.span.has(time) and setting.drift.true_time(stamp) == time
  }
}

// How far this setting would put a photograph from the time when it and the card were both in use,
// and then whether it would put it in an outage.
spec fn Setting.misfit(self, stamp: Time, card: Span, outages: SpanSet) -> (Int, Bool) {
  time = @drift.true_time(stamp)
  (
    max(0, max(max(@span.start, card.start) - time, time + 1 - min(@span.end, card.end))),
    outages.covers(time),
  )
}

// The chosen setting was in use with the card, and is the first of those that fit best.
spec fn fits_best(
  settings: [Setting],
  chosen: Int,
  stamp: Time,
  card: Span,
  outages: SpanSet,
) -> Bool {
  0 <= chosen < settings.size
    and settings[chosen].span.overlaps(card)
    and every at, other in settings {
      if other.span.overlaps(card) {
        (settings[chosen].misfit(stamp, card, outages), chosen)
          <= (other.misfit(stamp, card, outages), at)
      }
    }
}

// Whether this setting puts a photograph at a time when it and the card were both in use.
spec fn Setting.fits(self, stamp: Time, card: Span) -> Bool {
  time = @drift.true_time(stamp)
  @span.has(time) and card.has(time)
}

spec fn fits_count(settings: [Setting], stamp: Time, card: Span) -> Int {
  settings.count(setting => setting.fits(stamp, card))
}

// How many settings fit, and also keep the photograph out of the outages.
spec fn working_fits_count(settings: [Setting], stamp: Time, card: Span, outages: SpanSet) -> Int {
  settings.count(
    setting => setting.fits(stamp, card) and not outages.covers(setting.drift.true_time(stamp))
  )
}

spec fn is_sure(settings: [Setting], stamp: Time, card: Span, outages: SpanSet) -> Bool {
  fits = fits_count(settings, stamp, card)
  fits == 1 or (fits > 1 and working_fits_count(settings, stamp, card, outages) == 1)
}

// A photograph's true time, and whether that's only a guess.
pub data Timing { time: TrueTime, is_in_doubt: Bool }

// Returns when a photograph was really taken, given when its card was in the camera.
//
// A clock that's been set can show the same stamp twice, so the card decides which setting made it.
// If the clock was set with the card in, the setting that fits best is used. At a tie, that's the
// first that keeps the photograph out of the outages, or else the first. The time is in doubt if
// even the best setting misses, or if another is just as good.
pub fn CameraClock.timing(self, stamp: Time, card: Span, outages: SpanSet) -> Timing {
  require card.is_valid()
  claim never panics
  claim any at, setting in @settings {
    fits_best(@settings, at, stamp, card, outages) and result.time == setting.drift.true_time(stamp)
  }

  claim result.is_in_doubt == not is_sure(@settings, stamp, card, outages)

  // If the camera can have taken the photograph while it was working, it gets such a time.
  claim every time: Int {
    if @showed(stamp, time) and card.has(time) and not outages.covers(time) {
      @showed(stamp, result.time) and card.has(result.time) and not outages.covers(result.time)
    }
  }

  // And whichever such time it was taken at, it gets that one or is marked.
  claim every time: Int {
    if @showed(stamp, time) and card.has(time) and not outages.covers(time) {
      result.time == time or result.is_in_doubt
    }
  }

  prove any setting in @settings { setting.span.has(card.start) }

  // The settings to try run from the one that the card went in with until the card came out.
  first = @settings.find_where(setting => setting.span.has(card.start)) else never
  var best = @settings[first].choice(stamp, card)
  spec var chosen = first
  for at in first + 1..@settings.size {
    invariant fits_best(@settings[..at], chosen, stamp, card, outages)
    invariant best.is_from(@settings[chosen], stamp, card, outages)
    invariant best.sums_up(@settings[..at], stamp, card, outages)

    setting = @settings[at]
    if setting.span.start >= card.end {
      proof later_settings_dont_fit(@settings, at, stamp, card, outages)
      break
    }

    rival = setting.choice(stamp, card)
    spec is_better =
      setting.misfit(stamp, card, outages) < @settings[chosen].misfit(stamp, card, outages)
    spec chosen = if is_better { at } else { chosen }
    if rival.distance < best.distance {
      best = copy rival
    } else if rival.distance == best.distance {
      best.break_tie(rival.time, outages)
      if best.is_final() { break }
    }
  }

  Timing { time: best.time, is_in_doubt: best.is_in_doubt() }
}

// The best of the settings that have been tried for a photograph.
data Choice {
  time: TrueTime,
  // How many seconds that is from when the setting and the card were both in use. At 0, it fits.
  distance: Int,
  tie: Tie,
}

// If several settings are equally near, this says how many keep the photograph out of the outages.
table Tie         | casts_doubt: Bool {
  untied          | false
  none_working    | true
  one_working     | false
  several_working | true
}

fn Setting.choice(self, stamp: Time, card: Span) -> Choice {
  time = @drift.true_time(stamp)
  Choice { time, distance: max(@span.distance_to(time), card.distance_to(time)), tie: :untied }
}

// Takes in the time from a later setting that's just as near. That only wins if it's the first to
// keep the photograph out of the outages.
fn Choice.break_tie(edit self, rival: TrueTime, outages: SpanSet) {
  // Searching the outages for every setting would be slow, so that waits until there's a tie.
  if @tie is :untied {
    @tie = if outages.has(@time) { :none_working } else { :one_working }
  }

  if @tie is :several_working or outages.has(rival) { return }

  if @tie is :none_working {
    @time = rival
    @tie = :one_working
  } else {
    @tie = :several_working
  }
}

fn Choice.is_in_doubt(self) -> Bool { @distance > 0 or @tie.casts_doubt }

// No later setting can beat this one, or clear the doubt.
fn Choice.is_final(self) -> Bool { @distance == 0 and @tie is :several_working }

spec fn Choice.is_from(self, setting: Setting, stamp: Time, card: Span, outages: SpanSet) -> Bool {
  (distance, is_out) = setting.misfit(stamp, card, outages)
  @time == setting.drift.true_time(stamp)
    and @distance == distance
    and (@tie is :untied or (@tie is :none_working) == is_out)
}

// The choice fits if any of these settings does, and its tie is then among all those that do.
spec fn Choice.sums_up(
  self,
  settings: [Setting],
  stamp: Time,
  card: Span,
  outages: SpanSet,
) -> Bool {
  fits = fits_count(settings, stamp, card)
  working = working_fits_count(settings, stamp, card, outages)
  if @distance > 0 { return fits == 0 and working == 0 }
  match @tie {
    :untied => fits == 1 and working == Int(not outages.covers(@time))
    :none_working => fits > 1 and working == 0
    :one_working => fits > 1 and working == 1
    :several_working => fits > 1 and working > 1
  }
}
