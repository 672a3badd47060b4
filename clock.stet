// A camera's clock through its life, in which it drifts, and now and then is set.

import ./drift { Drift, Reading }
import ./problems { Problem }
import ./spans { Span, Time, TrueTime, earliest_time, latest_time }

// At the true time `actual`, the camera's clock said `shown`.
pub data ClockCheck {
  actual: Int,
  shown: Int,
  // The clock had just been set, or had reset itself, so earlier checks no longer describe it.
  was_set: Bool = false,
}

// This reaches past both ends of the calendar, so that a clock can be set at any Time.
const all_time = Span { start: earliest_time - 1, end: latest_time + 1 }

// The clock from one time that it was set until the next.
data Setting { span: Span, drift: Drift = Drift() }

pub type CameraClock { settings: List<Setting> = [Setting { span: all_time }] }
  claim fill_time(@settings, all_time.end)

// The settings are in order, and one or another has each time before the end.
spec fn fill_time(settings: [Setting], end: Int) -> Bool {
  (every setting in settings {
    all_time.start <= setting.span.start < setting.span.end <= end
  })
    and (every j in 0..settings.size {
      every i in 0..j { settings[i].span.end <= settings[j].span.start }
    })
    and every time in all_time.start..end {
      any setting in settings { setting.span.has(time) }
    }
}

// A clock that has never been checked is taken to be right.
pub fn CameraClock.new() -> CameraClock { CameraClock {} }

// The checks may be in any order, and may repeat.
pub fn CameraClock.of(checks: [ClockCheck]) -> CameraClock fails Problem {
  // A clock is often read and then set in the same minute, so at a tie the reading comes first.
  var in_order = checks.sorted_by(check => (check.actual, check.was_set, check.shown))
  in_order.dedup()

  var settings = List<Setting>()
  var current = Setting { span: all_time }
  for check in in_order {
    invariant fill_time(settings, current.span.start)
    invariant all_time.start <= current.span.start < current.span.end == all_time.end

    actual = Time.of(check.actual) else fail :invalid_time
    shown = Time.of(check.shown) else fail :invalid_time

    // A second setting at the same moment is left to clash with the first.
    if check.was_set and actual > current.span.start {
      current.span.end = actual
      next = Setting { span: Span { start: actual, end: all_time.end } }
      settings.push(replace(edit current, next))
    }

    if not current.drift.add(Reading { actual, shown }) { fail :clock_runs_backward(actual) }
  }

  settings.push(current)
  CameraClock { settings }
}

// Returns when a photograph was really taken, given when its card was in the camera.
//
// A clock that's been set can show the same stamp twice, so the card decides which setting made it.
// If the clock was set with the card in, the setting that fits best is used, or at a tie the first.
pub fn CameraClock.true_time(self, stamp: Time, card: Span) -> TrueTime {
  require card.is_valid()
  claim never panics

  prove any setting in @settings { setting.span.has(card.start) }
  var best: (TrueTime, Int)? = none
  for at, setting in @settings {
    invariant (best is none) == every each in @settings[..at] { not each.span.overlaps(card) }

    if not setting.span.overlaps(card) { continue }
    time = setting.drift.true_time(stamp)
    misfit = max(setting.span.distance_to(time), card.distance_to(time))
    if best is some((_, least)) and least <= misfit { continue }
    best = (time, misfit)
  }

  (time, _) = best else never
  time
}
