// Turns a camera's stamps into true times, over a stretch in which nobody set its clock.

import ./problems { Problem }
import ./spans { Time, TrueTime }

// At the true time `actual`, the camera's clock said `shown`.
pub data Reading { actual: Time, shown: Time }

pub type Drift { pub readonly readings: List<Reading> = [] }
  // The clock only runs forward.
  claim every j in 0..@readings.size {
    every i in 0..j {
      @readings[i].actual < @readings[j].actual and @readings[i].shown < @readings[j].shown
    }
  }

  // It never gains or loses more than a clock can.
  claim every i in 1..@readings.size {
    (before, after) = (@readings[i - 1], @readings[i])
    keeps_pace(after.actual - before.actual, after.shown - before.shown)
  }

// In so many true seconds, the clock gained or lost at most an hour plus a tenth of them.
pub spec fn keeps_pace(seconds: Int, ticks: Int) -> Bool {
  9 * seconds - 36_000 <= 10 * ticks <= 11 * seconds + 36_000
}

pub fn Drift.new() -> Drift { Drift {} }

// Adds the next reading. It has to be later by both clocks, and by about as much.
pub fn Drift.add(edit self, reading: Reading) fails Problem {
  claim succeeds
    == ((every earlier in old @readings {
      earlier.actual < reading.actual and earlier.shown < reading.shown
    })
      and if (old @readings).last() is some(last) {
        keeps_pace(reading.actual - last.actual, reading.shown - last.shown)
      })

  claim @readings == if succeeds { old @readings + [reading] } else { old @readings }

  if @readings.last() is some(last) {
    seconds = reading.actual - last.actual
    ticks = reading.shown - last.shown
    if seconds <= 0 or ticks <= 0 { fail :clock_runs_backward(reading.actual) }
    if (ticks - seconds).abs() > 3600 + seconds / 10 { fail :clock_drifts_too_far(reading.actual) }
  }

  @readings.push(reading)
}

// Between two readings the clock is taken to drift steadily. Outside them its error is held as it
// was at the nearest, since two readings made close together would project a wild rate.
pub fn Drift.true_time(self, stamp: Time) -> TrueTime {
  claim if @readings.is_empty() { result == stamp }

  // A photograph stays on its own side of each check, and one taken at a check gets its time.
  claim every reading in @readings {
    (stamp > reading.shown or result <= reading.actual)
      and (stamp < reading.shown or result >= reading.actual)
  }

  claim if @readings.first() is some(first) and stamp <= first.shown {
    stamp - result == first.shown - first.actual
  }

  claim if @readings.last() is some(last) and stamp >= last.shown {
    stamp - result == last.shown - last.actual
  }

  claim every i in 1..@readings.size {
    if @readings[i - 1].shown <= stamp < @readings[i].shown {
      is_in_step(result, stamp, @readings[i - 1], @readings[i])
    }
  }

  if @readings.is_empty() { return stamp }

  next = @readings.partition_point(reading => reading.shown <= stamp)
  if next == 0 { return shifted(stamp, @readings[0]) }
  if next == @readings.size { return shifted(stamp, @readings[next - 1]) }
  interpolated(stamp, @readings[next - 1], @readings[next])
}

// The time is as far between the readings as the stamp is, rounded down to the second.
spec fn is_in_step(time: Int, stamp: Int, before: Reading, after: Reading) -> Bool {
  ticks = after.shown - before.shown
  gone = (stamp - before.shown) * (after.actual - before.actual)
  (time - before.actual) * ticks <= gone < (time + 1 - before.actual) * ticks
}

fn shifted(stamp: Time, reading: Reading) -> Int { stamp + (reading.actual - reading.shown) }

fn interpolated(stamp: Time, before: Reading, after: Reading) -> Int {
  require before.shown <= stamp < after.shown, before.actual < after.actual
  claim before.actual <= result < after.actual
  claim is_in_step(result, stamp, before, after)

  // The product can be too large for an Int.
  scaled = i128(stamp - before.shown) * i128(after.actual - before.actual)
  before.actual + Int(scaled / i128(after.shown - before.shown))
}

// Correcting for drift never swaps two photographs.
pub proof fn order_is_kept(drift: Drift, earlier: Time, later: Time) {
  require earlier <= later
  claim drift.true_time(earlier) <= drift.true_time(later)
}

// Nor does it bring together two that were far apart, or part two that were close. With no reading
// between them, their stamps are as far apart as a clock could make them, give or take the
// rounding.
pub proof fn gaps_are_kept(drift: Drift, earlier: Time, later: Time) {
  require earlier <= later, not any reading in drift.readings { earlier < reading.shown <= later }
  claim {
    seconds = drift.true_time(later) - drift.true_time(earlier)
    9 * (seconds - 1) - 36_000 <= 10 * (later - earlier) <= 11 * (seconds + 1) + 36_000
  }
}
