fn reading(actual: Int, shown: Int) -> ClockCheck { ClockCheck { actual, shown } }
fn set(actual: Int, shown: Int) -> ClockCheck { ClockCheck { actual, shown, was_set: true } }
fn card(start: Int, end: Int) -> Span { Span { start, end } }

const no_outages = SpanSet()

fn sure(time: TrueTime) -> Timing { Timing { time, is_in_doubt: false } }
fn in_doubt(time: TrueTime) -> Timing { Timing { time, is_in_doubt: true } }

expect CameraClock {}.timing(77, card(0, 10), no_outages).time == 77
expect CameraClock.of([]).timing(77, card(0, 10), no_outages).time == 77

test "checks may repeat, in any order" {
  clock = CameraClock.of([reading(1000, 1100), reading(0, 0), reading(1000, 1100)])
  expect clock.timing(550, card(0, 1000), no_outages).time == 500
}

test "a check carries over to later cards until the clock is set" {
  clock = CameraClock.of([reading(0, 3600), set(2000, 2000)])
  expect clock.timing(5100, card(1000, 2000), no_outages).time == 1500
  expect clock.timing(2500, card(2000, 3000), no_outages).time == 2500
}

test "a stamp that the clock showed twice is placed by its card" {
  clock = CameraClock.of([set(0, 0), set(1000, 1000), reading(1000, 1100)])
  expect clock.timing(1045, card(0, 1000), no_outages).time == 950
  expect clock.timing(1045, card(1000, 2000), no_outages).time == 1045
}

test "a clock that resets itself with the card in is read on both sides of the reset" {
  clock = CameraClock.of([set(50_000, 50_000), set(51_000, 0), reading(52_000, 1000)])
  expect clock.timing(50_400, card(50_000, 52_000), no_outages).time == 50_400
  expect clock.timing(400, card(50_000, 52_000), no_outages).time == 51_400
}

test "a stamp that one card could have got twice is given the earlier time" {
  clock = CameraClock.of([reading(1000, 1100), set(1000, 1000)])
  expect clock.timing(1099, card(0, 2000), no_outages).time == 999
  expect clock.timing(1100, card(0, 2000), no_outages).time == 1100
}

test "an outage decides between two such times, unless it has both" {
  clock = CameraClock.of([reading(1000, 1100), set(1000, 1000)])
  (before, after) = (Span { start: 900, end: 1000 }, Span { start: 1000, end: 1200 })
  expect clock.timing(1050, card(0, 2000), SpanSet.of([before])).time == 1050
  expect clock.timing(1050, card(0, 2000), SpanSet.of([after])).time == 950
  expect clock.timing(1050, card(0, 2000), SpanSet.of([before, after])).time == 950

  // A stamp that was only shown in an outage stays there.
  expect clock.timing(1150, card(0, 2000), SpanSet.of([Span { start: 1100, end: 1200 }])).time
    == 1150
}

test "when a clock is put back with the card in, photographs on either side can be swapped" {
  clock = CameraClock.of([reading(1000, 1100), set(1000, 1000)])
  (before, after) = (1090, 1050)  // They were really taken at 990 and at 1050.
  expect [before, after].map(stamp => Int(clock.timing(stamp, card(0, 2000), no_outages).time))
    == [990, 950]

  // Giving the card as two, which meet where the clock was set, puts that right.
  expect clock.timing(before, card(0, 1000), no_outages).time == 990
  expect clock.timing(after, card(1000, 2000), no_outages).time == 1050
}

test "a clock that's put forward without being read can swap stamps that it seems to have skipped" {
  unread = CameraClock.of([set(1000, 1100)])
  expect unread.timing(1045, card(0, 2000), no_outages).time == 1045
  expect unread.timing(1055, card(0, 2000), no_outages).time == 955

  // The clock had gained a minute, which reading it first would have shown.
  clock = CameraClock.of([reading(1000, 1060), set(1000, 1100)])
  expect clock.timing(1045, card(0, 2000), no_outages).time == 985
  expect clock.timing(1055, card(0, 2000), no_outages).time == 995
}

test "a reset that's found when the card comes out has to be dated to when it happened" {
  as_found = CameraClock.of([set(52_000, 1000)])
  expect as_found.timing(400, card(50_000, 52_000), no_outages).time == 400

  backdated = CameraClock.of([set(51_000, 0), reading(52_000, 1000)])
  expect backdated.timing(400, card(50_000, 52_000), no_outages).time == 51_400
}

test "a time that misses its card by a second is in doubt, and an outage casts none" {
  outages: List<Span> = each([], [Span { start: 0, end: 100 }])
  expect CameraClock().timing(9, card(10, 20), SpanSet.of(outages)) == in_doubt(9)
  expect CameraClock().timing(10, card(10, 20), SpanSet.of(outages)) == sure(10)
  expect CameraClock().timing(19, card(10, 20), SpanSet.of(outages)) == sure(19)
  expect CameraClock().timing(20, card(10, 20), SpanSet.of(outages)) == in_doubt(20)
}

test "only the stamps that a clock showed twice are in doubt" {
  clock = CameraClock.of([reading(1000, 1000), set(1000, 900)])
  expect clock.timing(899, card(0, 2000), no_outages) == sure(899)
  expect clock.timing(900, card(0, 2000), no_outages) == in_doubt(900)
  expect clock.timing(999, card(0, 2000), no_outages) == in_doubt(999)
  expect clock.timing(1000, card(0, 2000), no_outages) == sure(1100)
}

test "a stamp that was seemingly never shown is in doubt, whatever the outages" {
  clock = CameraClock.of([set(1000, 1100)])
  expect clock.timing(999, card(0, 2000), no_outages) == sure(999)
  expect clock.timing(1000, card(0, 2000), no_outages) == in_doubt(1000)
  expect clock.timing(1099, card(0, 2000), SpanSet.of([Span { start: 1050, end: 1100 }]))
    == in_doubt(999)
  expect clock.timing(1100, card(0, 2000), no_outages) == sure(1000)
}

test "of three settings that fit, the outages have to leave exactly one" {
  clock = CameraClock.of([set(100, 0), set(200, 0)])
  times: List<TrueTime> = [50, 150, 250]
  is_out = [each(false, true), each(false, true), each(false, true)]
  outages =
    times.filter(time => is_out[time / 100]).map(time => Span { start: time, end: time + 1 })
  expect clock.timing(50, card(0, 300), SpanSet.of(outages))
    == match times.filter(time => not is_out[time / 100]) {
      [] => in_doubt(50)
      [only] => sure(only)
      [first, ..] => in_doubt(first)
    }
}

test "two settings that miss equally cast no doubt on a third that fits" {
  clock = CameraClock.of([set(100, 201), set(200, 140)])
  expect clock.timing(150, card(0, 300), no_outages) == sure(210)
}

test "rounding can leave a wrong time unmarked, in a drifting clock's first tick of working time" {
  // The clock gains a second in ten, so it showed 111 at 101, and that stamp is corrected to 100.
  clock = CameraClock.of([reading(0, 0), reading(1000, 1100), set(1000, 100)])
  expect clock.timing(111, card(100, 2000), no_outages) == in_doubt(100)

  // If the camera only began to work at 101, the later setting seems to be the only one.
  expect clock.timing(111, card(101, 2000), no_outages) == sure(1011)
  expect clock.timing(111, card(0, 2000), SpanSet.of([Span { start: 50, end: 101 }])) == sure(1011)
  expect clock.timing(112, card(101, 2000), no_outages) == in_doubt(101)
}

test "checks that contradict each other are refused" {
  expect CameraClock.of([reading(0, 500), reading(100, 400)]) fails :clock_runs_backward(100)
  expect CameraClock.of([reading(5, 1), reading(5, 2)]) fails :clock_runs_backward(5)
  expect CameraClock.of([set(5, 1), set(5, 2)]) fails :clock_runs_backward(5)
}

test "the limit on drift runs from each check to the next, and starts afresh when the clock is set" {
  expect CameraClock.of([reading(20, 7220), reading(0, 0), reading(10, 3610)]) succeeds
  expect CameraClock.of([reading(20, 7220), reading(0, 0)]) fails :clock_drifts_too_far(20)

  // A reading in the second of a setting comes before it.
  expect CameraClock.of([reading(0, 0), set(10, 9000), reading(10, 10), reading(20, 9010)]) succeeds
  expect CameraClock.of([
    reading(0, 0),
    set(10, 9000),
    reading(10, 9000),
  ]) fails :clock_drifts_too_far(10)
}

test "a slip in the middle of a list is reported at its own check" {
  checks = [reading(0, 0), reading(100, 9000), reading(200, 200)]
  expect CameraClock.of(checks) fails :clock_drifts_too_far(100)
}

test "a clock can be read and then set in the calendar's first second, or in its last" {
  time = each(earliest_time, latest_time)
  expect CameraClock.of([reading(time, 5), set(time, 0)]) succeeds
}

test "a check outside the calendar is refused" {
  bad = each(earliest_time - 1, latest_time + 1, Int.max_value())
  expect CameraClock.of([each(reading(bad, 0), set(0, bad))]) fails :invalid_time
}

test "any checks that are accepted give any stamp a time" (
  checks: List<(Time, Time, Bool)>,
  stamp: Time,
  ends: (Time, Time),
) {
  if ends.0 == ends.1 { return }
  log = checks.map(((actual, shown, was_set)) => ClockCheck { actual, shown, was_set })
  clock = CameraClock.of(log) catch :clock_runs_backward(_) | :clock_drifts_too_far(_) { return }
  _ = clock.timing(stamp, card(min(ends.0, ends.1), max(ends.0, ends.1)), no_outages)
}
