import ./spans { earliest_time, latest_time }

// Each pair is a true time, and what the clock showed.
fn drift_of(pairs: [(Time, Time)]) -> Drift {
  var drift = Drift {}
  for (actual, shown) in pairs { drift.add(Reading { actual, shown }) }
  drift
}

expect drift_of([]).true_time(500) == 500

test "one reading gives a fixed error" {
  drift = drift_of([(1000, 4600)])
  expect drift.true_time(3600) == 0
  expect drift.true_time(9600) == 6000
}

test "drift is spread evenly between readings, and held outside them" {
  drift = drift_of([(0, 0), (1000, 1100), (2000, 2000)])
  expect drift.true_time(-50) == -50
  expect drift.true_time(550) == 500
  expect drift.true_time(551) == 500
  expect drift.true_time(1100) == 1000
  expect drift.true_time(1550) == 1500
  expect drift.true_time(9000) == 9000
}

test "readings may be thousands of years apart" {
  drift = drift_of([(earliest_time, earliest_time), (latest_time, latest_time)])
  expect drift.true_time(latest_time - 1) == latest_time - 1
}

test "a clock that stood still or ran backward is refused" {
  var drift = drift_of([(100, 100)])
  expect drift.add(Reading { actual: 200, shown: each(99, 100) }) fails :clock_runs_backward(200)
  expect drift.add(Reading { actual: 100, shown: 101 }) fails :clock_runs_backward(100)
}

test "a clock may gain or lose an hour plus a tenth of the time, and not a second more" {
  var drift = drift_of([(0, 0)])
  (too_far, edge) = each((14_610, 14_609), (5408, 5409))
  expect drift.add(Reading { actual: 10_009, shown: too_far }) fails :clock_drifts_too_far(10_009)
  expect drift.add(Reading { actual: 10_009, shown: edge }) succeeds
}
