fn span(start: Int, end: Int) -> Span { Span { start, end } }

expect without([span(0, 10)], SpanSet.of([span(3, 5)])) == [span(0, 3), span(5, 10)]
expect without([span(0, 10)], SpanSet.of([span(-5, 0), span(10, 15)])) == [span(0, 10)]
expect without([span(0, 10), span(20, 30)], SpanSet.of([span(5, 25)])) == [span(0, 5), span(25, 30)]
expect without([span(0, 10)], SpanSet.of([span(0, 10)])).is_empty()
expect without([span(20, 30), span(0, 10)], SpanSet.of([span(5, 25)])) == [span(25, 30), span(0, 5)]

test "outages that overlap are only taken out once" {
  working =
    without([span(0, 100)], SpanSet.of([span(40, 70), span(20, 50), span(45, 46), span(20, 50)]))
  expect seconds_within(working, span(0, 100)) == 50
  expect seconds_within(working, span(10, 75)) == 15
}

type Second = Int where 0 <= it <= 30

test "working time is what a count of each second gives" (
  card: (Second, Second),
  outages: List<(Second, Second)>,
  period: (Second, Second),
) {
  var expected = 0
  for second in period.0..period.1 {
    is_out = outages.any(((start, end)) => start <= second < end)
    if card.0 <= second < card.1 and not is_out { expected += 1 }
  }

  // The register refuses an outage that's empty or backward, so a set is never given one.
  gaps = outages.map(((start, end)) => span(start, end)).filter(gap => gap.is_valid())
  working = without([span(card.0, card.1)], SpanSet.of(gaps))
  expect seconds_within(working, span(period.0, period.1)) == expected
}

test "a set has just the times of its spans, however they overlap" (drawn: List<(Second, Second)>) {
  spans = drawn.map(((start, length)) => span(start, start + length / 4 + 1))
  set = SpanSet.of(spans)
  for time in -1..40 {
    expect set.has(time) == spans.any(each => each.start <= time < each.end)
  }
}
