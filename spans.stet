// Stretches of time, and the working time that's left when outages are taken out of them.

// Whole seconds since 1970 (UTC), in a year that has four digits, as a photograph's stamp does.
export const earliest_time = -30_610_224_000
export const latest_time = 253_402_300_799

pub type Time = Int where earliest_time <= it <= latest_time

// A stamp that's been corrected. A clock's error can be as long as the whole calendar.
pub type TrueTime = Int
  where 2 * earliest_time - latest_time <= it <= 2 * latest_time - earliest_time

pub fn is_time(time: Int) -> Bool {
  claim result == (Time.of(time) is not none)

  earliest_time <= time <= latest_time
}

// A stretch of time, which includes its start and not its end.
pub data Span { start: Int, end: Int }

pub fn Span.is_valid(self) -> Bool {
  claim result == (earliest_time <= @start < @end <= latest_time)

  is_time(@start) and is_time(@end) and @start < @end
}

pub fn Span.has(self, time: Int) -> Bool {
  claim result == (@start <= time < @end)

  @start <= time and time < @end
}

pub fn Span.overlaps(self, other: Span) -> Bool {
  claim result == any time: Int { @has(time) and other.has(time) }

  spec first = max(@start, other.start)
  prove if first < min(@end, other.end) { @has(first) and other.has(first) }
  max(@start, other.start) < min(@end, other.end)
}

// Returns how many seconds a time is from the nearest one in the span.
pub fn Span.distance_to(self, time: Int) -> Int {
  claim if @start < @end {
    result == if time < @start { @start - time } else if time < @end { 0 } else { time - @end + 1 }
  }

  max(0, max(@start - time, time - (@end - 1)))
}

pub spec fn covers(spans: [Span], time: Int) -> Bool {
  any span in spans { span.start <= time < span.end }
}

// The times that some spans cover, kept so that a time is found without going through them all.
pub type SpanSet { spans: List<Span> = [] }
  claim are_separate(@spans)

// They're in order, none is empty, and no two meet.
spec fn are_separate(spans: [Span]) -> Bool {
  every j in 0..spans.size {
    spans[j].start < spans[j].end and every i in 0..j { spans[i].end < spans[j].start }
  }
}

pub spec fn SpanSet.covers(self, time: Int) -> Bool { covers(@spans, time) }

pub fn SpanSet.new() -> SpanSet { SpanSet {} }

// The spans may overlap, in any order.
pub fn SpanSet.of(spans: [Span]) -> SpanSet {
  proved require every span in spans { span.start < span.end }
  claim every time: Int { result.covers(time) == covers(spans, time) }
  claim result.is_empty() == spans.is_empty()

  in_order = spans.sorted_by(span => span.start)
  var merged = List<Span>()
  for at, span in in_order {
    invariant every time: Int { covers(merged, time) == covers(in_order[..at], time) }
    invariant if merged.last() is some(last) { last.start <= in_order[at - 1].start }

    if edit merged.last() is some(last) and span.start <= last.end {
      last.end = max(last.end, span.end)
    } else {
      merged.push(span)
    }
  }

  SpanSet { spans: merged }
}

pub fn SpanSet.is_empty(self) -> Bool {
  claim result == not any time: Int { @covers(time) }

  prove if @spans.first() is some(span) { @covers(span.start) }
  @spans.is_empty()
}

pub fn SpanSet.has(self, time: Int) -> Bool {
  claim result == @covers(time)

  @spans.get(@count_ended_by(time)) is some(span) and span.has(time)
}

fn SpanSet.count_ended_by(self, time: Int) -> Int {
  @spans.partition_point(span => span.end <= time)
}

// How many of the spans include this time.
pub spec fn depth(spans: [Span], time: Int) -> Int {
  spans.count(span => span.start <= time < span.end)
}

// Returns the parts of the spans that are outside the gaps.
pub fn without(spans: [Span], gaps: SpanSet) -> List<Span> {
  claim every time: Int {
    depth(result, time) == if gaps.covers(time) { 0 } else { depth(spans, time) }
  }

  if gaps.is_empty() { return copy spans }

  var parts = List<Span>()
  for span in spans { push_parts(edit parts, span, gaps) }

  parts
}

// Adds the parts of one span that are outside the gaps. Those are in order and apart, so each part
// runs from the end of one gap to the start of the next.
fn push_parts(edit parts: List<Span>, span: Span, gaps: SpanSet) {
  claim every time: Int {
    depth(parts, time) == depth(old parts, time) + Int(span.has(time) and not gaps.covers(time))
  }

  var start = span.start
  for at in gaps.count_ended_by(span.start)..gaps.spans.size {
    invariant span.start <= start
    invariant every i, gap in gaps.spans { (i < at) == (gap.end <= start) }
    invariant every time: Int {
      depth(parts, time)
        == depth(old parts, time) + Int(time < start and span.has(time) and not gaps.covers(time))
    }

    gap = gaps.spans[at]
    if gap.start >= span.end { break }
    if start < gap.start { parts.push(Span { start, end: gap.start }) }
    start = gap.end
  }

  if start < span.end { parts.push(Span { start, end: span.end }) }
}

// Goes through the period a second at a time, and counts the spans that include each.
pub spec fn counted_seconds(spans: [Span], start: Int, end: Int) -> Int {
  claim result >= 0
  decreases max(0, end - start)

  if end <= start {
    0
  } else {
    counted_seconds(spans, start, end - 1) + depth(spans, end - 1)
  }
}

// Adds up the seconds that each span shares with the period.
pub fn seconds_within(spans: [Span], period: Span) -> Int {
  claim result == counted_seconds(spans, period.start, period.end)

  var seconds = 0
  for at, span in spans {
    proof one_more_span(spans[..at], span, period.start, period.end)
    if span.overlaps(period) {
      seconds += min(span.end, period.end) - max(span.start, period.start)
    }
  }

  seconds
}

proof fn one_more_span(spans: [Span], span: Span, start: Int, end: Int) {
  claim counted_seconds(spans + [span], start, end)
    == counted_seconds(spans, start, end) + max(0, min(span.end, end) - max(span.start, start))
  decreases max(0, end - start)

  if start < end { one_more_span(spans, span, start, end - 1) }
}
