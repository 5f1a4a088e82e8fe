// Stretches of time, and sets of them in which no instant counts twice. In claims, an instant is a
// number of microseconds since 1970, and stands for the microsecond that begins then.
import json { Json }

// Includes its start, and not its end.
pub data Span { start: Moment, end: Moment } where start <= end, "ends before it starts"
pub Span is Json

pub spec fn Span.has(self, instant: Int) -> Bool { @start.micros() <= instant < @end.micros() }

pub spec fn covers(spans: [Span], instant: Int) -> Bool {
  any span in spans { span.has(instant) }
}

// The spans are in order, and none is empty or overlaps another.
pub spec fn are_apart(spans: [Span]) -> Bool {
  (every span in spans { span.start < span.end }) and every i in 0..spans.size {
    every j in i + 1..spans.size { spans[i].end <= spans[j].start }
  }
}

pub type TimeSet { pub readonly spans: List<Span> = [] }
  claim are_apart(@spans)

pub spec fn TimeSet.has(self, instant: Int) -> Bool { covers(@spans, instant) }

pub fn TimeSet.is_empty(self) -> Bool {
  claim result == every instant: Int { not @has(instant) }

  prove if @spans.size > 0 { @has(@spans[0].start.micros()) }
  @spans.is_empty()
}

// The spans may be in any order, and may overlap.
pub fn TimeSet.of(spans: [Span]) -> TimeSet {
  claim every instant: Int { result.has(instant) == covers(spans, instant) }

  sorted = spans.sorted_by(span => span.start.micros())
  var merged = List<Span>()
  for at, span in sorted {
    invariant every done in merged {
      every next in sorted[at..] { done.start <= next.start }
    }

    invariant every instant: Int { covers(merged, instant) == covers(sorted[..at], instant) }

    if span.start == span.end { continue }
    if merged.last() is some(last) and span.start <= last.end {
      merged[merged.size - 1] = Span { start: last.start, end: max(last.end, span.end) }
    } else {
      merged.push(span)
    }
  }

  TimeSet { spans: merged }
}

pub fn TimeSet.without(self, other: TimeSet) -> TimeSet {
  claim every instant: Int {
    result.has(instant) == (@has(instant) and not other.has(instant))
  }

  var kept = List<Span>()
  var next: Size = 0  // The holes before this one end before anything that's left to look at.
  for at, span in @spans {
    invariant next <= other.spans.size and are_apart(kept)

    // This is why one pass over the holes is enough.
    invariant every later in @spans[at..] {
      every hole in other.spans[..next] { hole.end <= later.start }
    }

    // The answer is complete for the spans that are done.
    invariant every instant: Int {
      covers(kept, instant) == (covers(@spans[..at], instant) and not other.has(instant))
    }

    var start = span.start
    while start < span.end {
      invariant every done in kept { done.end <= start }
      invariant every hole in other.spans[..next] { hole.end <= start }
      invariant every instant: Int {
        covers(kept, instant)
          == (@has(instant) and instant < start.micros() and not other.has(instant))
      }

      if other.spans.get(next) is some(hole) and hole.start <= start {
        start = max(start, min(hole.end, span.end))
        if hole.end <= start { next += 1 }
      } else {
        end = min(other.spans.get(next)?.start else span.end, span.end)
        kept.push(Span { start, end })
        start = end
      }
    }
  }

  TimeSet { spans: kept }
}

pub fn TimeSet.within(self, other: TimeSet) -> TimeSet {
  claim every instant: Int {
    result.has(instant) == (@has(instant) and other.has(instant))
  }

  @without(@without(other))
}

// Returns how many microseconds of the set fall inside `window`.
pub fn TimeSet.length_in(self, window: Span) -> Int {
  claim result == count_covered(@spans, window.start.micros(), window.end.micros())

  var length = 0
  for at, span in @spans {
    proof lengths_add(@spans[..at], span, window.start.micros(), window.end.micros())
    start = max(span.start, window.start)
    end = min(span.end, window.end)
    if start < end { length += end.micros() - start.micros() }
  }

  length
}

pub spec fn count_covered(spans: [Span], start: Int, end: Int) -> Int {
  range_list(start, end).count(instant => covers(spans, instant))
}

proof fn lengths_add(earlier: [Span], span: Span, start: Int, end: Int) {
  require every other in earlier { other.end <= span.start }
  claim count_covered(earlier + [span], start, end)
    == count_covered(earlier, start, end)
      + max(min(span.end.micros(), end) - max(span.start.micros(), start), 0)
  decreases end - start

  if start < end { lengths_add(earlier, span, start, end - 1) }
}

pub spec fn total_length(spans: [Span]) -> Int {
  spans.sum(span => span.end.micros() - span.start.micros())
}

pub proof fn length_is_count(spans: [Span], start: Int, end: Int) {
  require are_apart(spans)
  require every instant: Int {
    if covers(spans, instant) { start <= instant < end }
  }

  claim total_length(spans) == count_covered(spans, start, end)

  if spans.last() is some(last) {
    earlier = spans[..spans.size - 1]
    prove covers(spans, last.start.micros()) and covers(spans, last.end.micros() - 1)
    length_is_count(earlier, start, end)
    lengths_add(earlier, last, start, end)
  }
}
