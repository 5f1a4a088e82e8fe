type Second = Int where 0 <= it <= 12

fn span(start: Int, end: Int) -> Span {
  Span { start: Moment.from_seconds(start), end: Moment.from_seconds(end) }
}

fn set_of(pairs: [(Second, Second)]) -> TimeSet {
  TimeSet.of(pairs.map(((a, b)) => span(min(a, b), max(a, b))))
}

fn includes(pairs: [(Second, Second)], second: Int) -> Bool {
  pairs.any(((a, b)) => min(a, b) <= second < max(a, b))
}

test "spans that overlap, touch or repeat are merged, and empty ones are dropped" {
  set = TimeSet.of([span(7, 9), span(1, 3), span(5, 5), span(2, 4), span(9, 10), span(1, 3)])
  expect set.spans == [span(1, 4), span(7, 10)]
}

test "one hole can cut several spans, and one span can have several holes" {
  set = TimeSet.of([span(0, 4), span(6, 12)])
  holes = TimeSet.of([span(3, 7), span(8, 9), span(11, 20)])
  expect set.without(holes).spans == [span(0, 3), span(7, 8), span(9, 11)]
  expect set.within(holes).spans == [span(3, 4), span(6, 7), span(8, 9), span(11, 12)]
}

test "lengths match a count of the seconds" (a: List<(Second, Second)>, b: List<(Second, Second)>) {
  for second in 0..12 {
    window = span(second, second + 1)
    is_in_a = includes(a, second)
    is_in_b = includes(b, second)
    expect set_of(a).without(set_of(b)).length_in(window)
      == 1_000_000 * Int(is_in_a and not is_in_b)
    expect set_of(a).within(set_of(b)).length_in(window) == 1_000_000 * Int(is_in_a and is_in_b)
  }
}
