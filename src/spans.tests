type Small = Int where 0 <= it <= 20

// Makes a set from pairs of a start and an end, which may overlap and come in any order.
pub fn spans_of(pairs: [(Int, Int)]) -> Spans {
  var spans = Spans()
  for (start, end) in pairs {
    if Span.between(start, end) is some(span) { spans = spans.union(Spans.of(span)) }
  }

  spans
}

fn pairs_of(spans: Spans) -> List<(Int, Int)> {
  spans.list.map(span => (Int(span.start), Int(span.end)))
}

test "spans that overlap or touch become one" {
  spans = spans_of([(20, 30), (0, 5), (25, 40), (5, 8)])
  expect pairs_of(spans) == [(0, 8), (20, 40)]
  expect spans.seconds() == 28
}

test "a set can hold the first and the last second" {
  always = spans_of([(0, end_of_time)])
  expect pairs_of(always.without(spans_of([(1, end_of_time - 1)])))
    == [(0, 1), (end_of_time - 1, end_of_time)]
}

test "sets agree with a look at each second" (xs: [(Small, Small)], ys: [(Small, Small)]) {
  a = spans_of(xs.map(((start, end)) => (Int(start), Int(end))))
  b = spans_of(ys.map(((start, end)) => (Int(start), Int(end))))
  for second in 0..=20 {
    in_a = xs.any(((start, end)) => start <= second < end)
    in_b = ys.any(((start, end)) => start <= second < end)
    span = Span { start: second, end: second + 1 }
    expect a.union(b).overlaps(span) == (in_a or in_b)
    expect a.intersection(b).overlaps(span) == (in_a and in_b)
    expect a.without(b).overlaps(span) == (in_a and not in_b)
  }

  expect a.includes(b) == b.without(a).is_empty()
  for span in b.list {
    expect a.overlaps(span) == not a.intersection(Spans.of(span)).is_empty()
  }
}
