// Sets of seconds. A second is either in a set or not, so nothing that's worked out with these can
// count one twice.
import bytes { Bytes }

pub const end_of_time = 253_402_300_799  // This is the last second of the year 9999.

pub type Second = Int where 0 <= it <= end_of_time  // Counted from 1970, as Unix does.

// Includes its start, but not its end.
pub data Span { start: Second, end: Second } where start < end

pub fn Span.between(start: Int, end: Int) -> Span? {
  claim (result is not none) == (0 <= start < end <= end_of_time)
  claim if result is some(span) { span.start == start and span.end == end }

  if 0 <= start < end <= end_of_time { Span { start, end } } else { none }
}

pub fn Span.seconds(self) -> Int { @end - @start }

pub fn Span.overlaps(self, other: Span) -> Bool { @start < other.end and other.start < @end }

pub spec fn Span.has(self, second: Int) -> Bool { @start <= second < @end }

pub type Spans { pub readonly list: List<Span> = [] }
  // The spans are in order, with a gap between each two.
  // allow(slow-guard): only the store reads a set, and what's saved there has a quota.
  claim every i in 0..@list.size {
    every j in i + 1..@list.size { @list[i].end < @list[j].start }
  }

pub Spans is Bytes

pub fn Spans.new() -> Spans {
  claim result.list.is_empty()

  Spans {}
}

pub fn Spans.of(span: Span) -> Spans {
  claim every second: Int { result.has(second) == span.has(second) }

  Spans { list: [span] }
}

pub spec fn Spans.has(self, second: Int) -> Bool {
  any span in @list { span.has(second) }
}

pub fn Spans.is_empty(self) -> Bool { @list.is_empty() }

pub fn Spans.first(self) -> Second? {
  claim if result is some(first) { @has(first) }
  claim every second: Int {
    if @has(second) { result is some(first) and first <= second < end_of_time }
  }

  @list.first()?.start
}

// Returns the second after the last one in the set, or 0 if it's empty.
pub fn Spans.end(self) -> Second {
  claim every second: Int {
    if @has(second) { second < result }
  }

  claim if @is_empty() { result == 0 } else { @has(result - 1) }

  if @list.last() is some(last) { last.end } else { 0 }
}

// Adds a span that comes after all that's in the set.
pub fn Spans.push(edit self, span: Span) {
  require @end() <= span.start
  claim every second: Int { @has(second) == ((old self).has(second) or span.has(second)) }
  claim @end() == span.end

  if @list.last() is some(last) and last.end == span.start {
    @list[@list.size - 1] = Span { start: last.start, end: span.end }
  } else {
    @list.push(span)
  }
}

// A run of seconds that are all in a set, or all outside it.
data Stretch { is_inside: Bool, end: Second }

fn Spans.stretch_from(self, start: Second) -> Stretch {
  require start < end_of_time
  claim start < result.end
  claim every second in start..result.end { @has(second) == result.is_inside }
  claim if result.is_inside { not @has(result.end) }

  next = @list.get(@list.partition_point(span => span.end <= start))
    else return Stretch { is_inside: false, end: end_of_time }
  is_inside = next.start <= start
  Stretch { is_inside, end: if is_inside { next.end } else { next.start } }
}

pub fn Spans.overlaps(self, span: Span) -> Bool {
  stretch = @stretch_from(span.start)
  stretch.is_inside or stretch.end < span.end
}

pub fn Spans.includes(self, other: Spans) -> Bool {
  claim result == every second: Int {
    if other.has(second) { @has(second) }
  }

  for span in other.list {
    stretch = @stretch_from(span.start)
    if not stretch.is_inside or stretch.end < span.end { return false }
  }

  true
}

// ## Combining sets

type Operation = union | intersection | difference

fn Operation.keeps(self, in_first: Bool, in_second: Bool) -> Bool {
  match self {
    :union => in_first or in_second
    :intersection => in_first and in_second
    :difference => in_first and not in_second
  }
}

fn combine(first: Spans, operation: Operation, other: Spans) -> Spans {
  claim every second: Int {
    result.has(second) == operation.keeps(first.has(second), other.has(second))
  }

  var combined = Spans(), start: Second = 0
  while start < end_of_time {
    // The answer is complete up to `start`.
    invariant every second: Int {
      combined.has(second)
        == (second < start and operation.keeps(first.has(second), other.has(second)))
    }

    (a, b) = (first.stretch_from(start), other.stretch_from(start))
    end = min(a.end, b.end)
    if operation.keeps(a.is_inside, b.is_inside) { combined.push(Span { start, end }) }
    start = end
  }

  combined
}

pub fn Spans.union(self, other: Spans) -> Spans {
  claim every second: Int { result.has(second) == (@has(second) or other.has(second)) }

  combine(self, :union, other)
}

pub fn Spans.intersection(self, other: Spans) -> Spans {
  claim every second: Int { result.has(second) == (@has(second) and other.has(second)) }

  combine(self, :intersection, other)
}

pub fn Spans.without(self, other: Spans) -> Spans {
  claim every second: Int {
    result.has(second) == (@has(second) and not other.has(second))
  }

  combine(self, :difference, other)
}

// ## Counting

// Counts the seconds before `end` that pass a test, one at a time.
pub spec fn count_before(end: Int, test: fn(Int) -> Bool) -> Int {
  decreases end

  if end <= 0 { 0 } else { count_before(end - 1, test) + Int(test(end - 1)) }
}

proof fn count_stretch(start: Int, end: Int, is_inside: Bool, test: fn(Int) -> Bool) {
  require 0 <= start <= end, every second in start..end { test(second) == is_inside }
  decreases end - start
  claim count_before(end, test)
    == count_before(start, test) + if is_inside { end - start } else { 0 }

  if start < end { count_stretch(start, end - 1, is_inside, test) }
}

pub fn Spans.seconds(self) -> Int {
  claim result == count_before(end_of_time, second => @has(second))
  claim result >= 0 and (result == 0) == @is_empty()

  var total = 0
  spec var counted = 0
  for span in @list {
    invariant total == count_before(counted, second => @has(second))

    proof count_stretch(counted, span.start, false, second => @has(second))
    proof count_stretch(span.start, span.end, true, second => @has(second))
    total += span.seconds()
    spec counted = span.end
  }

  total
}
