import ./spans { spans_of }

test "a datagram can hold several heartbeats" {
  batch = parse("BEAT ryde/maths/hall/7 a 3 100 u10 u4f6 f2u8") else panic("it's valid")
  expect "{batch.seat}" == "ryde/maths/hall/7" and batch.device == "a"
  expect batch.numbers == Span { start: 3, end: 6 }
  expect batch.usable == spans_of([(100, 114), (122, 130)])
  expect batch.frozen == spans_of([(114, 122)])
  expect batch.end == 130 and not batch.is_final

  text = "BEAT ryde/maths/hall/7 a 3 100 u10 u4f6 f2u8 END"
  expect parse(text) == Batch { ..batch, is_final: true, digest: sha256.sha256(text) }
}

test "a malformed datagram is refused whole" {
  for rest in [
    "a 1 100",
    "a 1 100 END",
    "a 1 100 u10 END END",
    "a 1 100 u10 END u10",
    "a 1 100 u10 ",
    "a 1 100 u10  u10",
    "a 1 100 u",
    "a 1 100 u0",
    "a 1 100 10",
    "a 1 100 u5x5",
    "a 1 100 u5é",
    "a 1 100 u-5",
    "a 1 100 u9223372036854775807",
    "a 1 100 u99999999999999999999",
    "a 1 253402300799 u1",
    "a 1 -1 u10",
    "a 0 100 u10",
    "a 9223372036854775807 100 u10",
    "A 1 100 u10",
  ] {
    expect parse("BEAT ryde/maths/hall/7 {rest}") is none
  }

  expect parse("BEAT {each("ryde/maths/hall", "ryde/maths/hall/7/8", "ryde//hall/7")} a 1 1 u1")
    is none
  expect parse(each("", "ACK ryde/maths/hall/7 a 1 100 u10")) is none
}

type Run { is_usable: Bool, seconds: Int, begins_beat: Bool } where 1 <= seconds <= 12

test "each second is read as it was written" (runs: [Run]) {
  var text = "BEAT ryde/maths/hall/7 a 1 0 u1", was_usable: List<Bool> = [true]
  for run in runs {
    if run.begins_beat { text.push(' ') }
    text.add("{if run.is_usable { "u" } else { "f" }}{run.seconds}")
    was_usable.grow_by(run.seconds, run.is_usable)
  }

  batch = parse(text) else panic("it's valid")
  expect batch.end == was_usable.size
  expect batch.numbers.seconds() == 1 + runs.count(run => run.begins_beat)
  for second, is_usable in was_usable {
    span = Span { start: second, end: second + 1 }
    expect batch.usable.overlaps(span) == is_usable and batch.frozen.overlaps(span) != is_usable
  }
}

test "no text makes the parser panic" (rest: Text) {
  _ = parse("BEAT ryde/maths/hall/7 a 1 100 u1{rest}")
  _ = parse("BEAT {rest}")
}
