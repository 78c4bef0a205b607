import ./evidence { batch_of }
import ./schedule { schedule_of }
import ./spans { spans_of }

pub fn with_a_break() -> Schedule { schedule_of(100, 200, breaks: [(140, 160)]) }

// This has room for a real hand-in.
pub fn long_sitting() -> Schedule { schedule_of(3_000, 6_000, breaks: [(4_200, 4_800)]) }

// Each datagram arrives as soon as its last second is over.
pub fn evidence_of(datagrams: [Str]) -> Evidence {
  var evidence = Evidence()
  for text in datagrams {
    batch = batch_of(text)
    expect evidence.record(batch, now: batch.end) is :saved
  }

  evidence
}

fn final_tally(datagrams: [Str]) -> Tally {
  Tally.of(with_a_break(), evidence_of(datagrams), now: 1_000)
}

test "working offline loses nothing" {
  tally = final_tally(["a 1 100 u100"])
  expect tally.lost.is_empty() and tally.unknown.is_empty()
  expect tally.offline == spans_of([(100, 140), (160, 170)])
}

test "freezes that overlap each other, a break or the exam's edges count once" {
  tally = final_tally(["a 1 90 f20u20f35", "b 1 135 f35u25f20"])
  expect tally.lost == spans_of([(100, 110), (130, 140), (160, 170), (195, 200)])
}

test "a second that was usable on any device isn't lost" {
  tally = final_tally(["a 1 100 f100", "b 1 120 u80"])
  expect tally.lost == spans_of([(100, 120)])
  expect tally.disputed.seconds() == 60
}

test "silence is unknown, and not lost" {
  tally = final_tally(["a 1 100 u10", "a 9 180 u10"])
  expect tally.lost.is_empty()
  expect tally.unknown == spans_of([(110, 140), (160, 180), (190, 200)])
}

test "a second isn't judged until its report is overdue" {
  early = Tally.of(with_a_break(), Evidence(), now: 135)
  expect early.unknown == spans_of([(100, 105)])
  expect not Tally.of(with_a_break(), Evidence(), now: 229).is_over
  expect Tally.of(with_a_break(), Evidence(), now: 230).is_over
}

fn long_tally(datagrams: [Str], now: Second = 10_000) -> Tally {
  Tally.of(long_sitting(), evidence_of(datagrams), now)
}

test "handing in ends a seat's exam" {
  tally = long_tally(["a 1 3000 u600 END"], now: 3_630)
  expect tally.is_over and tally.due == spans_of([(3_000, 3_600)])
  expect long_tally(["a 1 3000 u600 END", "a 2 9000 u10"]).unknown.is_empty()
}

test "a hand-in doesn't stand if it came before the exam, or the exam was reopened" {
  expect long_tally(["a 1 {each(1_500, 2_400)} u600 END"]).unknown.seconds() == 2_400
  expect long_tally(["a 1 3000 u600 END", "b 1 3900 f300"]).unknown
    == spans_of([(3_600, 3_900), (4_800, 6_000)])
}

test "a second that two devices reported counts once toward a hand-in, and a silent one doesn't" {
  expect long_tally(["a 1 3000 f599", "b 1 3000 u599 END"]).due.seconds() == 2_400
  expect long_tally(["a 1 3000 u300", "b 1 3700 u299 END"]).due.seconds() == 2_400
  expect long_tally(["a 1 3000 u300", "b 1 3700 u300 END"]).due.seconds() == 1_000
}
