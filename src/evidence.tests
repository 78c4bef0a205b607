import codec
import ./spans { spans_of }

// Takes a datagram from its device's name on, such as "a 1 100 u10".
pub fn batch_of(text: Str) -> Batch {
  heartbeats.parse("BEAT ryde/maths/hall/1 {text}") else panic("it's malformed")
}

// Has something in every field.
pub fn full_evidence() -> Evidence {
  Evidence {
    usable: spans_of([(100, 120)]),
    frozen: spans_of([(120, 130)]),
    live: spans_of([(110, 120)]),
    handed_in: 130,
    earlier_hand_ins: Set.of([120]),
    last_early: 90,
    refusals: Set.of([batch_of("a 1 500 u10").digest]),
    has_forgotten_refusal: true,
    has_overflowed: true,
    numbers: Map.of_pairs([("a", spans_of([(1, 4)])), ("b", spans_of([(1, 2)]))]),
  }
}

// Each of these lacks one thing that `full_evidence` has.
pub fn each_lesser_evidence() -> List<Evidence> {
  full = full_evidence()
  var without_number = copy full, without_device = copy full
  without_number.numbers["a"] = spans_of([(1, 2), (3, 4)])
  without_device.numbers.swap_remove("b")
  [
    Evidence { ..full, usable: spans_of([(101, 120)]) },
    Evidence { ..full, frozen: spans_of([(120, 129)]) },
    Evidence { ..full, live: Spans() },
    Evidence { ..full, handed_in: none, earlier_hand_ins: Set() },
    Evidence { ..full, handed_in: 120, earlier_hand_ins: Set() },
    Evidence { ..full, earlier_hand_ins: Set() },
    Evidence { ..full, last_early: none },
    Evidence { ..full, last_early: 89 },
    Evidence { ..full, refusals: Set() },
    Evidence { ..full, has_forgotten_refusal: false },
    Evidence { ..full, has_overflowed: false },
    without_number,
    without_device,
  ]
}

test "evidence that was saved with one hand-in and no refusals still opens, and takes more" {
  saved = "875f10ba39b04aeda143ca23fba2fb817a54a102241ff4611878186e644161817a54a102241ff46104014162"
    + "817a54a102241ff4610201185a817a54a102241ff46118821878817a54a102241ff46118781864188201"
  encoded = codec.from_hex(saved) else panic("it's hex")
  var evidence = bytes.try_decode<Evidence>(encoded) else panic("it doesn't open")
  expect evidence == Evidence {
    ..full_evidence(),
    earlier_hand_ins: Set(),
    refusals: Set(),
    has_forgotten_refusal: false,
  }

  expect evidence.record(batch_of("a 4 130 f10 END"), now: 140) is :saved
  expect evidence.has_hand_in(130) and evidence.handed_in == 140
}

test "a lost report isn't lost time, and can be filled in" {
  var evidence = Evidence()
  expect evidence.record(batch_of("a 1 100 u10"), now: 110) is :saved
  expect evidence.record(batch_of("a 8 170 u10"), now: 180) is :saved
  expect evidence.missing_reports() == 6 and evidence.frozen.is_empty()

  expect evidence.record(batch_of("a 2 110 u10 u10 u10 u10 u10 u10"), now: 185) is :saved
  expect evidence.missing_reports() == 0
  expect evidence.usable == spans_of([(100, 180)])
  expect evidence.live == spans_of([(100, 110), (155, 180)])
}

test "each device numbers its own heartbeats" {
  var evidence = Evidence()
  for text in ["a 1 100 u10 f10", "b 2 130 u10"] { _ = evidence.record(batch_of(text), now: 140) }
  expect evidence.missing_reports() == 1
  expect evidence.usable == spans_of([(100, 110), (130, 140)])
}

test "a device can't vouch for the future" {
  var evidence = Evidence()
  early = batch_of("a 1 100 u31")
  expect evidence.record(early, now: 100) is :early
  expect evidence == Evidence { last_early: 100, refusals: Set.of([early.digest]) }
  expect evidence.record(batch_of("a 1 100 u30"), now: 100) is :saved
}

test "a seat has room for only so many devices" {
  var evidence = Evidence()
  for device in 0..max_devices {
    expect evidence.record(batch_of("{device} 1 100 u10"), now: 110) is :saved
  }

  expect evidence.record(batch_of("x 1 100 f10"), now: 110) is :full
  expect evidence.has_overflowed and evidence.frozen.is_empty()
  expect evidence.record(batch_of("0 2 110 u10"), now: 120) is :saved
}

test "a seat has room for only so many spans" {
  var evidence = Evidence()
  stutter = "u1f1".repeat(max_spans / 2 - 1)
  expect evidence.record(batch_of("a 1 0 {stutter}u1"), now: 9_000) is :saved
  expect evidence.record(batch_of("a 2 {max_spans - 1} f1"), now: 9_000) is :full
}

test "hand-ins count toward a seat's quota of spans" {
  var evidence = Evidence()
  for end in 1..max_spans {
    expect evidence.record(batch_of("a 1 0 u{end} END"), now: 9_000) is :saved
  }

  expect evidence.record(batch_of("a 1 0 u{max_spans} END"), now: 9_000) is :full
}

type Digit = Int where 1 <= it <= 9

type Beat {
  device: Bool,
  number: Digit,
  start: Digit,
  usable: Digit,
  frozen: Digit,
  is_final: Bool,
}

test "neither order nor repeats change the evidence" (beats: [Beat]) {
  batches = beats.map(beat => {
    end = if beat.is_final { " END" } else { "" }
    batch_of("{beat.device} {beat.number} {beat.start * 7} u{beat.usable}f{beat.frozen}{end}")
  })

  var forward = Evidence(), backward = Evidence()
  for batch in batches { expect forward.record(batch, now: 70) is :saved }
  for batch in batches.reversed() + batches { expect backward.record(batch, now: 70) is :saved }
  expect forward == backward
}
