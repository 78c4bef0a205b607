import bytes
import codec
import ./evidence { batch_of }
import ./schedule { schedule_of }
import ./tally { evidence_of }

const long_after = 500_000

// The room's sitting is from 1,000 to 4,600.
fn case_of(datagrams: [Str]) -> Case {
  Case {
    room_schedule: schedule_of(1_000, 4_600),
    evidence: evidence_of(datagrams),
    decisions: Decisions(),
  }
}

fn Case.summary(self, now: Second = long_after, policy: Policy = Policy {}) -> Text {
  assessment = @assess(policy, now)
  var text = "{assessment.verdict.name}"
  for concern in assessment.concerns { text.add(" {concern.name}") }
  text
}

// These two return the new summary. Ann has just read the report, and names its loss.
fn Case.rule(edit self, ruling: Ruling, now: Second = long_after) -> Text {
  @decide("ann", ruling, "outage", @tally(now).lost.seconds(), now)
  @summary(now)
}

fn Case.receive(edit self, datagram: Str, now: Second = long_after) -> Text {
  _ = @evidence.record(batch_of(datagram), now)
  @summary(now)
}

test "a decision doesn't settle other seconds, even if there are as many" {
  var case = case_of(["a 1 1000 f60 u3540 f60"])
  expect case.rule(:minutes(0)) == "decided"
  case.room_schedule = schedule_of(1_060, 4_660)
  expect case.summary() == "review changed"
}

test "a decision settles a conflict only if it showed" {
  var case = case_of(["a 1 1000 u3600 END"])
  expect case.rule(:minutes(0)) == "decided"
  expect case.receive("b 1 2000 f1") == "review conflict changed"
  expect case.rule(:minutes(5)) == "decided"
  expect case.receive("b 2 2001 f1") == "review conflict changed"
}

test "a new reason reopens a decision, and one that it had doesn't" {
  var case = case_of(["a 1 1000 u1000 f60 u2540 END"])
  expect case.rule(:minutes(1)) == "decided"
  expect case.receive("b 1 900000 u10") == "review clock changed"
  expect case.rule(:minutes(1)) == "decided"
  expect case.receive("b 2 900010 u10") == "decided"

  expect case.receive("a 1 1000 u900 END") == "review clock after_hand_in changed"
  expect case.rule(:minutes(1)) == "decided"

  for device in 0..15 { expect case.receive("{device} 1 1000 u1") == "decided" }
  expect case.receive("x 1 1000 u1") == "review clock overflow after_hand_in changed"
  expect case.rule(:minutes(1)) == "decided"
}

test "a decision before or during the exam holds until something goes wrong" {
  var case = case_of([])
  expect case.rule(:minutes(1), now: 0) fails Rejection.no_loss
  expect case.rule(:minutes(0), now: 0) == "decided"
  expect case.summary(now: 1_031) == "review no_evidence changed"
  expect case.receive("a 1 1000 u100", now: 1_100) == "decided"

  // The last 30 seconds of this freeze don't show yet, so they aren't settled.
  expect case.receive("a 2 1100 f60", now: 1_160) == "review changed"
  expect case.rule(:minutes(1), now: 1_160) == "decided"
  expect case.summary(now: 1_161) == "review changed"
}

test "minutes need a loss or a reason for review, which may be settled already" {
  var case = case_of(["a 1 1010 u3590 END"])
  for minutes in [0, 5, 1_440] { expect case.rule(:minutes(minutes)) == "decided" }

  expect case.receive("b 1 1000 u10") == "review changed"
  expect case.rule(:minutes(1)) fails Rejection.no_loss
  expect case.decisions.list.size == 3
  expect case.rule(:undecided) == "unaffected"
}

test "a cap is a reason for review only while the decision doesn't hold" {
  var case = case_of(["a 1 1000 f600 u3000"])
  expect case.rule(:minutes(10)) == "review gaps changed"
  expect case.summary(policy: Policy { cap: 1 }) == "review gaps over_cap changed"
  expect case.rule(:minutes(10)) == "decided"
  expect case.summary(policy: Policy { cap: 1 }) == "decided"
}

test "evidence from extra time cancels a hand-in, as any in the sitting does" {
  var case = case_of(["a 1 1000 f60 u3540 END", "a 3 4600 f30"])
  expect case.summary() == "extra"
  expect case.rule(:minutes(1)) == "review gaps after_hand_in changed"
}

test "extra time follows the room's schedule, beyond 24 hours and up to the end of time" {
  var case = case_of([])
  _ = case.rule(:minutes(1_440))
  case.room_schedule = schedule_of(0, 86_400)
  expect case.tally(long_after).unknown.seconds() == 2 * 86_400

  case.room_schedule = schedule_of(end_of_time - 100, end_of_time - 90)
  expect case.tally(end_of_time).unknown.seconds() == 70
}

// ## Absences

test "exam time that was only just reported as usable refuses an absence, or reopens one" {
  datagram = "a 1 1000 u1"
  var present = case_of([datagram])
  expect present.rule(:absent, now: 990) fails Rejection.in_use

  var case = case_of([])
  expect case.rule(:absent, now: 0) == "absent"
  expect case.summary() == "absent"
  expect case.receive(datagram, now: 990) == "review changed"
}

test "once any exam time is reported as frozen, an absence holds only for the seconds that it saw" {
  var case = case_of([])
  expect case.rule(:absent, now: 1_100) == "absent"
  expect case.receive("a 1 1090 f10", now: 1_100) == "absent"
  expect case.summary(now: 1_101) == "review no_evidence changed"
  expect case.rule(:absent, now: 1_101) == "absent"
  expect case.summary() == "review gaps never_usable changed"

  expect case.rule(:absent) == "absent"
  expect case.receive("a 2 4600 f10") == "absent"
  expect case.receive("b 1 4599 f1") == "review gaps never_usable changed"
}

test "a break isn't exam time, but extra time is" {
  var case = case_of(["a 1 2000 u100", "a 2 4600 u10"])
  case.room_schedule = schedule_of(1_000, 4_600, breaks: [(2_000, 2_100)])
  expect case.rule(:absent) == "absent"
  expect case.rule(:minutes(1)) == "review gaps changed"
  expect case.rule(:absent) fails Rejection.in_use
}

test "a new reason reopens an absence" {
  var case = case_of([])
  expect case.rule(:absent) == "absent"
  expect case.receive("a 1 900000 u10") == "review no_evidence clock changed"
  expect case.rule(:absent) == "absent"

  for device in 0..16 { expect case.receive("{device} 1 0 u1") == "absent" }
  expect case.receive("x 1 1000 u1") == "review no_evidence clock overflow changed"
}

test "another EARLY ends an absence only in a later second, and once the sitting has begun" {
  var case = case_of([])
  for number in 1..=51 { _ = case.receive("a {number} 900000 u10", now: 0) }
  expect case.rule(:absent, now: 0) == "absent"
  expect case.receive("a 52 900000 u10", now: 999) == "absent"
  expect case.receive("a 53 900000 u10", now: 1_000) == "review clock changed"

  expect case.rule(:absent, now: 1_001) == "absent"
  expect case.receive("a 54 900000 u10", now: 1_001) == "absent"
  expect case.receive("a 50 900000 u10", now: 1_002) == "absent"
  expect case.receive("a 51 900000 u10", now: 1_002) == "review clock changed"

  // This server's clock is set back.
  expect case.rule(:absent, now: 1_001) == "review clock changed"
  expect case.rule(:absent, now: 1_002) == "absent"
}

test "an absence goes by its room's sitting, without extra time, and can be recorded again" {
  var case = case_of([])
  _ = case.rule(:minutes(10))
  expect case.rule(:absent) == "absent"
  case.room_schedule = schedule_of(4_600, 8_200)
  expect case.summary() == "review no_evidence changed"

  expect case.rule(:absent) == "absent"
  case.room_schedule = schedule_of(1_000, 4_600)
  expect case.summary() == "review no_evidence changed"
}

test "an absence that was saved without its sitting holds for any, but follows the other rules" {
  // Ann recorded it at 5,000, when the seat had `clock`.
  saved = "82244b7a5486cc046d2159290f912ef1a2fb817a54a102241ff46119f81119e8030100817a5460817a546000"
    + "a106f22fad42d24a1761baa61ccb19100e1988130043616e6e4461776179c02ee7"
  encoded = codec.from_hex(saved) else panic("it's hex")
  var case = case_of([])
  case.decisions = bytes.try_decode<Decisions>(encoded) else panic("it doesn't open")
  case.room_schedule = schedule_of(90_000, 93_600)
  expect case.summary() == "absent"

  (datagram, summary) = each(
    ("a 1 90000 u1", "review gaps changed"),
    ("a 1 90000 f1", "review gaps never_usable changed"),
    ("a 1 900000 u1", "review no_evidence clock changed"),
  )
  expect case.receive(datagram) == summary
}

// ## Accepting the suggested minutes

fn Case.offer(self, now: Second = long_after, policy: Policy = Policy {}) -> ExtraMinutes? {
  @minutes_to_accept(policy, now)
}

test "what's accepted is what the policy suggests at that moment, if that's over 0" {
  case = case_of(["a 1 1000 u600 f120 u2880"])
  expect case.offer() == 2
  expect case.offer(policy: Policy { threshold: 120, step: 5 }) == 5
  expect case.offer(policy: Policy { threshold: 121 }) is none
  expect case.offer(now: 1_630) is none
  expect case.offer(now: 1_690) == 1
}

test "only an undecided seat with room for a decision is given minutes" {
  var case = case_of(["a 1 1000 u600 f120 u2880"])
  expect case.rule(:minutes(0)) == "decided"
  expect case.offer() is none
  expect case.rule(:minutes(1)) == "review gaps changed"
  expect case.offer() is none

  for _ in 2..19 { _ = case.rule(:undecided) }
  expect case.offer() == 2
  _ = case.rule(:undecided)
  expect case.offer() is none
}

test "ACCEPT leaves alone an absence that no longer holds" {
  var case = case_of([])
  expect case.rule(:absent) == "absent"
  expect case.receive("a 1 1000 u600 f120 u2880") == "review changed"
  expect case.offer() is none
}

test "a seat with a gap is left for a person, until the gap is filled in" {
  var case = case_of(["a 1 1000 u600 f120", "a 4 1730 u3000"])
  expect case.summary() == "review gaps"
  expect case.offer() is none
  expect case.receive("a 3 1720 f10") == "extra"
  expect case.offer() == 3
}

test "a seat that's over the cap, or lost time after a hand-in, is left for a person" {
  case = case_of(["a 1 1000 u600 f120 u2880"])
  expect case.offer(policy: Policy { cap: 2 }) == 2
  expect case.offer(policy: Policy { cap: 1 }) is none
  expect case_of(["a 1 1000 u600 END", "a 2 1600 f120 u2880"]).offer() is none
}

test "a seat with a conflict, a bad clock and an overflow is left for a person" {
  var case = case_of(["a 1 1000 u600 f120 u2880", "a 4 2000 f1"])
  for device in 0..16 { _ = case.receive("{device} 1 1000 u1") }
  expect case.receive("a 1 900000 u10") == "review conflict clock overflow"
  expect case.offer() is none
}
