import ./evidence { batch_of }
import ./tally { evidence_of, with_a_break }

fn summary(evidence: Evidence, policy: Policy = Policy {}, now: Second = 1_000) -> Text {
  assessment = assess(with_a_break(), evidence, policy, now)
  var text = "{assessment.verdict.name} {assessment.minutes}"
  for concern in assessment.concerns { text.add(" {concern.name}") }
  text
}

test "a seat is unaffected only once its whole exam is accounted for" {
  expect summary(evidence_of(["a 1 100 u100"])) == "unaffected 0"
  expect summary(evidence_of(["a 1 100 u40f20u40"])) == "unaffected 0"
  expect summary(evidence_of(["a 1 100 u40", "a 4 160 u40"])) == "unaffected 0"
  expect summary(evidence_of(["a 1 100 u100"]), now: 229) == "pending 0"
  expect summary(evidence_of(["a 1 100 u99"])) == "review 0 gaps"
}

test "a seat with no evidence goes to review once its first report is overdue" {
  expect summary(Evidence(), now: 130) == "pending 0"
  expect summary(Evidence(), now: each(131, end_of_time)) == "review 0 no_evidence"
  expect summary(evidence_of(["a 1 {each(0, 145, 200)} u10 END"])) == "review 0 no_evidence"
}

test "the policy turns a loss into minutes" {
  evidence = evidence_of(["a 1 100 f81u19"])
  expect summary(evidence) == "extra 2"
  expect summary(evidence, Policy { threshold: 62 }) == "minor 0"
  expect summary(evidence, Policy { threshold: 61, step: 5, cap: 5 }) == "extra 5"
  expect summary(evidence, Policy { cap: 1 }) == "review 1 over_cap"
}

test "a review still suggests minutes for the loss that was shown" {
  expect summary(evidence_of(["a 1 100 f30", "b 1 120 u20"])) == "review 1 gaps conflict"
}

test "a clock that's ahead matters only from the start of the exam" {
  var evidence = evidence_of(["a 1 100 u100"])
  expect evidence.record(batch_of("b 1 500 u10"), now: 99) is :early
  expect summary(evidence) == "unaffected 0"
  expect evidence.record(batch_of("b 1 500 u10"), now: 100) is :early
  expect summary(evidence) == "review 0 clock"
}

test "a heartbeat that there was no room for isn't forgotten" {
  var evidence = evidence_of(["a 1 100 u100"])
  for device in 0..16 { _ = evidence.record(batch_of("{device} 1 100 u1"), now: 200) }
  expect summary(evidence) == "review 0 overflow"
}

type Time = Int where 0 <= it <= 24
type Length = Int where 1 <= it <= 24
type Run { start: Time, seconds: Length, is_usable: Bool }

// The sitting is from 4 to 20.
test "the verdict agrees with a look at each second" (runs: [Run], pause: Time, threshold: Time) {
  breaks = if 4 <= pause <= 17 { [spans.Span { start: pause, end: pause + 3 }][..] } else { [] }
  schedule = Schedule.of(spans.Span { start: 4, end: 20 }, breaks) else panic("it's valid")
  texts = runs.map(run => "a 1 {run.start} {if run.is_usable { "u" } else { "f" }}{run.seconds}")
  evidence = evidence_of(texts.map(text => text[..]))

  var lost = 0, is_in_doubt = false
  for second in 4..20 {
    if 4 <= pause <= 17 and pause <= second < pause + 3 { continue }
    covering = runs.filter(run => run.start <= second < run.start + run.seconds)
    (usable, frozen) = (covering.any(run => run.is_usable), covering.any(run => not run.is_usable))
    if usable == frozen { is_in_doubt = true } else if frozen { lost += 1 }
  }

  assessment = assess(schedule, evidence, Policy { threshold }, now: 100)
  expect assessment.lost_seconds == lost
  expect assessment.minutes == Int(lost > 0 and lost >= threshold)
  expect (assessment.verdict is :review) == is_in_doubt
  expect (assessment.verdict is :unaffected) == (not is_in_doubt and lost == 0)
}
