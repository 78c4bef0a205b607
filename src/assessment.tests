import random
import ./evidence { batch_of }
import ./schedule { schedule_of }
import ./tally { evidence_of, long_sitting, with_a_break }

fn summary(evidence: Evidence, policy: Policy = Policy {}, now: Second = 1_000) -> Text {
  summary_of(assess(with_a_break(), evidence, policy, now))
}

fn long_summary(datagrams: [Str]) -> Text {
  summary_of(assess(long_sitting(), evidence_of(datagrams), Policy {}, now: 10_000))
}

fn summary_of(assessment: Assessment) -> Text {
  var text = "{assessment.verdict.name} {assessment.minutes}"
  for concern in assessment.concerns { text.add(" {concern.name}") }
  text
}

test "a seat is unaffected only once its whole exam is accounted for" {
  expect summary(evidence_of(["a 1 100 u100"])) == "unaffected 0"
  expect summary(evidence_of(["a 1 100 u40f20u40"])) == "unaffected 0"
  expect summary(evidence_of(["a 1 100 u40", "a 4 160 u40"])) == "unaffected 0"
  expect summary(evidence_of(["a 1 100 u100"]), now: 229) == "pending 0"
  expect summary(evidence_of(["a 1 100 u99"])) == "review 0 gaps"
}

test "a seat with no evidence goes to review once its first report is overdue" {
  expect summary(Evidence(), now: 130) == "pending 0"
  expect summary(Evidence(), now: each(131, end_of_time)) == "review 0 no_evidence"
  expect summary(evidence_of(["a 1 {each(0, 145, 200)} u10 END"])) == "review 0 no_evidence"
}

test "a hand-in that's ignored doesn't excuse the silence after it" {
  expect long_summary(["a 1 {each(1_500, 2_400)} u600 END", "a 2 3000 u600"]) == "review 0 gaps"
  expect long_summary(["a 1 3000 u600 END", "b 1 3600 u1"]) == "review 0 gaps"
  expect long_summary(["a 1 1500 u600 END", "a 2 3000 u600 END"]) == "unaffected 0"
}

test "a hand-in doesn't excuse silence if a device may have carried on" {
  handed_in = "a 1 3000 u300 u300 END"
  expect long_summary([handed_in, "a 11 6000 u300"]) == "review 0 gaps"
  expect long_summary([handed_in, "{each("a 6", "b 1")} 4500 u300"]) == "review 0 gaps"

  // Starting it up after the sitting is no sign of that, and nor is a report lost beforehand.
  expect long_summary([handed_in, "{each("a 3", "b 1")} 6000 u300"]) == "unaffected 0"
  expect long_summary(["a 2 3000 u600 END"]) == "unaffected 0"
}

test "a laptop that sleeps after its candidate hands in earns nothing without a review" {
  handed_in = "a 1 100 u10 END"
  expect summary(evidence_of([handed_in, "a 2 110 {each("f500", "u5 f500")}"]))
    == "review 2 after_hand_in"

  // A loss is in no doubt if it came before the hand-in, or only a practice run was handed in.
  expect summary(evidence_of(["a 1 100 f10 END", "a 2 110 u90"])) == "extra 1"
  expect summary(evidence_of(["a 1 90 u10 END", "a 2 100 f10 u90"])) == "extra 1"
}

test "a loss goes to review until some usable exam time shows, under any policy" {
  evidence = evidence_of(["a 1 90 u10 f40 u20 f40 u10"])
  expect summary(evidence) == "review 2 never_usable"
  expect summary(evidence, Policy { threshold: 81 }) == "review 0 never_usable"
  expect summary(evidence_of(["a 1 100 f10 END", "a 2 110 f90"]), Policy { cap: 1 })
    == "review 1 over_cap after_hand_in never_usable"

  slow_to_start = evidence_of(["a 1 100 f10 u30"])
  expect summary(slow_to_start, now: 140) == "review 1 never_usable"
  expect summary(slow_to_start, now: 141) == "extra 1"
}

test "the policy turns a loss into minutes" {
  evidence = evidence_of(["a 1 100 f81u19"])
  expect summary(evidence) == "extra 2"
  expect summary(evidence, Policy { threshold: 62 }) == "minor 0"
  expect summary(evidence, Policy { threshold: 61, step: 5, cap: 5 }) == "extra 5"
  expect summary(evidence, Policy { cap: 1 }) == "review 1 over_cap"
}

test "a review still suggests minutes for the loss that was shown" {
  expect summary(evidence_of(["a 1 100 f30", "b 1 120 u20"])) == "review 1 gaps conflict"
}

test "a clock that's ahead matters only from the start of the exam" {
  var evidence = evidence_of(["a 1 100 u100"])
  expect evidence.record(batch_of("b 1 500 u10"), now: 99) is :early
  expect summary(evidence) == "unaffected 0"
  expect evidence.record(batch_of("b 1 500 u10"), now: 100) is :early
  expect summary(evidence) == "unaffected 0"
  expect evidence.record(batch_of("b 2 510 u10"), now: 100) is :early
  expect summary(evidence) == "review 0 clock"
}

test "a heartbeat that there was no room for isn't forgotten" {
  var evidence = evidence_of(["a 1 100 u100"])
  for device in 0..16 { _ = evidence.record(batch_of("{device} 1 100 u1"), now: 200) }
  expect summary(evidence) == "review 0 overflow"
}

type Time = Int where 0 <= it <= 24
type Length = Int where 1 <= it <= 24
type Run { start: Time, slots: Length, is_usable: Bool, is_final: Bool }

const slot_seconds = 300

fn Run.covers(self, slot: Int) -> Bool { @start <= slot < @start + @slots }

fn start_of(slot: Int) -> Second { slot_seconds * slot }

// Times are in slots of five minutes, and the sitting is from 4 to 20.
fn check_against_model(runs: [Run], pause: Time, threshold: Time) {
  breaks = if 4 <= pause <= 17 { [(start_of(pause), start_of(pause + 3))][..] } else { [] }
  schedule = schedule_of(start_of(4), start_of(20), breaks)
  texts = runs.map(run => {
    (letter, end) = (if run.is_usable { "u" } else { "f" }, if run.is_final { " END" } else { "" })
    "a 1 {slot_seconds * run.start} {letter}{slot_seconds * run.slots}{end}"
  })

  evidence = evidence_of(texts.map(text => text[..]))

  exam = List
    .filled_by(16, at => 4 + at)
    .filter(slot => not (4 <= pause <= 17 and pause <= slot < pause + 3))
  seen_enough = slot_seconds * exam.count(slot => runs.any(run => run.covers(slot))) >= 600
  last_seen = runs.filter(run => run.start < 20).map(run => run.start + run.slots - 1).max()
  hand_ins = runs.filter(run => run.is_final).map(run => run.start + run.slots)

  var lost = 0, was_usable = false, is_in_doubt = false, lost_after_hand_in = false
  for slot in exam {
    if seen_enough
        and last_seen is some(seen)
        and hand_ins.max() is some(end)
        and seen < end <= slot {
      break
    }

    covering = runs.filter(run => run.covers(slot))
    (usable, frozen) = (covering.any(run => run.is_usable), covering.any(run => not run.is_usable))
    if usable { was_usable = true }
    if usable == frozen { is_in_doubt = true } else if frozen { lost += 1 }
    if frozen and not usable and hand_ins.any(end => 4 < end <= slot) { lost_after_hand_in = true }
  }

  policy = Policy { threshold: slot_seconds * threshold }
  assessment = assess(schedule, evidence, policy, now: 100_000)
  expect assessment.lost_seconds == slot_seconds * lost
  expect assessment.minutes == if lost >= threshold { 5 * lost } else { 0 }
  expect assessment.concerns.has(:after_hand_in) == lost_after_hand_in
  never_usable = lost > 0 and not was_usable
  expect assessment.concerns.has(:never_usable) == never_usable
  expect (assessment.verdict is :review) == (is_in_doubt or lost_after_hand_in or never_usable)
  expect (assessment.verdict is :unaffected) == (not is_in_doubt and lost == 0)
}

test "the verdict agrees with a look at each second" (runs: [Run], pause: Time, threshold: Time) {
  check_against_model(runs, pause, threshold)
}

// Generated runs mostly overlap, which hides all else. These follow each other, as a device's do.
test "the verdict on a device that hands in early, or often, agrees with the model" (
  seed: Int,
  pause: Time,
) {
  var rng = random.new(seed)
  for _ in 0..20 {
    var runs = List<Run>(), start = 2 + rng.below(3)
    for _ in 0..=rng.below(5) {
      slots = 1 + rng.below(3)
      runs.push(Run { start, slots, is_usable: rng.below(3) > 0, is_final: rng.below(2) == 0 })
      start += slots
    }

    check_against_model(runs, pause, threshold: 0)
  }
}

// A device reports every five minutes from before the sitting, and may hand in at any point. Its
// last heartbeat arrives, since nothing could show that it had sent one otherwise.
test "losing datagrams is never what makes a seat unaffected" (seed: Int) {
  var rng = random.new(seed)
  for _ in 0..20 {
    count = 1 + rng.below(13)
    (outage_start, outage_end) = (rng.below(count), rng.below(count))
    var sent = List<Text>(), arrived = List<Text>()
    for at in 0..count {
      run = if rng.below(8) == 0 { "f300" } else { "u300" }
      end = if rng.below(4) == 0 { " END" } else { "" }
      text = "a {at + 1} {2_700 + 300 * at} {run}{end}"
      sent.push(text)
      if not (outage_start <= at < outage_end) { arrived.push(text) }
    }

    if long_summary(arrived.map(text => text[..])) == "unaffected 0" {
      expect long_summary(sent.map(text => text[..])) == "unaffected 0"
    }
  }
}
