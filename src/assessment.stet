// Decides what to tell a supervisor about one seat.
part proofs/assessment

import ./evidence { Evidence, grace }
import ./policy { Policy }
import ./schedule { Schedule }
import ./spans { count_before, end_of_time, Second }
import ./tally { is_scheduled, Tally, was_at_work }

pub type Verdict =
  | review      // A person has to decide.
  | extra       // It lost time, and the policy gives some back.
  | minor       // It lost less than the policy's threshold.
  | pending     // It has lost nothing so far, but its exam isn't over.
  | unaffected  // Its exam is over, and it was shown to be usable throughout.
  | decided     // A person decided on its minutes, and that still holds.
  | absent      // A person recorded its candidate as absent, and that still holds.

// Why a seat needs review.
pub type Concern =
  | no_evidence    // Nothing was reported for any of its exam.
  | gaps           // Nothing was reported for some of it.
  | conflict       // A second was reported as both usable and frozen.
  | clock          // A heartbeat came from the future, so its device's clock can't be trusted.
  | overflow       // A heartbeat was refused for lack of room.
  | over_cap       // It earned more than the policy's cap.
  | after_hand_in  // It lost time after handing in, which only matters if its exam was reopened.
  | never_usable   // It lost time and was never usable, so nobody may have been there.
  | changed        // Its latest decision doesn't hold.

pub type Assessment {
  pub readonly tally: Tally,
  pub readonly lost_seconds: Int,
  pub readonly minutes: Int,  // In a review, this is for the loss that's been shown so far.
  pub readonly concerns: List<Concern>,
  pub readonly verdict: Verdict,
}

spec fn was_lost(schedule: Schedule, evidence: Evidence, now: Int, second: Int) -> Bool {
  is_scheduled(schedule, second)
    and second < now - grace
    and evidence.frozen.has(second)
    and not evidence.usable.has(second)
}

// Gives the usual verdict, which a decision may then replace. cases.stet does that.
pub fn assess(schedule: Schedule, evidence: Evidence, policy: Policy, now: Second) -> Assessment {
  // **Counting.** The loss is what you'd get by looking at each second once.
  claim result.lost_seconds
    == count_before(end_of_time, second => was_lost(schedule, evidence, now, second))
  claim result.minutes == min(policy.minutes_earned(result.lost_seconds), policy.cap)

  // **Working offline.** A device that was usable throughout earns nothing.
  claim if every second: Int {
    if is_scheduled(schedule, second) { evidence.usable.has(second) }
  } {
    result.minutes == 0
  }

  // **Silence.** One overdue second with no evidence is enough for a review.
  claim every second: Int {
    if was_at_work(schedule, evidence, second) and second < now - grace {
      evidence.usable.has(second) or evidence.frozen.has(second) or result.verdict is :review
    }
  }

  // **Conflict.** So is one that was reported as both usable and frozen.
  claim every second: Int {
    if is_scheduled(schedule, second) and second < now - grace {
      not (evidence.usable.has(second) and evidence.frozen.has(second)) or result.verdict is :review
    }
  }

  // **Unaffected** takes evidence for every second, and none against.
  claim if result.verdict is :unaffected {
    every second: Int {
      if was_at_work(schedule, evidence, second) { evidence.usable.has(second) }
    }
      and every second: Int {
        not (is_scheduled(schedule, second) and evidence.frozen.has(second))
      }
      and any second: Int {
        is_scheduled(schedule, second) and evidence.usable.has(second)
      }
  }

  // **Falling silent.** Whatever the rule on hand-ins says, an unaffected seat's silence comes
  // after a hand-in during its sitting. Nothing more was heard from it in that sitting, and nothing
  // afterward that shows that reports went astray.
  claim every silent: Int {
    if result.verdict is :unaffected
        and is_scheduled(schedule, silent)
        and not evidence.usable.has(silent) {
      evidence.handed_in is some(end)
        and schedule.sitting.start < end <= silent
        and every later: Int {
          if later >= end and (evidence.usable.has(later) or evidence.frozen.has(later)) {
            later >= schedule.sitting.end and evidence.missing_reports() <= 0
          }
        }
    }
  }

  // **Leaving early.** Unless all of its exam was reported, an unaffected seat handed in after ten
  // minutes or more in which it was shown to be working.
  claim every silent: Int {
    if result.verdict is :unaffected
        and is_scheduled(schedule, silent)
        and not evidence.usable.has(silent) {
      evidence.handed_in is some(end)
        and 600 <= count_before(
          end_of_time,
          second => second < end and is_scheduled(schedule, second) and evidence.usable.has(second),
        )
    }
  }

  // **Finishing.** Only a person can grant time for a second after a hand-in in the sitting.
  spec lost_after_hand_in = any second: Int {
    was_lost(schedule, evidence, now, second) and any end: Second {
      evidence.has_hand_in(end) and schedule.sitting.start < end <= second
    }
  }

  claim result.concerns.has(:after_hand_in) == lost_after_hand_in

  // **An empty seat.** A laptop that was off reports that time as frozen, even if nobody came.
  claim result.concerns.has(:never_usable)
    == (result.lost_seconds > 0 and not any second: Int {
      is_scheduled(schedule, second) and second < now - grace and evidence.usable.has(second)
    })

  // **Refusals.** A heartbeat that couldn't be kept may have shown a loss.
  claim result.concerns.has(:overflow) == evidence.has_overflowed
  claim result.concerns.has(:clock)
    == (evidence.has_forgotten_refusal
      or (evidence.last_early is some(at) and at >= schedule.sitting.start))

  // **Shortchanging.** A loss that reaches the threshold is given back in full, or reviewed.
  claim result.lost_seconds < policy.threshold
    or result.minutes * 60 >= result.lost_seconds
    or result.verdict is :review

  // **Needless review.** An exam that's fully and consistently reported has no gaps or conflicts.
  spec is_accounted_for = every second: Int {
    if was_at_work(schedule, evidence, second) {
      evidence.usable.has(second) != evidence.frozen.has(second)
    }
  }

  claim if is_accounted_for {
    not result.concerns.has(:gaps) and not result.concerns.has(:conflict)
  }

  claim (result.verdict is :review) == not result.concerns.is_empty()

  tally = Tally.of(schedule, evidence, now)
  lost_seconds = tally.lost.seconds()
  earned = policy.minutes_earned(lost_seconds)

  // A set that isn't empty has a last second, which is the example that each of these needs.
  spec last_usable = tally.usable.end() - 1
  prove if not tally.usable.is_empty() {
    is_scheduled(schedule, last_usable) and evidence.usable.has(last_usable)
  }

  spec last_lost = tally.lost.end() - 1
  prove if not tally.lost.is_empty() { was_lost(schedule, evidence, now, last_lost) }
  prove evidence.has_hand_in_between(schedule.sitting.start, tally.lost.end()) == any end: Second {
    evidence.has_hand_in(end) and schedule.sitting.start < end <= last_lost
  }

  prove evidence.has_hand_in_between(schedule.sitting.start, tally.lost.end()) == lost_after_hand_in

  spec last_unknown = tally.unknown.end() - 1
  spec last_disputed = tally.disputed.end() - 1
  prove if not tally.unknown.is_empty() {
    was_at_work(schedule, evidence, last_unknown)
      and not evidence.usable.has(last_unknown)
      and not evidence.frozen.has(last_unknown)
  }

  prove if not tally.disputed.is_empty() {
    was_at_work(schedule, evidence, last_disputed)
      and evidence.usable.has(last_disputed)
      and evidence.frozen.has(last_disputed)
  }

  var concerns = List<Concern>()
  has_begun = tally.is_over or not tally.due.is_empty()
  if has_begun and tally.usable.is_empty() and tally.lost.is_empty() {
    concerns.push(:no_evidence)
  } else if not tally.unknown.is_empty() {
    concerns.push(:gaps)
  }

  if not tally.disputed.is_empty() { concerns.push(:conflict) }

  // A device that set its clock right before the exam has done no harm, unless a datagram that it
  // sent then was forgotten, and so could yet be saved.
  was_early = evidence.was_early_since(schedule.sitting.start)
  if was_early or evidence.has_forgotten_refusal { concerns.push(:clock) }
  if evidence.has_overflowed { concerns.push(:overflow) }
  if earned > policy.cap { concerns.push(:over_cap) }
  if evidence.has_hand_in_between(schedule.sitting.start, tally.lost.end()) {
    concerns.push(:after_hand_in)
  }

  if lost_seconds > 0 and tally.usable.is_empty() { concerns.push(:never_usable) }

  verdict = usual_verdict(not concerns.is_empty(), earned > 0, lost_seconds > 0, tally.is_over)
  Assessment { tally, lost_seconds, minutes: min(earned, policy.cap), concerns, verdict }
}

pub fn Assessment.settled_as(take self, verdict: Verdict) -> Assessment {
  Assessment { ..self, concerns: [], verdict }
}

pub fn Assessment.reopened(take self) -> Assessment {
  Assessment { ..self, concerns: @concerns + [:changed], verdict: :review }
}

table usual_verdict(
  has_concerns: Bool,
  has_earned: Bool,
  has_lost: Bool,
  is_over: Bool,
) -> Verdict {
  true | _    | _    | _     => :review
  _    | true | _    | _     => :extra
  _    | _    | true | _     => :minor
  _    | _    | _    | false => :pending
  _    | _    | _    | true  => :unaffected
}
