// Decides what to tell a supervisor about one seat.
part proofs/assessment

import ./evidence { Evidence, grace }
import ./policy { Policy }
import ./schedule { Schedule }
import ./spans { count_before, end_of_time, Second }
import ./tally { is_scheduled, Tally }

pub type Verdict =
  | review      // A person has to decide.
  | extra       // It lost time, and the policy gives some back.
  | minor       // It lost less than the policy's threshold.
  | pending     // It has lost nothing so far, but its exam isn't over.
  | unaffected  // Its exam is over, and it was shown to be usable throughout.
  | decided     // A person decided on its minutes, and that still holds.
  | absent      // A person recorded its candidate as absent, and that still holds.

// Why a seat needs review.
pub type Concern =
  | no_evidence    // Nothing was reported for any of its exam.
  | gaps           // Nothing was reported for some of it.
  | conflict       // A second was reported as both usable and frozen.
  | clock          // A heartbeat came from the future, so its device's clock can't be trusted.
  | overflow       // A heartbeat was refused for lack of room.
  | over_cap       // It earned more than the policy's cap.
  | after_hand_in  // It lost time after handing in, which only matters if its exam was reopened.
  | never_usable   // It lost time and was never usable, so nobody may have been there.
  | changed        // Its latest decision doesn't hold.

pub type Assessment {
  pub readonly tally: Tally,
  pub readonly lost_seconds: Int,
  pub readonly minutes: Int,  // In a review, this is for the loss that's been shown so far.
  pub readonly concerns: List<Concern>,
  pub readonly verdict: Verdict,
}

spec fn was_lost(schedule: Schedule, evidence: Evidence, now: Int, second: Int) -> Bool {
  is_scheduled(schedule, second)
    and second < now - grace
    and evidence.frozen.has(second)
    and not evidence.usable.has(second)
}

// Gives the usual verdict, which a decision may then replace. cases.stet does that, and
// proofs/assessment.stet has what each verdict guarantees.
pub fn assess(schedule: Schedule, evidence: Evidence, policy: Policy, now: Second) -> Assessment {
  // The loss is what you'd get by looking at each second once.
  claim result.lost_seconds
    == count_before(end_of_time, second => was_lost(schedule, evidence, now, second))
  claim result.minutes == min(policy.minutes_earned(result.lost_seconds), policy.cap)
  claim (result.verdict is :review) == not result.concerns.is_empty()

  tally = Tally.of(schedule, evidence, now)
  lost_seconds = tally.lost.seconds()
  earned = policy.minutes_earned(lost_seconds)
  concerns = find_concerns(schedule, evidence, tally, is_over_cap: earned > policy.cap)
  verdict = usual_verdict(not concerns.is_empty(), earned > 0, lost_seconds > 0, tally.is_over)
  Assessment { tally, lost_seconds, minutes: min(earned, policy.cap), concerns, verdict }
}

// Works out the reasons for review, in the order that a report lists them.
fn find_concerns(
  schedule: Schedule,
  evidence: Evidence,
  tally: Tally,
  is_over_cap: Bool,
) -> List<Concern> {
  var concerns = List<Concern>()
  has_begun = tally.is_over or not tally.due.is_empty()
  if has_begun and tally.usable.is_empty() and tally.lost.is_empty() {
    concerns.push(:no_evidence)
  } else if not tally.unknown.is_empty() {
    concerns.push(:gaps)
  }

  if not tally.disputed.is_empty() { concerns.push(:conflict) }

  // A device that set its clock right before the exam has done no harm, unless a datagram that it
  // sent then was forgotten, and so could yet be saved.
  was_early = evidence.was_early_since(schedule.sitting.start)
  if was_early or evidence.has_forgotten_refusal { concerns.push(:clock) }
  if evidence.has_overflowed { concerns.push(:overflow) }
  if is_over_cap { concerns.push(:over_cap) }
  if evidence.has_hand_in_between(schedule.sitting.start, tally.lost.end()) {
    concerns.push(:after_hand_in)
  }

  if not tally.lost.is_empty() and tally.usable.is_empty() { concerns.push(:never_usable) }
  concerns
}

table usual_verdict(
  has_concerns: Bool,
  has_earned: Bool,
  has_lost: Bool,
  is_over: Bool,
) -> Verdict {
  true | _    | _    | _     => :review
  _    | true | _    | _     => :extra
  _    | _    | true | _     => :minor
  _    | _    | _    | false => :pending
  _    | _    | _    | true  => :unaffected
}

pub fn Assessment.settled_as(take self, verdict: Verdict) -> Assessment {
  Assessment { ..self, concerns: [], verdict }
}

pub fn Assessment.reopened(take self) -> Assessment {
  Assessment { ..self, concerns: @concerns + [:changed], verdict: :review }
}
