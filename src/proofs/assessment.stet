// Proves what a candidate can rely on in their seat's usual verdict. Nothing calls this code.
part of assessment

import ../heartbeats { Batch }

// This speaks of any hand-in that got a receipt, so it can't be met by forgetting one.
pub proof fn only_a_person_grants_time_after_any_hand_in(
  schedule: Schedule,
  evidence: Evidence,
  policy: Policy,
  now: Second,
  hand_in: Batch,
  second: Int,
) {
  require hand_in.is_final, evidence.has_saved(hand_in)
  require schedule.sitting.start < hand_in.end <= second, was_lost(schedule, evidence, now, second)
  claim assess(schedule, evidence, policy, now).verdict is :review
}
