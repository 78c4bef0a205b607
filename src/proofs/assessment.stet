// Proves what a candidate can rely on in their seat's usual verdict. Nothing calls this code.
part of assessment

import ../heartbeats { Batch }
import ../tally { was_at_work }

// ## Minutes

pub proof fn working_offline_earns_nothing(
  schedule: Schedule,
  evidence: Evidence,
  policy: Policy,
  now: Second,
) {
  spec usual = assess(schedule, evidence, policy, now)
  claim if every second: Int {
    if is_scheduled(schedule, second) { evidence.usable.has(second) }
  } {
    usual.minutes == 0
  }
}

pub proof fn loss_is_given_back_or_reviewed(
  schedule: Schedule,
  evidence: Evidence,
  policy: Policy,
  now: Second,
) {
  spec usual = assess(schedule, evidence, policy, now)
  claim usual.lost_seconds < policy.threshold
    or usual.minutes * 60 >= usual.lost_seconds
    or usual.verdict is :review
}

// ## Reasons for review

pub proof fn one_silent_second_needs_review(
  schedule: Schedule,
  evidence: Evidence,
  policy: Policy,
  now: Second,
) {
  spec usual = assess(schedule, evidence, policy, now)
  claim every second: Int {
    if was_at_work(schedule, evidence, second) and second < now - grace {
      evidence.usable.has(second) or evidence.frozen.has(second) or usual.verdict is :review
    }
  }
}

pub proof fn one_conflicting_second_needs_review(
  schedule: Schedule,
  evidence: Evidence,
  policy: Policy,
  now: Second,
) {
  spec usual = assess(schedule, evidence, policy, now)
  claim every second: Int {
    if is_scheduled(schedule, second) and second < now - grace {
      not (evidence.usable.has(second) and evidence.frozen.has(second)) or usual.verdict is :review
    }
  }
}

pub proof fn consistent_exam_has_no_gaps_or_conflicts(
  schedule: Schedule,
  evidence: Evidence,
  policy: Policy,
  now: Second,
) {
  require every second: Int {
    if was_at_work(schedule, evidence, second) {
      evidence.usable.has(second) != evidence.frozen.has(second)
    }
  }

  spec usual = assess(schedule, evidence, policy, now)
  claim not usual.concerns.has(:gaps) and not usual.concerns.has(:conflict)

  // A set that isn't empty has a last second, which would be an example.
  spec last_unknown = usual.tally.unknown.end() - 1
  spec last_disputed = usual.tally.disputed.end() - 1
  prove usual.tally.unknown.is_empty() or usual.tally.unknown.has(last_unknown)
  prove usual.tally.disputed.is_empty() or usual.tally.disputed.has(last_disputed)
}

// A heartbeat that couldn't be kept may have shown a loss.
pub proof fn refused_heartbeat_needs_review(
  schedule: Schedule,
  evidence: Evidence,
  policy: Policy,
  now: Second,
) {
  spec usual = assess(schedule, evidence, policy, now)
  claim usual.concerns.has(:overflow) == evidence.has_overflowed
  claim usual.concerns.has(:clock)
    == (evidence.has_forgotten_refusal
      or (evidence.last_early is some(at) and at >= schedule.sitting.start))
}

// A laptop that was off reports that time as frozen, even if nobody came.
pub proof fn loss_with_no_usable_time_needs_review(
  schedule: Schedule,
  evidence: Evidence,
  policy: Policy,
  now: Second,
) {
  spec usual = assess(schedule, evidence, policy, now)
  claim usual.concerns.has(:never_usable)
    == (usual.lost_seconds > 0 and not any second: Int {
      is_scheduled(schedule, second) and second < now - grace and evidence.usable.has(second)
    })

  spec last_usable = usual.tally.usable.end() - 1
  prove if not usual.tally.usable.is_empty() {
    is_scheduled(schedule, last_usable) and evidence.usable.has(last_usable)
  }
}

pub proof fn loss_after_a_hand_in_needs_review(
  schedule: Schedule,
  evidence: Evidence,
  policy: Policy,
  now: Second,
) {
  spec usual = assess(schedule, evidence, policy, now)
  claim usual.concerns.has(:after_hand_in) == any second: Int {
    was_lost(schedule, evidence, now, second) and any end: Second {
      evidence.has_hand_in(end) and schedule.sitting.start < end <= second
    }
  }

  spec lost = usual.tally.lost
  spec last_lost = lost.end() - 1
  prove if not lost.is_empty() { was_lost(schedule, evidence, now, last_lost) }
  prove evidence.has_hand_in_between(schedule.sitting.start, lost.end()) == any end: Second {
    evidence.has_hand_in(end) and schedule.sitting.start < end <= last_lost
  }
}

// This speaks of any hand-in that got a receipt, so it can't be met by forgetting one.
pub proof fn only_a_person_grants_time_after_any_hand_in(
  schedule: Schedule,
  evidence: Evidence,
  policy: Policy,
  now: Second,
  hand_in: Batch,
  second: Int,
) {
  require hand_in.is_final, evidence.has_saved(hand_in)
  require schedule.sitting.start < hand_in.end <= second, was_lost(schedule, evidence, now, second)
  claim assess(schedule, evidence, policy, now).verdict is :review
}

// ## Unaffected seats

pub proof fn unaffected_takes_evidence_for_every_second(
  schedule: Schedule,
  evidence: Evidence,
  policy: Policy,
  now: Second,
) {
  spec usual = assess(schedule, evidence, policy, now)
  claim if usual.verdict is :unaffected {
    every second: Int {
      if was_at_work(schedule, evidence, second) { evidence.usable.has(second) }
    }
      and every second: Int {
        not (is_scheduled(schedule, second) and evidence.frozen.has(second))
      }
      and any second: Int {
        is_scheduled(schedule, second) and evidence.usable.has(second)
      }
  }

  spec last_usable = usual.tally.usable.end() - 1
  prove if not usual.tally.usable.is_empty() {
    is_scheduled(schedule, last_usable) and evidence.usable.has(last_usable)
  }
}

// This doesn't rely on the rule for hand-ins, so it would catch a fault in that rule.
pub proof fn unaffected_silence_follows_a_real_hand_in(
  schedule: Schedule,
  evidence: Evidence,
  policy: Policy,
  now: Second,
  silent: Int,
) {
  require assess(schedule, evidence, policy, now).verdict is :unaffected
  require is_scheduled(schedule, silent), not evidence.usable.has(silent)

  // The hand-in was during its sitting. Nothing more was heard from the seat in that sitting, and
  // nothing afterward that shows that reports went astray.
  claim evidence.handed_in is some(end)
    and schedule.sitting.start < end <= silent
    and every later: Int {
      if later >= end and (evidence.usable.has(later) or evidence.frozen.has(later)) {
        later >= schedule.sitting.end and evidence.missing_reports() <= 0
      }
    }

  // It came after ten minutes or more in which the seat was shown to be working.
  claim evidence.handed_in is some(end)
    and 600 <= count_before(
      end_of_time,
      second => second < end and is_scheduled(schedule, second) and evidence.usable.has(second),
    )
}
