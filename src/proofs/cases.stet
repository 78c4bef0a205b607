// Proves when a decision keeps a seat out of review, and when it can't. Nothing calls this code.
part of cases

import ../heartbeats { Batch }
import ../tally { is_reported }

// Makes a decision, and then reads it at any time, with any schedule, evidence and policy.
pub fn new_seconds_or_reasons_reopen_a_decision(
  edit case: Case,
  person: Name,
  ruling: Ruling,
  reason: Name,
  named_loss: Size?,
  decided_at: Second,
  room_schedule: Schedule,
  evidence: Evidence,
  policy: Policy,
  now: Second,
) -> Assessment {
  require ruling is not :undecided

  spec earlier = (old case).assess(policy, decided_at).tally
  spec has_report = any second: Int {
    is_scheduled(room_schedule, second) and is_reported(evidence, second)
  }

  claim if succeeds and result.verdict is not :review and (ruling is not :absent or has_report) {
    every second: Int {
      result.tally.lost.has(second) == earlier.lost.has(second)
        and result.tally.unknown.has(second) == earlier.unknown.has(second)
        and result.tally.disputed.has(second) == earlier.disputed.has(second)
    }
  }

  claim if succeeds and result.verdict is not :review and ruling is :absent {
    every second: Int {
      not (is_scheduled(room_schedule, second) and evidence.usable.has(second))
    }
  }

  spec known = assess((old case).schedule(), (old case).evidence, policy, decided_at).concerns
  claim if succeeds and result.verdict is not :review {
    every concern in assess(case.schedule(), evidence, policy, now).concerns {
      if concern is :clock | :overflow | :after_hand_in { known.has(concern) }
    }
  }

  case.decide(person, ruling, reason, named_loss, decided_at)

  // The basis has the seconds that showed, whatever the reader's policy.
  prove case.decisions.basis is some(basis)
    and identical(basis.lost, earlier.lost)
    and identical(basis.unknown, earlier.unknown)
    and identical(basis.disputed, earlier.disputed)

  // It has the reasons too. This is a step of its own, since their claim can't rely on `earlier`.
  prove case.decisions.basis is some(basis)
      and basis.has_bad_clock == known.has(:clock)
      and basis.has_overflowed == known.has(:overflow)
      and basis.has_lost_after_hand_in == known.has(:after_hand_in) by {
    reasons_ignore_the_policy((old case).schedule(), (old case).evidence, policy, decided_at)
  }

  case = Case { ..case, room_schedule, evidence }

  // So an absence with any report is either refuted or limited to those seconds.
  prove if has_report {
    case.has_exam_time_in(evidence.usable) or case.has_exam_time_in(evidence.frozen)
  }

  case.assess(policy, now)
}

// A basis is worked out under the default policy, which gives the same three reasons as any other.
proof fn reasons_ignore_the_policy(
  schedule: Schedule,
  evidence: Evidence,
  policy: Policy,
  now: Second,
) {
  spec mine = assess(schedule, evidence, policy, now).concerns
  spec by_default = assess(schedule, evidence, Policy {}, now).concerns
  claim mine.has(:clock) == by_default.has(:clock)
  claim mine.has(:overflow) == by_default.has(:overflow)
  claim mine.has(:after_hand_in) == by_default.has(:after_hand_in)
}

// A decision that leaves the seat's extra time as it was holds at once, for every reader. For an
// absence, no EARLY may be on record for a later second, as it can be if the clock was set back.
pub fn decision_holds_at_once(
  edit case: Case,
  person: Name,
  ruling: Ruling,
  reason: Name,
  named_loss: Size?,
  decided_at: Second,
  policy: Policy,
) -> Bool {
  require ruling is not :undecided
  require ruling is not :absent or (case.evidence.last_early else 0) <= decided_at
  claim if succeeds { result }

  minutes = case.decisions.extra_minutes()
  case.decide(person, ruling, reason, named_loss, decided_at)

  // With the same extra time, the seat is judged on the schedule that the decision saw.
  prove if case.decisions.extra_minutes() == minutes {
    identical(case.schedule(), (old case).schedule())
  }

  spec usual = assess(case.schedule(), case.evidence, policy, decided_at)
  prove if case.decisions.extra_minutes() == minutes { case.decision_holds(usual) }

  case.decisions.extra_minutes() != minutes
    or case.assess(policy, decided_at).verdict is :decided | :absent
}

// Records an absence, and then reads it at any time, with any schedule, evidence and policy.
pub fn absence_covers_no_other_sitting(
  edit case: Case,
  person: Name,
  reason: Name,
  named_loss: Size?,
  decided_at: Second,
  room_schedule: Schedule,
  evidence: Evidence,
  policy: Policy,
  now: Second,
) -> Assessment {
  spec missed = (old case).room_schedule.sitting
  claim if succeeds and result.verdict is not :review {
    any second: Int { missed.has(second) and room_schedule.sitting.has(second) }
  }

  spec first = max(missed.start, room_schedule.sitting.start)
  prove missed.overlaps(room_schedule.sitting)
    == (missed.has(first) and room_schedule.sitting.has(first))

  case.decide(person, :absent, reason, named_loss, decided_at)
  Case { ..case, room_schedule, evidence }.assess(policy, now)
}

// A device whose clock is ahead can show that someone is there only by being refused. `later` is
// the seat's evidence at any time after that.
pub fn later_refusal_ends_an_absence(
  edit case: Case,
  batch: Batch,
  arrival: Second,
  later: Evidence,
  policy: Policy,
  now: Second,
) -> Bool {
  require case.decisions.list.last() is some(latest)
    and latest.ruling is :absent
    and latest.at < arrival
  require arrival >= case.room_schedule.sitting.start, not case.evidence.refusals.has(batch.digest)
  claim result

  if case.evidence.record(batch, arrival) is not :early or not later.includes(case.evidence) {
    return true
  }

  Case { ..case, evidence: later }.assess(policy, now).verdict is :review
}

// `later` is the seat at any time after the refusal, since the store only
// allows changes that include the earlier evidence.
pub fn resending_what_got_early_changes_no_review(
  edit evidence: Evidence,
  edit later: Case,
  batch: Batch,
  arrivals: (Second, Second),
  policy: Policy,
  now: Second,
) -> Bool {
  claim result

  if evidence.record(batch, arrivals.0) is not :early or not later.evidence.includes(evidence) {
    return true
  }

  // One that wasn't remembered can be saved, and then reopens a decision as any late report may.
  is_decided = later.decisions.ruling() is not :undecided
  if is_decided and not evidence.refusals.has(batch.digest) { return true }

  was_in_review = later.assess(policy, now).verdict is :review
  _ = later.evidence.record(batch, arrivals.1)
  was_in_review == (later.assess(policy, now).verdict is :review)
}
