// Proves when a decision keeps a seat out of review, and when it can't. Nothing calls this code.
part of cases

import ../heartbeats { Batch }
import ../tally { is_reported }

// Makes a decision, and then reads it at any time, with any schedule, evidence and policy.
pub fn decision_settles_only_what_showed(
  edit case: Case,
  decision: Decision,
  named_loss: Size?,
  room_schedule: Schedule,
  evidence: Evidence,
  policy: Policy,
  now: Second,
) -> Assessment {
  require decision.ruling is not :undecided

  spec shown = (old case).assess(policy, decision.at).tally
  spec has_report = any second: Int {
    is_scheduled(room_schedule, second) and is_reported(evidence, second)
  }

  claim if succeeds
      and result.verdict is not :review
      and (decision.ruling is not :absent or has_report) {
    every second: Int {
      result.tally.lost.has(second) == shown.lost.has(second)
        and result.tally.unknown.has(second) == shown.unknown.has(second)
        and result.tally.disputed.has(second) == shown.disputed.has(second)
    }
  }

  claim if succeeds and result.verdict is not :review and decision.ruling is :absent {
    every second: Int {
      not (is_scheduled(room_schedule, second) and evidence.usable.has(second))
    }
  }

  spec known = assess((old case).schedule(), (old case).evidence, policy, decision.at).concerns
  claim if succeeds and result.verdict is not :review {
    every concern in assess(case.schedule(), evidence, policy, now).concerns {
      if concern is :clock | :overflow | :after_hand_in { known.has(concern) }
    }
  }

  case.decide(decision.person, decision.ruling, decision.reason, named_loss, decision.at)
  case = Case { ..case, room_schedule, evidence }
  case.assess(policy, now)
}

// A decision that leaves the seat's extra time as it was holds at once, for every reader. For an
// absence, no EARLY may be on record for a later second, as it can be if the clock was set back.
pub fn decision_settles_what_showed(
  edit case: Case,
  decision: Decision,
  named_loss: Size?,
  policy: Policy,
) -> Bool {
  require decision.ruling is not :undecided
  require decision.ruling is not :absent or (case.evidence.last_early else 0) <= decision.at
  claim if succeeds { result }

  minutes = case.decisions.extra_minutes()
  case.decide(decision.person, decision.ruling, decision.reason, named_loss, decision.at)

  // With the same extra time, the seat is judged on the schedule that the decision saw.
  prove if case.decisions.extra_minutes() == minutes {
    identical(case.schedule(), (old case).schedule())
  }

  spec usual = assess(case.schedule(), case.evidence, policy, decision.at)
  prove if case.decisions.extra_minutes() == minutes { case.decision_holds(usual) }

  case.decisions.extra_minutes() != minutes
    or case.assess(policy, decision.at).verdict is :decided | :absent
}

// Records an absence, and then reads it at any time, with any schedule, evidence and policy.
pub fn absence_covers_no_other_sitting(
  edit case: Case,
  decision: Decision,
  named_loss: Size?,
  room_schedule: Schedule,
  evidence: Evidence,
  policy: Policy,
  now: Second,
) -> Assessment {
  spec missed = (old case).room_schedule.sitting
  claim if succeeds and result.verdict is not :review {
    any second: Int { missed.has(second) and room_schedule.sitting.has(second) }
  }

  spec first = max(missed.start, room_schedule.sitting.start)
  prove missed.overlaps(room_schedule.sitting)
    == (missed.has(first) and room_schedule.sitting.has(first))

  case.decide(decision.person, :absent, decision.reason, named_loss, decision.at)
  Case { ..case, room_schedule, evidence }.assess(policy, now)
}

// A device whose clock is ahead can show that someone is there only by being refused. `later` is
// the seat's evidence at any time after that.
pub fn later_refusal_ends_an_absence(
  edit case: Case,
  batch: Batch,
  arrival: Second,
  later: Evidence,
  policy: Policy,
  now: Second,
) -> Bool {
  require case.decisions.list.last() is some(latest)
    and latest.ruling is :absent
    and latest.at < arrival
  require arrival >= case.room_schedule.sitting.start, not case.evidence.refusals.has(batch.digest)
  claim result

  if case.evidence.record(batch, arrival) is not :early or not later.includes(case.evidence) {
    return true
  }

  Case { ..case, evidence: later }.assess(policy, now).verdict is :review
}

// `later` is the seat at any time after the refusal, since the store only
// allows changes that include the earlier evidence.
pub fn resending_what_got_early_changes_no_review(
  edit evidence: Evidence,
  edit later: Case,
  batch: Batch,
  arrivals: (Second, Second),
  policy: Policy,
  now: Second,
) -> Bool {
  claim result

  if evidence.record(batch, arrivals.0) is not :early or not later.evidence.includes(evidence) {
    return true
  }

  // One that wasn't remembered can be saved, and then reopens a decision as any late report may.
  is_decided = later.decisions.ruling() is not :undecided
  if is_decided and not evidence.refusals.has(batch.digest) { return true }

  was_in_review = later.assess(policy, now).verdict is :review
  _ = later.evidence.record(batch, arrivals.1)
  was_in_review == (later.assess(policy, now).verdict is :review)
}
