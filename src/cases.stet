// A seat's case is all that its line in a report depends on, apart from the reader and the time.
// This applies its latest decision to what the evidence says.
import ./assessment { assess, Assessment }
import ./decisions { Decision, Decisions, ExtraMinutes, Basis, Ruling }
import ./evidence { Evidence }
import ./heartbeats { Batch }
import ./names { Name }
import ./policy { Policy }
import ./rejection { Rejection }
import ./schedule { Schedule }
import ./spans { end_of_time, Second, Spans }
import ./tally { is_reported, is_scheduled, Tally }

const max_decisions = 20

pub data Case { room_schedule: Schedule, evidence: Evidence, decisions: Decisions }

// Returns the seat's own schedule, which every rule goes by.
fn Case.schedule(self) -> Schedule {
  spec room = @room_schedule
  claim result.sitting.start == room.sitting.start and result.breaks == room.breaks
  claim result.sitting.end
    == if @decisions.list.last()?.ruling is some(:minutes(minutes)) {
      min(room.sitting.end + 60 * minutes, end_of_time)
    } else {
      room.sitting.end
    }

  @room_schedule.extended(60 * @decisions.extra_minutes())
}

pub fn Case.tally(self, now: Second) -> Tally { Tally.of(@schedule(), @evidence, now) }

// Unlike a tally, this counts the last 30 seconds.
fn Case.has_exam_time_in(self, seconds: Spans) -> Bool {
  claim result == any second: Int { is_scheduled(@schedule(), second) and seconds.has(second) }

  not @schedule().working_time().intersection(seconds).is_empty()
}

// Returns what the evidence alone says of the seat's own sitting, whatever was decided.
fn Case.usual_assessment(self, policy: Policy, now: Second) -> Assessment {
  claim result == assess(@schedule(), @evidence, policy, now)

  assess(@schedule(), @evidence, policy, now)
}

// Whether the latest decision keeps the seat out of review. Every rule on that is here.
fn Case.decision_holds(self, usual: Assessment) -> Bool {
  decision = @decisions.list.last() else return false
  basis = @decisions.basis else return false

  has_no_new_reason = (basis.has_bad_clock or not usual.concerns.has(:clock))
    and (basis.has_overflowed or not usual.concerns.has(:overflow))
    and (basis.has_lost_after_hand_in or not usual.concerns.has(:after_hand_in))
  has_same_seconds = usual.tally.lost == basis.lost
    and usual.tally.unknown == basis.unknown
    and usual.tally.disputed == basis.disputed

  match decision.ruling {
    :undecided => false
    :minutes(_) => has_no_new_reason and has_same_seconds
    :absent => {
      sitting = @room_schedule.sitting
      is_for_this_sitting = (basis.room_sitting else sitting).overlaps(sitting)

      // A device whose clock is ahead can show that someone is there only by getting EARLY.
      has_no_new_reason
        and is_for_this_sitting
        and not @evidence.was_early_since(max(decision.at + 1, sitting.start))
        and not @has_exam_time_in(@evidence.usable)
        and (has_same_seconds or not @has_exam_time_in(@evidence.frozen))
    }
  }
}

pub fn Case.assess(self, policy: Policy, now: Second) -> Assessment {
  // Apart from its extra time, a decision changes only the verdict and its reasons.
  claim {
    usual = @usual_assessment(policy, now)
    result.tally == usual.tally
      and result.tally == @tally(now)
      and result.lost_seconds == usual.lost_seconds
      and result.minutes == usual.minutes
  }

  claim {
    (usual, ruling) = (@usual_assessment(policy, now), @decisions.ruling())
    if ruling is :undecided {
      result == usual and not (result.verdict is :decided | :absent)
    } else if result.verdict is :review {
      result.concerns == usual.concerns + [:changed]
    } else {
      result.concerns.is_empty()
        and result.verdict == if ruling is :absent { :absent } else { :decided }
    }
  }

  usual = @usual_assessment(policy, now)
  match @decisions.ruling() {
    :undecided => usual
    :minutes(_) | :absent if not @decision_holds(usual) => usual.reopened()
    :minutes(_) => usual.settled_as(:decided)
    :absent => usual.settled_as(:absent)
  }
}

// `named_loss` is the lost seconds that the person says they saw.
pub fn Case.decide(
  edit self,
  person: Name,
  ruling: Ruling,
  reason: Name,
  named_loss: Size?,
  now: Second,
) {
  // It adds just one decision, which has the totals that a report showed, or else changes nothing.
  spec earlier = (old @decisions).list
  spec tally = (old self).tally(now)
  claim if fails { identical(self, old self) }
  claim if succeeds {
    @decisions.list.last() is some(latest)
      and @decisions.list == earlier + [latest]
      and (latest.at, latest.person, latest.ruling, latest.reason) == (now, person, ruling, reason)
      and latest.lost_seconds == tally.lost.seconds()
      and latest.unknown_seconds == tally.unknown.seconds()
  }

  spec given = if ruling is :minutes(minutes) { 60 * minutes } else { 0 }
  claim fails
    == (earlier.size >= 20
      or (named_loss is some(named) and named != tally.lost.seconds())
      or (named_loss is none and ruling is not :undecided and given < tally.lost.seconds())
      or (ruling is :absent and (old self).has_exam_time_in(@evidence.usable))
      or (ruling is :minutes(1..=1_440)
        and assess((old self).schedule(), @evidence, Policy {}, now).verdict is :pending
          | :unaffected))

  if @decisions.list.size >= max_decisions { fail Rejection.full }
  if ruling is :absent and @has_exam_time_in(@evidence.usable) { fail Rejection.in_use }

  // Any policy would do, since only a seat with a loss can be over a cap.
  usual = @usual_assessment(Policy {}, now)
  is_untroubled = usual.lost_seconds == 0 and usual.concerns.is_empty()
  if ruling is :minutes(minutes) and minutes > 0 and is_untroubled { fail Rejection.no_loss }

  is_short = ruling is not :undecided and 60 * ruling.extra_minutes() < usual.lost_seconds
  must_match = is_short or named_loss is not none
  if must_match and named_loss != usual.lost_seconds { fail Rejection.unseen }

  decision = Decision {
    at: now,
    person,
    ruling,
    reason,
    lost_seconds: usual.lost_seconds,
    unknown_seconds: usual.tally.unknown.seconds(),
  }

  @decisions.add(decision, Basis.of(usual, @room_schedule.sitting))
}

// Returns the minutes that ACCEPT gives this seat, or none if it leaves the seat alone.
pub fn Case.minutes_to_accept(self, policy: Policy, now: Second) -> ExtraMinutes? {
  spec report = @assess(policy, now)
  claim if result is some(minutes) { minutes == report.minutes }
  claim (result is not none)
    == (not (@decisions.list.last()?.ruling is some(:minutes(_) | :absent))
      and @decisions.list.size < 20
      and report.minutes > 0
      and report.verdict is not :review)

  // Nobody looks at the seat, so its minutes make up for all that it lost, none of that came after
  // a hand-in, and none of its time is unknown.
  claim if result is some(minutes) {
    60 * minutes >= report.lost_seconds and report.tally.unknown.is_empty()
  }

  claim every second: Int {
    if result is not none and report.tally.lost.has(second) {
      not any end: Second {
        @evidence.has_hand_in(end) and @room_schedule.sitting.start < end <= second
      }
    }
  }

  if @decisions.ruling() is not :undecided or @decisions.list.size >= max_decisions { return none }
  usual = @usual_assessment(policy, now)
  if usual.verdict is :extra { usual.minutes } else { none }
}

// Returns its decisions with one more for those minutes, if there are any.
pub fn Case.accepted(self, person: Name, policy: Policy, reason: Name, now: Second) -> Decisions? {
  claim succeeds and match @minutes_to_accept(policy, now) {
    none => result is none
    some(minutes) => result is some(later)
      and later.adds_to(@decisions)
      and later.list.size == @decisions.list.size + 1
      and later.list.last() is some(latest)
      and (latest.at, latest.person, latest.reason) == (now, person, reason)
      and latest.ruling == :minutes(minutes)
  }

  minutes = try @minutes_to_accept(policy, now)
  var case = copy self
  case.decide(person, :minutes(minutes), reason, named_loss: none, now)
  case.decisions
}

// ## Proofs
// Nothing calls this code.

// Makes a decision, and then reads it at any time, with any schedule, evidence and policy.
pub fn decision_settles_only_what_showed(
  edit case: Case,
  decision: Decision,
  named_loss: Size?,
  room_schedule: Schedule,
  evidence: Evidence,
  policy: Policy,
  now: Second,
) -> Assessment {
  require decision.ruling is not :undecided

  spec shown = (old case).assess(policy, decision.at).tally
  spec has_report = any second: Int {
    is_scheduled(room_schedule, second) and is_reported(evidence, second)
  }

  claim if succeeds
      and result.verdict is not :review
      and (decision.ruling is not :absent or has_report) {
    every second: Int {
      result.tally.lost.has(second) == shown.lost.has(second)
        and result.tally.unknown.has(second) == shown.unknown.has(second)
        and result.tally.disputed.has(second) == shown.disputed.has(second)
    }
  }

  claim if succeeds and result.verdict is not :review and decision.ruling is :absent {
    every second: Int {
      not (is_scheduled(room_schedule, second) and evidence.usable.has(second))
    }
  }

  spec known = assess((old case).schedule(), (old case).evidence, policy, decision.at).concerns
  claim if succeeds and result.verdict is not :review {
    every concern in assess(case.schedule(), evidence, policy, now).concerns {
      if concern is :clock | :overflow | :after_hand_in { known.has(concern) }
    }
  }

  case.decide(decision.person, decision.ruling, decision.reason, named_loss, decision.at)
  case = Case { ..case, room_schedule, evidence }
  case.assess(policy, now)
}

// A decision that leaves the seat's extra time as it was holds at once, for every reader. For an
// absence, no EARLY may be on record for a later second, as it can be if the clock was set back.
pub fn decision_settles_what_showed(
  edit case: Case,
  decision: Decision,
  named_loss: Size?,
  policy: Policy,
) -> Bool {
  require decision.ruling is not :undecided
  require decision.ruling is not :absent or (case.evidence.last_early else 0) <= decision.at
  claim if succeeds { result }

  minutes = case.decisions.extra_minutes()
  case.decide(decision.person, decision.ruling, decision.reason, named_loss, decision.at)

  // With the same extra time, the seat is judged on the schedule that the decision saw.
  prove if case.decisions.extra_minutes() == minutes {
    identical(case.schedule(), (old case).schedule())
  }

  spec usual = assess(case.schedule(), case.evidence, policy, decision.at)
  prove if case.decisions.extra_minutes() == minutes { case.decision_holds(usual) }

  case.decisions.extra_minutes() != minutes
    or case.assess(policy, decision.at).verdict is :decided | :absent
}

// Records an absence, and then reads it at any time, with any schedule, evidence and policy.
pub fn absence_covers_no_other_sitting(
  edit case: Case,
  decision: Decision,
  named_loss: Size?,
  room_schedule: Schedule,
  evidence: Evidence,
  policy: Policy,
  now: Second,
) -> Assessment {
  spec missed = (old case).room_schedule.sitting
  claim if succeeds and result.verdict is not :review {
    any second: Int { missed.has(second) and room_schedule.sitting.has(second) }
  }

  spec first = max(missed.start, room_schedule.sitting.start)
  prove missed.overlaps(room_schedule.sitting)
    == (missed.has(first) and room_schedule.sitting.has(first))

  case.decide(decision.person, :absent, decision.reason, named_loss, decision.at)
  Case { ..case, room_schedule, evidence }.assess(policy, now)
}

// A device whose clock is ahead can show that someone is there only by being refused. `later` is
// the seat's evidence at any time after that.
pub fn later_refusal_ends_an_absence(
  edit case: Case,
  batch: Batch,
  arrival: Second,
  later: Evidence,
  policy: Policy,
  now: Second,
) -> Bool {
  require case.decisions.list.last() is some(latest)
    and latest.ruling is :absent
    and latest.at < arrival
  require arrival >= case.room_schedule.sitting.start, not case.evidence.refusals.has(batch.digest)
  claim result

  if case.evidence.record(batch, arrival) is not :early or not later.includes(case.evidence) {
    return true
  }

  Case { ..case, evidence: later }.assess(policy, now).verdict is :review
}

// `later` is the seat at any time after the refusal, since the store only
// allows changes that include the earlier evidence.
pub fn resending_what_got_early_changes_no_review(
  edit evidence: Evidence,
  edit later: Case,
  batch: Batch,
  arrivals: (Second, Second),
  policy: Policy,
  now: Second,
) -> Bool {
  claim result

  if evidence.record(batch, arrivals.0) is not :early or not later.evidence.includes(evidence) {
    return true
  }

  // One that wasn't remembered can be saved, and then reopens a decision as any late report may.
  is_decided = later.decisions.ruling() is not :undecided
  if is_decided and not evidence.refusals.has(batch.digest) { return true }

  was_in_review = later.assess(policy, now).verdict is :review
  _ = later.evidence.record(batch, arrivals.1)
  was_in_review == (later.assess(policy, now).verdict is :review)
}
