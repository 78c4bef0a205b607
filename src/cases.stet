// A seat's case is all that its line in a report depends on, apart from the reader and the time.
// This applies its latest decision to what the evidence says.
part proofs/cases

import ./assessment { assess, Assessment }
import ./decisions { Basis, Decision, Decisions, ExtraMinutes, Ruling }
import ./evidence { Evidence }
import ./names { Name }
import ./policy { Policy }
import ./rejection { Rejection }
import ./schedule { Schedule }
import ./spans { end_of_time, Second, Spans }
import ./tally { is_scheduled, Tally }

const max_decisions = 20

pub data Case { room_schedule: Schedule, evidence: Evidence, decisions: Decisions }

// Returns the seat's own schedule, which every rule goes by.
fn Case.schedule(self) -> Schedule {
  spec room = @room_schedule
  claim result.sitting.start == room.sitting.start and result.breaks == room.breaks
  claim result.sitting.end
    == if @decisions.list.last()?.ruling is some(:minutes(minutes)) {
      min(room.sitting.end + 60 * minutes, end_of_time)
    } else {
      room.sitting.end
    }

  @room_schedule.extended(60 * @decisions.extra_minutes())
}

pub fn Case.tally(self, now: Second) -> Tally { Tally.of(@schedule(), @evidence, now) }

// Unlike a tally, this counts the last 30 seconds.
fn Case.has_exam_time_in(self, seconds: Spans) -> Bool {
  claim result == any second: Int { is_scheduled(@schedule(), second) and seconds.has(second) }

  not @schedule().working_time().intersection(seconds).is_empty()
}

// Returns what the evidence alone says of the seat's own sitting, whatever was decided.
fn Case.usual_assessment(self, policy: Policy, now: Second) -> Assessment {
  claim identical(result, assess(@schedule(), @evidence, policy, now))

  assess(@schedule(), @evidence, policy, now)
}

// Whether the latest decision keeps the seat out of review. Every rule on that is here.
fn Case.decision_holds(self, usual: Assessment) -> Bool {
  decision = @decisions.list.last() else return false
  basis = @decisions.basis else return false

  has_no_new_reason = (basis.has_bad_clock or not usual.concerns.has(:clock))
    and (basis.has_overflowed or not usual.concerns.has(:overflow))
    and (basis.has_lost_after_hand_in or not usual.concerns.has(:after_hand_in))
  has_same_seconds = usual.tally.lost == basis.lost
    and usual.tally.unknown == basis.unknown
    and usual.tally.disputed == basis.disputed

  match decision.ruling {
    :undecided => false
    :minutes(_) => has_no_new_reason and has_same_seconds
    :absent => {
      sitting = @room_schedule.sitting
      is_for_this_sitting = (basis.room_sitting else sitting).overlaps(sitting)

      // A device whose clock is ahead can show that someone is there only by getting EARLY.
      has_no_new_reason
        and is_for_this_sitting
        and not @evidence.was_early_since(max(decision.at + 1, sitting.start))
        and not @has_exam_time_in(@evidence.usable)
        and (has_same_seconds or not @has_exam_time_in(@evidence.frozen))
    }
  }
}

pub fn Case.assess(self, policy: Policy, now: Second) -> Assessment {
  // Apart from its extra time, a decision changes only the verdict and its reasons.
  claim {
    usual = @usual_assessment(policy, now)
    result.tally == usual.tally
      and result.tally == @tally(now)
      and result.lost_seconds == usual.lost_seconds
      and result.minutes == usual.minutes
  }

  claim {
    (usual, ruling) = (@usual_assessment(policy, now), @decisions.ruling())
    if ruling is :undecided {
      result == usual and not (result.verdict is :decided | :absent)
    } else if result.verdict is :review {
      result.concerns == usual.concerns + [:changed]
    } else {
      result.concerns.is_empty()
        and result.verdict == if ruling is :absent { :absent } else { :decided }
    }
  }

  usual = @usual_assessment(policy, now)
  match @decisions.ruling() {
    :undecided => usual
    :minutes(_) | :absent if not @decision_holds(usual) => usual.reopened()
    :minutes(_) => usual.settled_as(:decided)
    :absent => usual.settled_as(:absent)
  }
}

// `named_loss` is the lost seconds that the person says they saw.
pub fn Case.decide(
  edit self,
  person: Name,
  ruling: Ruling,
  reason: Name,
  named_loss: Size?,
  now: Second,
) {
  // It adds just one decision, which has the totals that a report showed, or else changes nothing.
  spec earlier = (old @decisions).list
  spec tally = (old self).tally(now)
  claim if fails { identical(self, old self) }
  claim if succeeds {
    @decisions.list.last() is some(latest)
      and @decisions.list == earlier + [latest]
      and (latest.at, latest.person, latest.ruling, latest.reason) == (now, person, ruling, reason)
      and latest.lost_seconds == tally.lost.seconds()
      and latest.unknown_seconds == tally.unknown.seconds()
  }

  spec given = if ruling is :minutes(minutes) { 60 * minutes } else { 0 }
  claim fails
    == (earlier.size >= 20
      or (named_loss is some(named) and named != tally.lost.seconds())
      or (named_loss is none and ruling is not :undecided and given < tally.lost.seconds())
      or (ruling is :absent and (old self).has_exam_time_in(@evidence.usable))
      or (ruling is :minutes(1..=1_440)
        and assess((old self).schedule(), @evidence, Policy {}, now).verdict is :pending
          | :unaffected))

  if @decisions.list.size >= max_decisions { fail Rejection.full }
  if ruling is :absent and @has_exam_time_in(@evidence.usable) { fail Rejection.in_use }

  // Any policy would do, since only a seat with a loss can be over a cap.
  usual = @usual_assessment(Policy {}, now)
  is_untroubled = usual.lost_seconds == 0 and usual.concerns.is_empty()
  if ruling is :minutes(minutes) and minutes > 0 and is_untroubled { fail Rejection.no_loss }

  is_short = ruling is not :undecided and 60 * ruling.extra_minutes() < usual.lost_seconds
  must_match = is_short or named_loss is not none
  if must_match and named_loss != usual.lost_seconds { fail Rejection.unseen }

  decision = Decision {
    at: now,
    person,
    ruling,
    reason,
    lost_seconds: usual.lost_seconds,
    unknown_seconds: usual.tally.unknown.seconds(),
  }

  @decisions.add(decision, Basis.of(usual, @room_schedule.sitting))
}

// Returns the minutes that ACCEPT gives this seat, or none if it leaves the seat alone.
pub fn Case.minutes_to_accept(self, policy: Policy, now: Second) -> ExtraMinutes? {
  spec report = @assess(policy, now)
  claim if result is some(minutes) { minutes == report.minutes }
  claim (result is not none)
    == (not (@decisions.list.last()?.ruling is some(:minutes(_) | :absent))
      and @decisions.list.size < 20
      and report.minutes > 0
      and report.verdict is not :review)

  // Nobody looks at the seat, so its minutes make up for all that it lost, none of that came after
  // a hand-in, and none of its time is unknown.
  claim if result is some(minutes) {
    60 * minutes >= report.lost_seconds and report.tally.unknown.is_empty()
  }

  claim every second: Int {
    if result is not none and report.tally.lost.has(second) {
      not any end: Second {
        @evidence.has_hand_in(end) and @room_schedule.sitting.start < end <= second
      }
    }
  }

  if @decisions.ruling() is not :undecided or @decisions.list.size >= max_decisions { return none }
  usual = @usual_assessment(policy, now)
  if usual.verdict is :extra { usual.minutes } else { none }
}

// Returns its decisions with one more for those minutes, or none if ACCEPT leaves the seat alone.
pub fn Case.decisions_after_accept(
  self,
  person: Name,
  policy: Policy,
  reason: Name,
  now: Second,
) -> Decisions? {
  claim succeeds and match @minutes_to_accept(policy, now) {
    none => result is none
    some(minutes) => result is some(later)
      and later.adds_to(@decisions)
      and later.list.size == @decisions.list.size + 1
      and later.list.last() is some(latest)
      and (latest.at, latest.person, latest.reason) == (now, person, reason)
      and latest.ruling == :minutes(minutes)
  }

  minutes = try @minutes_to_accept(policy, now)
  var case = copy self
  case.decide(person, :minutes(minutes), reason, named_loss: none, now)
  case.decisions
}
