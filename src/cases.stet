// A seat's case is all that its line in a report depends on, apart from the reader and the time.
// This applies its latest decision to what the evidence says.
import ./assessment { assess, Assessment }
import ./decisions { Decision, Decisions, Findings, Ruling }
import ./evidence { Evidence }
import ./heartbeats { Batch }
import ./names { Name }
import ./policy { Policy }
import ./rejection { Rejection }
import ./schedule { Schedule }
import ./spans { Second }
import ./tally { Tally }

const max_decisions = 20

pub data Case { room_schedule: Schedule, evidence: Evidence, decisions: Decisions }

// Returns the seat's own schedule, which every rule goes by.
fn Case.schedule(self) -> Schedule { @room_schedule.extended(60 * @decisions.extra_minutes()) }

pub fn Case.tally(self, now: Second) -> Tally { Tally.of(@schedule(), @evidence, now) }

// Unlike a tally, this counts the last 30 seconds.
fn Case.has_reported_exam_time(self) -> Bool {
  reported = @evidence.usable.union(@evidence.frozen)
  not @schedule().working_time().intersection(reported).is_empty()
}

pub fn Case.assess(self, policy: Policy, now: Second) -> Assessment {
  usual = assess(@schedule(), @evidence, policy, now)

  // Anyone could reopen a decision by resending a refused datagram that the seat has forgotten.
  // Resending mustn't change a review, so such a seat is never settled.
  may_hold = @decisions.saw_reasons_of(usual) and not @evidence.has_forgotten_refusal
  match @decisions.ruling() {
    :undecided => usual
    :minutes(_) if may_hold and @decisions.saw_seconds_of(usual) => usual.settled_as(:decided)
    :absent if may_hold and not @has_reported_exam_time() => usual.settled_as(:absent)
    :minutes(_) | :absent => usual.reopened()
  }
}

pub fn Case.decide(edit self, person: Name, ruling: Ruling, reason: Name, now: Second) {
  if @decisions.list.size >= max_decisions { fail Rejection.full }
  if ruling is :absent and @has_reported_exam_time() { fail Rejection.in_use }

  // Any policy would do, since only a seat with a loss can be over a cap.
  shown = assess(@schedule(), @evidence, Policy {}, now)
  is_untroubled = shown.lost_seconds == 0 and shown.concerns.is_empty()
  if ruling is :minutes(minutes) and minutes > 0 and is_untroubled { fail Rejection.no_loss }

  decision = Decision {
    at: now,
    person,
    ruling,
    reason,
    lost_seconds: shown.lost_seconds,
    unknown_seconds: shown.tally.unknown.seconds(),
  }

  @decisions.add(decision, Findings.of(shown))
}

// Nothing calls this. `later` is the seat at any time after the refusal, since the store only
// allows changes that include the earlier evidence.
pub fn resending_what_got_early_changes_no_review(
  edit evidence: Evidence,
  edit later: Case,
  batch: Batch,
  arrivals: (Second, Second),
  policy: Policy,
  now: Second,
) -> Bool {
  claim result

  if evidence.record(batch, arrivals.0) is not :early or not later.evidence.includes(evidence) {
    return true
  }

  was_in_review = later.assess(policy, now).verdict is :review
  _ = later.evidence.record(batch, arrivals.1)
  was_in_review == (later.assess(policy, now).verdict is :review)
}
