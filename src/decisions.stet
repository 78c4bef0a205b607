// What supervisors have decided about one seat.
import bytes { Bytes }
import ./assessment { Assessment }
import ./names { Name }
import ./spans { Second, Span, Spans }

pub type ExtraMinutes = Int where 0 <= it <= 1_440

pub type Ruling = minutes(ExtraMinutes) | absent | undecided

pub Ruling is Bytes

pub Ruling is Shown {
  fn text(self) -> Text {
    match self {
      :minutes(minutes) => "{minutes}"
      :absent => "absent"
      :undecided => "none"
    }
  }
}

pub fn Ruling.extra_minutes(self) -> ExtraMinutes {
  if self is :minutes(minutes) { minutes } else { 0 }
}

pub data Decision {
  at: Second,
  person: Name,
  ruling: Ruling,
  reason: Name,
  lost_seconds: Int,  // These two are the seat's totals just before it.
  unknown_seconds: Int,
}

// The part of an assessment that a decision settles. None of it depends on a policy.
pub data Findings {
  lost: Spans,
  unknown: Spans,
  disputed: Spans,
  has_bad_clock: Bool,
  has_overflowed: Bool,
  has_lost_after_hand_in: Bool,
  room_sitting: Span? = none,  // Decisions that were saved before this was kept have none.
}

pub fn Findings.of(assessment: Assessment, room_sitting: Span) -> Findings {
  Findings {
    lost: assessment.tally.lost,
    unknown: assessment.tally.unknown,
    disputed: assessment.tally.disputed,
    has_bad_clock: assessment.concerns.has(:clock),
    has_overflowed: assessment.concerns.has(:overflow),
    has_lost_after_hand_in: assessment.concerns.has(:after_hand_in),
    room_sitting,
  }
}

// Findings can have thousands of spans, so only the latest decision's are kept.
pub type Decisions {
  pub readonly list: List<Decision> = [],  // The oldest is first.
  pub readonly findings: Findings? = none,
}

pub Decisions is Bytes

pub fn Decisions.new() -> Decisions { Decisions {} }

pub fn Decisions.add(edit self, take decision: Decision, take findings: Findings) {
  @list.push(decision)
  @findings = findings
}

// Whether these are `earlier`'s decisions, unaltered, and then more.
pub fn Decisions.adds_to(self, earlier: Decisions) -> Bool {
  @list.size > earlier.list.size and @list[..earlier.list.size] == earlier.list
}

pub fn Decisions.ruling(self) -> Ruling { @list.last()?.ruling else :undecided }

pub fn Decisions.extra_minutes(self) -> ExtraMinutes { @ruling().extra_minutes() }

// Whether `later` shows exactly the seconds that the latest decision saw.
pub fn Decisions.saw_seconds_of(self, later: Assessment) -> Bool {
  seen = @findings else return false
  later.tally.lost == seen.lost
    and later.tally.unknown == seen.unknown
    and later.tally.disputed == seen.disputed
}

// Whether `later` has none of these three reasons but those that the latest decision saw.
pub fn Decisions.saw_reasons_of(self, later: Assessment) -> Bool {
  seen = @findings else return false
  (seen.has_bad_clock or not later.concerns.has(:clock))
    and (seen.has_overflowed or not later.concerns.has(:overflow))
    and (seen.has_lost_after_hand_in or not later.concerns.has(:after_hand_in))
}

// Whether the latest decision is known to be for a sitting that shares no second with this one.
pub fn Decisions.saw_sitting_apart_from(self, room_sitting: Span) -> Bool {
  @findings?.room_sitting is some(seen) and not seen.overlaps(room_sitting)
}
