// What supervisors have decided about one seat. Whether that holds is `Case.decision_holds`.
import bytes { Bytes }
import ./assessment { Assessment }
import ./names { Name }
import ./spans { Second, Span, Spans }

pub type ExtraMinutes = Int where 0 <= it <= 1_440

pub type Ruling = minutes(ExtraMinutes) | absent | undecided

pub Ruling is Bytes

pub Ruling is Shown {
  fn text(self) -> Text {
    match self {
      :minutes(minutes) => "{minutes}"
      :absent => "absent"
      :undecided => "none"
    }
  }
}

pub fn Ruling.extra_minutes(self) -> ExtraMinutes {
  if self is :minutes(minutes) { minutes } else { 0 }
}

pub data Decision {
  at: Second,
  person: Name,
  ruling: Ruling,
  reason: Name,
  lost_seconds: Int,  // These two are the seat's totals just before it.
  unknown_seconds: Int,
}

// What a decision was made on: the seconds and the reasons that showed just before it, and its
// room's sitting then. None of it depends on a policy.
pub data Basis {
  lost: Spans,
  unknown: Spans,
  disputed: Spans,
  has_bad_clock: Bool,
  has_overflowed: Bool,
  has_lost_after_hand_in: Bool,
  room_sitting: Span? = none,  // Decisions that were saved before this was kept have none.
}

pub fn Basis.of(usual: Assessment, room_sitting: Span) -> Basis {
  Basis {
    lost: usual.tally.lost,
    unknown: usual.tally.unknown,
    disputed: usual.tally.disputed,
    has_bad_clock: usual.concerns.has(:clock),
    has_overflowed: usual.concerns.has(:overflow),
    has_lost_after_hand_in: usual.concerns.has(:after_hand_in),
    room_sitting,
  }
}

// A basis can have thousands of spans, so only the latest decision's are kept.
pub type Decisions {
  pub readonly list: List<Decision> = [],  // The oldest is first.
  pub readonly basis: Basis? = none,
}

pub Decisions is Bytes { basis as "findings" }

pub fn Decisions.new() -> Decisions { Decisions {} }

pub fn Decisions.add(edit self, take decision: Decision, take basis: Basis) {
  @list.push(decision)
  @basis = basis
}

// Whether these are `earlier`'s decisions, unaltered, and then more.
pub fn Decisions.adds_to(self, earlier: Decisions) -> Bool {
  @list.size > earlier.list.size and @list[..earlier.list.size] == earlier.list
}

pub fn Decisions.ruling(self) -> Ruling { @list.last()?.ruling else :undecided }

pub fn Decisions.extra_minutes(self) -> ExtraMinutes { @ruling().extra_minutes() }
