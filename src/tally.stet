// Sorts each second of a seat's exam by what the evidence says about it.
import ./evidence { Evidence, grace, overdue_at }
import ./schedule { Schedule }
import ./spans { count_before, end_of_time, Second, Span, Spans }

// A hand-in excuses nothing until this much exam time has been reported before it.
const min_seconds_to_hand_in = 600

pub type Tally {
  pub readonly due: Spans,       // The seat's working time, as far as it should have been reported.
  pub readonly usable: Spans,    // A device showed that it was usable.
  pub readonly lost: Spans,      // A device showed that it was frozen, and none that it was usable.
  pub readonly unknown: Spans,   // Nothing has been reported.
  pub readonly offline: Spans,   // It was usable, but the report came late.
  pub readonly disputed: Spans,  // It was usable, but was also reported as frozen.
  pub readonly is_over: Bool,    // No more of the seat's working time is to come.
}
  // Each second that's due is exactly one of usable, lost and unknown.
  claim every second: Int {
    Int(@usable.has(second)) + Int(@lost.has(second)) + Int(@unknown.has(second))
      == Int(@due.has(second))
  }

pub spec fn is_scheduled(schedule: Schedule, second: Int) -> Bool {
  schedule.sitting.has(second) and not schedule.breaks.has(second)
}

pub spec fn is_reported(evidence: Evidence, second: Int) -> Bool {
  evidence.usable.has(second) or evidence.frozen.has(second)
}

// A hand-in at `end` is ignored if it followed too little of the exam, as in a practice run, or if
// a device went on to report more of the sitting. Heartbeats that are missing may have done that
// too.
spec fn hand_in_stands(schedule: Schedule, evidence: Evidence, end: Int) -> Bool {
  min_seconds_to_hand_in <= count_before(
    end_of_time,
    second => second < end and is_scheduled(schedule, second) and is_reported(evidence, second),
  )
    and every second: Int {
      if second >= end and is_reported(evidence, second) {
        second >= schedule.sitting.end and evidence.missing_reports() <= 0
      }
    }
}

// Whether the second was exam time for this candidate, who hadn't yet handed in.
pub spec fn was_at_work(schedule: Schedule, evidence: Evidence, second: Int) -> Bool {
  is_scheduled(schedule, second)
    and not (evidence.handed_in is some(end)
      and second >= end
      and hand_in_stands(schedule, evidence, end))
}

// Returns the scheduled time, up to a hand-in that stands.
fn working_time(schedule: Schedule, evidence: Evidence) -> Spans {
  claim every second: Int {
    result.has(second) == was_at_work(schedule, evidence, second)
  }

  scheduled = schedule.working_time()
  handed_in = evidence.handed_in else return scheduled
  afterward = Spans.of(Span.between(handed_in, end_of_time) else return scheduled)
  beforehand = scheduled.without(afterward)
  reported = evidence.usable.union(evidence.frozen)
  if beforehand.intersection(reported).seconds() < min_seconds_to_hand_in { return scheduled }

  // It carried on, or may have done so in the heartbeats that haven't arrived.
  if reported.intersection(afterward).first() is some(next)
      and (next < schedule.sitting.end or evidence.missing_reports() > 0) {
    return scheduled
  }

  beforehand
}

pub fn Tally.of(schedule: Schedule, evidence: Evidence, now: Second) -> Tally {
  // A second is lost exactly when it was exam time, a device was frozen, and none was usable.
  claim every second: Int {
    result.lost.has(second)
      == (is_scheduled(schedule, second)
        and second < now - grace
        and evidence.frozen.has(second)
        and not evidence.usable.has(second))
  }

  // Only a device's report makes a second usable.
  claim every second: Int {
    result.usable.has(second) == (result.due.has(second) and evidence.usable.has(second))
  }

  claim every second: Int {
    result.disputed.has(second) == (result.usable.has(second) and evidence.frozen.has(second))
  }

  // Only a hand-in that stands excuses the lack of a report.
  claim every second: Int {
    result.due.has(second) == (was_at_work(schedule, evidence, second) and second < now - grace)
  }

  claim every second: Int {
    if result.is_over and was_at_work(schedule, evidence, second) { result.due.has(second) }
  }

  working = working_time(schedule, evidence)
  due = working.intersection(overdue_at(now))
  usable = due.intersection(evidence.usable)
  not_usable = due.without(evidence.usable)
  Tally {
    due,
    usable,
    lost: not_usable.intersection(evidence.frozen),
    unknown: not_usable.without(evidence.frozen),
    offline: usable.without(evidence.live),
    disputed: usable.intersection(evidence.frozen),
    is_over: working.end() <= now - grace,
  }
}

// Returns the seconds that weren't reported as usable in good time.
pub fn Tally.interrupted(self) -> Spans { @lost.union(@unknown).union(@offline) }
