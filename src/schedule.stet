// When the candidates in one room are meant to be working.
import bytes { Bytes }
import ./spans { end_of_time, Second, Span, Spans }

const max_sitting_seconds = 86_400

pub type Schedule { pub readonly sitting: Span, pub readonly breaks: Spans }

pub Schedule is Bytes

// Breaks may overlap each other. One that's outside the sitting is refused, since it's likely to be
// in the wrong time zone. So are breaks that leave no time to work.
pub fn Schedule.of(sitting: Span, breaks: [Span]) -> Schedule? {
  claim if result is some(schedule) {
    schedule.sitting == sitting and every second: Int {
      schedule.breaks.has(second) == any span in breaks { span.has(second) }
    }
  }

  if sitting.seconds() > max_sitting_seconds { return none }
  var paused = Spans()
  for span in breaks {
    if span.start < sitting.start or span.end > sitting.end { return none }
    paused = paused.union(Spans.of(span))
  }

  schedule = Schedule { sitting, breaks: paused }
  if schedule.working_time().is_empty() { none } else { schedule }
}

// Returns it with a sitting that ends that much later, or when time itself does.
pub fn Schedule.extended(self, seconds: Second) -> Schedule {
  end = min(@sitting.end + seconds, end_of_time)
  Schedule { ..self, sitting: Span { start: @sitting.start, end } }
}

pub fn Schedule.working_time(self) -> Spans {
  claim every second: Int {
    result.has(second) == (@sitting.has(second) and not @breaks.has(second))
  }

  Spans.of(@sitting).without(@breaks)
}
