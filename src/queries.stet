// The requests that only read.
import time
import ./names { Name, Supervisor }
import ./requests { Query }
import ./schedule { Schedule }
import ./spans { Second, Span }
import ./state { State }

// Returns the reply.
pub fn answer(state: State, supervisor: Supervisor, query: Query) -> Text {
  match query {
    :policy => {
      policy = state.policy_of(supervisor)
      "OK {policy.threshold} {policy.step} {policy.cap}"
    }
    :rooms(exam) => {
      schedules = state.schedules(supervisor.venue(exam))
      listing(schedules.map(((room, schedule)) => room_line(room, schedule)))
    }
  }
}

fn listing(lines: [Text]) -> Text {
  var reply = "OK {lines.size}"
  for line in lines { reply.add("\n{line}") }
  reply
}

fn room_line(room: Name, schedule: Schedule) -> Text {
  var line = "{room} {span_text(schedule.sitting)}"
  for span in schedule.breaks.list { line.add(" {span_text(span)}") }
  line
}

fn span_text(span: Span) -> Text { "{timestamp(span.start)}/{timestamp(span.end)}" }

fn timestamp(second: Second) -> time.Timestamp { time.Timestamp.of(Moment.from_seconds(second)) }
