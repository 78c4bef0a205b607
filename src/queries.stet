// The requests that only read.
import time
import ./assessment { assess, Assessment, Verdict }
import ./disruptions { Disruption, Room }
import ./evidence { Evidence }
import ./names { Name, SeatCode, Supervisor, Venue }
import ./requests { Query }
import ./schedule { Schedule }
import ./spans { Second, Span }
import ./state { State }
import ./tally { Tally }

// Returns the reply.
pub fn answer(state: State, supervisor: Supervisor, query: Query, now: Second) -> Text {
  match query {
    :policy => {
      policy = state.policy_of(supervisor)
      "OK {policy.threshold} {policy.step} {policy.cap}"
    }
    :rooms(exam) => {
      schedules = state.schedules(supervisor.venue(exam))
      listing(schedules.map(((room, schedule)) => room_line(room, schedule)))
    }
    :report(exam) => listing(seat_lines(state, supervisor, exam, now, _ => true))
    :review(exam) =>
      listing(seat_lines(state, supervisor, exam, now, verdict => verdict is :review))
    :disruptions(exam) => {
      found = disruptions.find(tally_rooms(state, supervisor.venue(exam), now))
      listing(found.map(disruption => disruption_line(disruption)))
    }
    :timeline(exam, room, desk) => {
      seat = SeatCode { venue: supervisor.venue(exam), room, desk }
      listing(timeline(Tally.of(state.schedule_of(seat.venue, room), state.evidence_of(seat), now)))
    }
  }
}

fn listing(lines: [Text]) -> Text {
  var reply = "OK {lines.size}"
  for line in lines { reply.add("\n{line}") }
  reply
}

fn room_line(room: Name, schedule: Schedule) -> Text {
  var line = "{room} {span_text(schedule.sitting)}"
  for span in schedule.breaks.list { line.add(" {span_text(span)}") }
  line
}

fn seat_lines(
  state: State,
  supervisor: Supervisor,
  exam: Name,
  now: Second,
  is_wanted: fn(Verdict) -> Bool,
) -> List<Text> {
  (venue, policy) = (supervisor.venue(exam), state.policy_of(supervisor))
  var lines = List<Text>()
  for (room, schedule) in state.schedules(venue) {
    for seat in state.seats_in(venue, room) {
      evidence = state.evidence_of(seat)
      assessment = assess(schedule, evidence, policy, now)
      if is_wanted(assessment.verdict) { lines.push(seat_line(seat, evidence, assessment)) }
    }
  }

  lines
}

fn seat_line(seat: SeatCode, evidence: Evidence, assessment: Assessment) -> Text {
  tally = assessment.tally
  var line = "{seat.room} {seat.desk} {assessment.verdict.name} minutes={assessment.minutes}"
  line.add(" lost={assessment.lost_seconds} offline={tally.offline.seconds()}")
  line.add(" unknown={tally.unknown.seconds()} missing_reports={evidence.missing_reports()}")
  if not assessment.concerns.is_empty() {
    line.add(" why={assessment.concerns.map(concern => concern.name).join(",")}")
  }

  line
}

fn tally_rooms(state: State, venue: Venue, now: Second) -> List<Room> {
  state.schedules(venue).map(((name, schedule)) => Room {
    name,
    seats: state.seats_in(venue, name)
      .map(seat => Tally.of(schedule, state.evidence_of(seat), now)),
  })
}

fn disruption_line(disruption: Disruption) -> Text {
  Disruption { scope, span, toll } = disruption
  place: Text = match scope {
    :school(rooms) => "school rooms={rooms}"
    :room(name) => "room {name}"
  }

  counts = "seats={toll.seats} frozen={toll.frozen} silent={toll.silent} offline={toll.offline}"
  "{span_text(span)} {place} {counts}"
}

// Lists the times that a reviewer would ask about, in order.
fn timeline(tally: Tally) -> List<Text> {
  var entries = List<(Span, Str)>()
  for span in tally.lost.list { entries.push((span, "lost")) }
  for span in tally.unknown.list { entries.push((span, "unknown")) }
  for span in tally.offline.list { entries.push((span, "offline")) }
  for span in tally.disputed.list { entries.push((span, "conflict")) }
  entries.sort_by(((span, _)) => span.start)
  entries.map(((span, kind)) => "{span_text(span)} {kind} seconds={span.seconds()}")
}

fn span_text(span: Span) -> Text { "{timestamp(span.start)}/{timestamp(span.end)}" }

fn timestamp(second: Second) -> time.Timestamp { time.Timestamp.of(Moment.from_seconds(second)) }
