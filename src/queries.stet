// The requests that only read. Rows are fetched in a list's `map` and never in a loop, since that's
// what proofs/privacy.stet can follow.
part proofs/queries

import time
import ./assessment { Assessment, Verdict }
import ./cases { Case }
import ./decisions { Decision }
import ./disruptions { Disruption, Room }
import ./names { Name, SeatCode, Supervisor }
import ./policy { Policy }
import ./requests { Query }
import ./schedule { Schedule }
import ./spans { Second, Span }
import ./state { State }
import ./tally { Tally }

// Returns the reply.
pub fn answer(state: State, supervisor: Supervisor, query: Query, now: Second) -> Text {
  match query {
    :policy => {
      policy = state.policy_of(supervisor)
      "OK {policy.threshold} {policy.step} {policy.cap}"
    }
    :rooms(exam) => {
      venue = supervisor.venue(exam)
      listing(state.rooms_at(venue).map(room => room_line(room, state.schedule_of(venue, room))))
    }
    :report(exam) => {
      seats = state.seats_at(supervisor.venue(exam))
      listing(report_lines(state, supervisor, seats, now))
    }
    :review(exam) => {
      seats = state.seats_at(supervisor.venue(exam))
      entries = report(state, supervisor, seats, now).filter(entry => entry.verdict is :review)
      listing(entries.map(entry => entry.line))
    }
    :disruptions(exam) => {
      seats = state.seats_at(supervisor.venue(exam))
      assessments = seats.map(seat => state.case_of(seat).assess(Policy {}, now))
      listing(disruption_lines(seats, assessments))
    }
    :decisions(exam) => {
      seats = state.seats_at(supervisor.venue(exam))
      listing(decision_lines(seats, seats.map(seat => state.decisions_of(seat).list)))
    }
    :timeline(exam, room, desk) => {
      seat = SeatCode { venue: supervisor.venue(exam), room, desk }
      listing(timeline(state.case_of(seat).tally(now)))
    }
  }
}

pub fn listing(lines: [Text]) -> Text {
  var reply = "OK {lines.size}"
  for line in lines { reply.add("\n{line}") }
  reply
}

fn room_line(room: Name, schedule: Schedule) -> Text {
  var line = "{room} {span_text(schedule.sitting)}"
  for span in schedule.breaks.list { line.add(" {span_text(span)}") }
  line
}

data Entry { verdict: Verdict, line: Text }

// Returns what this supervisor's report has for these seats.
fn report(state: State, supervisor: Supervisor, seats: [SeatCode], now: Second) -> List<Entry> {
  policy = state.policy_of(supervisor)
  seats.map(seat => entry_of(seat, state.case_of(seat), policy, now))
}

pub fn report_lines(
  state: State,
  supervisor: Supervisor,
  seats: [SeatCode],
  now: Second,
) -> List<Text> {
  report(state, supervisor, seats, now).map(entry => entry.line)
}

fn entry_of(seat: SeatCode, case: Case, policy: Policy, now: Second) -> Entry {
  assessment = case.assess(policy, now)
  Entry { verdict: assessment.verdict, line: seat_line(seat, case, assessment) }
}

fn seat_line(seat: SeatCode, case: Case, assessment: Assessment) -> Text {
  tally = assessment.tally
  var line = "{seat.room} {seat.desk} {assessment.verdict.name} minutes={assessment.minutes}"
  line.add(" lost={assessment.lost_seconds} offline={tally.offline.seconds()}")
  line.add(" unknown={tally.unknown.seconds()} missing_reports={case.evidence.missing_reports()}")
  if case.decisions.list.last() is some(latest) and latest.ruling is not :undecided {
    line.add(" decision={latest.ruling} by={latest.person}")
  }

  if not assessment.concerns.is_empty() {
    line.add(" why={assessment.concerns.map(concern => concern.name).join(",")}")
  }

  line
}

// Takes a list of decisions for each seat.
fn decision_lines(seats: [SeatCode], records: [List<Decision>]) -> List<Text> {
  var lines = List<Text>()
  for at, seat in seats {
    for decision in records[at] { lines.push(decision_line(seat, decision)) }
  }

  lines
}

fn decision_line(seat: SeatCode, decision: Decision) -> Text {
  Decision { at, person, ruling, reason, lost_seconds, unknown_seconds } = decision
  totals = "lost={lost_seconds} unknown={unknown_seconds}"
  "{seat.room} {seat.desk} {timestamp(at)} {person} {ruling} {reason} {totals}"
}

// Takes an assessment for each seat. A room's seats have to be next to each other.
fn disruption_lines(seats: [SeatCode], take assessments: List<Assessment>) -> List<Text> {
  var rooms = List<Room>()
  for at, assessment in take assessments {
    if assessment.verdict is :absent { continue }
    name = seats[at].room
    if rooms.last()?.name != name { rooms.push(Room { name, seats: [] }) }
    rooms[rooms.size - 1].seats.push(assessment.tally)
  }

  disruptions.find(rooms).map(disruption => disruption_line(disruption))
}

fn disruption_line(disruption: Disruption) -> Text {
  Disruption { scope, span, toll } = disruption
  place: Text = match scope {
    :school(rooms) => "school rooms={rooms}"
    :room(name) => "room {name}"
  }

  counts = "seats={toll.seats} frozen={toll.frozen} silent={toll.silent} offline={toll.offline}"
  "{span_text(span)} {place} {counts}"
}

// Lists the times that a reviewer would ask about, in order.
fn timeline(tally: Tally) -> List<Text> {
  var entries = List<(Span, Str)>()
  for span in tally.lost.list { entries.push((span, "lost")) }
  for span in tally.unknown.list { entries.push((span, "unknown")) }
  for span in tally.offline.list { entries.push((span, "offline")) }
  for span in tally.disputed.list { entries.push((span, "conflict")) }
  entries.sort_by(((span, _)) => span.start)
  entries.map(((span, kind)) => "{span_text(span)} {kind} seconds={span.seconds()}")
}

fn span_text(span: Span) -> Text { "{timestamp(span.start)}/{timestamp(span.end)}" }

fn timestamp(second: Second) -> time.Timestamp { time.Timestamp.of(Moment.from_seconds(second)) }
