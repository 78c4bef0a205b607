// Proves that nothing a school is told depends on another school's data. Each of the three proofs
// makes one request of two states, which have the same rows for that school and may differ in any
// others. A write leaves them that way, so the same goes for any series of requests.
//
// Nothing calls this code.
part of state

import ../commands { Reply }
import ../queries
import ../requests { Command, Query }

// A refusal can give data away too, so it's compared like any other reply.
type Outcome<T> = replied(T) | refused(Rejection)

fn outcome_of_query(
  state: State,
  supervisor: Supervisor,
  query: Query,
  now: Second,
) -> Outcome<Text> {
  :replied(queries.answer(state, supervisor, query, now) catch reason { return :refused(reason) })
}

fn outcome_of_command(
  edit state: State,
  supervisor: Supervisor,
  command: Command,
  now: Second,
) -> Outcome<Reply> {
  :replied(commands.apply(edit state, supervisor, command, now) catch reason {
    return :refused(reason)
  })
}

inline fn is_answered_alike(
  a: State,
  b: State,
  supervisor: Supervisor,
  query: Query,
  now: Second,
) -> Bool {
  outcome_of_query(a, supervisor, query, now) == outcome_of_query(b, supervisor, query, now)
}

pub fn query_ignores_other_schools(
  a: State,
  b: State,
  supervisor: Supervisor,
  query: Query,
  now: Second,
) -> Bool fails nothing {
  proved require a.agrees_at(b, supervisor.school)
  claim result

  // The prover needs the queries one at a time.
  match query {
    :policy | :timeline(_, _, _) => is_answered_alike(a, b, supervisor, query, now)
    :rooms(exam) => {
      compare_exam(a, b, supervisor.venue(exam))
      is_alike = is_answered_alike(a, b, supervisor, :rooms(exam), now)
      prove is_alike
      is_alike
    }
    :report(exam) => {
      compare_exam(a, b, supervisor.venue(exam))
      is_alike = is_answered_alike(a, b, supervisor, :report(exam), now)
      prove is_alike
      is_alike
    }
    :review(exam) => {
      compare_exam(a, b, supervisor.venue(exam))
      is_alike = is_answered_alike(a, b, supervisor, :review(exam), now)
      prove is_alike
      is_alike
    }
    :decisions(exam) => {
      compare_exam(a, b, supervisor.venue(exam))
      is_alike = is_answered_alike(a, b, supervisor, :decisions(exam), now)
      prove is_alike
      is_alike
    }
    :disruptions(exam) => {
      compare_exam(a, b, supervisor.venue(exam))
      is_alike = is_answered_alike(a, b, supervisor, :disruptions(exam), now)
      prove is_alike
      is_alike
    }
  }
}

pub fn command_ignores_other_schools(
  edit a: State,
  edit b: State,
  supervisor: Supervisor,
  command: Command,
  now: Second,
) -> ProofOnly<Bool> fails nothing {
  proved require a.agrees_at(b, supervisor.school)
  claim result

  if command is :accept(exam, room, reason) {
    return accept_ignores_other_schools(edit a, edit b, supervisor, exam, room, reason, now)
  }

  compare_school(a, b, supervisor.school)
  if command is :add_seat(exam, _, _) { compare_exam(a, b, supervisor.venue(exam)) }
  (first, second) = (
    outcome_of_command(edit a, supervisor, command, now),
    outcome_of_command(edit b, supervisor, command, now),
  )
  proof_only(first == second and a.agrees_at(b, supervisor.school))
}

// The prover needs this command by itself.
fn accept_ignores_other_schools(
  edit a: State,
  edit b: State,
  supervisor: Supervisor,
  exam: Name,
  room: Name,
  reason: Name,
  now: Second,
) -> ProofOnly<Bool> fails nothing {
  proved require a.agrees_at(b, supervisor.school)
  claim result

  compare_plans(a, b, supervisor, exam, room, reason, now)
  (first, second) = (
    outcome_of_command(edit a, supervisor, :accept(exam, room, reason), now),
    outcome_of_command(edit b, supervisor, :accept(exam, room, reason), now),
  )
  prove a.agrees_at(b, supervisor.school)
  prove (first is :refused(_)) == (second is :refused(_))
  prove if first is :refused(_) { first == second }
  proof_only(first == second and a.agrees_at(b, supervisor.school))
}

pub fn heartbeat_ignores_other_schools(
  edit a: State,
  edit b: State,
  batch: Batch,
  now: Second,
) -> ProofOnly<Bool> fails nothing {
  proved require a.agrees_at(b, batch.seat.venue.school)
  claim result

  is_same_repeat = a.receipt_for_repeat(batch) == b.receipt_for_repeat(batch)
  is_same_receipt = a.record(batch, now) == b.record(batch, now)
  proof_only(is_same_repeat and is_same_receipt and a.agrees_at(b, batch.seat.venue.school))
}

// ## Lemmas
// These are code, because a proof only learns about a range of keys by listing it.

fn compare_exam(a: State, b: State, venue: Venue) {
  proved require a.agrees_at(b, venue.school)
  spec exam = (venue.school, venue.exam)
  claim identical(a.rooms.keys_in(:under(exam)), b.rooms.keys_in(:under(exam)))
  claim identical(a.seats.keys_in(:under(exam)), b.seats.keys_in(:under(exam)))
  claim a.rooms.count_in(:under(exam)) == b.rooms.count_in(:under(exam))
  claim a.seats.count_in(:under(exam)) == b.seats.count_in(:under(exam))

  prefix = (venue.school, venue.exam)
  (rooms_in_a, rooms_in_b) = (a.rooms.keys_in(:under(prefix)), b.rooms.keys_in(:under(prefix)))
  proof same_members_sorted(rooms_in_a, rooms_in_b, (x, y) => x < y)
  (seats_in_a, seats_in_b) = (a.seats.keys_in(:under(prefix)), b.seats.keys_in(:under(prefix)))
  proof same_members_sorted(seats_in_a, seats_in_b, (x, y) => x < y)
}

fn compare_room(a: State, b: State, venue: Venue, room: Name) {
  proved require a.agrees_at(b, venue.school)
  spec place = (venue.school, venue.exam, room)
  claim identical(a.seats.keys_in(:under(place)), b.seats.keys_in(:under(place)))

  prefix = (venue.school, venue.exam, room)
  (seats_in_a, seats_in_b) = (a.seats.keys_in(:under(prefix)), b.seats.keys_in(:under(prefix)))
  proof same_members_sorted(seats_in_a, seats_in_b, (x, y) => x < y)
}

fn compare_plans(
  a: State,
  b: State,
  supervisor: Supervisor,
  exam: Name,
  room: Name,
  reason: Name,
  now: Second,
) fails nothing {
  proved require a.agrees_at(b, supervisor.school)
  claim if a.rooms.row((supervisor.school, exam, room)) is not none {
    (in_a, in_b) =
      (a.seats_in(supervisor.venue(exam), room), b.seats_in(supervisor.venue(exam), room))
    identical(in_a, in_b)
      and identical(
        in_a.map(seat => a.plan_for(supervisor, seat, reason, now)),
        in_b.map(seat => b.plan_for(supervisor, seat, reason, now)),
      )
  }

  compare_room(a, b, supervisor.venue(exam), room)
  seats_in_a = a.seats_in(supervisor.venue(exam), room) catch _ { return }
  seats_in_b = b.seats_in(supervisor.venue(exam), room) catch _ { return }
  prove identical(seats_in_a, seats_in_b)
  plans_in_a = seats_in_a.map(seat => a.plan_for(supervisor, seat, reason, now)) catch _ { return }

  plans_in_b = seats_in_b.map(seat => b.plan_for(supervisor, seat, reason, now)) catch _ { return }

  prove every at in 0..seats_in_a.size { identical(plans_in_a[at], plans_in_b[at]) }
}

fn compare_school(a: State, b: State, school: Name) {
  proved require a.agrees_at(b, school)
  claim a.rooms.count_in(:under(school)) == b.rooms.count_in(:under(school))
  claim a.seats.count_in(:under(school)) == b.seats.count_in(:under(school))

  (rooms_in_a, rooms_in_b) = (a.rooms.keys_in(:under(school)), b.rooms.keys_in(:under(school)))
  proof same_members_sorted(rooms_in_a, rooms_in_b, (x, y) => x < y)
  (seats_in_a, seats_in_b) = (a.seats.keys_in(:under(school)), b.seats.keys_in(:under(school)))
  proof same_members_sorted(seats_in_a, seats_in_b, (x, y) => x < y)
}
