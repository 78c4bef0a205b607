import ./evidence { batch_of, each_lesser_evidence, full_evidence }
import ./schedule { schedule_of }

const ryde = Venue { school: "ryde", exam: "maths" }

pub fn empty_state() -> State { State {} }

fn an_hour() -> Schedule { schedule_of(0, 3_600) }

test "a school that has used up its rooms can still reschedule, and doesn't hold up another" {
  var state = State {}
  for room in 0..max_rooms_per_school { state.set_room(ryde, "{room}", an_hour()) }

  expect state.set_room(Venue { ..ryde, exam: "art" }, "hall", an_hour()) fails Rejection.full
  state.set_room(ryde, "0", an_hour())
  state.set_room(Venue { ..ryde, school: "dubbo" }, "hall", an_hour())
}

test "an exam has a quota of seats at each school" {
  var state = State {}
  art = Venue { ..ryde, exam: "art" }
  for venue in [ryde, art] { state.set_room(venue, "hall", an_hour()) }
  for desk in 0..max_seats_per_venue {
    state.add_seat(SeatCode { venue: ryde, room: "hall", desk: "{desk}" })
  }

  expect state.add_seat(SeatCode { venue: ryde, room: "hall", desk: "x" }) fails Rejection.full
  state.add_seat(SeatCode { venue: ryde, room: "hall", desk: "0" })
  state.add_seat(SeatCode { venue: art, room: "hall", desk: "x" })
}

test "a school has 50,000 seats across all of its exams, and doesn't hold up another" {
  var state = State {}
  for exam in 0..20 {
    venue = Venue { ..ryde, exam: "{exam}" }
    state.set_room(venue, "hall", an_hour())
    for desk in 0..2_500 {
      state.add_seat(SeatCode { venue, room: "hall", desk: "{desk}" })
    }
  }

  dubbo = Venue { ..ryde, school: "dubbo" }
  for venue in [ryde, dubbo] { state.set_room(venue, "hall", an_hour()) }
  one_more = SeatCode { venue: ryde, room: "hall", desk: "x" }
  expect state.add_seat(one_more) fails Rejection.full
  state.add_seat(SeatCode { ..one_more, venue: dubbo })

  // A seat that it has can still be asked for, and removing one makes room for just one.
  existing = SeatCode { venue: Venue { ..ryde, exam: "0" }, room: "hall", desk: "0" }
  state.add_seat(existing)
  state.remove_seat(existing)
  state.add_seat(one_more)
  expect state.add_seat(existing) fails Rejection.full
}

fn with_seat(seat: SeatCode, evidence: Evidence) -> State {
  var state = State {}
  state.set_room(seat.venue, seat.room, an_hour())
  state.seats.put(key_of(seat), Seat { evidence })
  state
}

fn is_allowed(before: State, after: State) -> Bool {
  var tx = saved_state.fake_tx("", Moment.epoch())
  saved_state.run_rules(before, after, edit tx)
  tx.broken_rule is none
}

const first_seat = SeatCode { venue: ryde, room: "hall", desk: "1" }

test "the store refuses to remove or clear a seat that has evidence" {
  var before = with_seat(first_seat, Evidence())
  expect before.record(batch_of("a 1 100 {each("u10", "f10", "u99")}"), now: 110) is not none

  var after = copy before
  if each(true, false) {
    after.seats.remove(key_of(first_seat))
  } else {
    after.seats.put(key_of(first_seat), Seat {})
  }

  expect not is_allowed(before, after)
}

test "the store refuses a change that forgets any one thing, and allows one that adds it" {
  for lesser in each_lesser_evidence() {
    for (earlier, later) in [(full_evidence(), lesser), (lesser, full_evidence())] {
      before = with_seat(first_seat, earlier)
      var after = copy before
      after.seats.put(key_of(first_seat), Seat { evidence: later })
      expect is_allowed(before, after) == (earlier == lesser)
    }
  }
}

fn State.decide_as(edit self, person: Name) {
  _ = @decide(
    Supervisor { person, school: "ryde" },
    first_seat,
    :minutes(0),
    "outage",
    none,
    now: 100,
  )
}

test "the store allows another decision, but not losing one, altering it or removing its seat" {
  var before = with_seat(first_seat, Evidence()), by_bo = copy before
  before.decide_as("ann")
  for _ in 0..each(1, 2) { by_bo.decide_as("bo") }

  var added = copy before, lost = copy before, altered = copy before, unseated = copy before
  added.decide_as("bo")
  lost.decisions.remove(key_of(first_seat))
  altered.decisions.put(key_of(first_seat), by_bo.decisions_of(first_seat))
  unseated.seats.remove(key_of(first_seat))
  expect is_allowed(before, added)
  for after in [lost, altered, unseated] { expect not is_allowed(before, after) }
}
