import ./evidence { batch_of }
import ./spans { Span }

const ryde = Venue { school: "ryde", exam: "maths" }

fn an_hour() -> Schedule {
  Schedule.of(Span { start: 0, end: 3_600 }, []) else panic("it's valid")
}

test "a school that has used up its rooms can still reschedule, and doesn't hold up another" {
  var state = State {}
  for room in 0..max_rooms_per_school { state.set_room(ryde, "{room}", an_hour()) }

  expect state.set_room(Venue { ..ryde, exam: "art" }, "hall", an_hour()) fails Rejection.full
  state.set_room(ryde, "0", an_hour())
  state.set_room(Venue { ..ryde, school: "dubbo" }, "hall", an_hour())
}

test "an exam has a quota of seats at each school" {
  var state = State {}
  art = Venue { ..ryde, exam: "art" }
  for venue in [ryde, art] { state.set_room(venue, "hall", an_hour()) }
  for desk in 0..max_seats_per_venue {
    state.add_seat(SeatCode { venue: ryde, room: "hall", desk: "{desk}" })
  }

  expect state.add_seat(SeatCode { venue: ryde, room: "hall", desk: "x" }) fails Rejection.full
  state.add_seat(SeatCode { venue: ryde, room: "hall", desk: "0" })
  state.add_seat(SeatCode { venue: art, room: "hall", desk: "x" })
}

test "the store refuses a change that forgets evidence" {
  seat = SeatCode { venue: ryde, room: "hall", desk: "1" }
  var before = State {}
  before.set_room(ryde, "hall", an_hour())
  before.add_seat(seat)
  expect before.record(batch_of("a 1 100 {each("u10", "f10")}"), now: 110) == :saved

  var after = copy before, tx = saved_state.fake_tx("", Moment.epoch())
  if each(true, false) {
    after.seats.remove(key_of(seat))
  } else {
    after.seats.put(key_of(seat), Seat {})
  }

  saved_state.run_rules(before, after, edit tx)
  expect tx.broken_rule is not none
}
