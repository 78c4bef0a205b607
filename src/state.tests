import ./spans { Span }

const ryde = Venue { school: "ryde", exam: "maths" }

fn an_hour() -> Schedule {
  Schedule.of(Span { start: 0, end: 3_600 }, []) else panic("it's valid")
}

test "a school that has used up its rooms can still reschedule, and doesn't hold up another" {
  var state = State {}
  for room in 0..max_rooms_per_school { state.set_room(ryde, "{room}", an_hour()) }

  expect state.set_room(Venue { ..ryde, exam: "art" }, "hall", an_hour()) fails Rejection.full
  state.set_room(ryde, "0", an_hour())
  state.set_room(Venue { ..ryde, school: "dubbo" }, "hall", an_hour())
}
