// Builds a valid schedule. Each break is a start and an end.
pub fn schedule_of(start: Second, end: Second, breaks: [(Second, Second)] = []) -> Schedule {
  Schedule.of(Span { start, end }, breaks.map(pause => Span { start: pause.0, end: pause.1 }))
    else panic("it's valid")
}

test "breaks that overlap are taken off once" {
  expect schedule_of(0, 100, breaks: [(30, 50), (20, 40)]).working_time().seconds() == 70
}
