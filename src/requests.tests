const sitting = "2027-03-01T09:00:00Z/2027-03-01T11:00:00Z"

test "a schedule that makes no sense is refused" {
  for times in [
    "2027-03-01T09:00:00Z",
    "2027-03-01T09:00:00/2027-03-01T11:00:00",
    "2027-03-01T09:00:00.5Z/2027-03-01T11:00:00Z",
    "2027-03-01T09:00:00Z/2027-03-01T09:00:00Z",
    "2027-03-01T11:00:00Z/2027-03-01T09:00:00Z",
    "2027-03-01T09:00:00Z/2027-03-02T09:00:01Z",
    "1969-12-31T23:00:00Z/1970-01-01T01:00:00Z",
    "9999-12-31T22:00:00Z/9999-12-31T23:00:00-05:00",
    "{sitting} 2027-03-01T10:00:00+11:00/2027-03-01T10:15:00+11:00",
    "{sitting} 2027-03-01T10:50:00Z/2027-03-01T11:00:01Z",
    "{sitting} {sitting}",
  ] {
    expect parse("ROOM maths hall {times}") fails Rejection.bad
  }
}

test "a request is told what's wrong with it" {
  expect parse(each("", "rooms maths", "GET / HTTP/1.1")) fails Rejection.unknown
  expect parse(each("ROOM maths hall", "ROOMS", "ROOMS a b")) fails Rejection.args
  expect parse("ROOMS {each("Maths", "a/b", "é", "a".repeat(33))}") fails Rejection.bad
}
