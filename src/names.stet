// The names of things, and of the people who sign in.

// Names an exam, a school, a room, a desk, a device or a person.
pub type Name = Text where is_name(it)

fn is_name(text: Str) -> Bool {
  1 <= text.size <= 32 and text.bytes.all(c => c is 'a'..='z' | '0'..='9' | '-')
}

pub data Supervisor { person: Name, school: Name }

// Reads the name of a token's owner, such as "ann@ryde".
pub fn Supervisor.parse(text: Str) -> Supervisor? {
  (person, school) = text.cut('@')
  Supervisor { person: try Name.of(person), school: try Name.of(try school) }
}

expect Supervisor.parse("ann@ryde") == Supervisor { person: "ann", school: "ryde" }
expect Supervisor.parse(each("ann", "ann@", "@ryde", "ann@ryde@x", "Ann@ryde")) is none

// ## Places

// One school's part in one exam.
pub data Venue { school: Name, exam: Name }

pub fn Supervisor.venue(self, exam: Name) -> Venue { Venue { school: @school, exam } }

pub data SeatCode { venue: Venue, room: Name, desk: Name }

pub SeatCode is Shown {
  fn text(self) -> Text { "{@venue.school}/{@venue.exam}/{@room}/{@desk}" }
}

pub fn SeatCode.parse(text: Str) -> SeatCode? {
  [school, exam, room, desk] = text.split('/').list()[..] else return none
  SeatCode {
    venue: Venue { school: try Name.of(school), exam: try Name.of(exam) },
    room: try Name.of(room),
    desk: try Name.of(desk),
  }
}
