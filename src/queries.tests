// Compares DISRUPTIONS with a model that follows README.md and NOTES.md, five seconds at a time.
import random
import ./decisions { Ruling }
import ./heartbeats
import ./names { Venue }
import ./schedule { schedule_of }
import ./state { empty_state }

const ann = Supervisor { person: "ann", school: "ryde" }
const slots = 8

// The slots begin at 00:10. A room that doesn't start late has had this long of its exam by then,
// and all was well.
const slots_start = 600
const lead_in = 590

type Slot = Int where 0 <= it < slots
type Mark = frozen | silent | offline | usable

// One that's `absent` reports nothing. One that's `marked_absent` reports as if it weren't.
type Status = undecided | extra_minute | absent | marked_absent

// A seat whose last slot is silent can't say that it handed in.
type DrawnSeat { marks: [Mark; slots], last_slot: Slot?, status: Status = :undecided }
type DrawnSeats = List<DrawnSeat> where it.size <= 5

type DrawnRoom { starts_late: Bool, ends_early: Bool = false, pause: Slot?, seats: DrawnSeats }
type DrawnRooms = List<DrawnRoom> where 1 <= it.size <= 5

fn start_of(slot: Int) -> Second { slots_start + 5 * slot }

fn DrawnRoom.first_slot(self) -> Int {
  if @starts_late { 2 } else { -lead_in / 5 }
}

fn DrawnRoom.end_slot(self) -> Int {
  if @ends_early { slots - 3 } else { slots }
}

// An extra minute outlasts the slots.
fn DrawnRoom.is_exam(self, seat: DrawnSeat, slot: Int) -> Bool {
  if slot >= @end_slot() { return seat.status is :extra_minute }
  slot >= @first_slot() and @pause != slot
}

fn DrawnSeat.reports(self, slot: Int) -> Bool {
  @status is not :absent and @marks[slot] is not :silent and slot <= (@last_slot else slots)
}

fn report_lead_in(edit state: State, seat: SeatCode) {
  for at in 0..10 {
    start = slots_start - lead_in + at * lead_in / 10
    batch =
      heartbeats.parse("BEAT {seat} b {at + 1} {start} u{lead_in / 10}") else panic("it's valid")
    expect state.record(batch, now: start + 30) == :saved
  }
}

fn state_of(rooms: [DrawnRoom]) -> State {
  var state = empty_state()
  venue = Venue { school: "ryde", exam: "maths" }
  for name, room in rooms {
    breaks: List<(Second, Second)> = if room.pause is some(slot)
        and room.first_slot() <= slot < room.end_slot() {
      [(start_of(slot), start_of(slot + 1))]
    } else {
      []
    }

    schedule = schedule_of(start_of(room.first_slot()), start_of(room.end_slot()), breaks)
    state.set_room(venue, "{name}", schedule)
    for desk, seat in room.seats {
      code = SeatCode { venue, room: "{name}", desk: "{desk}" }
      state.add_seat(code)
      if seat.status is not :undecided {
        ruling: Ruling = if seat.status is :extra_minute { :minutes(1) } else { :absent }
        _ = state.decide(ann, code, ruling, "outage", named_loss: none, now: 1_000)
      }

      if not room.starts_late and seat.status is not :absent { report_lead_in(edit state, code) }
      for slot, mark in seat.marks {
        if not seat.reports(slot) { continue }
        run = if mark is :frozen { "f5" } else { "u5" }
        end = if seat.last_slot == slot { " END" } else { "" }
        batch = heartbeats.parse("BEAT {code} a {slot + 1} {start_of(slot)} {run}{end}")
          else panic("it's valid")
        expect state.record(batch, now: batch.end + if mark is :offline { 30 } else { 0 }) == :saved
      }
    }
  }

  state
}

// ## The model

// A seat's mark in each slot, which is none if it wasn't at work.
type Marks = List<Mark?>

fn marks_at_work(room: DrawnRoom, seat: DrawnSeat, slots_due: Int) -> Marks {
  reported = List.filled_by(slots, slot => room.is_exam(seat, slot) and seat.reports(slot))
  is_absent = seat.status is :absent
    or (seat.status is :marked_absent and room.starts_late and not reported.has(true))
  seconds_seen = 5 * reported.count(is_seen => is_seen) + if room.starts_late { 0 } else { lead_in }
  may_leave = seconds_seen >= 600
  List.filled_by(slots, slot => {
    has_left = may_leave and seat.last_slot is some(last) and seat.reports(last) and slot > last
    if is_absent or has_left or slot >= slots_due or not room.is_exam(seat, slot) { return none }
    some(if seat.reports(slot) { seat.marks[slot] } else { Mark.silent })
  })
}

// Takes whether each member that's at work in a slot is hit. Returns the first slot and the end of
// each run of two or more in which at least half are, and at least two.
fn outages(are_hit: fn(Int) -> List<Bool>) -> List<(Int, Int)> {
  is_bad = List.filled_by(slots, slot => {
    members = are_hit(slot)
    hit = members.count(is_hit => is_hit)
    hit >= 2 and hit >= members.size - hit
  })

  var found = List<(Int, Int)>()
  for first in 0..slots {
    for end in first + 2..=slots {
      is_whole = is_bad.get(first - 1) != true and is_bad.get(end) != true
      if is_whole and not is_bad[first..end].has(false) { found.push((first, end)) }
    }
  }

  found
}

fn counts(seats: [Marks], first: Int, end: Int) -> Text {
  worst =
    seats.filter_map(marks => marks[first..end].filter_map(mark => mark).min_by(mark => Int(mark)))
  var text = "seats={worst.size}"
  for kind in [Mark.frozen, :silent, :offline] {
    text.add(" {kind.name}={worst.count(mark => mark == kind)}")
  }

  text
}

data ModelRoom { seats: List<Marks>, outages: List<(Int, Int)> }

fn ModelRoom.is_out_during(self, first: Int, end: Int) -> Bool {
  @outages.any(((start, stop)) => start < end and first < stop)
}

fn times(first: Int, end: Int) -> Text {
  [first, end].map(slot => "1970-01-01T00:10:{(5 * slot).zero_pad(2)}Z").join("/")
}

fn expected_lines(drawn: [DrawnRoom], slots_due: Int) -> List<Text> {
  rooms = drawn.map(room => {
    seats = room.seats.map(seat => marks_at_work(room, seat, slots_due))
    found = outages(slot => seats.filter_map(marks => marks[slot]).map(mark => mark is not :usable))
    ModelRoom { seats, outages: found }
  })

  in_school = outages(
    slot => rooms
      .filter(room => room.seats.count(marks => marks[slot] is not none) > 1)
      .map(room => room.is_out_during(slot, slot + 1))
  )

  var lines = List<Text>()
  for slot in 0..slots {
    for (first, end) in in_school.filter(outage => outage.0 == slot) {
      disrupted = rooms.count(room => room.is_out_during(first, end))
      seats = rooms.flat_map(room => room.seats)
      lines.push("{times(first, end)} school rooms={disrupted} {counts(seats, first, end)}")
    }

    for name, room in rooms {
      for (first, end) in room.outages.filter(outage => outage.0 == slot) {
        lines.push("{times(first, end)} room {name} {counts(room.seats, first, end)}")
      }
    }
  }

  lines
}

// Returns whether the whole school was disrupted.
fn check_against_model(rooms: [DrawnRoom], slots_due: Int) -> Bool {
  reply = answer(state_of(rooms), ann, :disruptions("maths"), now: start_of(slots_due) + 30)
  expect reply.lines()[1..].map(line => "{line}") == expected_lines(rooms, slots_due)
  reply.contains(" school ")
}

test "the disruptions of any exam, and their counts, agree with the model" (
  rooms: DrawnRooms,
  slots_to_come: Slot?,
) {
  _ = check_against_model(rooms, slots - (slots_to_come else 0))
}

// ## Close calls
// Generated exams seldom have about half of their seats or rooms hit, so these are drawn to.

fn draw_slot(edit rng: random.Rng) -> Slot? { Slot.of(rng.below(2 * slots)) }

fn draw_seat(edit rng: random.Rng) -> DrawnSeat {
  var marks = [Mark.usable; slots], is_hit = rng.below(3) > 0
  for edit mark in marks {
    if is_hit { mark = Mark.all[rng.below(3)] }
    if rng.below(6) == 0 { is_hit = not is_hit }
  }

  DrawnSeat { marks, last_slot: draw_slot(edit rng) }
}

fn draw_room(edit rng: random.Rng) -> DrawnRoom {
  seat_count = rng.below(6)
  seats = List.filled_by(seat_count, _ => draw_seat(edit rng))
  DrawnRoom { starts_late: rng.below(3) == 0, pause: draw_slot(edit rng), seats }
}

test "the disruptions of exams that are close to the line agree with the model" {
  var rng = random.new(1), in_school = 0
  for _ in 0..500 {
    rooms = List.filled_by(5, _ => draw_room(edit rng))
    if check_against_model(rooms, slots) { in_school += 1 }
  }

  expect 100 < in_school < 400
}

test "the disruptions of exams with absences and extra time agree with the model" {
  var rng = random.new(1), in_school = 0
  for _ in 0..300 {
    var rooms = List.filled_by(5, _ => draw_room(edit rng))
    for edit room in rooms {
      room.ends_early = rng.below(2) == 0
      for edit seat in room.seats { seat.status = Status.all[rng.below(4)] }
    }

    if check_against_model(rooms, slots) { in_school += 1 }
  }

  expect 30 < in_school < 240
}
