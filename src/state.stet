// The stored data, and the rules that every change to it has to follow.
part proofs/privacy

import server/saved_state
import server/store
import ./assessment { Verdict }
import ./cases { Case }
import ./decisions { Decisions, Ruling }
import ./evidence { Evidence, Receipt }
import ./heartbeats { Batch }
import ./names { Name, SeatCode, Supervisor, Venue }
import ./policy { Policy }
import ./rejection { Rejection }
import ./schedule { Schedule }
import ./spans { Second }

const max_rooms_per_school = 2_000  // These two cover all of a school's exams.
const max_seats_per_school = 50_000
const max_seats_per_venue = 3_000

data Room { schedule: Schedule }
data Seat { evidence: Evidence = Evidence() }

// A seat's school, exam, room and desk.
type SeatRowKey = (Name, Name, Name, Name)

// Every key begins with the school.
pub type State {
  policies: store.Table<(Name, Name), Policy> = store.Table(),   // Then the person.
  rooms: store.Table<(Name, Name, Name), Room> = store.Table(),  // Then the exam and the room.
  seats: store.Table<SeatRowKey, Seat> = store.Table(),

  // These are apart from the seats, so that a heartbeat doesn't write them again.
  decisions: store.Table<SeatRowKey, Decisions> = store.Table(),
}

pub State is store.Tables

pub const database = saved_state.Database<State>.new()

pub State is saved_state.Stored {
  // This runs after every change, and nothing is saved if a rule is broken.
  fn rules(before: State, after: State, edit tx: saved_state.Tx) {
    keeps_evidence = after.seats.all_changes(before.seats, (_, old_seat, new_seat) => {
      earlier = old_seat else return true
      (new_seat else Seat {}).evidence.includes(earlier.evidence)
    })

    kept_evidence = tx.keeps_rule("nothing that a seat reported is ever forgotten", keeps_evidence)
    proved require kept_evidence

    keeps_decisions = after.decisions.all_changes(before.decisions, (_, old_row, new_row) => {
      earlier = old_row else return true
      new_row is some(later) and later.adds_to(earlier)
    })

    kept_decisions = tx.keeps_rule("no decision is ever lost or altered", keeps_decisions)
    proved require kept_decisions

    // Decisions are listed by seat, so removing one would hide them.
    keeps_seats = after.seats.all_changes(
      before.seats,
      (key, _, new_seat) => new_seat is not none or not after.decisions.has(key),
    )
    kept_seats = tx.keeps_rule("a seat with a decision is never removed", keeps_seats)
    proved require kept_seats
  }
}

// Whether the two states have the same rows for this school.
pub spec fn State.agrees_at(self, other: State, school: Name) -> Bool {
  // This names every table, so that a new one can't be left out.
  State { policies, rooms, seats, decisions } = other
  every key: (Name, Name) {
    key.0 != school or identical(@policies.row(key), policies.row(key))
  }
    and every key: (Name, Name, Name) {
      key.0 != school or identical(@rooms.row(key), rooms.row(key))
    }
    and every key: SeatRowKey {
      key.0 != school or identical(@seats.row(key), seats.row(key))
    }
    and every key: SeatRowKey {
      key.0 != school or identical(@decisions.row(key), decisions.row(key))
    }
}

// ## Policies

pub fn State.policy_of(self, supervisor: Supervisor) -> Policy {
  @policies.get((supervisor.school, supervisor.person)) else Policy {}
}

pub fn State.set_policy(edit self, supervisor: Supervisor, policy: Policy) {
  @policies.put((supervisor.school, supervisor.person), policy)
}

// ## Rooms

// Adds a room, or gives it a new schedule.
pub fn State.set_room(edit self, venue: Venue, room: Name, schedule: Schedule) {
  key = (venue.school, venue.exam, room)
  if not @rooms.has(key) and @rooms.count_under(venue.school) >= max_rooms_per_school {
    fail Rejection.full
  }

  @rooms.put(key, Room { schedule })
}

pub fn State.schedule_of(self, venue: Venue, room: Name) -> Schedule {
  @rooms.get((venue.school, venue.exam, room))?.schedule else fail Rejection.missing
}

// Returns an exam's rooms, in the order of their names. An exam with none doesn't exist.
pub fn State.rooms_at(self, venue: Venue) -> List<Name> {
  keys = @rooms.keys_in(:under((venue.school, venue.exam)))
  if keys.is_empty() { fail Rejection.missing }
  keys.map(key => key.2)
}

// ## Seats

fn key_of(seat: SeatCode) -> SeatRowKey {
  (seat.venue.school, seat.venue.exam, seat.room, seat.desk)
}

fn State.evidence_of(self, seat: SeatCode) -> Evidence {
  @seats.get(key_of(seat))?.evidence else fail Rejection.missing
}

pub fn State.case_of(self, seat: SeatCode) -> Case {
  Case {
    room_schedule: @schedule_of(seat.venue, seat.room),
    evidence: @evidence_of(seat),
    decisions: @decisions_of(seat),
  }
}

// Returns an exam's seats, in the order of their rooms' names and then their desks'.
pub fn State.seats_at(self, venue: Venue) -> List<SeatCode> {
  if @rooms.count_under((venue.school, venue.exam)) == 0 { fail Rejection.missing }
  keys = @seats.keys_in(:under((venue.school, venue.exam)))
  keys.map(key => SeatCode { venue, room: key.2, desk: key.3 })
}

// Returns a room's seats, in the order of their desks' names.
fn State.seats_in(self, venue: Venue, room: Name) -> List<SeatCode> {
  claim fails == (@rooms.row((venue.school, venue.exam, room)) is none)
  claim if succeeds {
    result.all_distinct(seat => key_of(seat)) and every seat in result {
      seat.venue == venue and seat.room == room and @seats.row(key_of(seat)) is not none
    }
  }

  claim every desk: Name {
    if succeeds and @seats.row((venue.school, venue.exam, room, desk)) is not none {
      result.has(SeatCode { venue, room, desk })
    }
  }

  if not @rooms.has((venue.school, venue.exam, room)) { fail Rejection.missing }
  keys = @seats.keys_in(:under((venue.school, venue.exam, room)))
  keys.map(key => SeatCode { venue, room, desk: key.3 })
}

// A seat that's already there stays as it is.
pub fn State.add_seat(edit self, seat: SeatCode) {
  Venue { school, exam } = seat.venue
  if not @rooms.has((school, exam, seat.room)) { fail Rejection.missing }
  if @seats.has(key_of(seat)) { return }
  if @seats.count_under(school) >= max_seats_per_school
      or @seats.count_under((school, exam)) >= max_seats_per_venue {
    fail Rejection.full
  }

  @seats.insert(key_of(seat), Seat {})
}

// This is for a seat that was added by mistake.
pub fn State.remove_seat(edit self, seat: SeatCode) {
  if @evidence_of(seat) != Evidence() or @decisions.has(key_of(seat)) { fail Rejection.in_use }
  @seats.remove(key_of(seat))
}

pub fn State.receipt_for_repeat(self, batch: Batch) -> Receipt? {
  claim result
    == if @seats.row(key_of(batch.seat)) is some(seat) {
      seat.evidence.receipt_for_repeat(batch)
    } else {
      none
    }

  try @seats.read(key_of(batch.seat), seat => seat.evidence.receipt_for_repeat(batch))
}

// Returns none if there's no such seat.
pub fn State.record(edit self, batch: Batch, now: Second) -> Receipt? {
  claim (result is none) == ((old @seats).row(key_of(batch.seat)) is none)
  claim if result is some(:saved) { @receipt_for_repeat(batch) is some(:saved) }

  // Only that seat's row can change.
  claim identical(self, State { ..old self, seats: @seats })
  claim every key: SeatRowKey {
    key == (batch.seat.venue.school, batch.seat.venue.exam, batch.seat.room, batch.seat.desk)
      or identical(@seats.row(key), (old @seats).row(key))
  }

  seat = try @seats.get(key_of(batch.seat))
  var evidence = copy seat.evidence
  receipt = evidence.record(batch, now)

  // Anyone can replay a datagram, so a copy mustn't cost a write.
  if evidence != seat.evidence { @seats.put(key_of(batch.seat), Seat { evidence }) }
  receipt
}

// ## Decisions

pub fn State.decisions_of(self, seat: SeatCode) -> Decisions {
  @decisions.get(key_of(seat)) else Decisions()
}

// Returns the seat's new verdict, under that supervisor's policy.
pub fn State.decide(
  edit self,
  supervisor: Supervisor,
  seat: SeatCode,
  ruling: Ruling,
  reason: Name,
  named_loss: Size?,
  now: Second,
) -> Verdict {
  var case = @case_of(seat)
  case.decide(supervisor.person, ruling, reason, named_loss, now)
  @decisions.put(key_of(seat), case.decisions)
  case.assess(@policy_of(supervisor), now).verdict
}

// ## ACCEPT

// What ACCEPT is to do with one seat.
data Plan {
  seat: SeatCode,
  decisions: Decisions?,  // Its decisions with ACCEPT's added, or none if it's left alone.
}

// Gives a room's seats the minutes that this supervisor's policy suggests. Returns those that got a
// decision.
pub fn State.accept(
  edit self,
  supervisor: Supervisor,
  exam: Name,
  room: Name,
  reason: Name,
  now: Second,
) -> List<SeatCode> {
  spec before = old self
  claim if before.rooms.row((supervisor.school, exam, room)) is none {
    fails Rejection.missing
  } else {
    succeeds
  }

  claim if fails { identical(self, before) }

  // Only the decisions of that room's seats change, and only by being added to.
  claim identical(self, State { ..before, decisions: @decisions })
  claim every key: SeatRowKey {
    identical(@decisions.row(key), before.decisions.row(key))
      or ((key.0, key.1, key.2) == (supervisor.school, exam, room)
        and before.seats.row(key) is not none
        and @decisions.row(key) is some(later)
        and later.adds_to(before.decisions.row(key) else Decisions()))
  }

  // Each of those seats is judged on its own.
  claim every seat: SeatCode {
    key = key_of(seat)
    if succeeds
        and (key.0, key.1, key.2) == (supervisor.school, exam, room)
        and before.seats.row(key) is not none {
      identical(
        @decisions.row(key),
        before.plan_for(supervisor, seat, reason, now).decisions else before.decisions.row(key),
      )
    }
  }

  claim if succeeds {
    in_room = before.seats_in(supervisor.venue(exam), room)
    result == decided_seats(in_room.map(seat => before.plan_for(supervisor, seat, reason, now)))
      and every seat in result { seat.venue == supervisor.venue(exam) }
  }

  // Every seat is judged, in one `map`, before anything is written. proofs/privacy.stet can follow
  // that, but not a loop that both reads and writes.
  seats = @seats_in(supervisor.venue(exam), room)
  plans = seats.map(seat => @plan_for(supervisor, seat, reason, now))
  @carry_out(plans)
  decided_seats(plans)
}

fn State.plan_for(self, supervisor: Supervisor, seat: SeatCode, reason: Name, now: Second) -> Plan {
  claim fails
    == (@rooms.row((seat.venue.school, seat.venue.exam, seat.room)) is none
      or @seats.row(key_of(seat)) is none)
  claim if succeeds { result.seat == seat }
  claim if succeeds and result.decisions is some(later) {
    later.adds_to(@decisions.row(key_of(seat)) else Decisions())
  }

  policy = @policy_of(supervisor)
  decisions = @case_of(seat).decisions_after_accept(supervisor.person, policy, reason, now)
  Plan { seat, decisions }
}

fn State.carry_out(edit self, plans: [Plan]) {
  proved require plans.all_distinct(plan => key_of(plan.seat))
  claim identical(self, State { ..old self, decisions: @decisions })
  claim every plan in plans {
    if plan.decisions is not none { identical(@decisions.row(key_of(plan.seat)), plan.decisions) }
  }

  claim every key: SeatRowKey {
    identical(@decisions.row(key), (old @decisions).row(key))
      or any plan in plans { key_of(plan.seat) == key and plan.decisions is not none }
  }

  for plan in plans {
    @decisions.put(key_of(plan.seat), plan.decisions else continue)
  }
}

fn decided_seats(plans: [Plan]) -> List<SeatCode> {
  claim every seat: SeatCode {
    result.has(seat) == any plan in plans { plan.seat == seat and plan.decisions is not none }
  }

  plans.filter_map(plan => if plan.decisions is not none { plan.seat } else { none })
}
