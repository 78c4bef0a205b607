// Recognizes the times when much of a room, or of a school, was interrupted at once. A seat that
// was silent or offline counts as well as one that froze, since one outage causes all three.
import ./names { Name }
import ./spans { Second, Span, Spans }
import ./tally { Tally }

const min_seconds = 10  // This is the length of a heartbeat.
const min_hit = 2

pub data Room { name: Name, seats: List<Tally> }

pub type Scope = school(disrupted_rooms: Int) | room(Name)

// How many seats were at work during a disruption, and the worst that happened to each.
pub data Toll { seats: Int = 0, frozen: Int = 0, silent: Int = 0, offline: Int = 0 }

pub data Disruption { scope: Scope, span: Span, toll: Toll }

// A seat in a room, or a room in a school. It can only be hit while it's at work.
data Member { at_work: Spans, hit: Spans }

// Returns them in the order that they began, with a school's before its rooms'.
pub fn find(rooms: [Room]) -> List<Disruption> {
  var in_rooms = List<Disruption>(), members = List<Member>()
  for at, room in rooms {
    member = as_member(room)
    for span in member.hit.list {
      toll = toll_of(rooms[at..at + 1], span)
      in_rooms.push(Disruption { scope: :room(room.name), span, toll })
    }

    members.push(member)
  }

  in_school = widespread(members).list.map(span => Disruption {
    scope: :school(members.count(member => member.hit.overlaps(span))),
    span,
    toll: toll_of(rooms, span),
  })

  (in_school + in_rooms).sorted_by(disruption => disruption.span.start)
}

fn as_member(room: Room) -> Member {
  seats = room.seats.map(seat => Member { at_work: seat.due, hit: seat.interrupted() })

  // A room with one seat at work can't be disrupted, so it mustn't count against the school.
  at_work = times_when(seats, count => count.at_work >= min_hit)
  Member { at_work, hit: widespread(seats) }
}

data Headcount { at_work: Int = 0, hit: Int = 0 }

fn Headcount.is_widespread(self) -> Bool { @hit >= min_hit and 2 * @hit >= @at_work }

// Returns the times when at least half of the members at work were hit, and at least two.
fn widespread(members: [Member]) -> Spans {
  var found = Spans()
  for span in times_when(members, count => count.is_widespread()).list {
    if span.seconds() >= min_seconds { found.push(span) }
  }

  found
}

// Returns the times when the headcount passed a test, which has to fail if nobody is at work.
fn times_when(members: [Member], test: fn(Headcount) -> Bool) -> Spans {
  var changes = Map<Second, Headcount>()
  for member in members {
    for span in member.at_work.list {
      changes.get_or_insert(span.start, Headcount {}).at_work += 1
      changes.get_or_insert(span.end, Headcount {}).at_work -= 1
    }

    for span in member.hit.list {
      changes.get_or_insert(span.start, Headcount {}).hit += 1
      changes.get_or_insert(span.end, Headcount {}).hit -= 1
    }
  }

  var found = Spans(), count = Headcount {}, start: Second = 0
  for change in changes.entry_list().sorted_by(entry => entry.key) {
    if test(count) { found.push(Span { start, end: change.key }) }
    count.at_work += change.value.at_work
    count.hit += change.value.hit
    start = change.key
  }

  found
}

fn toll_of(rooms: [Room], span: Span) -> Toll {
  var toll = Toll {}
  for room in rooms {
    for seat in room.seats {
      if not seat.due.overlaps(span) { continue }
      toll.seats += 1
      if seat.lost.overlaps(span) {
        toll.frozen += 1
      } else if seat.unknown.overlaps(span) {
        toll.silent += 1
      } else if seat.offline.overlaps(span) {
        toll.offline += 1
      }
    }
  }

  toll
}
