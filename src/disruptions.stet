// Recognizes the times when much of a room, or of a school, was interrupted at once. A seat that
// was silent or offline counts as well as one that froze, since one outage causes all three.
import ./names { Name }
import ./spans { Second, Span, Spans }
import ./tally { Tally }

const min_seconds = 10  // This is the length of a heartbeat.

pub data Room { name: Name, seats: List<Tally> }

pub type Scope = school(disrupted_rooms: Int) | room(Name)

// How many seats were at work during a disruption, and the worst that happened to each.
pub data Toll { seats: Int = 0, frozen: Int = 0, silent: Int = 0, offline: Int = 0 }

pub data Disruption { scope: Scope, span: Span, toll: Toll }

// A seat in a room, or a room in a school. It can only be hit while it's at work.
data Member { at_work: Spans, hit: Spans }

// Returns them in the order that they began, with a school's before its rooms'.
pub fn find(rooms: [Room]) -> List<Disruption> {
  var in_rooms = List<Disruption>(), members = List<Member>()
  for at, room in rooms {
    // A room of one can't be disrupted, so it mustn't count against a disruption of the school.
    if room.seats.size < 2 { continue }
    member = as_member(room)
    for span in member.hit.list {
      toll = toll_of(rooms[at..at + 1], span)
      in_rooms.push(Disruption { scope: :room(room.name), span, toll })
    }

    members.push(member)
  }

  in_school = widespread(members).list.map(span => Disruption {
    scope: :school(members.count(member => member.hit.overlaps(span))),
    span,
    toll: toll_of(rooms, span),
  })

  (in_school + in_rooms).sorted_by(disruption => disruption.span.start)
}

fn as_member(room: Room) -> Member {
  seats = room.seats.map(seat => Member { at_work: seat.due, hit: seat.interrupted() })
  var at_work = Spans()
  for seat in seats { at_work = at_work.union(seat.at_work) }
  Member { at_work, hit: widespread(seats) }
}

data Headcount { at_work: Int = 0, hit: Int = 0 }

fn Headcount.is_widespread(self) -> Bool { @hit >= 2 and 2 * @hit >= @at_work }

// Returns the times when at least half of the members at work were hit, and at least two.
fn widespread(members: [Member]) -> Spans {
  var changes = Map<Second, Headcount>()
  for member in members {
    for span in member.at_work.list {
      changes.get_or_insert(span.start, Headcount {}).at_work += 1
      changes.get_or_insert(span.end, Headcount {}).at_work -= 1
    }

    for span in member.hit.list {
      changes.get_or_insert(span.start, Headcount {}).hit += 1
      changes.get_or_insert(span.end, Headcount {}).hit -= 1
    }
  }

  var found = Spans(), count = Headcount {}, start: Second = 0
  for change in changes.entry_list().sorted_by(entry => entry.key) {
    was_widespread = count.is_widespread()
    count.at_work += change.value.at_work
    count.hit += change.value.hit
    if not was_widespread {
      start = change.key
    } else if not count.is_widespread() and change.key - start >= min_seconds {
      found.push(Span { start, end: change.key })
    }
  }

  found
}

fn toll_of(rooms: [Room], span: Span) -> Toll {
  var toll = Toll {}
  for room in rooms {
    for seat in room.seats {
      if not seat.due.overlaps(span) { continue }
      toll.seats += 1
      if seat.lost.overlaps(span) {
        toll.frozen += 1
      } else if seat.unknown.overlaps(span) {
        toll.silent += 1
      } else if seat.offline.overlaps(span) {
        toll.offline += 1
      }
    }
  }

  toll
}
