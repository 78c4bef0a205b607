// The requests that write.
part proofs/commands

import ./assessment { Verdict }
import ./names { Name, SeatCode, Supervisor }
import ./queries
import ./requests { Command }
import ./spans { Second }
import ./state { State }

// What the supervisor is to be told, after "OK".
pub type Reply = done | key(SeatCode) | verdict(Verdict) | lines(List<Text>)

pub fn apply(edit state: State, supervisor: Supervisor, command: Command, now: Second) -> Reply {
  // No other school's data changes, and nor does a colleague's policy.
  claim every school: Name {
    school == supervisor.school or state.agrees_at(old state, school)
  }

  claim every other: Supervisor {
    other == supervisor or state.policy_of(other) == (old state).policy_of(other)
  }

  // A key is only given out for one of the school's own seats.
  claim if succeeds and result is :key(seat) { seat.venue.school == supervisor.school }

  // A decision is put on its seat's record, and names who made it.
  claim if succeeds and command is :decide(exam, room, desk, ruling, reason, _) {
    state.decisions_of(SeatCode { venue: supervisor.venue(exam), room, desk }).list.last()
        is some(latest)
      and (latest.at, latest.person, latest.ruling, latest.reason)
        == (now, supervisor.person, ruling, reason)
  }

  match command {
    :set_policy(policy) => state.set_policy(supervisor, policy)
    :set_room(exam, room, schedule) => state.set_room(supervisor.venue(exam), room, schedule)
    :add_seat(exam, room, desk) => {
      seat = SeatCode { venue: supervisor.venue(exam), room, desk }
      state.add_seat(seat)
      return :key(seat)
    }
    :remove_seat(exam, room, desk) =>
      state.remove_seat(SeatCode { venue: supervisor.venue(exam), room, desk })
    :decide(exam, room, desk, ruling, reason, named_loss) => {
      seat = SeatCode { venue: supervisor.venue(exam), room, desk }
      return :verdict(state.decide(supervisor, seat, ruling, reason, named_loss, now))
    }
    :accept(exam, room, reason) => {
      seats = state.accept(supervisor, exam, room, reason, now)
      return :lines(queries.report_lines(state, supervisor, seats, now))
    }
  }

  :done
}
