// Proves what a command can and can't do to a seat's decisions. Nothing calls this code.
part of commands

import ../tally { is_scheduled }

// Carries out any other command, and compares any one seat with what its sender's report had just
// before.
pub fn only_decide_settles_what_needs_a_person(
  edit state: State,
  supervisor: Supervisor,
  command: Command,
  now: Second,
  seat: SeatCode,
) -> Bool {
  require command is not :decide(_, _, _, _, _, _)
  claim if succeeds { result }

  case = state.case_of(seat)
  is_in_review = case.assess(state.policy_of(supervisor), now).verdict is :review
  _ = apply(edit state, supervisor, command, now)
  not is_in_review or state.decisions_of(seat) == case.decisions
}

// Carries out any other command, and returns whether a seat's extra time changed.
pub fn only_decide_gives_time_to_a_seat_that_was_never_usable(
  edit state: State,
  supervisor: Supervisor,
  command: Command,
  now: Second,
  seat: SeatCode,
) -> Bool {
  require command is not :decide(_, _, _, _, _, _)
  claim if succeeds and result {
    before = (old state).case_of(seat)
    any second: Int {
      is_scheduled(before.room_schedule, second) and before.evidence.usable.has(second)
    }
  }

  case = state.case_of(seat)
  proof assessment.loss_with_no_usable_time_needs_review(
    case.room_schedule,
    case.evidence,
    state.policy_of(supervisor),
    now,
  )
  _ = apply(edit state, supervisor, command, now)
  state.decisions_of(seat).extra_minutes() != case.decisions.extra_minutes()
}

// Carries out any command. If that decides on less time than a seat had lost, it named that loss.
pub fn no_loss_is_shortchanged_unseen(
  edit state: State,
  supervisor: Supervisor,
  command: Command,
  now: Second,
  seat: SeatCode,
) -> Bool {
  claim if succeeds { result }

  case = state.case_of(seat)
  lost = case.assess(state.policy_of(supervisor), now).lost_seconds
  _ = apply(edit state, supervisor, command, now)
  later = state.decisions_of(seat)
  later == case.decisions
    or later.ruling() is :undecided
    or 60 * later.extra_minutes() >= lost
    or (command is :decide(_, _, _, _, _, some(named_loss)) and named_loss == lost)
}

// Carries out an ACCEPT, and compares any one seat with what its sender's report had just before.
pub fn accept_records_only_what_was_suggested(
  edit state: State,
  supervisor: Supervisor,
  exam: Name,
  room: Name,
  reason: Name,
  now: Second,
  seat: SeatCode,
) -> Bool {
  claim if succeeds { result }

  case = state.case_of(seat)
  policy = state.policy_of(supervisor)
  suggested = case.assess(policy, now).minutes
  is_due = seat.venue == supervisor.venue(exam)
    and seat.room == room
    and case.minutes_to_accept(policy, now) is not none

  expected = case.decisions_after_accept(supervisor.person, policy, reason, now)
  _ = apply(edit state, supervisor, :accept(exam, room, reason), now)
  (earlier, later) = (case.decisions, state.decisions_of(seat))
  if not is_due { return later == earlier }

  prove expected == later
  latest = later.list.last() else return false
  earlier.ruling() is :undecided
    and later.adds_to(earlier)
    and later.list.size == earlier.list.size + 1
    and (latest.at, latest.person, latest.reason) == (now, supervisor.person, reason)
    and latest.ruling == :minutes(suggested)
}
