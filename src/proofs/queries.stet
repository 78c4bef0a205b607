// Proves what a seat's line in a report can't depend on. Nothing calls this code.
part of queries

import ../decisions { Ruling }

pub fn decision_changes_no_other_line(
  edit state: State,
  supervisor: Supervisor,
  decided: SeatCode,
  ruling: Ruling,
  reason: Name,
  named_loss: Size?,
  decided_at: Second,
  reader: Supervisor,
  seat: SeatCode,
  now: Second,
) -> Bool {
  require seat != decided
  claim if succeeds { result }

  before = entry_of(seat, state.case_of(seat), state.policy_of(reader), now)
  _ = state.decide(supervisor, decided, ruling, reason, named_loss, decided_at)
  before
    == entry_of(seat, state.case_of(seat) catch _ { return false }, state.policy_of(reader), now)
}
