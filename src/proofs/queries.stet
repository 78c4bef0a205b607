// Proves what a seat's line in a report can't depend on. Nothing calls this code.
part of queries

pub fn decision_changes_no_other_line(
  edit state: State,
  supervisor: Supervisor,
  decided: SeatCode,
  decision: Decision,
  named_loss: Size?,
  reader: Supervisor,
  seat: SeatCode,
  now: Second,
) -> Bool {
  require seat != decided
  claim if succeeds { result }

  before = entry_of(seat, state.case_of(seat), state.policy_of(reader), now)
  _ = state.decide(supervisor, decided, decision.ruling, decision.reason, named_loss, decision.at)
  before
    == entry_of(seat, state.case_of(seat) catch _ { return false }, state.policy_of(reader), now)
}
