// The stored data, and the rules that every change to it has to follow.
import server/saved_state
import server/store
import ./names { Name, Supervisor }
import ./policy { Policy }

pub type State {
  policies: store.Table<(Name, Name), Policy> = store.Table(),  // By school, and then person.
}

pub State is store.Tables

pub const database = saved_state.Database<State>.new()

pub State is saved_state.Stored {
  fn rules(_before: State, _after: State, edit _tx: saved_state.Tx) {}
}

// ## Policies

pub fn State.policy_of(self, supervisor: Supervisor) -> Policy {
  @policies.get((supervisor.school, supervisor.person)) else Policy {}
}

pub fn State.set_policy(edit self, supervisor: Supervisor, policy: Policy) {
  @policies.put((supervisor.school, supervisor.person), policy)
}
