// The stored data, and the rules that every change to it has to pass.
import server/saved_state { Tx }
import server/store
import ./people { Person }

pub type State {
  // An employee's key is the id of their account.
  pub people: store.Table<Text, Person> = store.Table(),
}

pub State is store.Tables

pub const database = saved_state.Database<State>.new()

pub State is saved_state.Stored {
  keeps_members = true

  fn rules(before: State, after: State, edit tx: Tx) {
    // A new table won't compile until it's listed here.
    State { people } = after

    nobody_removed = people.all_changes(before.people, (_, _, person) => person is not none)
    tx.guard_rule("nobody's record is removed", nobody_removed)
  }
}
