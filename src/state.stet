// The stored data, and the rules that every change to it has to pass.
import error
import server/saved_state { Tx }
import server/store
import ./floor_plan { FloorPlan }
import ./people { Employee, Person }

pub type State {
  pub plan: FloorPlan = FloorPlan(),

  // An employee's key is the id of their account.
  pub people: store.Table<Text, Person> = store.Table(),
}

pub State is store.Tables

pub const database = saved_state.Database<State>.new()

// For an id that came from the store, and not from a caller.
pub fn State.person(self, id: Str) -> Person {
  @people.get(id) else panic("nobody's record is removed")
}

pub fn State.employee(self, id: Str) -> Employee? {
  match (try @people.get(id)).kind {
    :employee(employee) => employee
  }
}

pub fn State.is_employed(self, id: Str) -> Bool {
  @employee(id) is some(employee) and not employee.is_dismissed
}

pub fn State.edit_employee(edit self, id: Str, change: fn(edit Employee)) {
  var person = error.found(@people.get(id))
  match edit person.kind {
    :employee(employee) => change(edit employee)
  }

  @people.put(id, person)
}

pub State is saved_state.Stored {
  keeps_members = true

  fn rules(before: State, after: State, edit tx: Tx) {
    // A new table won't compile until it's listed here.
    State { plan: _, people } = after

    nobody_removed = people.all_changes(before.people, (_, _, person) => person is not none)
    tx.guard_rule("nobody's record is removed", nobody_removed)
  }
}
