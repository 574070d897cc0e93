// The stored data. state_rules.stet has the rules that every change to it has to pass.
part state_rules

import error
import server/saved_state { Tx }
import server/store
import ./access { Role }
import ./doors { Passage }
import ./fire_log { Report }
import ./floor_plan { FloorPlan }
import ./muster { Muster }
import ./people { Badge, Employee, former_guest, Pass, Person }
import ./promises

// A visit is open until the guest is checked out. `open_visits_of` finds a host's, including
// any that are offered to them.
pub data PeopleIndexes {
  badge: store.Index<Text>,
  is_open_visit: store.Index<Bool>,
  open_visits_of: store.Index<Text>,
}

pub PeopleIndexes is store.Indexes<Text, Person> {
  fn add_keys(edit self, _id: Text, person: Person) {
    if person.badge is some(badge) { @badge.add_unique(badge) }
    if person.kind is :guest(pass) and not pass.is_checked_out {
      @is_open_visit.add(true)
      @open_visits_of.add(pass.host)
      if pass.offered_to is some(colleague) { @open_visits_of.add(colleague) }
    }
  }
}

// Where someone was last seen by a door reader, and what that swipe opened. `opened` is none if it
// was refused, or was saved by a release that didn't keep its door.
pub data Presence { area: Text, seen_at: Moment, opened: Passage? = none }

pub data PresenceIndexes { area: store.Index<Text> }

pub PresenceIndexes is store.Indexes<Text, Presence> {
  fn add_keys(edit self, _id: Text, presence: Presence) { @area.add(presence.area) }
}

pub type State {
  pub plan: FloorPlan = FloorPlan(),

  // An employee's key is the id of their account, and a guest's is the id of their pass.
  pub people: store.Table<Text, Person, store.InMemory, PeopleIndexes> = store.Table(),

  // This has the same keys, so nobody can be in two places. Anyone without a row is outside.
  pub readonly inside: store.Table<Text, Presence, store.InMemory, PresenceIndexes> = store.Table(),

  // How far the roll call, an evacuation's list and each person have got through the unsaved exits.
  // The top of exits.stet explains all three. The last isn't saved, and nor are those exits.
  pub exits_counted: Int = 0,
  pub exits_listed: Int = 0,
  pub readonly exits_settled: store.Table<Text, Int, store.Unsaved> = store.Table(),

  // Unused. Without it, going back to an earlier release would take a backup.
  exits_dropped: Set<Int> = Set(),

  pub muster: Muster = Muster(),

  // The closed evacuations, oldest first.
  pub fire_log: store.Table<Text, Report> = store.Table(),
}

pub State is store.Tables

pub fn State.new() -> State { State {} }

pub const database = saved_state.Database<State>.new()

// For an id that came from the store, and not from a caller.
pub fn State.person(self, id: Str) -> Person {
  @people.get(id) else panic("nobody's record is removed")
}

pub fn State.pass(self, id: Str) -> Pass? { (try @people.get(id)).pass() }

pub fn State.employee(self, id: Str) -> Employee? {
  match (try @people.get(id)).kind {
    :employee(employee) => employee
    :guest(_) => none
  }
}

pub fn State.is_employed(self, id: Str) -> Bool {
  claim result == promises.works_here(self, id)

  @employee(id) is some(employee) and not employee.is_dismissed
}

pub fn State.is_in(self, id: Str, area: Str) -> Bool {
  @inside.get(id) is some(presence) and presence.area == area
}

pub fn State.check_can_host(self, id: Str) {
  if not @is_employed(id) {
    fail error.conflict("A host has to be a current employee.", code: "not_a_host")
  }
}

pub fn State.check_not_checked_out(self, id: Str) {
  if @pass(id) is some(pass) and pass.is_checked_out {
    fail error.conflict("That guest has been checked out.", code: "checked_out")
  }
}

pub fn State.edit_employee(edit self, id: Str, change: fn(edit Employee)) {
  var employee = error.found(@employee(id))
  change(edit employee)
  @people.put(id, Person { ..@person(id), kind: :employee(employee) })
}

pub fn State.edit_pass(edit self, id: Str, change: fn(edit Pass)) {
  var pass = error.found(@pass(id))
  change(edit pass)
  @put_pass(id, pass)
}

pub fn State.put_pass(edit self, id: Str, take pass: Pass) {
  @people.put(id, Person { ..@person(id), kind: :guest(pass) })
}

// This replaces any badge that they had.
pub fn State.give_badge(edit self, id: Str, badge: Badge) {
  person = Person { ..error.found(@people.get(id)), badge }
  @check_not_checked_out(id)
  if @people.has_conflict(id, person) {
    fail error.conflict("Someone else has that badge.", code: "badge_in_use")
  }

  @people.put(id, person)
}

pub fn State.take_badge(edit self, id: Str) {
  @people.put(id, Person { ..error.found(@people.get(id)), badge: none })
}

// A closed evacuation keeps its own copy of the name, since it may never change (NOTES.md).
pub fn State.forget_name(edit self, id: Str) {
  claim succeeds == (promises.pass_of(old self, id)?.is_checked_out == true)
  claim if succeeds {
    (old self).people.row(id) is some(was)
      and @people.row(id) == Person { ..was, name: "Former guest" }
  }

  // The harm: it never touches anyone else's record, the roll call, an evacuation or the fire log.
  claim every other: Text {
    if other != id { @people.row(other) == (old self).people.row(other) }
  }

  claim identical(self, State { ..old self, people: @people })
  claim if fails { identical(self, old self) }

  if not error.found(@pass(id)).is_checked_out {
    fail error.conflict("That guest hasn't been checked out.", code: "not_checked_out")
  }

  @people.put(id, Person { ..@person(id), name: former_guest })
}

// main.stet says what may call these two, so edit `inside` in no other way.
pub fn State.record_inside(edit self, id: Str, take presence: Presence) {
  @inside.put(id, presence)
  @muster.add(id)
}

pub fn State.record_outside(edit self, id: Str) { @inside.remove(id) }

pub fn State.last_settled(self, id: Str) -> Int { @exits_settled.get(id) else 0 }

pub fn State.settle_exits(edit self, id: Str, through: Int) {
  if through > @last_settled(id) { @exits_settled.put(id, through) }
}

pub State is saved_state.Stored {
  keeps_members = true

  fn rules(before: State, after: State, edit tx: Tx) {
    // A new table won't compile until it's listed here, as a reminder to give it rules.
    State {
      plan: _,
      people: _,
      inside: _,
      exits_counted: _,
      exits_listed: _,
      exits_settled: _,
      exits_dropped: _,
      muster: _,
      fire_log: _,
    } = after

    // A change that breaks several rules is refused for the first.
    keep_record_rules(before, after, edit tx)
    keep_host_rules(before, after, edit tx)
    keep_pass_rules(before, after, edit tx)
    keep_name_rules(before, after, edit tx)
    keep_place_rules(before, after, edit tx)
    keep_plan_rules(before, after, edit tx)
    keep_evacuation_rules(before, after, edit tx)

    // These are only proved, since checking them would read the whole plan or list at each change.
    // They have to be here: only a function with such lines passes its helpers' on to the routes.
    if not tx.skips_proof {
      proved require every_area_keeps_a_way_out(before, after)
      proved require everyone_inside_stays_listed(before, after)
      proved require nobody_leaves_an_open_list(before, after)
      proved require new_ticks_are_the_callers(before, after, tx)
    }
  }
}
