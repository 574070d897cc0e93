// The stored data, and the rules that every change to it has to pass.
import error
import server/saved_state { Tx }
import server/store
import ./access { Role }
import ./doors { Passage }
import ./fire_log { Report }
import ./floor_plan { FloorPlan }
import ./muster { Muster }
import ./people { Badge, Employee, former_guest, Pass, Person }
import ./promises

// A visit is open until the guest is checked out. `open_visits_of` finds a host's, including
// any that are offered to them.
pub data PeopleIndexes {
  badge: store.Index<Text>,
  is_open_visit: store.Index<Bool>,
  open_visits_of: store.Index<Text>,
}

pub PeopleIndexes is store.Indexes<Text, Person> {
  fn add_keys(edit self, _id: Text, person: Person) {
    if person.badge is some(badge) { @badge.add_unique(badge) }
    if person.kind is :guest(pass) and not pass.is_checked_out {
      @is_open_visit.add(true)
      @open_visits_of.add(pass.host)
      if pass.offered_to is some(colleague) { @open_visits_of.add(colleague) }
    }
  }
}

// Where someone was last seen by a door reader, and what that swipe opened. `opened` is none if it
// was refused, or was saved by a release that didn't keep its door.
pub data Presence { area: Text, seen_at: Moment, opened: Passage? = none }

pub data PresenceIndexes { area: store.Index<Text> }

pub PresenceIndexes is store.Indexes<Text, Presence> {
  fn add_keys(edit self, _id: Text, presence: Presence) { @area.add(presence.area) }
}

pub type State {
  pub plan: FloorPlan = FloorPlan(),

  // An employee's key is the id of their account, and a guest's is the id of their pass.
  pub people: store.Table<Text, Person, store.InMemory, PeopleIndexes> = store.Table(),

  // This has the same keys, so nobody can be in two places. Anyone without a row is outside.
  pub readonly inside: store.Table<Text, Presence, store.InMemory, PresenceIndexes> = store.Table(),

  // How far the roll call, an evacuation's list and each person have got through the unsaved exits.
  // The top of exits.stet explains all three. The last isn't saved, and nor are those exits.
  pub exits_counted: Int = 0,
  pub exits_listed: Int = 0,
  pub readonly exits_settled: store.Table<Text, Int, store.Unsaved> = store.Table(),

  // Unused. Without it, going back to an earlier release would take a backup.
  exits_dropped: Set<Int> = Set(),

  pub muster: Muster = Muster(),

  // The closed evacuations, oldest first.
  pub fire_log: store.Table<Text, Report> = store.Table(),
}

pub State is store.Tables

pub fn State.new() -> State { State {} }

pub const database = saved_state.Database<State>.new()

// For an id that came from the store, and not from a caller.
pub fn State.person(self, id: Str) -> Person {
  @people.get(id) else panic("nobody's record is removed")
}

pub fn State.pass(self, id: Str) -> Pass? { (try @people.get(id)).pass() }

pub fn State.employee(self, id: Str) -> Employee? {
  match (try @people.get(id)).kind {
    :employee(employee) => employee
    :guest(_) => none
  }
}

pub fn State.is_employed(self, id: Str) -> Bool {
  claim result == promises.works_here(self, id)

  @employee(id) is some(employee) and not employee.is_dismissed
}

pub fn State.is_in(self, id: Str, area: Str) -> Bool {
  @inside.get(id) is some(presence) and presence.area == area
}

pub fn State.check_can_host(self, id: Str) {
  if not @is_employed(id) {
    fail error.conflict("A host has to be a current employee.", code: "not_a_host")
  }
}

pub fn State.check_not_checked_out(self, id: Str) {
  if @pass(id) is some(pass) and pass.is_checked_out {
    fail error.conflict("That guest has been checked out.", code: "checked_out")
  }
}

pub fn State.edit_employee(edit self, id: Str, change: fn(edit Employee)) {
  var employee = error.found(@employee(id))
  change(edit employee)
  @people.put(id, Person { ..@person(id), kind: :employee(employee) })
}

pub fn State.edit_pass(edit self, id: Str, change: fn(edit Pass)) {
  var pass = error.found(@pass(id))
  change(edit pass)
  @put_pass(id, pass)
}

pub fn State.put_pass(edit self, id: Str, take pass: Pass) {
  @people.put(id, Person { ..@person(id), kind: :guest(pass) })
}

// This replaces any badge that they had.
pub fn State.give_badge(edit self, id: Str, badge: Badge) {
  person = Person { ..error.found(@people.get(id)), badge }
  @check_not_checked_out(id)
  if @people.has_conflict(id, person) {
    fail error.conflict("Someone else has that badge.", code: "badge_in_use")
  }

  @people.put(id, person)
}

pub fn State.take_badge(edit self, id: Str) {
  @people.put(id, Person { ..error.found(@people.get(id)), badge: none })
}

// A closed evacuation keeps its own copy of the name, since it may never change (NOTES.md).
pub fn State.forget_name(edit self, id: Str) {
  claim succeeds == (promises.pass_of(old self, id)?.is_checked_out == true)
  claim if succeeds {
    (old self).people.row(id) is some(was)
      and @people.row(id) == Person { ..was, name: "Former guest" }
  }

  // The harm: it never touches anyone else's record, the roll call, an evacuation or the fire log.
  claim every other: Text {
    if other != id { @people.row(other) == (old self).people.row(other) }
  }

  claim identical(self, State { ..old self, people: @people })
  claim if fails { identical(self, old self) }

  if not error.found(@pass(id)).is_checked_out {
    fail error.conflict("That guest hasn't been checked out.", code: "not_checked_out")
  }

  @people.put(id, Person { ..@person(id), name: former_guest })
}

// main.stet says what may call these two, so edit `inside` in no other way.
pub fn State.record_inside(edit self, id: Str, take presence: Presence) {
  @inside.put(id, presence)
  @muster.add(id)
}

pub fn State.record_outside(edit self, id: Str) { @inside.remove(id) }

pub fn State.last_settled(self, id: Str) -> Int { @exits_settled.get(id) else 0 }

pub fn State.settle_exits(edit self, id: Str, through: Int) {
  if through > @last_settled(id) { @exits_settled.put(id, through) }
}

pub State is saved_state.Stored {
  keeps_members = true

  fn rules(before: State, after: State, edit tx: Tx) {
    // A new table won't compile until it's listed here.
    State {
      plan,
      people,
      inside,
      exits_counted: _,
      exits_listed: _,
      exits_settled: _,
      exits_dropped: _,
      muster,
      fire_log,
    } = after

    nobody_removed = people.all_changes(before.people, (_, _, person) => person is not none)
    kept_nobody_removed = tx.keeps_rule("nobody's record is removed", nobody_removed)
    proved require kept_nobody_removed

    host_is_employed = people.all_new_values(
      before.people,
      person => person.pass()?.host,
      host => if host is some(id) { after.is_employed(id) } else { true },
    )

    kept_host_is_employed =
      tx.keeps_rule("only a current employee becomes a host", host_is_employed)
    proved require kept_host_is_employed

    is_desk = tx.role >= Role.reception.rank
    was_offered = people.all_changes(before.people, (_, old_person, new_person) => {
      colleague = new_person?.pass()?.offered_to else return true
      was = old_person?.pass() else return is_desk
      was.offered_to == colleague or was.host == tx.user_id or is_desk
    })

    kept_was_offered = tx.keeps_rule("only the host or reception offers a guest", was_offered)
    proved require kept_was_offered

    was_accepted = people.all_changes(before.people, (_, old_person, new_person) => {
      old_pass = old_person?.pass() else return true
      new_pass = new_person?.pass() else return false
      new_pass.host == old_pass.host
        or (old_pass.offered_to == new_pass.host and tx.user_id == new_pass.host)
    })

    kept_was_accepted =
      tx.keeps_rule("a guest's host changes only when a colleague accepts an offer", was_accepted)
    proved require kept_was_accepted

    same_terms = people.all_changes(before.people, (_, old_person, new_person) => {
      was = old_person?.pass() else return true
      now = new_person?.pass() else return false
      now.needs_escort == was.needs_escort and now.starts == was.starts and now.ends == was.ends
    })

    kept_same_terms = tx.keeps_rule("a pass keeps its day and its need for an escort", same_terms)
    proved require kept_same_terms

    stays_ended = people.all_changes(before.people, (_, old_person, new_person) => {
      was = old_person?.pass() else return true
      now = new_person?.pass() else return false
      (now.is_canceled or not was.is_canceled) and (now.is_checked_out or not was.is_checked_out)
    })

    kept_stays_ended = tx.keeps_rule("a cancellation or a check-out is final", stays_ended)
    proved require kept_stays_ended

    only_forgotten = people.all_changes(before.people, (_, old_person, new_person) => {
      was = old_person else return true
      now = new_person else return true
      now.name == was.name or (now.name == former_guest and was.pass()?.is_checked_out == true)
    })

    kept_only_forgotten =
      tx.keeps_rule("a name changes only when a checked-out guest is forgotten", only_forgotten)
    proved require kept_only_forgotten

    forgotten_by_desk = people.all_changes(before.people, (_, old_person, new_person) => {
      is_desk or old_person is none or new_person?.name == old_person?.name
    })

    tx.guard_rule("only reception has a name forgotten", forgotten_by_desk)

    // Anyone else could get round a pass's terms, with a new pass or an employee's badge.
    given_by_desk = people.all_changes(before.people, (_, old_person, new_person) => {
      is_new_pass = new_person?.pass() is not none and old_person?.pass() is none
      is_new_badge = new_person?.badge is some(badge) and old_person?.badge != badge
      is_desk or not (is_new_pass or is_new_badge)
    })

    tx.guard_rule("only reception gives out a pass or a badge", given_by_desk)

    is_same_plan = plan.areas.all_changes(before.plan.areas, (_, _, _) => false)
      and plan.doors.all_changes(before.plan.doors, (_, _, _) => false)
    tx.guard_rule(
      "only an administrator changes the plan",
      tx.role >= Role.admin.rank or is_same_plan,
    )

    all_known = inside.all_changes(before.inside, (id, _, presence) => {
      if presence is some(now) { people.has(id) and plan.areas.has(now.area) } else { true }
    })

    tx.guard_rule("whoever is inside is a known person in a known area", all_known)

    // server/api_keys begins the id of a door's key this way, and no account's.
    is_reader = tx.user_id.starts_with("key:")
    seen_by_reader =
      inside.all_changes(before.inside, (_, _, presence) => presence is none or is_reader)
    tx.guard_rule("only a door reader records someone as inside", seen_by_reader)

    seen_to_leave = inside.all_changes(before.inside, (id, _, presence) => {
      // An exit is only numbered for the holder of a badge, who may since have handed it in.
      has_exit_counted = max(before.last_settled(id), before.exits_counted)
        < after.last_settled(id)
        <= after.exits_counted
      has_badge = before.people.get(id)?.badge is not none
      presence is not none or is_desk or (is_reader and (has_badge or has_exit_counted))
    })

    tx.guard_rule("only a badge or reception takes someone off the roll call", seen_to_leave)

    removed_areas_are_empty = plan.areas.all_changes(before.plan.areas, (id, _, area) => {
      area is not none or inside.count_by(it => it.area, id) == 0
    })

    tx.guard_rule(
      "an area isn't removed while someone is in it",
      removed_areas_are_empty,
      message: "Someone is still in an area that this would remove.",
    )

    is_closing = before.muster.open is not none and muster.open != before.muster.open
    tx.guard_rule("only reception closes an evacuation", is_desk or not is_closing)

    missing_stay =
      not is_closing or inside.all_changes(before.inside, (id, _, _) => before.muster.is_safe(id))
    tx.guard_rule("closing takes nobody who is missing off the roll call", missing_stay)

    tx.guard_rule(
      "a closed evacuation is kept for good",
      fire_log.all_old_rows(before.fire_log, _ => false),
    )

    // These are only proved, since testing them would read the whole plan or list at each change.
    if not tx.skips_proof {
      proved require if promises.traps_nobody(before.plan) { promises.traps_nobody(plan) }
      proved require if promises.lists_everyone_inside(before) {
        promises.lists_everyone_inside(after)
      }

      proved require every id: Text {
        if promises.is_listed(before, id) and muster.open is not none {
          promises.is_listed(after, id)
        }
      }

      proved require every id: Text {
        if muster.list.row(id) is some(:safe(tick)) {
          before.muster.list.row(id) == muster.list.row(id)
            or (tick.by == tx.user_id and tick.at == tx.now)
        }
      }
    }
  }
}

pub proof fn new_state_traps_nobody() { claim promises.traps_nobody(State {}.plan) }

pub proof fn new_state_lists_everyone() { claim promises.lists_everyone_inside(State {}) }
