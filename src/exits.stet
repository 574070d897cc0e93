// The way out opens even if the exit can't be saved. So each exit is first noted in a log in
// memory, and is *unsaved* until a change that counts it has been saved. Each swipe begins by
// counting the unsaved ones, or else a host who had left would go on being an escort.
//
// Exits are numbered as they arrive. A change may wait for the disk, fail, or run again after later
// ones, so the State has three numbers that keep an exit from taking effect twice or out of turn.
// Each covers the exits up to and including that number.
// - `exits_counted` is how far the roll call has got. Only a swipe moves it, by `catch_up`, and
//   once that's saved the log forgets those exits.
// - `exits_listed` is how far an evacuation's list has got. The list can't wait for a swipe, so
//   `change_list` moves this one too, as `read_list` does in a copy. It's never behind
//   `exits_counted`.
// - `exits_settled` has a number for each person. An exit is *settled* once it has been counted, or
//   has been dropped by a sign-out or a closing, and it then moves nobody.
//
// The log keeps just each person's latest exit, which is all that the roll call needs. The list
// also needs to know if an earlier one left them inside, since that ends a tick. That's
// `last_to_area`.
import error
import server/http { Request, Response, SignedIn }
import server/saved_state { Tx }
import ./doors { Passage }
import ./floor_plan { Door, outside }
import ./promises
import ./state { database, Presence, State }

pub data Exit { person: Text, door_id: Text, to: Text, at: Moment }

// `last_to_area` is the number of this person's latest exit that left them inside, or 0.
pub data UnsavedExit { number: Int, exit: Frozen<Exit>, last_to_area: Int = 0 }

// `latest` is by person.
pub locked type ExitLog { last_number: Int, latest: Map<Text, UnsavedExit> = Map() }

pub locked port Exits = ExitLog { add, all, count, forget_through }

// A restart loses the unsaved exits, but the next one has to be numbered above any that was used.
pub fn ExitLog.new(saved: State) -> ExitLog {
  ExitLog { last_number: max(saved.exits_counted, saved.exits_listed) }
}

pub fn ExitLog.count(self) -> Int { @last_number }

pub fn ExitLog.all(self) -> List<UnsavedExit> { @latest.values() }

pub fn ExitLog.add(edit self, take exit: Exit) -> UnsavedExit {
  @last_number += 1
  earlier = @latest.get(exit.person)?.last_to_area else 0
  last_to_area = if exit.to == outside { earlier } else { @last_number }
  added = UnsavedExit { number: @last_number, exit: Frozen.of(exit), last_to_area }
  @latest.put(added.exit.person, added)
  added
}

pub fn ExitLog.forget_through(edit self, number: Int) {
  @latest.retain((_, each) => each.number > number)
}

// The exit is that of whoever holds the badge as it's saved. It's none if nobody does.
pub fn note(saved: State, door_id: Str, door: Door, code: Str, at: Moment) -> UnsavedExit? {
  (person, _) = try doors.holder_of(saved, code)
  Exits.add(Exit { person, door_id, to: door.outer, at })
}

// Call this as a request arrives, so that its change allows for just the exits before it. It's also
// when the log is cleared of those that have been saved.
pub fn unsaved() -> List<UnsavedExit> {
  Exits.forget_through(database.state().exits_counted)
  Exits.all()
}

// Whether deciding this exit afresh could go wrong. A change that wasn't saved yet may have passed
// the badge on. And after a failed save, the changes that were waiting run again in any order, so
// a later one may have allowed for this exit already.
pub fn is_overtaken(state: State, noted: UnsavedExit, code: Str) -> Bool {
  state.person(noted.exit.person).badge != code
    or noted.number <= state.exits_listed
    or is_settled(state, noted)
}

// Reads the State, with an evacuation's list that allows for the unsaved exits. So it shows as
// missing whoever a closing would find so.
pub fn read_list<T: Copy + Owned>(request: Request, look: fn(State) -> T fails error.Error) -> T {
  exits = unsaved()
  database.read(request, state => {
    var updated = copy state

    // allow(lost-edit): the next change to be saved makes the same one.
    update_list(edit updated, exits)
    look(updated)
  })
}

// Makes a change to an evacuation, once its list allows for the unsaved exits, which `change` is
// also given. `check` comes first in that same change, so that a refusal costs no such work.
pub fn change_list(
  request: Request,
  caller: SignedIn<Text>,
  check: fn(State) fails error.Error,
  change: fn(edit State, edit Tx, [UnsavedExit]) -> Response fails error.Error,
) -> Response {
  exits = unsaved()
  database.write(request, caller, (state, tx) => {
    check(state)
    update_list(edit state, exits)
    change(edit state, edit tx, exits)
  })
}

// Makes missing whoever these exits left inside, and moves nobody. Each exit does so just once, and
// a tick is only made after this call, so an exit ends the ticks before it and no later one.
fn update_list(edit state: State, exits: [UnsavedExit]) {
  claim identical(state.inside, (old state).inside) and state.muster.open == (old state).muster.open
  claim every id: Text {
    if state.muster.open is not none and any each in exits {
      each.exit.person == id and each.last_to_area > (old state).exits_listed
    } {
      state.muster.list.row(id) is some(:missing)
    } else {
      state.muster.list.row(id) == (old state).muster.list.row(id)
    }
  }

  claim state.exits_listed >= (old state).exits_listed
  claim every each in exits { each.number <= state.exits_listed }

  listed = state.exits_listed
  for each in exits {
    state.exits_listed = max(state.exits_listed, each.number)
    if each.last_to_area > listed { state.muster.mark_missing(each.exit.person) }
  }
}

// Those whom these exits will record inside.
pub fn still_inside(state: State, exits: [UnsavedExit]) -> List<Text> {
  exits
    .filter(each => {
      each.number > state.exits_counted and each.exit.to != outside and still_counts(state, each)
    })
    .map(each => each.exit.person)
}

// The exits that had been made by some moment.
pub type Cutoff { last_number: Int }

pub fn made_so_far() -> Cutoff { Cutoff { last_number: Exits.count() } }

// A sign-out drops the person's earlier exits. A later one stands, even if it was saved first.
pub fn sign_out(edit state: State, id: Str, earlier: Cutoff) {
  has_later_exit = state.last_settled(id) > earlier.last_number
  if not has_later_exit { state.record_outside(id) }
  state.settle_exits(id, earlier.last_number)
}

// For a closing, which signs out those who are safe even if no saved swipe has them inside.
pub fn drop_those_of_the_safe(edit state: State, exits: [UnsavedExit]) {
  for each in exits {
    if state.muster.is_safe(each.exit.person) { state.settle_exits(each.exit.person, each.number) }
  }
}

// Counts these exits, apart from any that another change has counted since `unsaved` returned them.
pub fn catch_up(edit state: State, exits: [UnsavedExit]) {
  // It only moves those whose exit is still to be counted, and only to where that led.
  claim identical(state.people, (old state).people) and identical(state.plan, (old state).plan)
  claim every id: Text {
    state.inside.row(id) == (old state).inside.row(id) or any each in exits {
      each.number > (old state).exits_counted
        and each.exit.person == id
        and (promises.place_of(state, id) == each.exit.to
          or ((old state).inside.row(id) is some(was)
            and state.inside.row(id) == Presence { ..was, opened: none }))
    }
  }

  // An exit that's due puts its maker where it led, whatever has become of their badge. One that
  // isn't moves nobody. The log lists just one for each person.
  claim if has_one_each(exits) {
    every each in exits {
      promises.place_of(state, each.exit.person) == place_after(old state, each)
    }
  }

  // The harm: someone who has since badged out is never left with an entry for a guest to follow.
  claim every each in exits {
    if each.number > (old state).exits_counted { has_only_left(state, each.exit.person, exits) }
  }

  // None of them can be counted again, which could undo a later entry.
  claim state.exits_counted >= (old state).exits_counted
  claim every each in exits { each.number <= state.exits_counted }

  update_list(edit state, exits)
  counted = state.exits_counted
  for done, each in exits {
    invariant if has_one_each(exits) {
      every earlier in exits[..done] {
        promises.place_of(state, earlier.exit.person) == place_after(old state, earlier)
      }
    }

    invariant every id: Text {
      (any earlier in exits[..done] { earlier.exit.person == id })
        or (state.inside.row(id) == (old state).inside.row(id)
          and state.exits_settled.row(id) == (old state).exits_settled.row(id))
    }

    if each.number <= counted { continue }
    state.exits_counted = max(state.exits_counted, each.number)
    exit = each.exit
    if still_counts(state, each) {
      opened = Passage { door_id: exit.door_id, direction: :outward }
      doors.record_place(edit state, exit.person, exit.to, exit.at, opened)
      state.settle_exits(exit.person, each.number)
    } else if state.inside.get(exit.person) is some(presence) {
      // They stay where they were recorded, but the swipe that put them there isn't their latest.
      state.record_inside(exit.person, Presence { ..presence, opened: none })
    }
  }
}

spec fn has_one_each(exits: [UnsavedExit]) -> Bool {
  every i in 0..exits.size {
    every j in 0..i { exits[i].exit.person != exits[j].exit.person }
  }
}

spec fn place_after(state: State, unsaved_exit: UnsavedExit) -> Str {
  (number, person, to) = (unsaved_exit.number, unsaved_exit.exit.person, unsaved_exit.exit.to)
  is_due = number > state.exits_counted
    and number > (state.exits_settled.row(person) else 0)
    and promises.pass_of(state, person)?.is_checked_out != true
    and (to == "outside" or state.plan.areas.row(to) is not none)
  if is_due { to } else { promises.place_of(state, person) }
}

// Whether any door that this person's record has opened was one of their exits.
spec fn has_only_left(state: State, id: Str, exits: [UnsavedExit]) -> Bool {
  if state.inside.row(id) is some(presence) and presence.opened is not none {
    any each in exits {
      each.exit.person == id and promises.has_opened(presence, each.exit.door_id, :outward)
    }
  }
}

fn still_counts(state: State, unsaved_exit: UnsavedExit) -> Bool {
  exit = unsaved_exit.exit
  is_checked_out = state.pass(exit.person)?.is_checked_out == true
  is_area_gone = exit.to != outside and not state.plan.areas.has(exit.to)
  not (is_settled(state, unsaved_exit) or is_checked_out or is_area_gone)
}

fn is_settled(state: State, unsaved_exit: UnsavedExit) -> Bool {
  unsaved_exit.number <= state.last_settled(unsaved_exit.exit.person)
}
