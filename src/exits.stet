// The way out opens even if the exit can't be saved. So each exit is kept in memory until it has
// been, and each swipe first saves any that were missed. Otherwise a host who had left would go on
// counting as an escort. An evacuation can't wait for that swipe, so its list allows for them at
// once.
import ./doors { Passage }
import ./floor_plan { Door, outside }
import ./promises
import ./state { database, Presence, State }

pub data Exit { person: Text, door_id: Text, to: Text, at: Moment }

// Exits are numbered as they arrive, and `State.exits_counted` says how far the store has got.
// `last_to_area` is the number of this person's latest exit that left them inside, or 0.
pub data Numbered { number: Int, exit: Frozen<Exit>, last_to_area: Int = 0 }

// It has each person's latest exit.
pub locked type ExitLog { last_number: Int, latest: Map<Text, Numbered> = Map() }

pub locked port Exits = ExitLog { add, after, count }

pub fn ExitLog.new(saved: State) -> ExitLog {
  ExitLog { last_number: max(saved.exits_counted, saved.exits_listed) }
}

pub fn ExitLog.count(self) -> Int { @last_number }

// Returns its number.
pub fn ExitLog.add(edit self, take exit: Exit) -> Int {
  @last_number += 1
  earlier = @latest.get(exit.person)?.last_to_area else 0
  last_to_area = if exit.to == outside { earlier } else { @last_number }
  @latest.put(copy exit.person, Numbered {
    number: @last_number,
    exit: Frozen.of(exit),
    last_to_area,
  })

  @last_number
}

// Forgets the exits up to this number, and returns the rest.
pub fn ExitLog.after(edit self, saved_number: Int) -> List<Numbered> {
  @latest.retain((_, each) => each.number > saved_number)
  @latest.values()
}

pub data Noted { person: Text, number: Int }

pub fn note(saved: State, door_id: Str, door: Door, code: Str, at: Moment) -> Noted? {
  (person, _) = try doors.holder_of(saved, code)
  Noted { number: Exits.add(Exit { person, door_id, to: door.outer, at }), person }
}

// Whether deciding this exit afresh could go wrong. A change that wasn't saved yet may have passed
// the badge on. And after a failed save, the changes that were waiting run again in any order, so
// a later one may have allowed for this exit already.
pub fn is_overtaken(state: State, noted: Noted, code: Str) -> Bool {
  state.person(noted.person).badge != code
    or noted.number <= max(state.exits_listed, state.last_settled(noted.person))
}

pub fn unsaved() -> List<Numbered> { Exits.after(database.state().exits_counted) }

// Makes missing whoever these exits left inside, and moves nobody. Each exit does so just once, and
// a tick is only made after this call, so an exit ends the ticks before it and no later one.
pub fn update_list(edit state: State, exits: [Numbered]) {
  claim identical(state.inside, (old state).inside) and state.muster.open == (old state).muster.open
  claim every id: Text {
    if state.muster.open is not none and any each in exits {
      each.exit.person == id and each.last_to_area > (old state).exits_listed
    } {
      state.muster.list.row(id) is some(:missing)
    } else {
      state.muster.list.row(id) == (old state).muster.list.row(id)
    }
  }

  claim state.exits_listed >= (old state).exits_listed
  claim every each in exits { each.number <= state.exits_listed }

  listed = state.exits_listed
  for each in exits {
    state.exits_listed = max(state.exits_listed, each.number)
    if each.last_to_area > listed { state.muster.mark_missing(each.exit.person) }
  }
}

// Those whom these exits will record inside.
pub fn still_inside(state: State, exits: [Numbered]) -> List<Text> {
  exits
    .filter(each => {
      each.number > state.exits_counted and each.exit.to != outside and still_counts(state, each)
    })
    .map(each => each.exit.person)
}

// For a closing, which signs out those who are safe even if no saved swipe has them inside.
pub fn drop_those_of_the_safe(edit state: State, exits: [Numbered]) {
  for each in exits {
    if state.muster.is_safe(each.exit.person) { state.settle_exits(each.exit.person, each.number) }
  }
}

// Another change may have counted some of these since they were listed.
pub fn catch_up(edit state: State, exits: [Numbered]) {
  // It only moves those whose exit is still to be counted, and only to where that led.
  claim identical(state.people, (old state).people) and identical(state.plan, (old state).plan)
  claim every id: Text {
    state.inside.row(id) == (old state).inside.row(id) or any each in exits {
      each.number > (old state).exits_counted
        and each.exit.person == id
        and (promises.place_of(state, id) == each.exit.to
          or ((old state).inside.row(id) is some(was)
            and state.inside.row(id) == Presence { ..was, opened: none }))
    }
  }

  // An exit that's due puts its maker where it led, whatever has become of their badge. One that
  // isn't moves nobody. The log lists just one for each person.
  claim if has_one_each(exits) {
    every each in exits {
      promises.place_of(state, each.exit.person) == place_after(old state, each)
    }
  }

  // The harm: someone who has since badged out is never left with an entry for a guest to follow.
  claim every each in exits {
    if each.number > (old state).exits_counted { has_only_left(state, each.exit.person, exits) }
  }

  // None of them can be counted again, which could undo a later entry.
  claim state.exits_counted >= (old state).exits_counted
  claim every each in exits { each.number <= state.exits_counted }

  update_list(edit state, exits)
  counted = state.exits_counted
  for done, each in exits {
    invariant if has_one_each(exits) {
      every earlier in exits[..done] {
        promises.place_of(state, earlier.exit.person) == place_after(old state, earlier)
      }
    }

    invariant every id: Text {
      (any earlier in exits[..done] { earlier.exit.person == id })
        or (state.inside.row(id) == (old state).inside.row(id)
          and state.exits_settled.row(id) == (old state).exits_settled.row(id))
    }

    if each.number <= counted { continue }
    state.exits_counted = max(state.exits_counted, each.number)
    exit = each.exit
    if still_counts(state, each) {
      opened = Passage { door_id: exit.door_id, direction: :outward }
      doors.record_place(edit state, exit.person, exit.to, exit.at, opened)
      state.settle_exits(exit.person, each.number)
    } else if state.inside.get(exit.person) is some(presence) {
      // They stay where they were recorded, but the swipe that put them there isn't their latest.
      state.record_inside(exit.person, Presence { ..presence, opened: none })
    }
  }
}

spec fn has_one_each(exits: [Numbered]) -> Bool {
  every i in 0..exits.size {
    every j in 0..i { exits[i].exit.person != exits[j].exit.person }
  }
}

spec fn place_after(state: State, numbered: Numbered) -> Str {
  is_due = numbered.number > state.exits_counted
    and numbered.number > (state.exits_settled.row(numbered.exit.person) else 0)
    and promises.pass_of(state, numbered.exit.person)?.is_checked_out != true
    and (numbered.exit.to == "outside" or state.plan.areas.row(numbered.exit.to) is not none)
  if is_due { numbered.exit.to } else { promises.place_of(state, numbered.exit.person) }
}

// Whether any door that this person's record has opened was one of their exits.
spec fn has_only_left(state: State, id: Str, exits: [Numbered]) -> Bool {
  if state.inside.row(id) is some(presence) and presence.opened is not none {
    any each in exits {
      each.exit.person == id and promises.has_opened(presence, each.exit.door_id, :outward)
    }
  }
}

// Since the exit, reception may have signed or checked them out, or the area may be gone.
fn still_counts(state: State, numbered: Numbered) -> Bool {
  exit = numbered.exit
  is_signed_out = numbered.number <= state.last_settled(exit.person)
    or state.pass(exit.person)?.is_checked_out == true
  not is_signed_out and (exit.to == outside or state.plan.areas.has(exit.to))
}
