// The way out opens even if the exit can't be saved. So each exit is kept in memory until it has
// been, and each swipe first saves any that were missed. Otherwise a host who had left would go on
// counting as an escort.
import ./doors { Passage }
import ./floor_plan { Door, outside }
import ./promises
import ./state { Presence, State }

pub data Exit { person: Text, was_inside: Bool, door_id: Text, to: Text, at: Moment }

// Exits are numbered as they arrive, and `State.exits_counted` says how far the store has got.
pub data Numbered { number: Int, exit: Frozen<Exit> }

// It has each person's latest exit.
pub locked type ExitLog { last_number: Int, latest: Map<Text, Numbered> = Map() }

pub locked port Exits = ExitLog { add, after }

pub fn ExitLog.new(saved: State) -> ExitLog { ExitLog { last_number: saved.exits_counted } }

pub fn ExitLog.add(edit self, take exit: Exit) {
  @last_number += 1
  @latest.put(copy exit.person, Numbered { number: @last_number, exit: Frozen.of(exit) })
}

// Forgets the exits up to this number, and returns the rest.
pub fn ExitLog.after(edit self, saved_number: Int) -> List<Numbered> {
  @latest.retain((_, each) => each.number > saved_number)
  @latest.values()
}

pub fn note(saved: State, door_id: Str, door: Door, code: Str, at: Moment) {
  (person, _) = doors.holder_of(saved, code) else return
  Exits.add(Exit { was_inside: saved.inside.has(person), person, door_id, to: door.outer, at })
}

// Another change may have counted some of these since they were listed.
pub fn catch_up(edit state: State, exits: [Numbered]) {
  // It only moves those whose exit is still to be counted, and only to where that led.
  claim identical(state.people, (old state).people) and identical(state.plan, (old state).plan)
  claim every id: Text {
    state.inside.row(id) == (old state).inside.row(id) or any each in exits {
      each.number > (old state).exits_counted
        and each.exit.person == id
        and (promises.place_of(state, id) == each.exit.to
          or ((old state).inside.row(id) is some(was)
            and state.inside.row(id) == Presence { ..was, opened: none }))
    }
  }

  // The harm: someone who has since badged out is never left with an entry for a guest to follow.
  claim every each in exits {
    if each.number > (old state).exits_counted { has_only_left(state, each.exit.person, exits) }
  }

  // None of them can be counted again, which could undo a later entry.
  claim state.exits_counted >= (old state).exits_counted
  claim every each in exits { each.number <= state.exits_counted }

  counted = state.exits_counted
  for each in exits {
    if each.number <= counted { continue }
    state.exits_counted = max(state.exits_counted, each.number)
    exit = each.exit
    if still_counts(state, exit) {
      opened = Passage { door_id: exit.door_id, direction: :outward }
      doors.record_place(edit state, exit.person, exit.to, exit.at, opened)
    } else if state.inside.get(exit.person) is some(presence) {
      // They stay where they were recorded, but the swipe that put them there isn't their latest.
      state.record_inside(exit.person, Presence { ..presence, opened: none })
    }
  }
}

// Whether any door that this person's record has opened was one of their exits.
spec fn has_only_left(state: State, id: Str, exits: [Numbered]) -> Bool {
  if state.inside.row(id) is some(presence) and presence.opened is not none {
    any each in exits {
      each.exit.person == id and promises.has_opened(presence, each.exit.door_id, :outward)
    }
  }
}

// Since the exit, reception may have signed them out or taken their badge, or the area may be gone.
fn still_counts(state: State, exit: Exit) -> Bool {
  is_signed_out = exit.was_inside and not state.inside.has(exit.person)
  has_badge = state.person(exit.person).badge is not none
  has_badge and not is_signed_out and (exit.to == outside or state.plan.areas.has(exit.to))
}
