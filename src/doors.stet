// What happens when someone shows a badge at a door: whether it opens, and where they then are.
import json { Json }
import ./floor_plan { Door, outside }
import ./people { Badge, Pass, Person }
import ./promises
import ./state { Presence, State }

const longest_gap_behind_host = 120s

// `inward` is from the door's outer side to its inner side.
pub type Direction = inward | outward
pub Direction is Json

// One way through the door that has this id.
pub data Passage { door_id: Text, direction: Direction }

pub table Verdict | opens: Bool {
  way_out         | true
  allowed         | true
  unknown_badge   | false
  dismissed       | false
  pass_expired    | false
  pass_canceled   | false
  no_escort       | false
}

pub Verdict is Json

pub data Crossing { from: Text, to: Text, is_toward_exit: Bool }

pub fn crossing(door: Door, direction: Direction) -> Crossing {
  match direction {
    :inward => Crossing { from: door.outer, to: door.inner, is_toward_exit: false }
    :outward => Crossing { from: door.inner, to: door.outer, is_toward_exit: not door.is_sideways }
  }
}

// The reader is believed over the record, since people follow each other through doors. So someone
// who is refused is recorded on the reader's side, wherever they were thought to be.
pub fn swipe(
  edit state: State,
  door_id: Str,
  door: Door,
  direction: Direction,
  code: Str,
  now: Moment,
) -> Verdict {
  spec is_exit = direction is :outward and not door.is_sideways
  spec near_side = if direction is :inward { door.outer } else { door.inner }
  spec far_side = if direction is :inward { door.inner } else { door.outer }

  // The way out opens for anyone. Any other opens just for the holder of a badge who may enter.
  claim if is_exit { result.opens }
  claim if result.opens and not is_exit {
    any id: Text { promises.holds_badge(old state, id, code) }
  }

  claim every id: Text {
    if promises.holds_badge(old state, id, code) and not is_exit {
      result.opens == promises.may_enter(old state, id, door_id, direction, far_side, now)
    }
  }

  // The harm: an entry never leaves a guest alone where they need an escort.
  claim every id: Text {
    if promises.holds_badge(old state, id, code) and result.opens and not is_exit {
      not promises.is_left_alone(state, id)
    }
  }

  // Nor does it take them into a restricted area unless their host has just been let through there.
  claim every id: Text {
    if promises.holds_badge(old state, id, code)
        and result.opens
        and not is_exit
        and promises.pass_of(state, id) is some(pass)
        and pass.needs_escort
        and promises.is_in_restricted_area(state, id) {
      state.inside.row(pass.host) is some(hosts)
        and state.inside.row(id) is some(guests)
        and hosts.opened == guests.opened
        and 0s <= guests.seen_at - hosts.seen_at <= 2m
    }
  }

  // The holder is recorded on the side where they end up, and nobody else moves.
  claim every id: Text {
    if promises.holds_badge(old state, id, code) {
      promises.place_of(state, id) == if result.opens { far_side } else { near_side }
    } else {
      state.inside.row(id) == (old state).inside.row(id)
    }
  }

  // If that leaves them inside during an evacuation, they're missing. No other status changes.
  claim every id: Text {
    if promises.holds_badge(old state, id, code)
        and state.inside.row(id) is not none
        and state.muster.open is not none {
      state.muster.list.row(id) is some(:missing)
    } else {
      state.muster.list.row(id) == (old state).muster.list.row(id)
    }
  }

  // It changes no pass or plan, and the record has the time of this swipe and just what it opened.
  claim identical(state.people, (old state).people) and identical(state.plan, (old state).plan)
  claim every id: Text {
    if promises.holds_badge(old state, id, code) and state.inside.row(id) is some(presence) {
      presence.seen_at == now
        and if result.opens {
          promises.has_opened(presence, door_id, direction)
        } else {
          presence.opened is none
        }
    }
  }

  way = crossing(door, direction)
  (id, person) = holder_of(state, code) else {
    return if way.is_toward_exit { :way_out } else { :unknown_badge }
  }

  passage = Passage { door_id, direction }
  verdict = if way.is_toward_exit {
    :way_out
  } else {
    decide_entry(state, person, passage, way.to, now)
  }

  if verdict.opens {
    record_place(edit state, id, way.to, now, opened: passage)
  } else {
    record_place(edit state, id, way.from, now, opened: none)
  }

  if state.inside.has(id) { state.muster.mark_missing(id) }
  verdict
}

pub fn record_place(edit state: State, id: Str, place: Str, seen_at: Moment, opened: Passage?) {
  if place == outside {
    state.record_outside(id)
  } else {
    state.record_inside(id, Presence { area: place, seen_at, opened })
  }
}

// A reader may send anything at all, such as an empty code for a badge that it couldn't read.
pub fn holder_of(state: State, code: Str) -> (Text, Person)? {
  state.people.find(it => it.badge, try Badge.of(code))
}

fn decide_entry(state: State, person: Person, passage: Passage, area: Str, now: Moment) -> Verdict {
  match person.kind {
    :employee(employee) => if employee.is_dismissed { :dismissed } else { :allowed }
    :guest(pass) => match pass.status(now) {
      :expired => :pass_expired
      :canceled | :checked_out => :pass_canceled
      :valid => {
        is_escorted =
          is_with_host(state, pass, area) and has_just_opened(state, pass.host, passage, now)
        if is_escorted or not needs_escort_in(state, pass, area) { :allowed } else { :no_escort }
      }
    }
  }
}

// A swipe that's dated after now was made before the clock was set back, so its age is unknown.
fn has_just_opened(state: State, id: Str, passage: Passage, now: Moment) -> Bool {
  state.inside.get(id) is some(presence)
    and presence.opened == passage
    and 0s <= now - presence.seen_at <= longest_gap_behind_host
}

// Whether the guest would be without an escort that they need, if they were in this area now. It
// has no time limit, so a long meeting strands nobody.
pub fn lacks_escort(state: State, pass: Pass, area: Str) -> Bool {
  needs_escort_in(state, pass, area) and not is_with_host(state, pass, area)
}

fn needs_escort_in(state: State, pass: Pass, area: Str) -> Bool {
  pass.needs_escort and state.plan.area(area).is_restricted
}

// A host who is safe is at the assembly point, wherever they're recorded.
fn is_with_host(state: State, pass: Pass, area: Str) -> Bool {
  state.is_employed(pass.host)
    and state.is_in(pass.host, area)
    and not state.muster.is_safe(pass.host)
}
