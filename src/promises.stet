// The terms in which the claims state NOTES.md's rules. They read the stored rows themselves, and
// call none of the code that they judge, so that one slip can't change both.
import ./doors { Direction }
import ./floor_plan { Door, Drawing, FloorPlan }
import ./people { Pass, PassStatus }
import ./state { Presence, State }

pub spec fn holds_badge(state: State, id: Str, code: Str) -> Bool {
  state.people.row(id)?.badge is some(badge) and badge == code
}

pub spec fn place_of(state: State, id: Str) -> Str {
  if state.inside.row(id) is some(presence) { presence.area } else { "outside" }
}

pub spec fn pass_of(state: State, id: Str) -> Pass? {
  if state.people.row(id)?.kind is some(:guest(pass)) { pass } else { none }
}

pub spec fn works_here(state: State, id: Str) -> Bool {
  state.people.row(id)?.kind is some(:employee(employee)) and not employee.is_dismissed
}

spec fn is_good(pass: Pass, now: Moment) -> Bool {
  pass.starts <= now and now < pass.ends and not pass.is_canceled and not pass.is_checked_out
}

pub spec fn has_status(pass: Pass, now: Moment, status: PassStatus) -> Bool {
  match status {
    :valid => is_good(pass, now)
    :expired =>
      (now < pass.starts or pass.ends <= now) and not pass.is_canceled and not pass.is_checked_out
    :canceled => pass.is_canceled and not pass.is_checked_out
    :checked_out => pass.is_checked_out
  }
}

spec fn is_restricted(state: State, area: Str) -> Bool {
  state.plan.areas.row(area)?.is_restricted == true
}

pub spec fn is_in_restricted_area(state: State, id: Str) -> Bool {
  state.inside.row(id) is some(presence) and is_restricted(state, presence.area)
}

pub spec fn is_safe(state: State, id: Str) -> Bool { state.muster.list.row(id) is some(:safe(_)) }

pub spec fn is_listed(state: State, id: Str) -> Bool { state.muster.list.row(id) is not none }

pub spec fn lists_everyone_inside(state: State) -> Bool {
  every id: Text {
    if state.muster.open is none {
      not is_listed(state, id)
    } else if state.inside.row(id) is not none {
      is_listed(state, id)
    } else {
      true
    }
  }
}

spec fn has_host_in(state: State, pass: Pass, area: Str) -> Bool {
  works_here(state, pass.host)
    and state.inside.row(pass.host)?.area == area
    and not is_safe(state, pass.host)
}

pub spec fn has_opened(presence: Presence, door_id: Str, direction: Direction) -> Bool {
  presence.opened is some(passage) and passage.door_id == door_id and passage.direction == direction
}

pub spec fn may_enter(
  state: State,
  id: Str,
  door_id: Str,
  direction: Direction,
  area: Str,
  now: Moment,
) -> Bool {
  pass = pass_of(state, id) else return works_here(state, id)
  is_good(pass, now)
    and if pass.needs_escort and is_restricted(state, area) {
      has_host_in(state, pass, area)
        and state.inside.row(pass.host) is some(hosts)
        and has_opened(hosts, door_id, direction)
        and hosts.seen_at <= now <= hosts.seen_at + 120s
    }
}

pub spec fn is_left_alone(state: State, id: Str) -> Bool {
  pass_of(state, id) is some(pass)
    and pass.needs_escort
    and state.inside.row(id) is some(presence)
    and is_restricted(state, presence.area)
    and not has_host_in(state, pass, presence.area)
}

pub spec fn has_overstayed(state: State, id: Str, now: Moment) -> Bool {
  pass_of(state, id) is some(pass) and state.inside.row(id) is not none and not is_good(pass, now)
}

pub spec fn is_exit_from(door: Door, place: Str) -> Bool {
  door.inner == place and not door.is_sideways
}

// Whether someone who keeps going toward the exit is outside within `steps` doors, whichever ones
// they choose.
pub spec fn gets_out_within(doors: [Door], place: Str, steps: Int) -> Bool {
  decreases steps

  if place == "outside" { return true }
  steps > 0 and (any door in doors { is_exit_from(door, place) }) and every door in doors {
    if is_exit_from(door, place) { gets_out_within(doors, door.outer, steps - 1) }
  }
}

pub spec fn has_way_out(doors: [Door], place: Str) -> Bool {
  any steps: Size { gets_out_within(doors, place, steps) }
}

pub spec fn doors_drawn(drawing: Drawing) -> [Door] {
  drawing.doors.entry_list().map(entry => entry.value)
}

pub spec fn doors_stored(plan: FloorPlan) -> [Door] {
  plan.doors.entries().map(((_, door)) => door)
}

pub spec fn makes_sense(drawing: Drawing) -> Bool {
  not drawing.areas.has("outside")
    and (every _, door in drawing.doors {
      drawing.areas.has(door.inner)
        and door.inner != door.outer
        and if door.outer == "outside" {
          not door.is_sideways
        } else {
          drawing.areas.has(door.outer)
        }
    })
    and every area, _ in drawing.areas { has_way_out(doors_drawn(drawing), area) }
}

pub spec fn traps_nobody(plan: FloorPlan) -> Bool {
  every area: Text {
    if plan.areas.row(area) is not none { has_way_out(doors_stored(plan), area) }
  }
}
