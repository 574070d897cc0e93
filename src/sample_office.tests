// A State for tests that need no server: outside - lobby - hall - lab. Ann and Bo are employees,
// and Gus is Ann's guest. Each one's id is also their badge.
import ./floor_plan { Area, Door, Drawing }
import ./people { Employee, Pass, Person }
import ./state { Presence, State }

pub const noon = Moment.epoch() + 12h
pub const midnight = Moment.epoch() + 24h

pub const front_door = Door { inner: "lobby", outer: "outside" }
pub const hall_door = Door { inner: "hall", outer: "lobby" }
pub const lab_door = Door { inner: "lab", outer: "hall" }

pub fn office() -> State {
  var state = State()
  areas = Map.of(["lobby", "hall", "lab"], id => {
    (floor_plan.Id(id), Area { name: id, is_restricted: id != "lobby" })
  })

  doors = Map.of([front_door, hall_door, lab_door], door => (door.inner, door))
  state.plan.replace(Drawing { areas, doors })
  for id in ["ann", "bo"] {
    kind = people.Kind.employee(Employee { invited_by: none })
    state.people.insert(id, Person { name: id, badge: id, kind })
  }

  add_guest(edit state, "gus")
  state
}

pub fn add_guest(edit state: State, id: Str) {
  pass = Pass { host: "ann", needs_escort: true, starts: Moment.epoch(), ends: midnight }
  state.people.insert(id, Person { name: id, badge: id, kind: :guest(pass) })
}

pub fn place(edit state: State, id: Str, area: Str) {
  state.record_inside(id, Presence { area, seen_at: noon })
}
