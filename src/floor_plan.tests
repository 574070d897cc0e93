fn drawing_of(areas: [Str], doors: [Door]) -> Drawing {
  var drawing = Drawing { areas: Map(), doors: Map() }
  for id in areas { drawing.areas[id] = Area { name: id, is_restricted: true } }
  for number, door in doors { drawing.doors["d{number}"] = door }
  drawing
}

fn exit(inner: Str, outer: Str) -> Door { Door { inner, outer } }

fn sideways(inner: Str, outer: Str) -> Door { Door { inner, outer, is_sideways: true } }

test "a drawing is refused for each kind of flaw" {
  front = exit("a", outside)
  expect drawing_of([], []).flaw() is none
  expect drawing_of([outside], []).flaw() == :area_named_outside
  expect drawing_of(["a"], [front, exit("a", "b")]).flaw() == :bad_sides("d1")
  expect drawing_of(["a"], [front, exit(outside, "a")]).flaw() == :bad_sides("d1")
  expect drawing_of(["a"], [front, sideways("a", "a")]).flaw() == :bad_sides("d1")
  expect drawing_of(["a"], [front, sideways("a", outside)]).flaw() == :sideways_exit("d1")
  expect drawing_of(["a", "b"], [front, sideways("b", "a")]).flaw() == :no_way_out("b")
  expect drawing_of(["a", "b"], [front, exit("b", "a"), exit("a", "b")]).flaw() == :no_way_out("a")
}

// Tries every walk, as a guest might.
fn always_gets_out(doors: [Door], place: Str, steps_left: Int) -> Bool {
  if place == outside { return true }
  exits = doors.filter(door => door.inner == place and not door.is_sideways)
  steps_left > 0
    and not exits.is_empty()
    and exits.all(door => always_gets_out(doors, door.outer, steps_left - 1))
}

test "a plan of three areas is accepted just if every walk toward the exit ends outside" {
  areas = ["a", "b", "c"]
  var possible = List<Door>()
  for inner in areas {
    for outer in ["a", "b", "c", outside] {
      if inner != outer { possible.push(exit(inner, outer)) }
    }
  }

  possible.extend([sideways("a", "b"), sideways("c", "b"), exit("b", "a")])
  for chosen in 0..(1 << possible.size) {
    var doors = List<Door>()
    for bit, door in possible {
      if ((chosen >> bit) & 1) == 1 { doors.push(door) }
    }

    is_accepted = drawing_of(areas, doors).flaw() is none
    expect is_accepted == areas.all(area => always_gets_out(doors, area, areas.size))
  }
}
