import ./sample_office { noon, office, place }

fn exit_to(area: Str, person: Str = "ann") -> UnsavedExit {
  UnsavedExit { number: 1, exit: Frozen.of(Exit { person, door_id: "lab", to: area, at: noon }) }
}

test "an unsaved exit counts once" {
  var state = office()
  place(edit state, "ann", "lab")
  catch_up(edit state, [exit_to("hall")])
  expect state.is_in("ann", "hall")
  place(edit state, "ann", "lab")
  catch_up(edit state, [exit_to("hall")])
  expect state.is_in("ann", "lab")
}

test "an unsaved exit is dropped if its area has gone, or its guest has been checked out" {
  var state = office()
  place(edit state, "gus", "lobby")
  is_checked_out = each(true, false)
  if is_checked_out { state.edit_pass("gus", pass => pass.is_checked_out = true) }
  catch_up(edit state, [exit_to(if is_checked_out { "hall" } else { "porch" }, "gus")])
  expect state.is_in("gus", "lobby") and state.exits_counted == 1
}

test "an exit that a later change has allowed for isn't decided again" {
  var state = office()
  noted = exit_to("hall")
  expect not is_overtaken(state, noted, "ann")
  match each("counted", "listed", "dropped") {
    "counted" => catch_up(edit state, [exit_to("hall")])
    "listed" => update_list(edit state, [exit_to("hall")])
    else => state.settle_exits("ann", 1)
  }

  expect is_overtaken(state, noted, "ann")
}
