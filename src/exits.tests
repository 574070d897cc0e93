import ./sample_office { noon, office, place }

fn exit_to(area: Str) -> Numbered {
  Numbered {
    number: 1,
    exit: Frozen.of(Exit { person: "ann", door_id: "lab", to: area, at: noon }),
  }
}

test "a missed exit counts once" {
  var state = office()
  place(edit state, "ann", "lab")
  catch_up(edit state, [exit_to("hall")])
  expect state.is_in("ann", "hall")
  place(edit state, "ann", "lab")
  catch_up(edit state, [exit_to("hall")])
  expect state.is_in("ann", "lab")
}

// Counting either would break a rule in state.stet, and so stop every swipe.
test "a missed exit is dropped if its area has gone, or its badge has been taken" {
  var state = office()
  place(edit state, "ann", "lobby")
  is_badge_taken = each(true, false)
  if is_badge_taken { state.take_badge("ann") }
  catch_up(edit state, [exit_to(if is_badge_taken { outside } else { "porch" })])
  expect state.is_in("ann", "lobby") and state.exits_counted == 1
}
