import ./sample_office { front_door, hall_door, lab_door, midnight, noon, office, place }

// Each door of the sample office is named after its inner side.
fn swipe_at(
  edit state: State,
  door: Door,
  direction: Direction,
  code: Str,
  now: Moment,
) -> Verdict {
  swipe(edit state, door.inner, door, direction, code, now)
}

test "a guest waits in the lobby alone, and goes further only behind their own host" {
  var state = office()
  expect swipe_at(edit state, front_door, :inward, "gus", noon) == :allowed
  expect swipe_at(edit state, hall_door, :inward, "bo", noon) == :allowed
  expect swipe_at(edit state, front_door, :inward, "ann", noon) == :allowed
  expect swipe_at(edit state, hall_door, :inward, "gus", noon) == :no_escort
  expect state.is_in("gus", "lobby")
  expect swipe_at(edit state, hall_door, :inward, "ann", noon) == :allowed
  expect swipe_at(edit state, hall_door, :inward, "gus", noon) == :allowed
  expect swipe_at(edit state, lab_door, :inward, "gus", noon) == :no_escort
  expect state.is_in("gus", "hall")
}

test "a host's swipe lets a guest follow from that moment until 120 seconds later" {
  var state = office()
  expect swipe_at(edit state, hall_door, :inward, "ann", noon) == :allowed
  expect swipe_at(edit state, hall_door, :inward, "gus", noon + each(0s, 120s)) == :allowed
  expect swipe_at(edit state, hall_door, :inward, "gus", noon + each(-1ms, 120_001ms)) == :no_escort
}

test "a host who is in the room lets nobody in by a swipe that didn't open its door" {
  var state = office()
  expect swipe_at(edit state, hall_door, :inward, "ann", noon) == :allowed
  state.edit_employee("ann", employee => employee.is_dismissed = true)
  expect swipe_at(edit state, lab_door, :inward, "ann", noon) == :dismissed
  state.edit_employee("ann", employee => employee.is_dismissed = false)
  expect state.is_in("ann", "hall")
  expect swipe_at(edit state, hall_door, :inward, "gus", noon) == :no_escort
}

test "a host's record from an earlier release counts for no door, but strands nobody" {
  var state = office()
  place(edit state, "ann", "hall")
  expect swipe_at(edit state, hall_door, :inward, "gus", noon) == :no_escort
  expect not lacks_escort(state, state.pass("gus") else panic("Gus is a guest"), "hall")
}

test "a guest follows their host through a sideways door, in the host's direction only" {
  var state = office()
  door = Door { ..lab_door, is_sideways: true }
  (direction, opposite) = each((Direction.inward, Direction.outward), (:outward, :inward))
  expect swipe_at(edit state, door, direction, "ann", noon) == :allowed
  expect swipe_at(edit state, door, opposite, "gus", noon) == :no_escort
  expect swipe_at(edit state, door, direction, "gus", noon) == :allowed
}

test "a guest who needs no escort goes anywhere until their pass ends" {
  var state = office()
  state.edit_pass("gus", pass => pass.needs_escort = false)
  expect swipe_at(edit state, lab_door, :inward, "gus", midnight - 1ms) == :allowed
  expect swipe_at(edit state, lab_door, :inward, "gus", midnight) == :pass_expired
  expect swipe_at(edit state, lab_door, :inward, "gus", Moment.epoch() - 1ms) == :pass_expired
  state.edit_pass("gus", pass => pass.is_canceled = true)
  expect swipe_at(edit state, front_door, :inward, "gus", noon) == :pass_canceled
}

test "a dismissed host is no escort, and can only leave" {
  var state = office()
  expect swipe_at(edit state, lab_door, :inward, "ann", noon) == :allowed
  state.edit_employee("ann", employee => employee.is_dismissed = true)
  expect swipe_at(edit state, lab_door, :inward, "gus", noon) == :no_escort
  expect swipe_at(edit state, lab_door, :outward, "ann", noon) == :way_out
  expect swipe_at(edit state, lab_door, :inward, "ann", noon) == :dismissed
}

test "a guest leaves alone on an expired pass, even through a restricted area" {
  var state = office()
  place(edit state, "gus", "lab")
  for door in [lab_door, hall_door, front_door] {
    expect state.is_in("gus", door.inner)
    expect swipe_at(edit state, door, :outward, "gus", midnight + 1h) == :way_out
  }

  expect state.inside.size() == 0
}

test "a sideways door is an entry in both directions" {
  var state = office()
  door = Door { ..lab_door, is_sideways: true }
  expect swipe_at(edit state, door, each(Direction.all), "gus", noon) == :no_escort
}

test "a badge that nobody holds only opens the way out, and moves nobody" {
  var state = office()
  code = each(Text("stranger"), Text(""), "x".repeat(60_000))
  expect swipe_at(edit state, front_door, :inward, code, noon) == :unknown_badge
  expect swipe_at(edit state, lab_door, :outward, code, noon) == :way_out
  expect state.inside.size() == 0
}

test "someone who slipped in is recorded where they show their badge, even if it's refused" {
  var state = office()
  expect swipe_at(edit state, lab_door, :inward, "gus", noon) == :no_escort
  expect state.is_in("gus", "hall")
}
