// These tests break each rule in `State.rules` on purpose. The routes never do, so nothing else
// would notice if a rule were weakened or removed.
import ./access { Role }
import ./floor_plan { Area, Door, Drawing }
import ./muster { Start, Tick }
import ./sample_office { add_guest, noon, office, place }

// Returns the rule that `user_id` would break by this edit, starting with Gus in the lab and
// offered to Bo, Gwen in the lobby with no badge or offer, Cal canceled and Otto checked out.
fn broken_rule(user_id: Str, role: Role = :host, make_edit: fn(edit State)) -> Text? {
  var before = office()
  place(edit before, "gus", "lab")
  before.edit_pass("gus", pass => pass.offered_to = "bo")
  for id in ["gwen", "cal", "otto"] { add_guest(edit before, id) }
  before.edit_pass("cal", pass => pass.is_canceled = true)
  before.edit_pass("otto", pass => pass.is_checked_out = true)
  for id in ["gwen", "otto"] { before.take_badge(id) }
  place(edit before, "gwen", "lobby")
  rule_broken_from(before, user_id, role, make_edit)
}

fn rule_broken_from(before: State, user_id: Str, role: Role, make_edit: fn(edit State)) -> Text? {
  var after = copy before, tx = saved_state.fake_tx(user_id, noon, role.rank)
  make_edit(edit after)
  saved_state.run_rules(before, after, edit tx)
  (try tx.broken_rule).text()
}

test "nobody's record is removed" {
  expect broken_rule("ann", state => state.people.remove("gus")) == "nobody's record is removed"
}

test "only a current employee becomes a host" {
  expect broken_rule("bo", :reception, state => add_guest(edit state, "gil")) is none
  expect broken_rule("bo", :reception, state => {
    state.edit_employee("ann", employee => employee.is_dismissed = true)
    add_guest(edit state, "gil")
  }) == "only a current employee becomes a host"
}

test "whoever is inside is a known person in a known area" {
  rule = "whoever is inside is a known person in a known area"
  expect broken_rule("key:1", state => place(edit state, "ann", "lab")) is none
  expect broken_rule("key:1", state => place(edit state, "ghost", "lab")) == rule
  expect broken_rule("key:1", state => place(edit state, "ann", "moon")) == rule
}

test "an area isn't removed while someone is in it" {
  expect broken_rule("ann", :admin, state => state.plan.replace(Drawing {
    areas: Map(),
    doors: Map(),
  })) == "Someone is still in an area that this would remove."
}

test "only a door reader records someone as inside" {
  expect broken_rule("bo", :reception, state => state.record_outside("gus")) is none
  expect broken_rule("bo", each(Role.all), state => place(edit state, "ann", "lab"))
    == "only a door reader records someone as inside"
}

test "only a badge or reception takes someone off the roll call" {
  rule = "only a badge or reception takes someone off the roll call"
  expect broken_rule("key:1", state => state.record_outside("gus")) is none
  expect broken_rule("bo", :reception, state => state.record_outside("gwen")) is none
  expect broken_rule("key:1", state => state.record_outside("gwen")) == rule
  expect broken_rule(each("ann", "gus", ""), state => state.record_outside("gus")) == rule
}

test "a reader takes someone with no badge off the roll call only by counting an exit of theirs" {
  (leaver, exits_counted) = (each("gwen", "gus"), each(1, 0))
  rule = broken_rule("key:1", state => {
    state.exits_counted = exits_counted
    state.settle_exits(leaver, 1)
    state.record_outside("gwen")
  })

  expect (rule is none) == (leaver == "gwen" and exits_counted == 1)
}

test "a guest's host changes only when a colleague accepts an offer" {
  rule = "a guest's host changes only when a colleague accepts an offer"
  expect broken_rule("bo", state => state.edit_pass("gus", pass => pass.host = "bo")) is none
  expect broken_rule("ann", state => state.edit_pass("gus", pass => pass.host = "bo")) == rule
  expect broken_rule("bo", state => state.edit_pass("gwen", pass => pass.host = "bo")) == rule
  expect broken_rule("bo", state => state.people.put("gus", Person {
    ..state.person("bo"),
    badge: none,
  })) == rule
}

test "a pass keeps its day and its need for an escort" {
  rule = "a pass keeps its day and its need for an escort"
  shift = each(1ms, -1ms)
  expect broken_rule("ann", state => state.edit_pass("gus", it => it.needs_escort = false)) == rule
  expect broken_rule("ann", state => state.edit_pass("gus", it => it.starts += shift)) == rule
  expect broken_rule("ann", state => state.edit_pass("gus", it => it.ends += shift)) == rule
}

test "a cancellation or a check-out is final" {
  rule = "a cancellation or a check-out is final"
  expect broken_rule("ann", state => state.edit_pass("gus", it => it.is_canceled = true)) is none
  expect broken_rule("ann", state => state.edit_pass("cal", it => it.is_canceled = false)) == rule
  expect broken_rule("ann", state => state.edit_pass("otto", it => it.is_checked_out = false))
    == rule
}

fn rename(edit state: State, id: Str, name: Str) {
  state.people.put(id, Person { ..state.person(id), name })
}

test "a name changes only when a checked-out guest is forgotten" {
  (id, name) =
    each(("gus", former_guest), ("cal", former_guest), ("ann", former_guest), ("otto", "Otto"))
  expect broken_rule("bo", :owner, state => rename(edit state, id, name))
    == "a name changes only when a checked-out guest is forgotten"
}

test "only reception has a name forgotten" {
  expect broken_rule("bo", :reception, state => rename(edit state, "otto", former_guest)) is none
  expect broken_rule(each("ann", "key:1", ""), state => rename(edit state, "otto", former_guest))
    == "only reception has a name forgotten"
}

test "only the host or reception offers a guest" {
  rule = "only the host or reception offers a guest"
  expect broken_rule("ann", state => state.edit_pass("gwen", it => it.offered_to = "bo")) is none
  expect broken_rule("bo", :reception, state => state.edit_pass("gwen", it => it.offered_to = "bo"))
    is none
  expect broken_rule("bo", state => state.edit_pass("gus", it => it.offered_to = none)) is none
  expect broken_rule("bo", state => state.edit_pass("gwen", it => it.offered_to = "bo")) == rule
  expect broken_rule("bo", state => state.edit_pass("gus", it => it.offered_to = "cy")) == rule
}

test "only reception gives out a pass or a badge" {
  rule = "only reception gives out a pass or a badge"
  holder = each("gus", "gwen", "ann")
  expect broken_rule("bo", :reception, state => state.give_badge(holder, "spare")) is none
  expect broken_rule("ann", state => state.give_badge(holder, "spare")) == rule
  expect broken_rule("ann", state => state.people.insert("gil", state.person("gwen"))) == rule
}

test "only an administrator changes the plan" {
  var drawing = office().plan.drawing()
  if each(true, false) {
    drawing.areas["lab"] = Area { name: "lab", is_restricted: false }
  } else {
    drawing.doors["fire"] = Door { inner: "lab", outer: "outside" }
  }

  expect broken_rule("bo", :admin, state => state.plan.replace(drawing)) is none
  expect broken_rule("bo", :reception, state => state.plan.replace(drawing))
    == "only an administrator changes the plan"
}

// Returns the rule that this edit would break while Ann is safe and Gus is missing, both in the
// lab, and the fire log has one evacuation.
fn broken_in_evacuation(role: Role, make_edit: fn(edit State)) -> Text? {
  var before = office()
  for id in ["ann", "gus"] { place(edit before, id, "lab") }
  before.fire_log.insert("first", fire_log.report(before, Start {
    id: "first",
    at: noon,
    by: "bo",
  }))

  before.muster.start(Start { id: "second", at: noon, by: "bo" }, ["ann", "gus"])
  before.muster.tick_off("ann", Tick { at: noon, by: "bo" })
  rule_broken_from(before, "bo", role, make_edit)
}

test "only reception closes an evacuation" {
  expect broken_in_evacuation(:reception, state => state.muster.close()) is none
  expect broken_in_evacuation(:host, state => state.muster.close())
    == "only reception closes an evacuation"
}

test "closing takes nobody who is missing off the roll call" {
  id = each("ann", "gus")
  rule = broken_in_evacuation(:reception, state => {
    state.record_outside(id)
    state.muster.close()
  })

  expect rule
    == if id == "gus" {
      some("closing takes nobody who is missing off the roll call")
    } else {
      none
    }
}

test "a closed evacuation is kept for good" {
  rule = "a closed evacuation is kept for good"
  expect broken_in_evacuation(:owner, state => state.fire_log.remove("first")) == rule
  expect broken_in_evacuation(:owner, state => {
    _ = state.fire_log.update("first", report => report.summary.safe += 1)
  }) == rule
}
