import ./people { Person }
import ./sample_office { add_guest, office, place }

test "the roll call goes by area and name, and tells namesakes apart" {
  var state = office()
  add_guest(edit state, "other gus")
  state.people.put("other gus", Person { ..state.person("other gus"), name: "gus" })
  for id in ["other gus", "gus", "bo"] { place(edit state, id, "hall") }
  place(edit state, "ann", "lab")
  expect roll_call(state).map(each => each.id) == ["bo", "gus", "other gus", "ann"]
  expect roll_call(state).map(each => each.host?.name else "") == ["", "ann", "ann", ""]
}
