// The terms and lemmas for the proofs that a plan has a way out of every area.
part of floor_plan

spec fn count_at(counts: Map<Text, Int>, key: Text) -> Int { counts.get(key) else 0 }

spec fn list_at(lists: Map<Text, List<Text>>, key: Text) -> [Text] { lists.get(key) else [] }

spec fn exit_count(doors: [Door], area: Text) -> Int {
  doors.count(door => is_exit_from(door, area))
}

spec fn exits_between(doors: [Door], area: Text, place: Text) -> Int {
  doors.count(door => is_exit_from(door, area) and door.outer == place)
}

// How many of an area's exits lead to a place that hasn't been found.
spec fn exits_beyond(doors: [Door], area: Text, found: Set<Text>) -> Int {
  doors.count(door => is_exit_from(door, area) and not found.has(door.outer))
}

// A place has been found or queued, once, just if none of its exits is in doubt.
spec fn is_queue_exact(
  doors: [Door],
  in_doubt: Map<Text, Int>,
  found: Set<Text>,
  pending: [Text],
) -> Bool {
  every place: Text {
    is_settled =
      place == outside or (exit_count(doors, place) > 0 and count_at(in_doubt, place) == 0)
    Int(found.has(place)) + pending.count_of(place) == Int(is_settled)
  }
}

proof fn one_more_found(
  doors: [Door],
  area: Text,
  known: Set<Text>,
  found: Set<Text>,
  place: Text,
) {
  require not known.has(place),
    every other: Text { found.has(other) == (known.has(other) or other == place) }
  claim exits_beyond(doors, area, known)
    == exits_beyond(doors, area, found) + exits_between(doors, area, place)
}

proof fn more_steps(doors: [Door], place: Text, steps: Int, more: Int) {
  require steps <= more
  decreases steps
  claim if gets_out_within(doors, place, steps) { gets_out_within(doors, place, more) }

  if steps > 0 {
    prove every door in doors {
      if gets_out_within(doors, door.outer, steps - 1) {
        gets_out_within(doors, door.outer, more - 1)
      }
    } by {
      more_steps(doors, door.outer, steps - 1, more - 1)
    }
  }
}

proof fn leads_out(doors: [Door], place: Text, found: Set<Text>) {
  require place == outside
    or (exit_count(doors, place) > 0 and exits_beyond(doors, place, found) == 0)
  require every area in found { gets_out_within(doors, area, found.size) }
  claim gets_out_within(doors, place, found.size + 1)
}

proof fn none_is_missed(doors: [Door], found: Set<Text>, place: Text, steps: Int) {
  require found.has(outside)
  require every area: Text {
    if exit_count(doors, area) > 0 and exits_beyond(doors, area, found) == 0 { found.has(area) }
  }

  decreases steps
  claim if gets_out_within(doors, place, steps) { found.has(place) }

  if steps > 0 {
    prove every door in doors {
      if gets_out_within(doors, door.outer, steps - 1) { found.has(door.outer) }
    } by {
      none_is_missed(doors, found, door.outer, steps - 1)
    }
  }
}

proof fn same_doors(drawn: [Door], stored: [Door], place: Text, steps: Int) {
  require every door in drawn { stored.has(door) }
  require every door in stored { drawn.has(door) }
  decreases steps
  claim if gets_out_within(drawn, place, steps) { gets_out_within(stored, place, steps) }

  if steps > 0 {
    prove every door in stored {
      if gets_out_within(drawn, door.outer, steps - 1) {
        gets_out_within(stored, door.outer, steps - 1)
      }
    } by {
      same_doors(drawn, stored, door.outer, steps - 1)
    }
  }
}
