// The building's areas, and the doors between them. The tables are only edited here, so a stored
// plan always has a way out of every area.
part floor_plan_proofs

import error
import json { Json }
import server/store
import ./people { Name }
import ./promises { gets_out_within, has_way_out, is_exit_from }

const id_characters = ascii_set("abcdefghijklmnopqrstuvwxyz0123456789-_")

// An area's or a door's id, which the administrator chooses.
pub type Id = Text
  where 1 <= it.size <= 64 and it.bytes.all(byte => id_characters.has(byte)),
    "must be 1 to 64 lower-case letters, digits, - or _"

// The place beyond the outermost doors. It isn't an area.
pub const outside = "outside"

pub data Area { name: Name, is_restricted: Bool }

// Going from `inner` to `outer` is toward the exit, unless the door is sideways, as between two
// labs. Then it's an entry in both directions.
pub data Door { inner: Id, outer: Id, is_sideways: Bool = false }

// Every field of these is for an administrator to set, and for any employee to see.
pub Area is Json
pub Door is Json

// A whole plan as an administrator writes it, which may not make sense yet.
pub data Drawing is Json { areas: Map<Id, Area>, doors: Map<Id, Door> }

pub type FloorPlan {
  pub readonly areas: store.Table<Text, Area> = store.Table(),
  pub readonly doors: store.Table<Text, Door> = store.Table(),
}

pub FloorPlan is store.Tables

pub fn FloorPlan.new() -> FloorPlan { FloorPlan {} }

// For an id that came from a door, or from where someone is.
pub fn FloorPlan.area(self, id: Str) -> Area {
  @areas.get(id) else panic("an area isn't removed while it has doors or people")
}

pub fn FloorPlan.replace(edit self, drawing: Drawing) {
  // Just the drawings that make sense are accepted, and each is stored as it was drawn.
  claim succeeds == promises.makes_sense(drawing)
  claim if succeeds {
    every id: Text {
      @areas.row(id) == drawing.areas.get(id) and @doors.row(id) == drawing.doors.get(id)
    }
  }

  // The harm: nobody is locked in.
  claim if succeeds { promises.traps_nobody(self) }

  if drawing.flaw() is some(flaw) { fail flaw.refusal() }

  refill(edit @areas, drawing.areas)
  refill(edit @doors, drawing.doors)

  // The table has the doors in another order, which makes no difference to a way out.
  spec drawn = promises.doors_drawn(drawing)
  spec stored = promises.doors_stored(self)
  prove every id: Text { @doors.row(id) == drawing.doors.get(id) }
  prove every door in drawn { stored.has(door) }
  prove every door in stored { drawn.has(door) }
  prove every area: Text, steps: Size {
    if gets_out_within(drawn, area, steps) { gets_out_within(stored, area, steps) }
  } by {
    same_doors(drawn, stored, area, steps)
  }
}

fn refill<V: Copy + Owned>(edit table: store.Table<Text, V>, rows: Map<Id, V>) {
  claim every id: Text { identical(table.row(id), rows.get(id)) }

  old_ids = table.all().keys()
  for done, id in old_ids {
    invariant every other: Text { table.row(other) is none or old_ids[done..].has(other) }

    table.remove(id)
  }

  for id, row in rows { table.put(id, row) }
}

pub fn FloorPlan.drawing(self) -> Drawing {
  var drawing = Drawing { areas: Map(), doors: Map() }
  for row in @areas.all() { drawing.areas[row.key()] = row.value() }
  for row in @doors.all() { drawing.doors[row.key()] = row.value() }
  drawing
}

// Each case holds the id of the door or the area that's at fault.
type Flaw = area_named_outside | bad_sides(Text) | sideways_exit(Text) | no_way_out(Text)

fn Flaw.refusal(self) -> error.Error {
  match self {
    :area_named_outside => refuse("areas.outside", "No area can be called outside.", "reserved_id")
    :bad_sides(door) => {
      refuse("doors.{door}", "A door joins an area to another, or to outside.", "bad_sides")
    }
    :sideways_exit(door) => {
      refuse("doors.{door}", "A door that leads outside can't be sideways.", "sideways_exit")
    }
    :no_way_out(area) => {
      refuse("areas.{area}", "It has no way out, or one that goes in a circle.", "no_way_out")
    }
  }
}

fn refuse(field: Str, reason: error.Sentence, code: error.Sentence) -> error.Error {
  error.with_field(error.bad_request(reason, code), field)
}

fn Drawing.flaw(self) -> Flaw? {
  claim (result is none) == promises.makes_sense(self)

  if @areas.has(outside) { return :area_named_outside }
  for id, door in @doors {
    has_both_sides = @areas.has(door.inner) and (door.outer == outside or @areas.has(door.outer))
    if not has_both_sides or door.inner == door.outer { return :bad_sides(id) }
    if door.is_sideways and door.outer == outside { return :sideways_exit(id) }
  }

  leading_out = places_leading_out(@doors.values())
  for id, _ in @areas {
    if not leading_out.has(id) { return :no_way_out(id) }
  }

  none
}

// The places from which every walk toward the exit ends outside. One such walk wouldn't be enough:
// exits are never refused, so a circle of them would lead a lone guest back in.
fn places_leading_out(doors: [Door]) -> Set<Text> {
  proved require every door in doors { door.inner != outside }
  claim every place: Text { result.has(place) == has_way_out(doors, place) }

  var exits_in_doubt = Map<Text, Int>(), areas_behind = Map<Text, List<Text>>()
  for done, door in doors {
    invariant every area: Text {
      count_at(exits_in_doubt, area) == exit_count(doors[..done], area)
    }

    invariant every area: Text, place: Text {
      list_at(areas_behind, place).count_of(area) == exits_between(doors[..done], area, place)
    }

    if door.is_sideways { continue }
    exits_in_doubt.increment(door.inner)
    areas_behind.get_or_insert(door.outer, []).push(door.inner)
  }

  var found = Set<Text>(), pending: List<Text> = [outside]
  while pending.pop() is some(place) {
    invariant every area: Text {
      count_at(exits_in_doubt, area) == exits_beyond(doors, area, found)
    }

    invariant is_queue_exact(doors, exits_in_doubt, found, pending)
    invariant every area in found { gets_out_within(doors, area, found.size) }

    // All of this place's exits lead to places that were found, so it takes one more step at most.
    spec known = found
    prove not found.has(place)
    proof leads_out(doors, place, found)
    found.add(place)
    prove every area in found { gets_out_within(doors, area, found.size) } by {
      more_steps(doors, area, known.size, found.size)
    }

    prove every area: Text {
      exits_beyond(doors, area, known)
        == exits_beyond(doors, area, found) + exits_between(doors, area, place)
    } by {
      one_more_found(doors, area, known, found, place)
    }

    behind = areas_behind.get(place) else continue
    for done, area in behind {
      invariant every other: Text {
        count_at(exits_in_doubt, other)
          == exits_beyond(doors, other, found) + behind[done..].count_of(other)
      }

      invariant is_queue_exact(doors, exits_in_doubt, found, pending)

      // This area still has an exit in doubt, so it hasn't been queued before.
      prove behind[done..].count_of(area) > 0
      prove count_at(exits_in_doubt, area) > 0
      prove exits_between(doors, area, place) > 0
      prove any door in doors { is_exit_from(door, area) }
      prove area != outside and exit_count(doors, area) > 0
      edit in_doubt = exits_in_doubt.get(area) else panic("each exit was counted")
      in_doubt -= 1
      if in_doubt == 0 { pending.push(area) }
    }
  }

  prove every place: Text, steps: Size {
    if gets_out_within(doors, place, steps) { found.has(place) }
  } by {
    none_is_missed(doors, found, place, steps)
  }

  found
}
