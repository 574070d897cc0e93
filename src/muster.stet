// The open evacuation, and its list of people. The list is only edited here.
import error
import server/store

pub data Start { id: Text, at: Moment, by: Text }
pub data Tick { at: Moment, by: Text }

pub type Muster {
  pub readonly open: Start? = none,

  // Its keys are people's ids, so nobody can be on it twice. It's empty unless one is open.
  pub readonly list: store.Table<Text, Status> = store.Table(),
}

pub type Status = missing | safe(Tick)

pub Muster is store.Tables

pub fn Muster.new() -> Muster { Muster {} }

pub fn Muster.start(edit self, take start: Start, ids: [Text]) {
  @open = start
  for id in ids { @list.put(id, :missing) }
}

pub fn Muster.close(edit self) {
  @open = none
  @list.clear()
}

// Someone who is on the list already keeps their status.
pub fn Muster.add(edit self, id: Str) {
  if @open is not none and not @list.has(id) { @list.put(id, :missing) }
}

pub fn Muster.is_safe(self, id: Str) -> Bool { @list.get(id) is some(:safe(_)) }

// A second tick keeps the first one's details.
pub fn Muster.tick_off(edit self, id: Str, take tick: Tick) {
  if error.found(@list.get(id)) is :missing { @list.put(id, :safe(tick)) }
}

pub fn Muster.undo_tick(edit self, id: Str) {
  _ = error.found(@list.get(id))
  @mark_missing(id)
}

// This adds them to the list if they aren't on it.
pub fn Muster.mark_missing(edit self, id: Str) {
  if @open is not none { @list.put(id, :missing) }
}
