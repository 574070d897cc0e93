// An office with its staff, doors and readers, in which most scenes take place.
import json
import server/scenarios { DiskFault, Reply, TestClient, set_disk_fault, wait }
import ./calls { Colleague, check_out, hire, log_in, new_pass, new_reader, sign_out, swipe_body }
import ./replies { places_of }

// outside - lobby - hall - lab, with a back door to the lobby and a fire exit from the lab. The
// vault is off the hall, and has a sideways door to the lab.
pub const office_plan = `
  {
    "areas": {
      "lobby": {"name": "Lobby", "is_restricted": false},
      "hall": {"name": "Hall", "is_restricted": true},
      "lab": {"name": "Lab", "is_restricted": true},
      "vault": {"name": "Vault", "is_restricted": true}
    },
    "doors": {
      "front": {"inner": "lobby", "outer": "outside"},
      "back": {"inner": "lobby", "outer": "outside"},
      "hall": {"inner": "hall", "outer": "lobby"},
      "lab": {"inner": "lab", "outer": "hall"},
      "fire": {"inner": "lab", "outer": "outside"},
      "vault": {"inner": "vault", "outer": "hall"},
      "side": {"inner": "vault", "outer": "lab", "is_sideways": true}
    }
  }
  `

// outside - lobby - lab - store, with two doors from the lobby to the lab.
pub const two_door_plan = `
  {
    "areas": {
      "lobby": {"name": "Lobby", "is_restricted": false},
      "lab": {"name": "Lab", "is_restricted": true},
      "store": {"name": "Store", "is_restricted": true}
    },
    "doors": {
      "front": {"inner": "lobby", "outer": "outside"},
      "north": {"inner": "lab", "outer": "lobby"},
      "south": {"inner": "lab", "outer": "lobby"},
      "store-door": {"inner": "store", "outer": "lab"}
    }
  }
  `

// Olive is the owner, Rita is at reception, and Ann and Bo are hosts. A badge's code is its
// holder's name.
pub data Office {
  olive: TestClient,
  rita: TestClient,
  ann: Colleague,
  bo: Colleague,
  readers: Map<Text, TestClient>,
}

pub fn open_office() -> Office {
  open_office_with(office_plan, ["front", "hall", "lab", "fire", "vault", "side"])
}

pub fn open_two_door_office() -> Office {
  open_office_with(two_door_plan, ["front", "north", "south", "store-door"])
}

pub fn open_office_with(plan: Str, doors: [Str]) -> Office {
  olive = log_in("olive")
  expect olive.put("/plan", plan).status() == 204
  rita = hire(olive, "rita", "reception").client
  (ann, bo) = (hire(olive, "ann", "host"), hire(olive, "bo", "host"))
  office = Office {
    olive,
    rita,
    ann,
    bo,
    readers: Map.of(doors, door => (Text(door), new_reader(olive, door))),
  }

  expect office.give_badge(office.ann.id, "ann").status() == 204
  expect office.give_badge(office.bo.id, "bo").status() == 204
  office
}

pub fn Office.swipe(self, badge: Str, door: Str, direction: Str) -> Reply {
  reader = @readers.get(door) else panic("the plan has no such door")
  reader.post("/swipes", swipe_body(badge, direction))
}

// These two return the reason for the door's answer.
pub fn Office.enter(self, badge: Str, door: Str) -> Text {
  @swipe(badge, door, "inward").text_at("reason")
}

pub fn Office.leave(self, badge: Str, door: Str) -> Text {
  @swipe(badge, door, "outward").text_at("reason")
}

pub fn Office.give_badge(self, id: Str, badge: Str) -> Reply {
  @rita.put("/people/{id}/badge", json.object().put("badge", badge).finish())
}

// Returns the id of a pass for a guest of Ann's.
pub fn Office.issue(self, name: Str, needs_escort: Bool = true) -> Text {
  @rita.post("/passes", new_pass(name, @ann.id, needs_escort)).text_at("id")
}

// Returns the id of a pass for a guest of Ann's, who has badged into the lobby.
pub fn Office.welcome(self, name: Str) -> Text {
  pass = @issue(name)
  expect @enter(name, "front") == "allowed"
  pass
}

pub fn Office.name_on(self, pass: Str) -> Text { @rita.get("/passes/{pass}").text_at("name") }

pub fn Office.check_out(self, pass: Str) { expect check_out(@rita, pass).status() == 204 }

pub fn Office.sign_out(self, id: Str) { expect sign_out(@rita, id).status() == 204 }

pub fn Office.roll_call(self) -> List<Text> { places_of(@rita.get("/roll-call")) }

pub fn Office.stranded(self) -> List<Text> { places_of(@rita.get("/stranded")) }

// They badge outward at each of these doors while the disk is failing.
pub fn Office.leave_unsaved(self, badge: Str, doors: [Str], fault: DiskFault = :error) {
  set_disk_fault(fault)
  for door in doors {
    expect @swipe(badge, door, "outward").json_at("is_saved") == "false"
  }

  set_disk_fault(:ok)
  wait(1m)
}

// Any swipe saves the unsaved exits.
pub fn Office.save_exits(self) { expect @enter("stranger", "front") == "unknown_badge" }

pub fn stall_disk(length: Duration) {
  set_disk_fault(:slow(length))
  wait(length)
  set_disk_fault(:ok)
}
