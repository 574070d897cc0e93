// What a door's reader may do, and what it's answered, even when the disk fails.
import tasks
import server/scenarios { set_disk_fault }
import /src/main { with_server }
import ./helpers/calls { cancel, dismiss, hire, new_reader, swipe_body }
import ./helpers/office { office_plan, open_office, open_two_door_office }

with scenarios

test "only a door's current key reports badges, and it can do nothing else" {
  with_server(() => {
    office = open_office()
    body = swipe_body("ann", "inward")
    expect office.olive.post("/swipes", body).status() == 401
    expect office.rita.post("/doors/front/key", "").status() == 403
    expect office.olive.post("/doors/roof/key", "").status() == 404

    replacement = new_reader(office.olive, "front")
    expect office.swipe("ann", "front", "inward").status() == 401
    expect replacement.post("/swipes", swipe_body("stranger", "inward")).status() == 200
    expect replacement.get("/staff").status() == 401
    expect office.olive.delete("/doors/front/key").status() == 204
    expect replacement.post("/swipes", body).status() == 401

    // A door that's removed doesn't get its key back with its id.
    expect office.olive.put("/plan", `{"areas":{},"doors":{}}`).status() == 204
    expect office.olive.put("/plan", office_plan).status() == 204
    expect office.swipe("ann", "hall", "inward").status() == 401
  })
}

test "a door's key outlasts the administrator who issued it, until it's replaced" {
  with_server(() => {
    office = open_two_door_office()
    ada = hire(office.olive, "ada", "admin")
    reader = new_reader(ada.client, "front")
    expect dismiss(office.olive, ada.id).status() == 204
    expect reader.post("/swipes", swipe_body("ann", "inward")).text_at("reason") == "allowed"
    _ = new_reader(office.olive, "front")
    expect reader.post("/swipes", swipe_body("ann", "outward")).status() == 401
    expect office.roll_call() == ["ann in lobby"]
  })
}

test "each swipe is decided and recorded afresh, even if it repeats an idempotency key" {
  with_server(() => {
    office = open_office()
    gus = office.issue("gus")
    reader = new_reader(office.olive, "back").with_header("idempotency-key", "always-the-same")
    expect reader.post("/swipes", swipe_body("gus", "inward")).text_at("reason") == "allowed"
    expect office.leave("gus", "front") == "way_out"
    expect cancel(office.rita, gus).status() == 204
    expect reader.post("/swipes", swipe_body("gus", "inward")).text_at("reason") == "pass_canceled"
    for _ in 0..2 {
      expect office.enter("ann", "front") == "allowed"
      expect reader.post("/swipes", swipe_body("ann", "outward")).json_at("is_saved") == "true"
      expect office.roll_call().is_empty()
    }
  })
}

test "an entry that can't be saved doesn't open the door" {
  with_server(() => {
    office = open_office()
    set_disk_fault(each(scenarios.DiskFault.full, :error))
    reply = office.swipe("ann", "front", "inward")
    expect reply.status() >= 500 and not reply.body.contains(`"open"`)
  })
}

test "a full, broken or slow disk keeps nobody in" {
  with_server(() => {
    office = open_office()
    expect office.enter("ann", "fire") == "allowed"
    set_disk_fault(each(scenarios.DiskFault.full, :error, :slow(20s)))
    for door in ["lab", "hall", "front"] {
      began = Clock.now()
      expect office.swipe("ann", door, "outward").json_at("open") == "true"
      expect Clock.now() - began < 3s
    }
  })
}

test "the way out gets a whole answer, even if its save ends just as the wait for it does" {
  sync_time = 1990ms + 1ms * each(0..=12)
  with_server(() => {
    office = open_office()
    expect office.enter("ann", "front") == "allowed"
    set_disk_fault(:slow(sync_time))
    expect simulate(only: [], () => office.leave("ann", "front")) == "way_out"
  })
}

// This runs many times, with a crash, a power loss or a bad disk at each step in turn.
test "whatever fails, whoever was let in is on the roll call" {
  with_server(() => {
    office = open_office()
    _ = office.issue("gus")
    badges = ["ann", "bo", "gus"]
    replies = simulate(() => tasks.map(badges, badge => office.swipe(badge, "front", "inward")))
    inside = office.roll_call()
    for at, reply in replies {
      if reply.end is :status(200) { expect inside.has("{badges[at]} in lobby") }
    }

    for badge in badges { expect office.enter(badge, "front") == "allowed" }
    expect office.roll_call() == ["ann in lobby", "bo in lobby", "gus in lobby"]
  })
}

test "whatever fails, no answer keeps anyone in, and one that says it's saved is" {
  with_server(() => {
    office = open_office()
    badges = ["ann", "bo"]
    for badge in badges { expect office.enter(badge, "front") == "allowed" }
    replies = simulate(() => tasks.map(badges, badge => office.swipe(badge, "front", "outward")))
    inside = office.roll_call()
    for at, reply in replies {
      if reply.end is not :status(_) { continue }
      expect reply.json_at("open") == "true"
      if reply.json_at("is_saved") == "true" { expect not inside.has("{badges[at]} in lobby") }
    }
  })
}
