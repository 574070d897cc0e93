// Replacing the building's plan.
import json
import tasks
import server/scenarios
import /src/main { with_server }
import ./helpers/calls { hire, log_in, new_reader, swipe_body }
import ./helpers/office { office_plan, open_office }
import ./helpers/twins { drawing_of }

with scenarios

test "an administrator replaces the plan, unless the new one would trap someone" {
  with_server(() => {
    olive = log_in("olive")
    rita = hire(olive, "rita", "reception").client
    expect rita.put("/plan", office_plan).status() == 403
    expect olive.put("/plan", office_plan).status() == 204
    saved = rita.get("/plan")
    expect saved.text_at("doors.fire.inner") == "lab"
    expect olive.put("/plan", saved.body).status() == 204

    refused =
      olive.put("/plan", `{"areas":{"cell":{"name":"Cell","is_restricted":true}},"doors":{}}`)
    expect refused.status() == 400 and refused.text_at("error") == "no_way_out"
    expect refused.text_at("field") == "areas.cell"
    expect rita.get("/plan").body == saved.body
  })
}

test "when a new plan races with an entry, nobody ends up in an area that's gone" {
  with_server(() => {
    office = open_office()
    statuses = simulate(
      only: [],
      () => tasks.all(
        () => office.olive.put("/plan", drawing_of(:no_vault)).status(),
        () => office.swipe("ann", "vault", "inward").status(),
      ),
    )

    expect statuses is (204, 401) | (409, 200)
    expect office.roll_call() == if statuses.0 == 204 { [] } else { ["ann in vault"] }
  })
}

// Each room has its own door to outside.
fn plan_of_rooms(count: Size) -> Text {
  var areas = json.object(), doors = json.object()
  for number in 0..count {
    room = "r{number}"
    areas = areas.object(room, json.object().put("name", room).put("is_restricted", false))
    doors = doors.object("d{number}", json.object().put("inner", room).put("outer", "outside"))
  }

  json.object().object("areas", areas).object("doors", doors).finish()
}

test "a plan of 10,000 rooms can be read and sent back" {
  with_server(() => {
    (olive, plan) = (log_in("olive"), plan_of_rooms(10_000))
    expect plan.size == 905_581 and olive.put("/plan", plan).status() == 204
    read = olive.get("/plan").body
    expect read.size == 1_105_581 and olive.put("/plan", read).status() == 204
    expect olive.get("/plan").body == read
  })
}

const mib = 1 << 20

// A plan of just this size, and how many doors it has. With the shortest ids, and no
// `door_ending`, it grows the most when it's read.
fn plan_of_size(size: Size, name: Str, door_ending: Str) -> (Text, Int) {
  room = `{"name":"` + name + `","is_restricted":true}`
  var doors = `"_":{"inner":"a","outer":"outside"` + door_ending + "}", count = 1
  head = `{"areas":{"a":` + room + `,"b":` + room
  while head.size + doors.size < size - 200 {
    doors += `,"` + count.to_radix(36, 1) + `":{"inner":"b","outer":"a"` + door_ending + "}"
    count += 1
  }

  tail = `},"doors":{` + doors + "}}"
  padding = "x".repeat(size - head.size - tail.size)
  (head.replace(`"a":{"name":"`, `"a":{"name":"` + padding) + tail, count)
}

test "a plan is accepted just if it can be sent back, as each of up to 1 MiB can" {
  set_time_limit(2m)
  (size, door_ending) = each(
    (mib, ""),
    (mib + mib / 4, ""),
    (2 * mib, ""),
    (2 * mib, `,"is_sideways":false`),
    (2 * mib + 1, `,"is_sideways":false`),
  )

  (plan, door_count) = plan_of_size(size, `\b\u0001é`, door_ending)
  size_when_read = if door_ending.is_empty() { size + 20 * door_count } else { size }
  with_server(() => {
    olive = log_in("olive")
    expect olive.put("/plan", office_plan).status() == 204
    (reader, before) = (new_reader(olive, "front"), olive.get("/plan").body)
    reply = olive.put("/plan", plan)
    read = olive.get("/plan").body
    if size <= mib or size_when_read <= 2 * mib {
      expect reply.status() == 204 and read.size == size_when_read
    } else {
      expect reply.status() == 413 and reply.text_at("error") == "too_large" and read == before
      expect reader.post("/swipes", swipe_body("ann", "outward")).status() == 200
    }

    expect olive.put("/plan", read).status() == 204 and olive.get("/plan").body == read
  })
}
