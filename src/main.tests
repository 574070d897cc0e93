// These tests run the real server on a simulated network, disk and clock.
import json
import tasks
import server/access_test { Customer }
import server/request_search
import server/scenarios { anonymous, wait }
import server/two_worlds
import ./scenes/helpers/calls {
  accept, cancel, check_out, close, dismiss, force, forget, hire, log_in, new_pass, new_reader,
  offer, set_role, start_evacuation, swipe_body, take_badge, tick, undo_tick,
}
import ./scenes/helpers/office { office_plan, open_office }
import ./scenes/helpers/twins { drawing_of }

pub fn with_server(scene: fn()) {
  // A scene starts at 10:00 on 1 March 2027 in this zone.
  scenarios.run(
    main,
    settings: ["TIME_ZONE=Europe/Berlin", "ADMIN_NAME=olive", "ADMIN_PASSWORD=olive password"],
    scene,
  )
}

test "an administrator replaces the plan, unless the new one would trap someone" with scenarios {
  with_server(() => {
    olive = log_in("olive")
    rita = hire(olive, "rita", "reception").client
    expect rita.put("/plan", office_plan).status() == 403
    expect olive.put("/plan", office_plan).status() == 204
    saved = rita.get("/plan")
    expect saved.text_at("doors.fire.inner") == "lab"
    expect olive.put("/plan", saved.body).status() == 204

    refused =
      olive.put("/plan", `{"areas":{"cell":{"name":"Cell","is_restricted":true}},"doors":{}}`)
    expect refused.status() == 400 and refused.text_at("error") == "no_way_out"
    expect refused.text_at("field") == "areas.cell"
    expect rita.get("/plan").body == saved.body
  })
}

// Each room has its own door to outside.
fn plan_of_rooms(count: Size) -> Text {
  var areas = json.object(), doors = json.object()
  for number in 0..count {
    room = "r{number}"
    areas = areas.object(room, json.object().put("name", room).put("is_restricted", false))
    doors = doors.object("d{number}", json.object().put("inner", room).put("outer", "outside"))
  }

  json.object().object("areas", areas).object("doors", doors).finish()
}

test "a plan of 10,000 rooms can be read and sent back" with scenarios {
  with_server(() => {
    (olive, plan) = (log_in("olive"), plan_of_rooms(10_000))
    expect plan.size == 905_581 and olive.put("/plan", plan).status() == 204
    read = olive.get("/plan").body
    expect read.size == 1_105_581 and olive.put("/plan", read).status() == 204
    expect olive.get("/plan").body == read
  })
}

const mib = 1 << 20

// A plan of just this size, and how many doors it has. With the shortest ids, and no
// `door_ending`, it grows the most when it's read.
fn plan_of_size(size: Size, name: Str, door_ending: Str) -> (Text, Int) {
  room = `{"name":"` + name + `","is_restricted":true}`
  var doors = `"_":{"inner":"a","outer":"outside"` + door_ending + "}", count = 1
  head = `{"areas":{"a":` + room + `,"b":` + room
  while head.size + doors.size < size - 200 {
    doors += `,"` + count.to_radix(36, 1) + `":{"inner":"b","outer":"a"` + door_ending + "}"
    count += 1
  }

  tail = `},"doors":{` + doors + "}}"
  padding = "x".repeat(size - head.size - tail.size)
  (head.replace(`"a":{"name":"`, `"a":{"name":"` + padding) + tail, count)
}

test "a plan is accepted just if it can be sent back, as each of up to 1 MiB can" with scenarios {
  set_time_limit(2m)
  (size, door_ending) = each(
    (mib, ""),
    (mib + mib / 4, ""),
    (2 * mib, ""),
    (2 * mib, `,"is_sideways":false`),
    (2 * mib + 1, `,"is_sideways":false`),
  )

  (plan, door_count) = plan_of_size(size, `\b\u0001é`, door_ending)
  size_when_read = if door_ending.is_empty() { size + 20 * door_count } else { size }
  with_server(() => {
    olive = log_in("olive")
    expect olive.put("/plan", office_plan).status() == 204
    (reader, before) = (new_reader(olive, "front"), olive.get("/plan").body)
    reply = olive.put("/plan", plan)
    read = olive.get("/plan").body
    if size <= mib or size_when_read <= 2 * mib {
      expect reply.status() == 204 and read.size == size_when_read
    } else {
      expect reply.status() == 413 and reply.text_at("error") == "too_large" and read == before
      expect reader.post("/swipes", swipe_body("ann", "outward")).status() == 200
    }

    expect olive.put("/plan", read).status() == 204 and olive.get("/plan").body == read
  })
}

test "a pass lasts until the office's midnight, unless it's canceled" with scenarios {
  with_server(() => {
    office = open_office()
    (gus, gwen) = (office.issue("gus"), office.issue("gwen"))
    expect cancel(office.rita, gwen).status() == 204
    expect office.rita.get("/passes/{gwen}").text_at("status") == "canceled"
    wait(13h + 55m)
    expect office.rita.get("/passes/{gus}").text_at("status") == "valid"
    wait(5m)
    expect office.rita.get("/passes/{gus}").text_at("status") == "expired"
  })
}

test "only reception issues a pass, and only for a current employee's guest" with scenarios {
  with_server(() => {
    office = open_office()
    expect office.ann.client.post("/passes", new_pass("gus", office.ann.id)).status() == 403
    expect dismiss(office.olive, office.bo.id).status() == 204
    for host in [office.bo.id, office.issue("gwen"), "nobody", "x".repeat(60_000)] {
      expect office.rita.post("/passes", new_pass("gus", host)).text_at("error") == "not_a_host"
    }
  })
}

test "a host sees their own guest's pass, without its badge" with scenarios {
  with_server(() => {
    office = open_office()
    gus = office.issue("gus")
    expect office.rita.get("/passes/{gus}").text_at("badge") == "gus"
    seen = office.ann.client.get("/passes/{gus}")
    expect seen.text_at("name") == "gus" and not seen.body.contains("badge")
    expect office.bo.client.get("/passes/{gus}").status() == 404
  })
}

test "only reception sees which badges the staff have" with scenarios {
  with_server(() => {
    office = open_office()
    expect office.rita.get("/staff").text_at("staff.2.badge") == "ann"
    expect not office.bo.client.get("/staff").body.contains("badge")
  })
}

test "nothing that a host is sent depends on a badge's code" with scenarios {
  set_time_limit(5m)
  is_guests = each(true, false)
  two_worlds.run(with_server, worlds => {
    office = open_office()
    gus = office.issue("gus")
    for badge in ["ann", "gus"] { expect office.enter(badge, "hall") == "allowed" }
    expect office.leave("ann", "hall") == "way_out"
    expect offer(office.ann.client, gus, office.bo.id).status() == 204
    expect start_evacuation(office.rita).status() == 201
    holder = if is_guests { gus } else { office.ann.id }
    _ = worlds.secretly_either(
      owner: office.rita,
      outsiders: [office.ann.client, office.bo.client, anonymous()],
      () => office.give_badge(holder, "first-code"),
      () => office.give_badge(holder, "other-code"),
    )
    expect accept(office.ann.client, gus).status() == 409
    expect accept(office.bo.client, gus).status() == 409
    expect accept(anonymous(), gus).status() == 401
    for (outsider, status) in [
      (office.ann.client, 204),
      (office.bo.client, 204),
      (anonymous(), 401),
    ] {
      expect tick(outsider, holder).status() == status
      expect undo_tick(outsider, holder).status() == status
    }
  })
}

test "a host can't tell that a colleague has a guest who hasn't come in" with scenarios {
  two_worlds.run(with_server, worlds => {
    office = open_office()
    expect office.rita.post("/passes", new_pass("gwen", office.bo.id)).status() == 201
    expect start_evacuation(office.rita).status() == 201
    issued = worlds.secretly(
      owner: office.rita,
      outsiders: [office.bo.client, anonymous()],
      () => office.rita.post("/passes", new_pass("gus", office.ann.id)),
    )
    expect accept(office.bo.client, issued.text_at("id")).status() == 404
    expect accept(anonymous(), issued.text_at("id")).status() == 401
    for (outsider, status) in [(office.bo.client, 404), (anonymous(), 401)] {
      expect tick(outsider, issued.text_at("id")).status() == status
      expect undo_tick(outsider, issued.text_at("id")).status() == status
    }

    worlds.also_get(["/passes?limit=1"])
  })
}

test "a badge has one holder, even if two desks hand it out at once" with scenarios {
  with_server(() => {
    office = open_office()
    statuses = simulate(only: [], () => tasks.map([office.rita, office.olive], desk => {
      desk.post("/passes", new_pass("gus", office.ann.id)).status()
    }))

    expect statuses.sorted() == [201, 409]
    expect office.give_badge(office.bo.id, "ann").text_at("error") == "badge_in_use"
    expect take_badge(office.rita, office.ann.id).status() == 204
    expect office.give_badge(office.bo.id, "ann").status() == 204
  })
}

test "checking a guest out frees their badge, unless they're in a restricted area" with scenarios {
  with_server(() => {
    office = open_office()
    gus = office.issue("gus")
    for badge in ["ann", "gus"] { expect office.enter(badge, "hall") == "allowed" }
    expect check_out(office.rita, gus).text_at("error") == "still_inside"
    expect office.rita.get("/passes/{gus}").text_at("status") == "valid"
    expect office.leave("gus", "hall") == "way_out"
    office.check_out(gus)
    expect office.rita.get("/passes/{gus}").text_at("status") == "checked_out"
    expect office.enter("gus", "front") == "unknown_badge"
    expect office.give_badge(gus, "gus").text_at("error") == "checked_out"
    expect offer(office.rita, gus, office.bo.id).text_at("error") == "checked_out"

    // Checking the first guest out again doesn't touch the badge's next holder.
    _ = office.issue("gus")
    expect office.enter("gus", "front") == "allowed"
    office.check_out(gus)
    expect office.roll_call() == ["ann in hall", "gus in lobby"]
  })
}

test "reception lists every open visit, and a host their own and those on offer" with scenarios {
  with_server(() => {
    office = open_office()
    (gus, gwen, gil) = (office.issue("gus"), office.issue("gwen"), office.issue("gil"))
    office.check_out(gus)
    expect offer(office.ann.client, gil, office.bo.id).status() == 204
    expect office.ann.client.get("/passes").int_at("passes.size") == 2
    offered = office.bo.client.get("/passes")
    expect offered.int_at("passes.size") == 1 and offered.text_at("passes.0.id") == gil

    first = office.rita.get("/passes?limit=1")
    expect first.text_at("passes.0.id") == gwen
    expect office.rita.get("/passes?from={first.text_at("next")}").text_at("passes.0.id") == gil
  })
}

test "when a check-out races with an entry, nobody is in the hall and off the roll call"
    with scenarios {
  with_server(() => {
    office = open_office()
    gus = office.issue("gus", needs_escort: false)
    expect office.enter("gus", "front") == "allowed"
    (status, reason) = simulate(
      only: [],
      () => tasks.all(
        () => check_out(office.rita, gus).status(),
        () => office.enter("gus", "hall"),
      ),
    )

    expect (status, reason) is (204, "unknown_badge") | (409, "allowed")
    expect office.roll_call() == if status == 204 { [] } else { ["gus in hall"] }
  })
}

test "when a new plan races with an entry, nobody ends up in an area that's gone" with scenarios {
  with_server(() => {
    office = open_office()
    statuses = simulate(
      only: [],
      () => tasks.all(
        () => office.olive.put("/plan", drawing_of(:no_vault)).status(),
        () => office.swipe("ann", "vault", "inward").status(),
      ),
    )

    expect statuses is (204, 401) | (409, 200)
    expect office.roll_call() == if statuses.0 == 204 { [] } else { ["ann in vault"] }
  })
}

// The next two tests find each route by themselves. All of the staff work in one office, so a
// "customer" here is a set of colleagues with a guest.
fn set_up_colleagues(name: Str) -> Customer {
  olive = log_in("olive")
  expect olive.put("/plan", office_plan).status() == 204
  admin = hire(olive, "{name}-admin", "admin").client
  desk = hire(olive, "{name}-desk", "reception").client
  (host, colleague) = (hire(admin, "{name}-host", "host"), hire(admin, "{name}-other", "host"))
  expect set_role(admin, colleague.id, "host").status() == 204
  reader = new_reader(admin, if name == access_test.names[0] { "front" } else { "back" })
  expect desk.put("/people/{host.id}/badge", json.object().put("badge", "{name}-host").finish())
      .status()
    == 204
  guest = desk.post("/passes", new_pass("{name}-guest", host.id)).text_at("id")
  for badge in ["{name}-host", "{name}-guest"] {
    expect reader.post("/swipes", swipe_body(badge, "inward")).status() == 200
  }

  expect reader.post("/swipes", swipe_body("{name}-guest", "outward")).status() == 200
  expect offer(host.client, guest, colleague.id).status() == 204
  expect accept(colleague.client, guest).status() == 204
  expect offer(colleague.client, guest, host.id).status() == 204
  former = desk.post("/passes", new_pass("{name}-former", host.id)).text_at("id")
  expect check_out(desk, former).status() == 204
  expect forget(desk, former).status() == 204
  expect close(desk, force).status() == 200
  expect start_evacuation(host.client).status() == 201
  expect tick(host.client, host.id).status() == 204
  expect undo_tick(host.client, host.id).status() == 204
  Customer {
    people: [admin, desk, host.client, colleague.client, reader],
    refused: [
      (desk, "POST PUT DELETE /staff/*"),
      (desk, "PUT /plan"),
      (desk, "/doors/*"),
      (
        host.client,
        "POST PUT DELETE /* except /passes/:id/handover/* /password /logout /login /join "
          + "/evacuations /evacuations/:id/safe/:person",
      ),
      (host.client, "GET /evacuations"),
      (reader, "/* except /swipes /login /join /healthz"),
    ],
  }
}

// Each customer closes an evacuation and starts the next, so the first needs one to be open.
fn with_evacuation(scene: fn()) {
  with_server(() => {
    expect start_evacuation(log_in("olive")).status() == 201
    scene()
  })
}

test "each route refuses strangers, and the roles that it isn't for" with scenarios {
  set_time_limit(5m)
  access_test.run(with_evacuation, set_up_colleagues, [:shared("/*")])
}

// This sends thousands of generated requests, and fails if one breaks a rule in state.stet, causes
// a panic or gets a 500.
test "no sequence of requests breaks a rule" (seed: request_search.Seed) with scenarios {
  set_time_limit(5m)
  request_search.run(with_evacuation, seed, set_up_colleagues)
}
