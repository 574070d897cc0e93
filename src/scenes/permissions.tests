// Who may see and call what. Most of these find every route by themselves.
import json
import server/access_test { Customer }
import server/request_search
import server/scenarios { anonymous }
import server/two_worlds
import /src/main { with_server }
import ./helpers/calls {
  accept, check_out, close, force, forget, hire, log_in, new_pass, new_reader, offer, set_role,
  start_evacuation, swipe_body, tick, undo_tick,
}
import ./helpers/office { office_plan, open_office }

with scenarios

test "a host sees their own guest's pass, without its badge" {
  with_server(() => {
    office = open_office()
    gus = office.issue("gus")
    expect office.rita.get("/passes/{gus}").text_at("badge") == "gus"
    seen = office.ann.client.get("/passes/{gus}")
    expect seen.text_at("name") == "gus" and not seen.body.contains("badge")
    expect office.bo.client.get("/passes/{gus}").status() == 404
  })
}

test "only reception sees which badges the staff have" {
  with_server(() => {
    office = open_office()
    expect office.rita.get("/staff").text_at("staff.2.badge") == "ann"
    expect not office.bo.client.get("/staff").body.contains("badge")
  })
}

test "nothing that a host is sent depends on a badge's code" {
  set_time_limit(5m)
  is_guests = each(true, false)
  two_worlds.run(with_server, worlds => {
    office = open_office()
    gus = office.issue("gus")
    for badge in ["ann", "gus"] { expect office.enter(badge, "hall") == "allowed" }
    expect office.leave("ann", "hall") == "way_out"
    expect offer(office.ann.client, gus, office.bo.id).status() == 204
    expect start_evacuation(office.rita).status() == 201
    holder = if is_guests { gus } else { office.ann.id }
    _ = worlds.secretly_either(
      owner: office.rita,
      outsiders: [office.ann.client, office.bo.client, anonymous()],
      () => office.give_badge(holder, "first-code"),
      () => office.give_badge(holder, "other-code"),
    )
    expect accept(office.ann.client, gus).status() == 409
    expect accept(office.bo.client, gus).status() == 409
    expect accept(anonymous(), gus).status() == 401
    for (outsider, status) in [
      (office.ann.client, 204),
      (office.bo.client, 204),
      (anonymous(), 401),
    ] {
      expect tick(outsider, holder).status() == status
      expect undo_tick(outsider, holder).status() == status
    }
  })
}

test "a host can't tell that a colleague has a guest who hasn't come in" {
  two_worlds.run(with_server, worlds => {
    office = open_office()
    expect office.rita.post("/passes", new_pass("gwen", office.bo.id)).status() == 201
    expect start_evacuation(office.rita).status() == 201
    issued = worlds.secretly(
      owner: office.rita,
      outsiders: [office.bo.client, anonymous()],
      () => office.rita.post("/passes", new_pass("gus", office.ann.id)),
    )
    expect accept(office.bo.client, issued.text_at("id")).status() == 404
    expect accept(anonymous(), issued.text_at("id")).status() == 401
    for (outsider, status) in [(office.bo.client, 404), (anonymous(), 401)] {
      expect tick(outsider, issued.text_at("id")).status() == status
      expect undo_tick(outsider, issued.text_at("id")).status() == status
    }

    worlds.also_get(["/passes?limit=1"])
  })
}

// All of the staff work in one office, so a "customer" here is a set of colleagues with a guest.
fn set_up_colleagues(name: Str) -> Customer {
  olive = log_in("olive")
  expect olive.put("/plan", office_plan).status() == 204
  admin = hire(olive, "{name}-admin", "admin").client
  desk = hire(olive, "{name}-desk", "reception").client
  (host, colleague) = (hire(admin, "{name}-host", "host"), hire(admin, "{name}-other", "host"))
  expect set_role(admin, colleague.id, "host").status() == 204
  reader = new_reader(admin, if name == access_test.names[0] { "front" } else { "back" })
  expect desk.put("/people/{host.id}/badge", json.object().put("badge", "{name}-host").finish())
      .status()
    == 204
  guest = desk.post("/passes", new_pass("{name}-guest", host.id)).text_at("id")
  for badge in ["{name}-host", "{name}-guest"] {
    expect reader.post("/swipes", swipe_body(badge, "inward")).status() == 200
  }

  expect reader.post("/swipes", swipe_body("{name}-guest", "outward")).status() == 200
  expect offer(host.client, guest, colleague.id).status() == 204
  expect accept(colleague.client, guest).status() == 204
  expect offer(colleague.client, guest, host.id).status() == 204
  former = desk.post("/passes", new_pass("{name}-former", host.id)).text_at("id")
  expect check_out(desk, former).status() == 204
  expect forget(desk, former).status() == 204
  expect close(desk, force).status() == 200
  expect start_evacuation(host.client).status() == 201
  expect tick(host.client, host.id).status() == 204
  expect undo_tick(host.client, host.id).status() == 204
  Customer {
    people: [admin, desk, host.client, colleague.client, reader],
    refused: [
      (desk, "POST PUT DELETE /staff/*"),
      (desk, "PUT /plan"),
      (desk, "/doors/*"),
      (
        host.client,
        "POST PUT DELETE /* except /passes/:id/handover/* /password /logout /login /join "
          + "/evacuations /evacuations/:id/safe/:person",
      ),
      (host.client, "GET /evacuations"),
      (reader, "/* except /swipes /login /join /healthz"),
    ],
  }
}

// Each customer closes an evacuation and starts the next, so the first needs one to be open.
fn with_evacuation(scene: fn()) {
  with_server(() => {
    expect start_evacuation(log_in("olive")).status() == 201
    scene()
  })
}

test "each route refuses strangers, and the roles that it isn't for" {
  set_time_limit(5m)
  access_test.run(with_evacuation, set_up_colleagues, [:shared("/*")])
}

// This sends thousands of generated requests, and fails if one breaks a rule on the State, causes
// a panic or gets a 500.
test "no sequence of requests breaks a rule" (seed: request_search.Seed) {
  set_time_limit(5m)
  request_search.run(with_evacuation, seed, set_up_colleagues)
}
