// Starting an evacuation, ticking people off, and closing it.
import json
import tasks
import server/scenarios { day, power_loss, set_disk_fault, start, wait }
import /src/main { with_server }
import ./helpers/calls {
  accept, close, current, force, id_of, offer, start_evacuation, tick, undo_tick,
}
import ./helpers/drill { set_up_drill, start_drill }
import ./helpers/office { open_two_door_office }
import ./helpers/replies { counts_of, statuses_of }

with scenarios

test "any employee starts an evacuation, which lists the roll call as missing" {
  with_server(() => {
    drill = set_up_drill()
    (office, cy) = (drill.office, drill.cy)
    expect drill.read().status() == 404
    started = start_evacuation(cy.client)
    expect started.status() == 201 and counts_of(started) == (3, 0)
    expect statuses_of(started)
      == ["ann missing in lab", "gus missing in lab", "bo missing in lobby"]
    expect started.json_at("started_by")
      == json.object().put("id", cy.id).put("name", "cy").finish()
    expect started.text_at("people.1.host.name") == "ann" and not started.body.contains("closed")
    roll_call = office.rita.get("/roll-call")
    for at in 0..3 {
      expect started.json_at("people.{at}")
        == roll_call.json_at("people.{at}").trim_suffix("}") + `,"status":"missing"}`
    }

    refused = start_evacuation(office.bo.client)
    expect refused.status() == 409 and refused.text_at("error") == "already_open"
    expect cy.client.get("/evacuations/{started.text_at("id")}").body == started.body
    expect cy.client.get("/evacuations/unknown").status() == 404
    wait(day)
    power_loss()
    start([])
    expect drill.read().body == started.body
  })
}

test "whoever badges out or is signed out stays missing, and whoever comes in is added" {
  with_server(() => {
    drill = start_drill()
    office = drill.office
    for door in ["north", "front"] { expect office.leave("ann", door) == "way_out" }
    office.sign_out(office.bo.id)
    expect office.enter("cy", "front") == "allowed"
    listed = drill.read()
    expect statuses_of(listed) == [
      "gus missing in lab",
      "cy missing in lobby",
      "ann missing in outside",
      "bo missing in outside",
    ]

    for at in 0..4 {
      expect listed.json_at("people.{at}").contains("seen_at") == (at < 2)
    }

    expect office.roll_call() == ["gus in lab", "cy in lobby"]
    expect office.leave("stranger", "front") == "way_out"
    expect drill.read().body == listed.body
  })
}

test "a guest who is checked out stays on the list, apart from their badge's next holder" {
  with_server(() => {
    drill = set_up_drill()
    office = drill.office
    for badge in ["ann", "gus"] { expect office.leave(badge, "north") == "way_out" }
    expect start_evacuation(drill.cy.client).status() == 201
    office.check_out(drill.gus)
    expect office.give_badge(office.issue("hal"), "gus").status() == 204
    expect office.enter("gus", "front") == "allowed"
    expect drill.lines() == [
      "ann missing in lobby",
      "bo missing in lobby",
      "hal missing in lobby",
      "gus missing in outside",
    ]

    drill.tick_off([drill.gus])
    expect counts_of(drill.read()) == (3, 1)
    expect drill.read().text_at("people.3.host.name") == "ann"
  })
}

test "of two who start an evacuation at once one succeeds, and it lists whoever is coming in" {
  with_server(() => {
    drill = set_up_drill()
    outcome = simulate(
      only: [],
      () => tasks.all(
        () => tasks.map([drill.cy.client, drill.office.rita], by => start_evacuation(by).status()),
        () => drill.office.enter("cy", "front"),
      ),
    )

    expect outcome.0.sorted() == [201, 409] and outcome.1 == "allowed"
    expect counts_of(drill.read()) == (4, 0)
  })
}

test "the first tick stands, changes nothing on the roll call, and outlasts a restart" {
  with_server(() => {
    drill = start_drill()
    (office, cy) = (drill.office, drill.cy)
    roll_call = office.rita.get("/roll-call").body
    drill.tick_off([office.ann.id])
    ticked = drill.read()
    wait(5s)
    expect tick(office.bo.client, office.ann.id).status() == 204
    expect undo_tick(cy.client, office.bo.id).status() == 204
    expect statuses_of(ticked) == ["gus missing in lab", "bo missing in lobby", "ann safe in lab"]
    expect ticked.json_at("people.2.ticked_by")
      == json.object().put("id", cy.id).put("name", "cy").finish()
    expect ticked.text_at("people.2.ticked_at") >= ticked.text_at("started_at")
    for person in [id_of(cy.client, "rita"), "nobody", "x".repeat(4000)] {
      expect tick(cy.client, person).status() == 404
      expect undo_tick(cy.client, person).status() == 404
    }

    expect cy.client.put("/evacuations/unknown/safe/{drill.gus}", "").status() == 404
    expect office.rita.get("/roll-call").body == roll_call
    start([])
    expect drill.read().body == ticked.body
  })
}

test "among the safe, outside is sorted as any other area is" {
  with_server(() => {
    office = open_two_door_office()
    gus = office.welcome("gus")
    expect office.enter("ann", "store-door") == "allowed"
    expect office.enter("bo", "front") == "allowed"
    expect start_evacuation(office.rita).status() == 201
    expect office.leave("bo", "front") == "way_out"
    for id in [office.ann.id, office.bo.id, gus] { expect tick(office.rita, id).status() == 204 }
    expect statuses_of(office.rita.get(current))
      == ["gus safe in lobby", "bo safe in outside", "ann safe in store"]
  })
}

test "a swipe that leaves someone inside makes them missing again, and one to outside doesn't" {
  with_server(() => {
    drill = start_drill()
    office = drill.office
    drill.tick_off(drill.all_three())
    expect office.leave("bo", "front") == "way_out"
    expect drill.lines() == ["ann safe in lab", "gus safe in lab", "bo safe in outside"]
    expect office.leave("ann", "north") == "way_out"
    expect drill.lines()[0] == "ann missing in lobby"
    expect not drill.read().json_at("people.0").contains("ticked")
    expect office.enter("gus", "north") == "no_escort"
    expect drill.lines() == ["ann missing in lobby", "gus missing in lobby", "bo safe in outside"]
    expect office.enter("bo", "front") == "allowed"
    expect counts_of(drill.read()) == (3, 0)
    expect tick(office.rita, office.ann.id).status() == 204
    expect drill.read().text_at("people.2.ticked_by.name") == "rita"
  })
}

test "a swipe ends a tick even if the clock has been set back to before it" {
  with_server(() => {
    drill = start_drill()
    expect tick(drill.office.ann.client, drill.office.ann.id).status() == 204
    scenarios.move_clock(-1h)
    expect drill.office.swipe("ann", "north", each("inward", "outward")).status() == 200
    expect counts_of(drill.read()) == (3, 0)
  })
}

test "whatever fails, a tick that was answered is kept" {
  with_server(() => {
    drill = start_drill()
    replies = simulate(() => tasks.map(drill.all_three(), person => tick(drill.cy.client, person)))
    lines = drill.lines()
    expect lines.size == 3
    for at, line in ["ann safe in lab", "bo safe in lobby", "gus safe in lab"] {
      if replies[at].end is :status(204) { expect lines.has(line) }
    }
  })
}

test "a safe host is no escort, and a safe guest isn't stranded" {
  with_server(() => {
    drill = start_drill()
    (office, ann) = (drill.office, drill.office.ann.id)
    drill.tick_off([ann])
    expect office.stranded() == ["gus in lab"]
    expect office.rita.get("/stranded").json_at("people.0.lacks_escort") == "true"
    drill.tick_off([drill.gus])
    expect office.stranded().is_empty()
    for person in [ann, drill.gus] { expect undo_tick(drill.cy.client, person).status() == 204 }
    expect office.stranded().is_empty()

    drill.tick_off([ann])
    expect office.enter("gus", "north") == "no_escort"
    expect office.enter("ann", "north") == "allowed"
    expect drill.lines()[0] == "ann missing in lab"
    expect office.enter("gus", "north") == "allowed"
  })
}

test "a safe guest isn't stranded by a pass that has ended" {
  with_server(() => {
    drill = start_drill()
    wait(day)
    expect drill.office.stranded() == ["gus in lab"]
    drill.tick_off([drill.gus])
    expect drill.office.stranded().is_empty()
  })
}

test "a safe colleague can't accept a guest who needs an escort there" {
  with_server(() => {
    drill = set_up_drill()
    (office, bo) = (drill.office, drill.office.bo)
    expect office.enter("bo", "north") == "allowed"
    expect offer(office.ann.client, drill.gus, bo.id).status() == 204
    expect start_evacuation(drill.cy.client).status() == 201
    drill.tick_off([bo.id])
    refused = accept(bo.client, drill.gus)
    expect refused.status() == 409 and refused.text_at("error") == "not_with_guest"
    expect undo_tick(drill.cy.client, bo.id).status() == 204
    expect accept(bo.client, drill.gus).status() == 204
    expect drill.read().text_at("people.2.host.id") == bo.id
  })
}

test "a forced closing leaves the missing where they are, and is kept for the fire log" {
  with_server(() => {
    drill = start_drill()
    (office, cy) = (drill.office, drill.cy.client)
    drill.tick_off([office.ann.id, office.bo.id])
    expect close(cy, force).status() == 403
    for body in ["", `{}`, `{"force": false}`] {
      refused = close(office.rita, body)
      expect refused.status() == 409 and refused.text_at("error") == "still_missing"
    }

    for body in [`{"force": "yes"}`, "force"] { expect close(office.rita, body).status() == 400 }
    expect office.roll_call().size == 3
    before = drill.read()
    closed = close(office.rita, force)
    expect closed.status() == 200 and counts_of(closed) == (1, 2)
    expect statuses_of(closed) == ["gus missing in lab", "ann safe in lab", "bo safe in lobby"]
    expect closed.json_at("people") == before.json_at("people")
    expect closed.json_at("closed_by")
      == json.object().put("id", id_of(cy, "rita")).put("name", "rita").finish()
    expect closed.text_at("closed_at") >= closed.text_at("people.2.ticked_at")
    expect office.roll_call() == ["gus in lab"] and office.stranded() == ["gus in lab"]

    for reply in [drill.read(), tick(cy, drill.gus), close(office.rita)] {
      expect reply.status() == 404
    }

    path = "/evacuations/{closed.text_at("id")}"
    for reply in [
      cy.put("{path}/safe/{drill.gus}", ""),
      cy.put("{path}/safe/nobody", ""),
      cy.delete("{path}/safe/{office.ann.id}"),
      office.rita.post("{path}/close", force),
    ] {
      expect reply.status() == 409 and reply.text_at("error") == "closed"
    }

    for door in ["north", "front"] { expect office.leave("gus", door) == "way_out" }
    start([])
    expect office.rita.get(path).body == closed.body
    expect cy.get(path).status() == 403
  })
}

test "after a closing people badge back in, and the next evacuation starts afresh" {
  with_server(() => {
    drill = start_drill()
    office = drill.office
    expect offer(office.ann.client, drill.gus, office.bo.id).status() == 204
    passes = office.rita.get("/passes").body
    drill.tick_off(drill.all_three())
    expect close(office.rita).status() == 200
    expect office.roll_call().is_empty() and office.rita.get("/passes").body == passes
    expect office.enter("gus", "front") == "allowed"
    expect office.enter("gus", "north") == "no_escort"
    for badge in ["ann", "gus"] { expect office.enter(badge, "north") == "allowed" }
    second = start_evacuation(office.bo.client)
    expect statuses_of(second) == ["ann missing in lab", "gus missing in lab"]

    listed = office.rita.get("/evacuations")
    expect listed.int_at("evacuations.size") == 2 and not listed.body.contains("people")
    for at, (name, missing, safe) in [("bo", 2, 0), ("cy", 0, 3)] {
      expect listed.text_at("evacuations.{at}.started_by.name") == name
      expect listed.int_at("evacuations.{at}.missing") == missing
      expect listed.int_at("evacuations.{at}.safe") == safe
    }

    // The first one's id doesn't reach the second.
    first = "/evacuations/{listed.text_at("evacuations.1.id")}"
    expect office.rita.put("{first}/safe/{drill.gus}", "").text_at("error") == "closed"
    expect close(office.rita, force).status() == 200
    expect office.rita.get("/evacuations").text_at("evacuations.0.id") == second.text_at("id")
    expect drill.cy.client.get("/evacuations").status() == 403
  })
}

test "when a closing races with an entry and an undo, nobody who is missing is signed out" {
  with_server(() => {
    drill = start_drill()
    office = drill.office
    drill.tick_off(drill.all_three())
    (closed, reason, undone) = simulate(
      only: [],
      () => tasks.all(
        () => close(office.rita, force),
        () => office.enter("ann", "north"),
        () => undo_tick(drill.cy.client, office.bo.id).status(),
      ),
    )

    expect reason == "allowed" and undone is 204 | 404
    expect statuses_of(closed).has("bo missing in lobby") == (undone == 204)
    expect office.roll_call()
      == if undone == 204 { ["ann in lab", "bo in lobby"] } else { ["ann in lab"] }
  })
}

test "whatever fails, a closing happens altogether or not at all" {
  with_server(() => {
    drill = start_drill()
    office = drill.office
    drill.tick_off([office.ann.id, office.bo.id])
    open = drill.read()
    reply = simulate(() => close(office.rita, force))
    now = office.rita.get("/evacuations/{open.text_at("id")}")
    expect now.json_at("people") == open.json_at("people")
    is_closed = now.body.contains("closed_at")
    expect office.roll_call().size == if is_closed { 1 } else { 3 }
    expect drill.read().status() == if is_closed { 404 } else { 200 }
    if reply.end is :status(200) { expect now.body == reply.body }
  })
}

test "a change to an evacuation that can't be saved changes nothing, and the way out opens" {
  with_server(() => {
    drill = start_drill()
    (office, cy) = (drill.office, drill.cy.client)
    drill.tick_off([office.ann.id])
    before = drill.read().body
    set_disk_fault(each(scenarios.DiskFault.full, :error))
    for reply in [tick(cy, drill.gus), undo_tick(cy, office.ann.id), close(office.rita, force)] {
      expect reply.status() >= 500
    }

    expect drill.read().body == before and office.roll_call().size == 3
    expect office.leave("bo", "front") == "way_out"
  })
}
