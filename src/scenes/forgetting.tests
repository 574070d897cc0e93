// Forgetting a guest's name.
import tasks
import server/scenarios { Reply, anonymous, day, power_loss, set_disk_fault, start, wait }
import /src/main { with_server }
import ./helpers/calls {
  cancel, check_out, close, current, force, forget, new_pass, offer, start_evacuation, tick,
}
import ./helpers/office { Office, open_office }
import ./helpers/replies { places_of, statuses_of }

with scenarios

fn Office.check_out_and_forget(self, pass: Str) {
  @check_out(pass)
  expect forget(@rita, pass).status() == 204
}

fn Office.issue_with_key(self, name: Str) -> Reply {
  @rita.with_header("idempotency-key", "for-{name}").post("/passes", new_pass(name, @ann.id))
}

// Returns the reply's body, with "Former guest" in place of Gus's name.
fn without_gus(reply: Reply) -> Text {
  expect reply.body.contains(`"name":"gus"`)
  reply.body.replace(`"name":"gus"`, `"name":"Former guest"`)
}

test "forgetting a guest changes just the name on their pass, once and for good" {
  with_server(() => {
    office = open_office()
    gus = office.welcome("gus")
    office.check_out(gus)
    before = office.rita.get("/passes/{gus}")
    expect before.text_at("status") == "checked_out"
    for _ in 0..2 {
      expect forget(office.rita, gus).status() == 204
      for viewer in [office.rita, office.ann.client] {
        expect viewer.get("/passes/{gus}").body == without_gus(before)
      }
    }

    power_loss()
    start([])
    expect office.rita.get("/passes/{gus}").body == without_gus(before)
  })
}

test "a guest can't be forgotten until they're checked out, even if their pass has ended" {
  with_server(() => {
    office = open_office()
    gus = office.welcome("gus")
    refused = forget(office.rita, gus)
    expect refused.status() == 409 and refused.text_at("error") == "not_checked_out"
    expect office.roll_call() == ["gus in lobby"]
    if each("canceled", "expired") == "canceled" {
      expect cancel(office.rita, gus).status() == 204
    } else {
      wait(day)
    }

    expect office.leave("gus", "front") == "way_out"
    again = forget(office.rita, gus)
    expect again.status() == 409 and again.text_at("error") == "not_checked_out"
    expect office.name_on(gus) == "gus"
    office.check_out_and_forget(gus)
  })
}

test "only reception and the roles over it have a name forgotten, and only a guest's" {
  with_server(() => {
    office = open_office()
    gus = office.welcome("gus")
    office.check_out(gus)
    expect forget(office.ann.client, gus).status() == 403
    expect forget(anonymous(), gus).status() == 401
    for id in [office.ann.id, "nobody", "x".repeat(4000)] {
      expect forget(office.rita, id).status() == 404
    }

    expect office.name_on(gus) == "gus"
    expect office.rita.get("/staff").text_at("staff.2.name") == "ann"
    expect forget(office.olive, gus).status() == 204
    expect office.name_on(gus) == "Former guest"
  })
}

test "forgetting a guest leaves another pass with their name and badge alone" {
  with_server(() => {
    office = open_office()
    first = office.welcome("gus")
    office.check_out(first)
    second = office.rita.post("/passes", new_pass("gus", office.bo.id))
    expect forget(office.rita, first).status() == 204
    expect office.enter("gus", "front") == "allowed"
    roll_call = office.rita.get("/roll-call")
    expect places_of(roll_call) == ["gus in lobby"]
    expect roll_call.text_at("people.0.id") == second.text_at("id")
    expect roll_call.text_at("people.0.host.id") == office.bo.id
    expect office.rita.get("/passes").json_at("passes") == "[{second.body}]"
  })
}

test "a forgotten guest stays checked out" {
  with_server(() => {
    office = open_office()
    gus = office.welcome("gus")
    office.check_out_and_forget(gus)
    for refused in [office.give_badge(gus, "spare"), offer(office.rita, gus, office.bo.id)] {
      expect refused.status() == 409 and refused.text_at("error") == "checked_out"
    }

    expect office.enter("gus", "front") == "unknown_badge"
    expect office.leave("gus", "front") == "way_out"
    expect office.roll_call().is_empty()
  })
}

test "a guest who is forgotten during an evacuation stays on its list, and keeps their tick" {
  with_server(() => {
    office = open_office()
    gus = office.welcome("gus")
    expect start_evacuation(office.ann.client).status() == 201
    if each(true, false) { expect tick(office.ann.client, gus).status() == 204 }
    office.check_out(gus)
    before = office.ann.client.get(current)
    expect forget(office.rita, gus).status() == 204
    after = office.ann.client.get(current)
    expect after.body == without_gus(before)
    expect close(office.rita, force).json_at("people") == after.json_at("people")
  })
}

test "an evacuation that was closed before a guest is forgotten stays as it was" {
  with_server(() => {
    office = open_office()
    gus = office.welcome("gus")
    expect start_evacuation(office.ann.client).status() == 201
    closed = close(office.rita, force)
    expect statuses_of(closed) == ["gus missing in lobby"]
    office.check_out_and_forget(gus)
    expect office.name_on(gus) == "Former guest"
    expect office.rita.get("/evacuations/{closed.text_at("id")}").body == closed.body
  })
}

test "forgetting gets an error, and changes nothing, if it can't be saved" {
  with_server(() => {
    office = open_office()
    gus = office.welcome("gus")
    office.check_out(gus)
    set_disk_fault(each(scenarios.DiskFault.full, :error))
    refused = forget(office.rita, gus)
    expect refused.status() >= 500 and not refused.text_at("message").is_empty()
    expect office.name_on(gus) == "gus"
    set_disk_fault(:ok)
    start([])
    expect office.name_on(gus) == "gus"
  })
}

test "whatever fails, a name that's said to be forgotten is" {
  with_server(() => {
    office = open_office()
    gus = office.welcome("gus")
    office.check_out(gus)
    before = office.rita.get("/passes/{gus}")
    reply = simulate(() => forget(office.rita, gus))
    after = office.rita.get("/passes/{gus}").body
    expect after == without_gus(before) or (reply.end is not :status(204) and after == before.body)
  })
}

test "when forgetting races with a check-out and an entry, nobody inside loses their name" {
  with_server(() => {
    office = open_office()
    gus = office.issue("gus", needs_escort: false)
    (checked_out, forgotten, reason) = simulate(
      only: [],
      () => tasks.all(
        () => check_out(office.rita, gus).status(),
        () => forget(office.olive, gus).status(),
        () => office.enter("gus", "hall"),
      ),
    )

    expect (checked_out, forgotten, reason) is (204, 204 | 409, "unknown_badge")
      | (409, 409, "allowed")
    expect office.name_on(gus) == if forgotten == 204 { "Former guest" } else { "gus" }
    expect office.roll_call() == if checked_out == 204 { [] } else { ["gus in hall"] }
  })
}

test "repeating the issue of a pass doesn't bring a forgotten name back" {
  with_server(() => {
    office = open_office()
    names = ["gus", "gwen"]
    firsts = names.map(name => office.issue_with_key(name))
    office.check_out(firsts[0].text_at("id"))
    expect forget(office.olive, firsts[0].text_at("id")).status() == 204
    if each(true, false) { start([]) }
    repeats = names.map(name => office.issue_with_key(name))
    expect repeats[0].body == without_gus(firsts[0]) and repeats[1].body == firsts[1].body
    for repeat in repeats {
      expect repeat.status() == 201 and repeat.contains("x-already-done")
    }

    expect office.rita.get("/passes").int_at("passes.size") == 1
  })
}

test "repeating the start of an evacuation doesn't bring a forgotten name back" {
  with_server(() => {
    office = open_office()
    (gus, _) = (office.welcome("gus"), office.welcome("gwen"))
    expect office.enter("ann", "front") == "allowed"
    starter = office.bo.client.with_header("idempotency-key", "the-alarm")
    first = start_evacuation(starter)
    expect start_evacuation(starter).body == first.body
    if each(true, false) { expect close(office.rita, force).status() == 200 }
    office.check_out_and_forget(gus)
    repeat = start_evacuation(starter)
    expect repeat.status() == 201 and repeat.contains("x-already-done")
    expect repeat.body == without_gus(first)
    expect office.rita.get("/evacuations").int_at("evacuations.size") == 1
  })
}

// README.md gives reception these times. A key makes the store keep the answer that had the name.
test "a forgotten name leaves the files within a day, or two after a key, and was never logged" {
  (has_key, restarts) = (each(true, false), each(true, false))
  with_server(() => {
    (office, since, name) = (open_office(), scenarios.checkpoint(), "Gustav Quill")
    gus = if has_key { office.issue_with_key(name).text_at("id") } else { office.issue(name) }
    wait(5m)
    office.check_out_and_forget(gus)
    expect scenarios.count_files_containing(name) > 0
    if restarts { start([]) }
    wait(if has_key { day * 2 } else { day })
    expect scenarios.count_files_containing(name) == 0
    expect since.places_reached(name).is_empty()
  })
}
