// Issuing, listing and ending passes, and giving out badges.
import tasks
import server/scenarios { wait }
import /src/main { with_server }
import ./helpers/calls { cancel, check_out, dismiss, new_pass, offer, take_badge }
import ./helpers/office { open_office }

with scenarios

test "a pass lasts until the office's midnight, unless it's canceled" {
  with_server(() => {
    office = open_office()
    (gus, gwen) = (office.issue("gus"), office.issue("gwen"))
    expect cancel(office.rita, gwen).status() == 204
    expect office.rita.get("/passes/{gwen}").text_at("status") == "canceled"
    wait(13h + 55m)
    expect office.rita.get("/passes/{gus}").text_at("status") == "valid"
    wait(5m)
    expect office.rita.get("/passes/{gus}").text_at("status") == "expired"
  })
}

test "only reception issues a pass, and only for a current employee's guest" {
  with_server(() => {
    office = open_office()
    expect office.ann.client.post("/passes", new_pass("gus", office.ann.id)).status() == 403
    expect dismiss(office.olive, office.bo.id).status() == 204
    for host in [office.bo.id, office.issue("gwen"), "nobody", "x".repeat(60_000)] {
      expect office.rita.post("/passes", new_pass("gus", host)).text_at("error") == "not_a_host"
    }
  })
}

test "a badge has one holder, even if two desks hand it out at once" {
  with_server(() => {
    office = open_office()
    statuses = simulate(only: [], () => tasks.map([office.rita, office.olive], desk => {
      desk.post("/passes", new_pass("gus", office.ann.id)).status()
    }))

    expect statuses.sorted() == [201, 409]
    expect office.give_badge(office.bo.id, "ann").text_at("error") == "badge_in_use"
    expect take_badge(office.rita, office.ann.id).status() == 204
    expect office.give_badge(office.bo.id, "ann").status() == 204
  })
}

test "reception lists every open visit, and a host their own and those on offer" {
  with_server(() => {
    office = open_office()
    (gus, gwen, gil) = (office.issue("gus"), office.issue("gwen"), office.issue("gil"))
    office.check_out(gus)
    expect offer(office.ann.client, gil, office.bo.id).status() == 204
    expect office.ann.client.get("/passes").int_at("passes.size") == 2
    offered = office.bo.client.get("/passes")
    expect offered.int_at("passes.size") == 1 and offered.text_at("passes.0.id") == gil

    first = office.rita.get("/passes?limit=1")
    expect first.text_at("passes.0.id") == gwen
    expect office.rita.get("/passes?from={first.text_at("next")}").text_at("passes.0.id") == gil
  })
}

test "checking a guest out frees their badge, unless they're in a restricted area" {
  with_server(() => {
    office = open_office()
    gus = office.issue("gus")
    for badge in ["ann", "gus"] { expect office.enter(badge, "hall") == "allowed" }
    expect check_out(office.rita, gus).text_at("error") == "still_inside"
    expect office.rita.get("/passes/{gus}").text_at("status") == "valid"
    expect office.leave("gus", "hall") == "way_out"
    office.check_out(gus)
    expect office.rita.get("/passes/{gus}").text_at("status") == "checked_out"
    expect office.enter("gus", "front") == "unknown_badge"
    expect office.give_badge(gus, "gus").text_at("error") == "checked_out"
    expect offer(office.rita, gus, office.bo.id).text_at("error") == "checked_out"

    // Checking the first guest out again doesn't touch the badge's next holder.
    _ = office.issue("gus")
    expect office.enter("gus", "front") == "allowed"
    office.check_out(gus)
    expect office.roll_call() == ["ann in hall", "gus in lobby"]
  })
}

test "when a check-out races with an entry, nobody is in the hall and off the roll call" {
  with_server(() => {
    office = open_office()
    gus = office.issue("gus", needs_escort: false)
    expect office.enter("gus", "front") == "allowed"
    (status, reason) = simulate(
      only: [],
      () => tasks.all(
        () => check_out(office.rita, gus).status(),
        () => office.enter("gus", "hall"),
      ),
    )

    expect (status, reason) is (204, "unknown_badge") | (409, "allowed")
    expect office.roll_call() == if status == 204 { [] } else { ["gus in hall"] }
  })
}
