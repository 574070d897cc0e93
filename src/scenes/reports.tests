// The roll call and the stranded list.
import server/scenarios { anonymous, day, set_disk_fault, wait }
import /src/main { with_server }
import ./helpers/calls { cancel, dismiss, start_evacuation }
import ./helpers/office { open_office, open_two_door_office }

with scenarios

test "a lost badge, an expired pass or a dismissal leaves someone on the roll call once" {
  with_server(() => {
    office = open_office()
    gus = office.issue("gus")
    for badge in ["ann", "gus", "gus"] { expect office.enter(badge, "hall") == "allowed" }
    expect office.give_badge(gus, "spare").status() == 204
    expect office.enter("gus", "front") == "unknown_badge"
    expect office.leave("spare", "hall") == "way_out"
    expect dismiss(office.olive, office.ann.id).status() == 204
    wait(day)
    expect office.roll_call() == ["ann in hall", "gus in lobby"]
    expect office.bo.client.get("/roll-call").int_at("count") == 2
    expect anonymous().get("/roll-call").status() == 401
  })
}

test "a guest is stranded while their host is elsewhere or dismissed" {
  with_server(() => {
    office = open_office()
    _ = (office.issue("gus"), office.issue("free", needs_escort: false), office.issue("waiting"))
    expect office.enter("waiting", "front") == "allowed"
    for badge in ["ann", "bo", "gus", "free"] { expect office.enter(badge, "hall") == "allowed" }
    expect office.stranded().is_empty()

    expect office.enter("ann", "lab") == "allowed"
    expect office.stranded() == ["gus in hall"]
    report = office.rita.get("/stranded")
    expect report.json_at("people.0.lacks_escort") == "true"
    expect report.text_at("people.0.host.name") == "ann"

    expect office.leave("ann", "lab") == "way_out"
    expect office.stranded().is_empty()
    expect dismiss(office.olive, office.ann.id).status() == 204
    expect office.stranded() == ["gus in hall"]
  })
}

test "a guest whose pass has ended is stranded until they leave" {
  with_server(() => {
    office = open_office()
    (gus, _) = (office.issue("gus"), office.issue("gwen"))
    for badge in ["gus", "gwen"] { expect office.enter(badge, "front") == "allowed" }
    expect cancel(office.rita, gus).status() == 204
    expect office.stranded() == ["gus in lobby"]
    expect office.leave("gus", "front") == "way_out"
    wait(day)
    expect office.stranded() == ["gwen in lobby"]
    expect office.rita.get("/stranded").text_at("people.0.pass") == "expired"
  })
}

test "the roll call sorts names by their bytes" {
  with_server(() => {
    office = open_two_door_office()
    for name in ["Émile", "de Vries", "Zoe"] { _ = office.welcome(name) }
    expect office.roll_call() == ["Zoe in lobby", "de Vries in lobby", "Émile in lobby"]
  })
}

test "a full disk stops entries and evacuations, but not the roll call or the health check" {
  with_server(() => {
    office = open_two_door_office()
    _ = office.issue("gus")
    expect office.enter("ann", "front") == "allowed"
    set_disk_fault(:full)
    expect office.swipe("gus", "front", "inward").status() >= 500
    expect start_evacuation(office.rita).status() >= 500
    expect anonymous().get("/healthz").status() == 200
    expect office.roll_call() == ["ann in lobby"]
  })
}
