// Handing a guest over to a colleague.
import tasks
import server/scenarios { wait }
import /src/main { with_server }
import ./helpers/calls { accept, dismiss, hire, offer }
import ./helpers/office { open_office, open_two_door_office }

with scenarios

test "the old host is the escort until a colleague who is with the guest accepts" {
  with_server(() => {
    office = open_office()
    gus = office.issue("gus")
    for badge in ["ann", "gus"] { expect office.enter(badge, "hall") == "allowed" }
    expect office.enter("bo", "lab") == "allowed"
    expect accept(office.bo.client, gus).status() == 404
    expect offer(office.ann.client, gus, office.bo.id).status() == 204
    expect office.enter("gus", "lab") == "no_escort"
    expect accept(office.bo.client, gus).text_at("error") == "not_with_guest"
    expect accept(office.rita, gus).text_at("error") == "not_offered"

    expect office.leave("bo", "lab") == "way_out"
    expect accept(office.bo.client, gus).status() == 204
    expect office.enter("ann", "lab") == "allowed"
    expect office.enter("gus", "lab") == "no_escort"
    expect office.stranded().is_empty()
    for badge in ["bo", "gus"] { expect office.enter(badge, "lab") == "allowed" }
    expect offer(office.ann.client, gus, office.ann.id).status() == 404
  })
}

test "an offer can be declined but not passed on, and reception can make one" {
  with_server(() => {
    office = open_office()
    (gus, cy) = (office.issue("gus"), hire(office.olive, "cy", "host"))
    expect offer(office.ann.client, gus, office.ann.id).text_at("error") == "same_host"
    expect offer(office.ann.client, gus, gus).text_at("error") == "not_a_host"
    expect offer(office.ann.client, gus, office.bo.id).status() == 204
    expect offer(office.bo.client, gus, cy.id).status() == 403
    expect office.bo.client.delete("/passes/{gus}/handover").status() == 204
    expect accept(office.bo.client, gus).status() == 404

    expect dismiss(office.olive, office.ann.id).status() == 204
    expect offer(office.rita, gus, cy.id).status() == 204
    expect accept(cy.client, gus).status() == 204
    expect office.rita.get("/passes/{gus}").text_at("host") == cy.id
  })
}

test "a handover needs no recent swipe, and then the guest follows only the new host" {
  with_server(() => {
    office = open_two_door_office()
    gus = office.issue("gus")
    for badge in ["ann", "gus"] { expect office.enter(badge, "north") == "allowed" }
    expect office.enter("bo", "south") == "allowed"
    wait(1h)
    expect offer(office.ann.client, gus, office.bo.id).status() == 204
    expect accept(office.bo.client, gus).status() == 204
    expect office.enter("ann", "store-door") == "allowed"
    expect office.enter("gus", "store-door") == "no_escort"
    expect office.roll_call() == ["bo in lab", "gus in lab", "ann in store"]
    expect office.stranded().is_empty()

    for badge in ["bo", "gus"] { expect office.enter(badge, "store-door") == "allowed" }
    wait(1h)
    expect office.leave("gus", "store-door") == "way_out"
    expect office.stranded() == ["gus in lab"]
  })
}

test "when an acceptance races with a new offer, just one of them works" {
  with_server(() => {
    office = open_office()
    (gus, cy) = (office.issue("gus"), hire(office.olive, "cy", "host"))
    expect offer(office.ann.client, gus, office.bo.id).status() == 204
    (accepted, offered) = simulate(
      only: [],
      () => tasks.all(
        () => accept(office.bo.client, gus).status(),
        () => offer(office.ann.client, gus, cy.id).status(),
      ),
    )

    expect (accepted, offered) is (204, 404) | (404, 204)
    host = if accepted == 204 { office.bo.id } else { office.ann.id }
    expect office.rita.get("/passes/{gus}").text_at("host") == host
  })
}

test "when a handover races with an entry, the guest doesn't follow their old host in" {
  with_server(() => {
    office = open_office()
    gus = office.issue("gus")
    expect office.enter("ann", "hall") == "allowed"
    expect offer(office.ann.client, gus, office.bo.id).status() == 204
    outcome = simulate(
      only: [],
      () => tasks.all(
        () => accept(office.bo.client, gus).status(),
        () => office.enter("gus", "hall"),
      ),
    )

    expect outcome is (204, "no_escort") | (409, "allowed")
    expect office.stranded().is_empty()
  })
}
