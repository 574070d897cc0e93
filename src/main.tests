// These tests run the real server on a simulated network, disk and clock.
import json
import tasks
import server/scenarios { Reply, TestClient, anonymous, as_user, kill, start, wait }

fn with_server(scene: fn()) {
  // A scene starts at 10:00 on 1 March 2027 in this zone.
  scenarios.run(
    main,
    settings: ["TIME_ZONE=Europe/Berlin", "ADMIN_NAME=olive", "ADMIN_PASSWORD=olive password"],
    scene,
  )
}

fn log_in(name: Str) -> TestClient {
  as_user(name)
    .with_login(anonymous().post("/login", "name={name}&password={name}+password", :form))
}

test "the owner is added once, and can log in and out" with scenarios {
  with_server(() => {
    kill()
    start([])
    olive = log_in("olive")
    staff = olive.get("/staff")
    expect staff.int_at("staff.size") == 1 and staff.text_at("staff.0.role") == "owner"
    expect olive.post("/logout", "").status() == 204
    expect olive.get("/staff").status() == 401
  })
}

data Colleague { id: Text, client: TestClient }

fn invite(admin: TestClient, name: Str, role: Str) -> Reply {
  body = json.object().put("login", name).put("name", name).put("role", role).finish()
  admin.post("/staff", body)
}

fn join(name: Str, invitation: Reply) -> Reply {
  body = json.object().put("code", invitation.text_at("code")).put("password", "{name} password")
  anonymous().post("/join", body.finish())
}

fn hire(admin: TestClient, name: Str, role: Str) -> Colleague {
  invitation = invite(admin, name, role)
  expect join(name, invitation).status() == 204
  Colleague { id: invitation.text_at("id"), client: log_in(name) }
}

test "an invitation works once, and a login belongs to one employee" with scenarios {
  with_server(() => {
    olive = log_in("olive")
    invitation = invite(olive, "ann", "host")
    expect invite(olive, "ann", "reception").status() == 409
    expect join("ann", invitation).status() == 204
    expect join("thief", invitation).status() == 403
    expect invite(olive, "Ann", "host").status() == 409
    expect log_in("ann").get("/staff").text_at("staff.1.role") == "host"
  })
}

test "only an administrator manages staff, and only those of a lower role" with scenarios {
  with_server(() => {
    olive = log_in("olive")
    (ada, abe) = (hire(olive, "ada", "admin"), hire(olive, "abe", "admin"))
    rita = hire(ada.client, "rita", "reception")
    expect invite(rita.client, "ann", "host").status() == 403
    expect invite(ada.client, "oz", "owner").status() == 403
    expect ada.client.post("/staff/{abe.id}/dismiss", "").status() == 403
    expect ada.client.post("/staff/{abe.id}/invitation", "").status() == 403
    expect ada.client.post("/staff/nobody/dismiss", "").status() == 404
    expect olive.put("/staff/{abe.id}/role", `{"role":"host"}`).status() == 204
    expect invite(abe.client, "ann", "host").status() == 403
  })
}

test "a dismissal ends someone's sessions and the invitations that they made" with scenarios {
  with_server(() => {
    olive = log_in("olive")
    ada = hire(olive, "ada", "admin")
    spare = invite(ada.client, "spare", "admin")
    expect olive.post("/staff/{ada.id}/dismiss", "").status() == 204
    expect ada.client.get("/staff").status() == 401
    expect olive.get("/staff").json_at("staff.1.is_dismissed") == "true"
    expect join("spare", spare).status() == 403
    expect olive.post("/staff/{ada.id}/reinstate", "").status() == 204
    expect log_in("ada").get("/staff").json_at("staff.1.is_dismissed") == "false"
  })
}

test "a password can be changed, or replaced by a new invitation" with scenarios {
  with_server(() => {
    olive = log_in("olive")
    ann = hire(olive, "ann", "host")
    changed =
      ann.client.put("/password", `{"old_password":"ann password","password":"forgettable"}`)
    session = as_user("ann").with_login(changed)
    expect ann.client.get("/staff").status() == 401 and session.get("/staff").status() == 200
    invitation = olive.post("/staff/{ann.id}/invitation", "")
    expect session.get("/staff").status() == 401
    expect join("ann", invitation).status() == 204
    expect log_in("ann").get("/staff").status() == 200
  })
}

// outside - lobby - hall - lab, with a fire exit from the lab. The vault is off the hall, and has a
// sideways door to the lab.
const office_plan = `
  {
    "areas": {
      "lobby": {"name": "Lobby", "is_restricted": false},
      "hall": {"name": "Hall", "is_restricted": true},
      "lab": {"name": "Lab", "is_restricted": true},
      "vault": {"name": "Vault", "is_restricted": true}
    },
    "doors": {
      "front": {"inner": "lobby", "outer": "outside"},
      "hall": {"inner": "hall", "outer": "lobby"},
      "lab": {"inner": "lab", "outer": "hall"},
      "fire": {"inner": "lab", "outer": "outside"},
      "vault": {"inner": "vault", "outer": "hall"},
      "side": {"inner": "vault", "outer": "lab", "is_sideways": true}
    }
  }
  `

test "an administrator replaces the plan, unless the new one would trap someone" with scenarios {
  with_server(() => {
    olive = log_in("olive")
    rita = hire(olive, "rita", "reception").client
    expect rita.put("/plan", office_plan).status() == 403
    expect olive.put("/plan", office_plan).status() == 204
    saved = rita.get("/plan")
    expect saved.text_at("doors.fire.inner") == "lab"
    expect olive.put("/plan", saved.body).status() == 204

    refused =
      olive.put("/plan", `{"areas":{"cell":{"name":"Cell","is_restricted":true}},"doors":{}}`)
    expect refused.status() == 400 and refused.text_at("error") == "no_way_out"
    expect refused.text_at("field") == "areas.cell"
    expect rita.get("/plan").body == saved.body
  })
}

// Olive is the owner, Rita is at reception, and Ann and Bo are hosts. A badge's code is its
// holder's name.
data Office { olive: TestClient, rita: TestClient, ann: Colleague, bo: Colleague }

fn open_office() -> Office {
  olive = log_in("olive")
  expect olive.put("/plan", office_plan).status() == 204
  rita = hire(olive, "rita", "reception").client
  office = Office { olive, rita, ann: hire(olive, "ann", "host"), bo: hire(olive, "bo", "host") }
  expect office.give_badge(office.ann.id, "ann").status() == 204
  expect office.give_badge(office.bo.id, "bo").status() == 204
  office
}

fn Office.give_badge(self, id: Str, badge: Str) -> Reply {
  @rita.put("/people/{id}/badge", json.object().put("badge", badge).finish())
}

fn new_pass(name: Str, host: Str, needs_escort: Bool = true) -> Text {
  body = json.object().put("name", name).put("badge", name).put("host", host)
  body.put("needs_escort", needs_escort).finish()
}

// Returns the id of a pass for a guest of Ann's.
fn Office.issue(self, name: Str, needs_escort: Bool = true) -> Text {
  @rita.post("/passes", new_pass(name, @ann.id, needs_escort)).text_at("id")
}

test "a pass lasts until the office's midnight, unless it's canceled" with scenarios {
  with_server(() => {
    office = open_office()
    (gus, gwen) = (office.issue("gus"), office.issue("gwen"))
    expect office.rita.post("/passes/{gwen}/cancel", "").status() == 204
    expect office.rita.get("/passes/{gwen}").text_at("status") == "canceled"
    wait(13h + 55m)
    expect office.rita.get("/passes/{gus}").text_at("status") == "valid"
    wait(5m)
    expect office.rita.get("/passes/{gus}").text_at("status") == "expired"
  })
}

test "only reception issues a pass, and only for a current employee's guest" with scenarios {
  with_server(() => {
    office = open_office()
    expect office.ann.client.post("/passes", new_pass("gus", office.ann.id)).status() == 403
    expect office.olive.post("/staff/{office.bo.id}/dismiss", "").status() == 204
    for host in [office.bo.id, office.issue("gwen"), "nobody", "x".repeat(60_000)] {
      expect office.rita.post("/passes", new_pass("gus", host)).text_at("error") == "not_a_host"
    }
  })
}

test "a host sees their own guest's pass, without its badge" with scenarios {
  with_server(() => {
    office = open_office()
    gus = office.issue("gus")
    expect office.rita.get("/passes/{gus}").text_at("badge") == "gus"
    seen = office.ann.client.get("/passes/{gus}")
    expect seen.text_at("name") == "gus" and not seen.body.contains("badge")
    expect office.bo.client.get("/passes/{gus}").status() == 404
  })
}

test "a badge has one holder, even if two desks hand it out at once" with scenarios {
  with_server(() => {
    office = open_office()
    statuses = simulate(only: [], () => tasks.map([office.rita, office.olive], desk => {
      desk.post("/passes", new_pass("gus", office.ann.id)).status()
    }))

    expect statuses.sorted() == [201, 409]
    expect office.give_badge(office.bo.id, "ann").text_at("error") == "badge_in_use"
    expect office.rita.delete("/people/{office.ann.id}/badge").status() == 204
    expect office.give_badge(office.bo.id, "ann").status() == 204
  })
}
