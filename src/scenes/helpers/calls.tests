// The calls that the scenes make, each as the client that it's given.
import json
import server/scenarios { Reply, TestClient, anonymous, as_user }

pub fn log_in(name: Str) -> TestClient {
  as_user(name)
    .with_login(anonymous().post("/login", "name={name}&password={name}+password", :form))
}

pub data Colleague { id: Text, client: TestClient }

pub fn invite(admin: TestClient, name: Str, role: Str) -> Reply {
  body = json.object().put("login", name).put("name", name).put("role", role).finish()
  admin.post("/staff", body)
}

pub fn join(name: Str, invitation: Reply) -> Reply {
  body = json.object().put("code", invitation.text_at("code")).put("password", "{name} password")
  anonymous().post("/join", body.finish())
}

pub fn hire(admin: TestClient, name: Str, role: Str) -> Colleague {
  invitation = invite(admin, name, role)
  expect join(name, invitation).status() == 204
  Colleague { id: invitation.text_at("id"), client: log_in(name) }
}

pub fn invite_again(admin: TestClient, id: Str) -> Reply {
  admin.post("/staff/{id}/invitation", "")
}

pub fn set_role(admin: TestClient, id: Str, role: Str) -> Reply {
  admin.put("/staff/{id}/role", json.object().put("role", role).finish())
}

pub fn dismiss(admin: TestClient, id: Str) -> Reply { admin.post("/staff/{id}/dismiss", "") }

pub fn reinstate(admin: TestClient, id: Str) -> Reply { admin.post("/staff/{id}/reinstate", "") }

// Returns the id of the employee who has this login.
pub fn id_of(client: TestClient, login: Str) -> Text {
  staff = client.get("/staff")
  for at in 0..staff.int_at("staff.size") {
    if staff.text_at("staff.{at}.login") == login { return staff.text_at("staff.{at}.id") }
  }

  panic("nobody has that login")
}

pub fn new_reader(admin: TestClient, door: Str) -> TestClient {
  reader_with(door, admin.post("/doors/{door}/key", ""))
}

pub fn reader_with(door: Str, issued: Reply) -> TestClient {
  as_user("{door} reader").with_header("authorization", "Bearer {issued.text_at("key")}")
}

pub fn swipe_body(badge: Str, direction: Str) -> Text {
  json.object().put("badge", badge).put("direction", direction).finish()
}

pub fn new_pass(name: Str, host: Str, needs_escort: Bool = true) -> Text {
  body = json.object().put("name", name).put("badge", name).put("host", host)
  body.put("needs_escort", needs_escort).finish()
}

pub fn cancel(by: TestClient, pass: Str) -> Reply { by.post("/passes/{pass}/cancel", "") }

pub fn check_out(by: TestClient, pass: Str) -> Reply { by.post("/passes/{pass}/check-out", "") }

pub fn forget(by: TestClient, pass: Str) -> Reply { by.post("/passes/{pass}/forget", "") }

pub fn offer(by: TestClient, pass: Str, to: Str) -> Reply {
  by.put("/passes/{pass}/handover", json.object().put("to", to).finish())
}

pub fn accept(by: TestClient, pass: Str) -> Reply { by.post("/passes/{pass}/handover/accept", "") }

pub fn take_badge(by: TestClient, id: Str) -> Reply { by.delete("/people/{id}/badge") }

pub fn sign_out(by: TestClient, id: Str) -> Reply { by.post("/people/{id}/sign-out", "") }

pub const current = "/evacuations/current"

pub fn start_evacuation(by: TestClient) -> Reply { by.post("/evacuations", "") }

pub fn tick(by: TestClient, person: Str) -> Reply { by.put("{current}/safe/{person}", "") }

pub fn undo_tick(by: TestClient, person: Str) -> Reply { by.delete("{current}/safe/{person}") }

pub const force = `{"force": true}`

pub fn close(by: TestClient, body: Str = "") -> Reply { by.post("{current}/close", body) }
