// These tests run the real server on a simulated network, disk and clock.
import server/scenarios { TestClient, anonymous, as_user, kill, start }

fn with_server(scene: fn()) {
  scenarios.run(main, settings: ["ADMIN_NAME=olive", "ADMIN_PASSWORD=olive password"], scene)
}

fn log_in(name: Str) -> TestClient {
  as_user(name)
    .with_login(anonymous().post("/login", "name={name}&password={name}+password", :form))
}

test "the owner is added once, and can log in and out" with scenarios {
  with_server(() => {
    kill()
    start([])
    olive = log_in("olive")
    staff = olive.get("/staff")
    expect staff.int_at("staff.size") == 1 and staff.text_at("staff.0.role") == "owner"
    expect olive.post("/logout", "").status() == 204
    expect olive.get("/staff").status() == 401
  })
}
