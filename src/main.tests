// These tests run the real server on a simulated network, disk and clock.
import server/scenarios { TestClient, anonymous, as_user, kill, start }

with scenarios

fn with_server(scene: fn()) {
  scenarios.run(main, settings: ["ADMIN_NAME=admin", "ADMIN_PASSWORD=admin password"], scene)
}

fn log_in(name: Str) -> TestClient {
  as_user(name)
    .with_login(anonymous().post("/login", "name={name}&password={name}+password", :form))
}

const plan = `{"name":"Magere Brug","clearance_cm":250,"raising_seconds":60,"lowering_seconds":60,"daily_allowance":50000}`

test "a bridge survives a crash, and is only shown to staff" {
  with_server(() => {
    admin = log_in("admin")
    expect anonymous().put("/bridges/magere", plan).status() == 401
    expect admin.put("/bridges/magere", plan).status() == 201
    expect admin.put("/bridges/magere", plan).status() == 200
    kill()
    start([])
    expect admin.get("/bridges/magere").body == plan
    expect admin.get("/bridges/other").status() == 404
    expect anonymous().get("/bridges/magere").status() == 401
  })
}
