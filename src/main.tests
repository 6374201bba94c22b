// These tests run the real server on a simulated network, disk and clock.
import json
import server/scenarios { TestClient, anonymous, as_user, kill, start }
import ./samples { plan_json }

with scenarios

fn with_server(scene: fn()) {
  scenarios.run(main, settings: ["ADMIN_NAME=admin", "ADMIN_PASSWORD=admin password"], scene)
}

fn log_in(name: Str) -> TestClient {
  as_user(name)
    .with_login(anonymous().post("/login", "name={name}&password={name}+password", :form))
}

fn add_staff(name: Str, role: Str) -> TestClient {
  body = json.object().put("name", name).put("password", "{name} password").put("role", role)
  expect log_in("admin").post("/staff", body.finish()).status() == 201
  log_in(name)
}

test "a bridge survives a crash, and is only shown to staff" {
  with_server(() => {
    admin = log_in("admin")
    expect anonymous().put("/bridges/magere", plan_json).status() == 401
    expect admin.put("/bridges/magere", plan_json).status() == 201
    expect admin.put("/bridges/magere", plan_json).status() == 200
    kill()
    start([])
    expect admin.get("/bridges/magere").body == plan_json.replace("\n", "")
    expect admin.get("/bridges/other").status() == 404
    expect anonymous().get("/bridges/magere").status() == 401
  })
}

test "engineers enter plans, and only an admin manages staff" {
  with_server(() => {
    (keeper, engineer) = (add_staff("kees", "keeper"), add_staff("els", "engineer"))
    expect keeper.put("/bridges/magere", plan_json).status() == 403
    expect engineer.put("/bridges/magere", plan_json).status() == 201
    expect keeper.get("/bridges/magere").status() == 200
    expect engineer.get("/staff").status() == 403
    expect engineer.post("/staff", `{"name":"x","password":"a long one","role":"admin"}`).status()
      == 403

    admin = log_in("admin")
    staff = admin.get("/staff")
    expect staff.text_at("staff.1.role") == "keeper"
    expect engineer.delete("/staff/{staff.text_at("staff.1.id")}").status() == 403
    expect admin.delete("/staff/{staff.text_at("staff.0.id")}").status() == 403
    expect admin.delete("/staff/{staff.text_at("staff.1.id")}").status() == 204
    expect keeper.get("/bridges/magere").status() == 401
  })
}

test "a new password ends the old sessions" {
  with_server(() => {
    keeper = add_staff("kees", "keeper")
    changed =
      keeper.put("/password", `{"old_password":"kees password","new_password":"only mine now"}`)
    expect keeper.post("/logout", "").status() == 401
    expect as_user("kees").with_login(changed).post("/logout", "").status() == 204
  })
}

const magere = "/bridges/magere"

// Enters the sample bridge, and returns its keeper.
fn set_up_bridge() -> TestClient {
  expect log_in("admin").put(magere, plan_json).status() == 201
  add_staff("kees", "keeper")
}

fn boat_json(height_cm: Int = 900, passage_seconds: Int = 180) -> Text {
  json.object()
    .put("name", "Jacoba")
    .put("height_cm", height_cm)
    .put("direction", "upstream")
    .put("passage_seconds", passage_seconds)
    .finish()
}

fn add_boat(keeper: TestClient, height_cm: Int = 900, passage_seconds: Int = 180) -> Int {
  keeper.post("{magere}/boats", boat_json(height_cm, passage_seconds)).int_at("id")
}

test "a keeper lists the waiting boats, and is told which need an opening" {
  with_server(() => {
    keeper = set_up_bridge()
    (low, tall) = (add_boat(keeper, height_cm: 200), add_boat(keeper))
    waiting = keeper.get("{magere}/boats")
    expect waiting.json_at("boats.0.needs_opening") == "false"
    expect waiting.json_at("boats.1.needs_opening") == "true"

    expect keeper.delete("/bridges/other/boats/{low}").status() == 404
    expect keeper.delete("{magere}/boats/{low}").status() == 204
    expect keeper.get("{magere}/boats").int_at("boats.0.id") == tall
    expect keeper.post("/bridges/other/boats", boat_json()).status() == 404
    expect keeper.post("{magere}/boats", boat_json(height_cm: -1)).status() == 400
  })
}
