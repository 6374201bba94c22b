// Roles, passwords and tokens, and removing people from the staff.
import json
import tasks
import server/scenarios { TestClient, as_user, move_clock, power_loss, served_routes, start, wait }
import ../accounts
import ../samples
import ./helpers {
  add_boat, add_staff, emergency, enter_plan, id_of, log_in, magere, preview, set_up_bridge,
  show_opening, today, try_log_in, with_server,
}
import ./replies { value_at }

with scenarios

data Listed is json.Json { id: Text, name: Text, role: accounts.Role }

fn staff(admin: TestClient) -> List<Listed> { value_at<List<Listed>>(admin.get("/staff"), "staff") }

fn staff_names(admin: TestClient) -> List<Text> { staff(admin).map(member => member.name) }

fn staff_path(admin: TestClient, name: Str) -> Text {
  id = staff(admin).first_where(member => member.name == name)?.id else panic("they're not staff")
  "/staff/{id}"
}

test "engineers enter plans, and only an admin manages staff" {
  with_server(() => {
    (keeper, engineer) = (add_staff("kees", "keeper"), add_staff("els", "engineer"))
    expect enter_plan(keeper, samples.plan()).status() == 403
    expect enter_plan(engineer, samples.plan()).status() == 201
    expect keeper.get(magere).status() == 200
    expect engineer.get("/staff").status() == 403
    expect engineer.post("/staff", `{"name":"x","password":"a long one","role":"admin"}`).status()
      == 403

    admin = log_in("admin")
    staff = admin.get("/staff")
    expect staff.text_at("staff.1.role") == "keeper"
    expect engineer.delete("/staff/{staff.text_at("staff.1.id")}").status() == 403
    expect admin.delete("/staff/{staff.text_at("staff.0.id")}").status() == 409
    expect admin.delete("/staff/{staff.text_at("staff.1.id")}").status() == 204
    expect keeper.get(magere).status() == 401
  })
}

test "a new password ends the old sessions" {
  with_server(() => {
    keeper = add_staff("kees", "keeper")
    changed =
      keeper.put("/password", `{"old_password":"kees password","new_password":"only mine now"}`)
    expect keeper.post("/logout", "").status() == 401
    expect as_user("kees").with_login(changed).post("/logout", "").status() == 204
  })
}

test "a token runs out 30 days after logging in, even if it's in use" {
  with_server(() => {
    admin = log_in("admin")
    for _ in 0..30 {
      move_clock(24h - 1m)
      expect admin.get("/bridges").status() == 200
    }

    move_clock(31m)
    expect admin.get("/bridges").status() == 401
  })
}

test "only an admin removes an admin, and an id that nobody has isn't found" {
  with_server(() => {
    admin = log_in("admin")
    for role in ["keeper", "engineer"] {
      expect add_staff(role, role).delete(staff_path(admin, "admin")).status() == 403
    }

    removed = staff_path(admin, "keeper")
    expect admin.delete(removed).status() == 204
    for path in [removed, "/staff/nobody"] { expect admin.delete(path).status() == 404 }
    expect staff_names(admin) == ["admin", "engineer"]
  })
}

test "an admin can't remove their own account, whether or not there's another admin" {
  with_server(() => {
    admin = log_in("admin")
    if each(false, true) { _ = add_staff("second", "admin") }
    before = staff(admin)
    refused = admin.delete(staff_path(admin, "admin"))
    expect refused.status() == 409 and refused.text_at("error") == "own_account"
    expect staff(admin) == before
  })
}

test "a removed admin is shut out, their openings keep their name, and the name is free again" {
  with_server(() => {
    _ = set_up_bridge()
    (admin, other) = (log_in("admin"), add_staff("second", "admin"))
    opening = emergency(other)
    expect admin.delete(staff_path(admin, "second")).status() == 204
    expect other.get("/bridges").status() == 401
      and enter_plan(other, samples.plan()).status() == 401
    expect try_log_in("second").status() == 401
    expect show_opening(admin, id_of(opening)).text_at("keeper") == "second"

    expect add_staff("second", "keeper").get("/bridges").status() == 200
    expect other.get("/bridges").status() == 401
  })
}

test "the first admin can be removed, and a restart doesn't bring them back" {
  with_server(() => {
    other = add_staff("second", "admin")
    expect other.delete(staff_path(other, "admin")).status() == 204
    if each(false, true) { power_loss() }
    start([])
    expect staff_names(other) == ["second"]
    expect try_log_in("admin").status() == 401
  })
}

test "nor does it bring back an admin who was added by hand, and then named in the settings" {
  with_server(() => {
    admin = log_in("admin")
    _ = add_staff("second", "admin")
    start(["ADMIN_NAME=second", "ADMIN_PASSWORD=second password"])
    expect admin.delete(staff_path(admin, "second")).status() == 204
    start([])
    expect staff_names(admin) == ["admin"]
  })
}

test "whoever runs the server can add a new admin, who can remove a thief" {
  with_server(() => {
    thief = add_staff("second", "admin")
    expect thief.delete(staff_path(thief, "admin")).status() == 204
    start(["ADMIN_NAME=rescue", "ADMIN_PASSWORD=rescue password"])
    rescue = log_in("rescue")
    expect rescue.delete(staff_path(rescue, "second")).status() == 204
    expect staff_names(rescue) == ["rescue"] and thief.get("/staff").status() == 401
  })
}

test "of two admins who remove each other at once, only one is removed" {
  with_server(() => {
    admins = [log_in("admin"), add_staff("second", "admin")]
    before = staff(admins[0])
    statuses = simulate(
      only: [],
      () => tasks.map_index(2, i => admins[i].delete("/staff/{before[1 - i].id}").status()),
    )
    expect statuses.sorted() == [204, 401]
    winner = if statuses[0] == 204 { 0 } else { 1 }
    expect staff(admins[winner]) == [before[winner]]
  })
}

type Person = Int where 0 <= it <= 3

// In each round, six removals are sent at once, each by one of four people and for one of them.
test "whoever removes whom, an admin is left, and just those who were removed are shut out" (
  roles: [accounts.Role; 2],
  rounds: [[(Person, Person); 6]; 3],
) {
  set_time_limit(120s)
  with_server(() => {
    clients = [
      log_in("admin"),
      add_staff("second", "admin"),
      add_staff("third", roles[0].name),
      add_staff("fourth", roles[1].name),
    ]
    everyone = staff(clients[0])
    var left = copy everyone
    for removals in rounds {
      statuses = tasks.map(
        removals,
        ((by, whom)) => clients[by].delete("/staff/{everyone[whom].id}").status(),
      )
      before = copy left
      for index, (by, whom) in removals {
        if statuses[index] != 204 { continue }
        expect before.has(everyone[by]) and everyone[by].role == :admin
        expect left.has(everyone[whom])
        left.retain(member => member != everyone[whom])
      }

      start([])
      expect left.any(member => member.role == :admin)
      for index, member in everyone {
        if not left.has(member) {
          expect clients[index].get("/bridges").status() == 401
        } else if member.role == :admin {
          expect staff(clients[index]) == left
        }
      }
    }
  })
}

test "someone who's removed while their request's body is on its way isn't answered" {
  with_server(() => {
    _ = set_up_bridge()
    (admin, other) = (log_in("admin"), add_staff("second", "admin"))
    (reply, _) = tasks.all(
      () => preview(other.with_slow_body(2s), [1], today.at("11:00:00")),
      () => {
        wait(1s)
        expect admin.delete(staff_path(admin, "second")).status() == 204
        expect add_boat(admin) == 1
      },
    )

    expect reply.status() == 401
  })
}

test "no route serves someone who's been removed, even if their request began before that" {
  with_server(() => {
    _ = set_up_bridge()
    (admin, leaver) = (log_in("admin"), add_staff("leaver", "admin"))
    (opening, removal) = (emergency(admin).text_at("id"), staff_path(admin, "leaver"))
    admin_id = staff(admin)[0].id
    calls = served_routes()
      .filter(((_, pattern)) => pattern != "/login" and pattern != "/healthz")
      .map(((method, pattern)) => {
        path = pattern
          .replace("/staff/:id", "/staff/{admin_id}")
          .replace(":bridge", "magere")
          .replace(":day", "2027-03-01")
          .replace(":id", opening)
        leaver.with_slow_body(2s).new_request(method, path, "\{}")
      })

    (under_way, _) = tasks.all(
      () => tasks.map(calls, call => call.send().status()),
      () => {
        wait(1s)
        expect admin.delete(removal).status() == 204
      },
    )

    expect Set.of(under_way) == Set.of([401])
    for call in calls { expect call.send().status() == 401 }
  })
}

test "someone who's still on the staff can send a body slowly, up to the limit on its size" {
  with_server(() => {
    keeper = set_up_bridge().with_slow_body(each(0s, 2s, 40s))
    for (size, status) in [(65_000, 201), (66_000, 413)] {
      body = json.object().put("passage_seconds", 240).put("reason", "x".repeat(size)).finish()
      expect keeper.post("{magere}/emergencies", body).status() == status
    }
  })
}
