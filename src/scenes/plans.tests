// Entering bridges, and what a new plan does to their openings and queues.
import json
import tasks
import server/scenarios { anonymous, kill, power_loss, start, wait }
import ../plan { Plan }
import ../samples { daily_ban, daily_ban_plan, plan_json, road, steady_plan }
import ./helpers {
  NewBoat, add_boat, ask, cancel, day_report, emergency, enter_plan, id_of, log_in, magere,
  other_bridge, replace_plan, set_up_bridge, show_opening, today, with_server,
}
import ./random_days { check_todays_openings }

with scenarios

test "a bridge survives a crash, and is only shown to staff" {
  with_server(() => {
    admin = log_in("admin")
    expect enter_plan(anonymous(), samples.plan()).status() == 401
    expect enter_plan(admin, samples.plan()).status() == 201
    expect enter_plan(admin, samples.plan()).status() == 200
    kill()
    start([])
    expect admin.get(magere).body == plan_json.replace("\n", "")
    expect admin.get("/bridges/other").status() == 404
    expect anonymous().get(magere).status() == 401
  })
}

test "a ban that's sent without its days holds on all of them" {
  with_server(() => {
    admin = log_in("admin")
    without_days = plan_json.replace(`,"days":["monday","friday"]`, "")
    expect admin.put(magere, without_days).status() == 201
    expect admin.get(magere).body == json.encode(daily_ban_plan())
  })
}

test "bridges are listed in the order of their ids, a page at a time" {
  with_server(() => {
    admin = log_in("admin")
    for id in ["magere", "blauw", "walter"] {
      expect enter_plan(admin, steady_plan(), "/bridges/{id}").status() == 201
    }

    first = admin.get("/bridges?limit=2")
    expect first.int_at("bridges.size") == 2
    expect first.text_at("bridges.0.id") == "blauw" and first.text_at("bridges.1.id") == "magere"

    last = admin.get("/bridges?limit=2&from={first.text_at("next")}")
    expect last.int_at("bridges.size") == 1 and last.text_at("bridges.0.id") == "walter"
    expect not last.body.contains("next")
    for limit in [0, 201] { expect admin.get("/bridges?limit={limit}").status() == 400 }
  })
}

test "each bridge has its own boats, queue and allowance" {
  with_server(() => {
    keeper = set_up_bridge()
    expect enter_plan(log_in("admin"), samples.plan(), other_bridge).status() == 201
    expect keeper.get("/bridges").int_at("bridges.size") == 2
    first = ask(keeper, [add_boat(keeper)], today.at("11:00:00"))

    boat = add_boat(keeper, bridge: other_bridge)
    expect ask(keeper, [boat], today.at("12:00:00")).text_at("error") == "not_waiting"
    other = ask(keeper, [boat], today.at("11:01:00"), other_bridge)
    expect other.int_at("allowance_left") == 50_000 - 11_250
    expect keeper.get("{other_bridge}/openings/{id_of(first)}").status() == 404
  })
}

test "a new plan times and charges the coming openings again, and leaves the past alone" {
  with_server(() => {
    keeper = set_up_bridge()
    past = ask(keeper, [add_boat(keeper)])
    coming = ask(keeper, [add_boat(keeper)], today.at("12:00:00"))
    wait(1h)
    replace_plan(Plan { ..samples.plan(), raising_seconds: 360 })
    expect show_opening(keeper, id_of(past)).int_at("charge") == 11_250
    expect show_opening(keeper, id_of(coming)).text_at("end") == today.at("12:10:00")
    expect day_report(keeper, today).int_at("allowance_left") == 50_000 - 11_250 - 45_000
  })
}

// By day, a queue on this road shrinks by only 30 vehicles an hour, and not by 1,200.
fn roadworks() -> Plan {
  traffic = road([("00:00", 300), ("06:00", 600), ("19:00", 300)], capacity_per_hour: 630)
  Plan { ..samples.plan(), traffic }
}

test "a narrower road doesn't bring back a queue that has cleared" {
  with_server(() => {
    keeper = set_up_bridge()
    expect ask(keeper, [add_boat(keeper)], today.at("10:05:00")).status() == 201
    coming = ask(keeper, [add_boat(keeper)], today.at("10:50:00"))
    wait(40m)
    replace_plan(roadworks())

    // Its own 50 vehicles take 6,000 seconds to clear.
    recharged = show_opening(keeper, id_of(coming))
    expect recharged.int_at("vehicles_left_over") == 0
    expect recharged.int_at("charge") == 50 * 6_300 / 2
  })
}

test "a wider road doesn't make the vehicles that are still queuing vanish" {
  with_server(() => {
    keeper = set_up_bridge()
    replace_plan(Plan { ..roadworks(), daily_allowance: 500_000 })
    expect ask(keeper, [add_boat(keeper)], today.at("10:05:00")).status() == 201
    wait(30m)
    replace_plan(samples.plan())
    power_loss()
    start([])
    expect emergency(keeper).int_at("vehicles_left_over") == 40
  })
}

test "a plan that rules out a coming opening is refused until that's canceled" {
  with_server(() => {
    (keeper, admin) = (set_up_bridge(), log_in("admin"))
    coming = ask(keeper, [add_boat(keeper)], today.at("12:00:00"))
    changed = each(
      Plan { ..samples.plan(), bans: [daily_ban("12:04", "18:00")] },
      Plan { ..samples.plan(), clearance_cm: 901 },
    )
    expect enter_plan(admin, changed).text_at("error") == "opening_conflicts"
    expect cancel(keeper, id_of(coming)).status() == 204
    expect enter_plan(admin, changed).status() == 200
  })
}

test "a refused plan names the opening to cancel, and an overlap comes after its other faults" {
  with_server(() => {
    (keeper, admin) = (set_up_bridge(), log_in("admin"))
    first = id_of(ask(keeper, [add_boat(keeper)], today.at("11:00:00")))
    lower = add_boat(keeper, NewBoat { height_cm: 300 })
    next = id_of(ask(keeper, [lower], today.at("11:05:00")))

    slower = Plan { ..samples.plan(), raising_seconds: 61 }
    also_banned = Plan { ..slower, bans: [daily_ban("11:08", "12:00")] }
    also_higher = Plan { ..also_banned, clearance_cm: 400 }
    for (changed, opening, problem) in [
      (slower, first, "would run into the next one"),
      (also_banned, next, "would be in a ban"),
      (also_higher, next, "wouldn't be needed"),
    ] {
      refused = enter_plan(admin, changed)
      expect refused.status() == 409 and refused.text_at("error") == "opening_conflicts"
      expect refused.text_at("message") == "Opening {opening} {problem}. Cancel it first."
      expect admin.get(magere).body == json.encode(samples.plan())
    }
  })
}

test "a plan may make ordinary openings touch, but not overlap" {
  with_server(() => {
    (keeper, admin) = (set_up_bridge(), log_in("admin"))
    first = ask(keeper, [add_boat(keeper)], today.at("11:00:00"))
    next = ask(keeper, [add_boat(keeper)], today.at("11:07:00"))
    touching = Plan { ..samples.plan(), raising_seconds: 180 }
    overlapping = Plan { ..samples.plan(), raising_seconds: 181 }
    expect enter_plan(admin, overlapping).text_at("error") == "opening_conflicts"
    expect show_opening(keeper, id_of(first)).text_at("end") == today.at("11:05:00")
    expect enter_plan(admin, touching).status() == 200
    expect cancel(keeper, id_of(next)).status() == 204
    expect enter_plan(admin, overlapping).status() == 200
  })
}

test "an emergency that overlaps an opening doesn't hold up a new plan" {
  with_server(() => {
    keeper = set_up_bridge()
    coming = ask(keeper, [add_boat(keeper)], today.at("10:05:00"))
    expect emergency(keeper, 600).status() == 201
    replace_plan(Plan { ..samples.plan(), raising_seconds: 200 })
    expect show_opening(keeper, id_of(coming)).text_at("end") == today.at("10:12:20")
  })
}

test "of a booking and a slower plan that clash, one is refused, and an emergency never is" {
  set_time_limit(120s)
  with_server(() => {
    (keeper, admin) = (set_up_bridge(), log_in("admin"))
    quick = NewBoat { passage_seconds: 30 }
    expect ask(keeper, [add_boat(keeper, quick)], today.at("10:10:00")).status() == 201
    boat = add_boat(keeper, quick)
    statuses = simulate(only: [], () => tasks.map_index(3, i => match i {
      0 => emergency(keeper, 30).status()
      1 => ask(keeper, [boat], today.at("10:12:30")).status()
      else => enter_plan(admin, Plan { ..samples.plan(), raising_seconds: 61 }).status()
    }))

    expect statuses == [201, 201, 409] or statuses == [201, 409, 200]
    check_todays_openings(keeper)
  })
}
