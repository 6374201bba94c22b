// Correcting a boat that's waiting or booked. random_corrections.tests compares that with a model.
import json
import tasks
import time
import server/scenarios { Reply, TestClient, move_clock, power_loss, start, wait }
import ../plan { Plan }
import ../samples { daily_ban, daily_ban_plan, steady_plan }
import ./helpers {
  NewBoat, add_boat, ask, cancel, correct, day_report, emergency, enter_plan, id_of, log_in,
  other_bridge, passage_json, post_boat, preview, remove_boat, replace_plan, set_up_bridge,
  show_opening, today, tomorrow, wait_until, waiting_list, with_server,
}
import ./random_days { check_todays_openings }
import ./replies { choices_for, open_later }

with scenarios

// Corrects `arrives` or `latest` to a time tomorrow.
fn correct_time(keeper: TestClient, boat: Int, field: Str, clock: Str) -> Reply {
  correct(keeper, boat, json.object().put(field, tomorrow.at(clock)).finish())
}

test "a waiting boat that's corrected keeps its id, its place and what wasn't sent" {
  with_server(() => {
    keeper = set_up_bridge()
    (first, other) = (add_boat(keeper), post_boat(keeper))
    corrected = correct(keeper, first, `{"name":"Aleida","passage_seconds":240}`)
    expect corrected.status() == 200 and not corrected.body.contains(`"opening"`)
    expect id_of(corrected) == first and corrected.int_at("height_cm") == 900
    expect corrected.text_at("name") == "Aleida"
    expect waiting_list(keeper).json_at("boats") == "[{corrected.body},{other.body}]"

    previewed = preview(keeper, [first], tomorrow.at("10:00:00"))
    expect previewed.text_at("opening.end") == tomorrow.at("10:06:00")
    expect previewed.int_at("opening.charge") == 16_200
  })
}

test "a corrected time has to be in order with the other, unless that's removed" {
  with_server(() => {
    keeper = set_up_bridge()
    boat = add_boat(keeper, tomorrow.boat_between("09:50:00", "10:30:00"))
    expect correct_time(keeper, boat, "arrives", "10:10:00").status() == 200
    expect choices_for(keeper, [boat]) == [open_later("10:10:00", "10:15:00", 11_250)]

    for (field, clock) in [("arrives", "10:31:00"), ("latest", "10:09:59")] {
      refused = correct_time(keeper, boat, field, clock)
      expect refused.status() == 400 and refused.text_at("error") == "latest_before_arrives"
    }

    expect waiting_list(keeper).text_at("boats.0.arrives") == tomorrow.at("10:10:00")
    expect correct_time(keeper, boat, "arrives", "10:30:00.9").status() == 200

    later = correct(keeper, boat, `{"arrives":"2027-03-02T10:31:00+01:00","latest":null}`)
    expect later.status() == 200 and later.text_at("arrives") == tomorrow.at("10:31:00")
    expect not later.body.contains("latest")
    expect not correct(keeper, boat, `{"arrives":null}`).body.contains("arrives")
  })
}

test "only the times that a correction sends have to be within 30 days of now" {
  with_server(() => {
    keeper = set_up_bridge()
    long_ago = time.format(Clock.now() - 24h * 30)
    boat = add_boat(keeper, NewBoat { arrives: long_ago, latest: long_ago })
    wait(1s)
    expect correct(keeper, boat, `{"name":"Aleida"}`).status() == 200
    for field in ["arrives", "latest"] {
      for moment in [long_ago, time.format(Clock.now() + 24h * 30 + 1s)] {
        refused = correct(keeper, boat, json.object().put(field, moment).finish())
        expect refused.status() == 400 and refused.text_at("error") == "too_far_away"
      }
    }

    expect correct_time(keeper, boat, "latest", "10:00:00").status() == 200
  })
}

test "a correction's values are checked as a new boat's are, and an empty one changes nothing" {
  with_server(() => {
    keeper = set_up_bridge()
    added = post_boat(keeper)
    lowered = correct(keeper, id_of(added), `{"height_cm":200}`)
    expect lowered.body == added.body
      .replace(`"height_cm":900`, `"height_cm":200`)
      .replace(`"needs_opening":true`, `"needs_opening":false`)
    expect lowered.json_at("needs_opening") == "false"

    for body in [
      `{"name":null}`,
      `{"height_cm":null}`,
      `{"direction":null}`,
      `{"passage_seconds":null}`,
      `{"name":" "}`,
      `{"height_cm":-1}`,
      `{"direction":"sideways"}`,
      `{"passage_seconds":0}`,
      `{"name":"Aleida","passage_seconds":3601}`,
      `{"arrives":"tomorrow"}`,
      `{"id":1}`,
      `{"id":null}`,
      `{"needs_opening":true}`,
      "null",
      "[]",
    ] {
      expect correct(keeper, id_of(added), body).status() == 400
    }

    unchanged = correct(keeper, id_of(added), `{}`)
    expect unchanged.status() == 200 and unchanged.body == lowered.body
  })
}

test "a boat that was removed, or is at another bridge, can't be corrected" {
  with_server(() => {
    keeper = set_up_bridge()
    expect enter_plan(log_in("admin"), samples.plan(), other_bridge).status() == 201
    removed = add_boat(keeper)
    expect remove_boat(keeper, removed).status() == 204
    elsewhere = List.filled_by(2, _ => add_boat(keeper, bridge: other_bridge))
    expect ask(keeper, elsewhere[..1], today.at("11:00:00"), other_bridge).status() == 201
    for boat in elsewhere + [removed, 99] {
      expect correct(keeper, boat, `{"name":"Aleida"}`).status() == 404
    }

    expect correct(keeper, elsewhere[1], `{}`, "/bridges/unknown").status() == 404
  })
}

test "a booked boat that's corrected stays in its opening, which is timed and charged again" {
  with_server(() => {
    keeper = set_up_bridge()
    (first, other) = (add_boat(keeper), add_boat(keeper))
    booked = ask(keeper, [first], tomorrow.at("10:00:00"))
    corrected = correct(keeper, first, passage_json(240))
    expect corrected.status() == 200 and id_of(corrected) == first
    expect corrected.int_at("opening.id") == id_of(booked)
    expect corrected.text_at("opening.end") == tomorrow.at("10:06:00")
    expect corrected.int_at("opening.charge") == 16_200

    power_loss()
    start([])
    expect day_report(keeper, tomorrow).int_at("charged") == 16_200
    expect show_opening(keeper, id_of(booked)).body == corrected.json_at("opening")
    expect correct(keeper, first, `{}`).body == corrected.body

    expect cancel(keeper, id_of(booked)).status() == 204
    waiting = waiting_list(keeper)
    expect waiting.int_at("boats.0.passage_seconds") == 240
      and waiting.int_at("boats.1.id") == other
    expect corrected.body.replace(",\"opening\":{corrected.json_at("opening")}", "")
      == waiting.json_at("boats.0")
  })
}

test "a booked boat that turns out to go the other way takes its turn" {
  with_server(() => {
    keeper = set_up_bridge()
    boats = [add_boat(keeper), add_boat(keeper)]
    expect ask(keeper, boats, tomorrow.at("10:00:00")).int_at("opening.charge") == 12_800
    corrected = correct(keeper, boats[1], `{"direction":"downstream"}`)
    expect corrected.text_at("opening.end") == tomorrow.at("10:08:00")
    expect corrected.int_at("opening.charge") == 28_800
    expect waiting_list(keeper).int_at("boats.size") == 0
  })
}

test "a booked boat that turns out to be low stays, adds no time, and is still held to its times" {
  with_server(() => {
    keeper = set_up_bridge()
    (low, tall) = (add_boat(keeper), add_boat(keeper))
    _ = ask(keeper, [low, tall], tomorrow.at("10:00:00"))
    lowered = correct(keeper, low, `{"height_cm":249,"passage_seconds":900}`)
    expect lowered.json_at("needs_opening") == "false"
      and lowered.int_at("opening.charge") == 11_250
    expect lowered.int_at("opening.boats.0.id") == low
      and lowered.int_at("opening.boats.1.id") == tall

    expect correct_time(keeper, low, "arrives", "10:00:01").text_at("error") == "outside_boat_times"
    expect correct_time(keeper, low, "arrives", "10:00:00").status() == 200
    expect correct(keeper, tall, `{"height_cm":249}`).text_at("error") == "no_opening_needed"
    expect correct(keeper, low, `{"height_cm":250}`).text_at("error") == "over_allowance"
  })
}

test "later openings' charges and the day's total follow a correction" {
  with_server(() => {
    keeper = set_up_bridge()
    boat = add_boat(keeper)
    _ = ask(keeper, [boat], tomorrow.at("10:00:00"))
    later = ask(keeper, [add_boat(keeper)], tomorrow.at("10:06:00"))
    expect later.int_at("opening.charge") == 24_750

    corrected = correct(keeper, boat, passage_json(120))
    expect corrected.text_at("opening.end") == tomorrow.at("10:04:00")
    expect corrected.int_at("opening.charge") == 7_200
    recharged = show_opening(keeper, id_of(later))
    expect recharged.text_at("start") == tomorrow.at("10:06:00")
      and recharged.int_at("charge") == 11_250
    expect day_report(keeper, tomorrow).int_at("charged") == 18_450
  })
}

test "a boat can be corrected until its opening begins" {
  with_server(() => {
    keeper = set_up_bridge(steady_plan())
    (leaving, booked) = (add_boat(keeper), add_boat(keeper))
    expect ask(keeper, [leaving]).status() == 201
    expect correct(keeper, leaving, `{"name":"Aleida"}`).status() == 404

    opening = ask(keeper, [booked], today.at("11:00:00"))
    expect correct(keeper, id_of(opening), `{}`).status() == 404
    for (clock, status) in [("10:59:59", 200), ("11:00:00", 404), ("12:00:00", 404)] {
      wait_until(today.at(clock))
      expect correct(keeper, booked, `{"name":"Aleida"}`).status() == status
    }
  })
}

// A boat from `add_boat`, as the waiting list shows it.
fn sample_view(id: Int) -> Text {
  json.encode(NewBoat {}).replace("\{", "\{\"id\":{id},").replace("}", `,"needs_opening":true}`)
}

test "a correction is no way round the rules, and one that's refused changes nothing" {
  with_server(() => {
    keeper = set_up_bridge(Plan { ..daily_ban_plan(), daily_allowance: 100_000 })
    (early, next, late) = (add_boat(keeper), add_boat(keeper), add_boat(keeper))
    bookings = [(early, "10:00:00"), (next, "10:06:00"), (late, "16:25:00")].map(
      ((boat, clock)) => ask(keeper, [boat], tomorrow.at(clock))
    )
    before = day_report(keeper, tomorrow).body
    for (boat, field, status, code) in [
      (early, `"passage_seconds":241`, 409, "bridge_busy"),
      (late, `"passage_seconds":181`, 409, "banned"),
      (next, `"passage_seconds":600`, 409, "over_allowance"),
      (early, `"height_cm":249`, 409, "no_opening_needed"),
      (early, `"arrives":"2027-03-02T10:00:01+01:00"`, 409, "outside_boat_times"),
      (early, `"latest":"2027-03-02T09:59:59+01:00"`, 409, "outside_boat_times"),
      (early, `"latest":"2027-05-01T10:00:00+02:00"`, 400, "too_far_away"),
    ] {
      refused = correct(keeper, boat, "\{\"name\":\"Aleida\",{field}}")
      expect refused.status() == status and refused.text_at("error") == code
      expect day_report(keeper, tomorrow).body == before
    }

    for booked in bookings { expect cancel(keeper, id_of(booked)).status() == 204 }
    expect waiting_list(keeper).json_at("boats")
      == "[{[early, next, late].map(id => sample_view(id)).join(",")}]"
  })
}

test "a correction that breaks several rules is told of the first" {
  with_server(() => {
    keeper = set_up_bridge(Plan { ..steady_plan(), bans: [daily_ban("10:12", "11:00")] })
    boat = add_boat(keeper)
    opening = id_of(ask(keeper, [boat], tomorrow.at("10:00:00")))
    expect ask(keeper, [add_boat(keeper)], tomorrow.at("10:06:00")).status() == 201

    late = json.object().put("passage_seconds", 900).put("arrives", tomorrow.at("10:01:00"))
    for (body, code, problem) in [
      (passage_json(600), "bridge_busy", "would run into the next one"),
      (passage_json(900), "banned", "would be in a ban"),
      (late.finish(), "outside_boat_times", "would start outside the boat's times"),
      (late.put("height_cm", 200).finish(), "no_opening_needed", "wouldn't be needed"),
    ] {
      refused = correct(keeper, boat, body)
      expect refused.status() == 409 and refused.text_at("error") == code
      expect refused.text_at("message") == "Opening {opening} {problem}. Cancel it first."
      expect day_report(keeper, tomorrow).int_at("charged") == 36_000
    }
  })
}

test "an emergency that overlaps a boat's opening doesn't hold up a correction" {
  with_server(() => {
    keeper = set_up_bridge()
    boat = add_boat(keeper)
    expect ask(keeper, [boat], today.at("10:05:00")).status() == 201
    expect emergency(keeper, 240).status() == 201
    move_clock(each(0s, -1m))
    expect correct(keeper, boat, `{"name":"Aleida"}`).text_at("opening.boats.0.name") == "Aleida"
    expect correct(keeper, boat, passage_json(200)).text_at("opening.end") == today.at("10:10:20")
    check_todays_openings(keeper)
  })
}

test "on a day that's overspent, a correction is only refused if it adds waiting" {
  with_server(() => {
    keeper = set_up_bridge()
    boat = add_boat(keeper)
    expect ask(keeper, [boat], today.at("12:00:00")).status() == 201
    expect emergency(keeper, 680).int_at("charge") == 80_000
    expect correct(keeper, boat, passage_json(181)).text_at("error") == "over_allowance"
    expect correct(keeper, boat, `{"name":"Aleida"}`).int_at("opening.charge") == 11_250
    expect correct(keeper, boat, passage_json(120)).int_at("opening.charge") == 7_200
    expect day_report(keeper, today).int_at("charged") == 87_200
  })
}

test "an empty correction changes nothing, even if the clock has gone back past a new plan" {
  with_server(() => {
    keeper = set_up_bridge()
    boat = add_boat(keeper)
    booked = ask(keeper, [boat], today.at("10:05:00"))
    wait(20m)
    replace_plan(Plan { ..samples.plan(), raising_seconds: 90 })
    before = show_opening(keeper, id_of(booked)).body
    move_clock(-20m)
    expect correct(keeper, boat, `{}`).json_at("opening") == before
  })
}

test "of keepers who correct boats at once, only as many succeed as the allowance covers" {
  with_server(() => {
    // The admin does it all, since a shorter run is tried in more orders.
    admin = log_in("admin")
    tight = Plan { ..daily_ban_plan(), daily_allowance: 44_000 }
    expect enter_plan(admin, tight).status() == 201
    boats = List.filled_by(3, _ => add_boat(admin))
    for i, boat in boats {
      expect ask(admin, [boat], today.at("1{i + 1}:00:00")).status() == 201
    }

    statuses = simulate(
      only: [],
      () => tasks.map(boats, boat => correct(admin, boat, passage_json(240)).status()),
    )
    expect statuses.sorted() == [200, 200, 409]
    expect day_report(admin, today).int_at("charged") == 2 * 16_200 + 11_250
  })
}

test "no correction is lost to another, or to a booking or a cancellation at the same time" {
  with_server(() => {
    keeper = set_up_bridge()
    boat = add_boat(keeper)
    booked = if each(false, true) { some(ask(keeper, [boat], today.at("11:00:00"))) } else { none }
    statuses = simulate(only: [], () => tasks.map_index(3, i => match i {
      0 => correct(keeper, boat, `{"name":"Aleida"}`).status()
      1 => correct(keeper, boat, passage_json(240)).status()
      else => if booked is some(opening) {
        cancel(keeper, id_of(opening)).status()
      } else {
        ask(keeper, [boat], today.at("11:00:00")).status()
      }
    }))

    expect statuses == [200, 200, if booked is none { 201 } else { 204 }]
    shown = correct(keeper, boat, `{}`)
    expect shown.text_at("name") == "Aleida" and shown.int_at("passage_seconds") == 240
    expect day_report(keeper, today).int_at("charged") == if booked is none { 16_200 } else { 0 }
  })
}
