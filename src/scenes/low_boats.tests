// Boats that fit under the bridge, in each kind of request.
import json
import server/scenarios { Reply }
import ../plan { Plan }
import ../samples { NearClearance, daily_ban_plan }
import ./helpers {
  NewBoat, add_boat, ask, ask_for_choices, book_at_ten, cancel, correct, id_of, join, preview,
  remove_boat, replace_plan, set_up_bridge, show_opening, today, tomorrow, with_server,
}
import ./replies { BoatId, value_at }

with scenarios

fn sent_underneath(reply: Reply) -> List<Int> {
  value_at<List<BoatId>>(reply, "pass_underneath").map(boat => boat.id)
}

test "a low boat is sent underneath, and a boat gets only one opening" {
  with_server(() => {
    keeper = set_up_bridge()
    (low, tall) = (add_boat(keeper, NewBoat { height_cm: 249 }), add_boat(keeper))
    needless = ask(keeper, [low])
    expect needless.status() == 200 and needless.text_at("decision") == "no_opening_needed"

    both = ask(keeper, [low, tall], today.at("11:00:00"))
    expect both.int_at("opening.charge") == 11_250 and both.int_at("pass_underneath.0.id") == low
    expect show_opening(keeper, id_of(both)).int_at("boats.size") == 1
    expect ask(keeper, [tall], today.at("12:00:00")).text_at("error") == "not_waiting"
  })
}

test "a low boat that asks to join changes nothing, even if the bridge has since got slower" {
  with_server(() => {
    keeper = set_up_bridge()
    opening = ask(keeper, [add_boat(keeper)])
    before = show_opening(keeper, id_of(opening)).body
    replace_plan(Plan { ..samples.plan(), raising_seconds: 200 })

    low = add_boat(keeper, NewBoat { height_cm: 249 })
    joined = join(keeper, id_of(opening), [low])
    expect show_opening(keeper, id_of(opening)).body == before
    expect joined.status() == 200 and joined.text_at("decision") == "no_opening_needed"
    expect joined.int_at("pass_underneath.0.id") == low
  })
}

test "a low boat's times start to matter once a new plan makes it tall" {
  with_server(() => {
    keeper = set_up_bridge(daily_ban_plan())
    low = add_boat(keeper, NewBoat { arrives: tomorrow.at("12:00:00"), height_cm: 200 })
    booked = ask(keeper, [add_boat(keeper), low], tomorrow.at("10:00:00"))
    expect booked.status() == 201 and booked.int_at("pass_underneath.0.id") == low
    replace_plan(Plan { ..samples.plan(), clearance_cm: 200 })
    expect join(keeper, id_of(booked), [low]).text_at("reason") == "outside_boat_times"
  })
}

test "a join doesn't send a booked boat underneath" {
  with_server(() => {
    keeper = set_up_bridge()
    shrunk = add_boat(keeper, NewBoat { height_cm: 300 })
    booked = ask(keeper, [add_boat(keeper), shrunk], tomorrow.at("10:00:00"))
    if each(true, false) {
      expect correct(keeper, shrunk, `{"height_cm":200}`).status() == 200
    } else {
      replace_plan(Plan { ..samples.plan(), clearance_cm: 400 })
    }

    low = List.filled_by(each(0, 1), _ => add_boat(keeper, NewBoat { height_cm: 200 }))
    joined = join(keeper, id_of(booked), low + [add_boat(keeper)])
    expect joined.status() == 200 and joined.text_at("opening.end") == tomorrow.at("10:05:20")
    expect joined.int_at("opening.added_waiting") == 1_550
    expect sent_underneath(joined) == low
  })
}

type Part = booked | named | bystander

test "every answer sends just the named low boats underneath, and each can then be removed" (
  fleet: [(Part, NearClearance); 6],
  is_refused: Bool,
) {
  set_time_limit(120s)
  with_server(() => {
    keeper = set_up_bridge(Plan { ..daily_ban_plan(), daily_allowance: 100_000 })
    opening = book_at_ten(keeper)
    var named = List<Int>(), low = List<Int>()
    for (part, height_cm) in fleet {
      boat = add_boat(keeper)
      if part is :booked { expect join(keeper, id_of(opening), [boat]).status() == 200 }
      expect correct(keeper, boat, json.object().put("height_cm", height_cm).finish()).status()
        == 200
      if part is not :named { continue }
      named.push(boat)
      if height_cm < 250 { low.push(boat) }
    }

    if named.is_empty() { named.push(add_boat(keeper)) }
    if is_refused { replace_plan(Plan { ..samples.plan(), daily_allowance: 0 }) }
    expect sent_underneath(ask_for_choices(keeper, named)) == low
    expect sent_underneath(preview(keeper, named, tomorrow.at("12:00:00"))) == low

    own = ask(keeper, named, tomorrow.at("12:00:00"))
    expect sent_underneath(own) == low
    if own.status() == 201 { expect cancel(keeper, id_of(own)).status() == 204 }

    expect sent_underneath(join(keeper, id_of(opening), named)) == low
    for boat in low { expect remove_boat(keeper, boat).status() == 204 }
  })
}
