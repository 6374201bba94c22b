// Asking for an ordinary opening, and canceling one.
import tasks
import server/scenarios { move_clock, power_loss, start, wait }
import ../plan { Plan }
import ../samples { daily_ban_plan, road, steady_plan }
import ./helpers {
  NewBoat, add_boat, ask, book_at_ten, cancel, day_report, emergency, id_of, preview, replace_plan,
  set_up_bridge, show_opening, today, tomorrow, waiting_list, with_server,
}

with scenarios

test "openings are charged, with the cars left over, until the allowance is gone" {
  with_server(() => {
    keeper = set_up_bridge()
    first = ask(keeper, [add_boat(keeper)])
    expect first.status() == 201 and first.int_at("opening.charge") == 11_250

    late = ask(keeper, [add_boat(keeper)], today.at("11:06:00"))
    early = ask(keeper, [add_boat(keeper)], today.at("11:00:00"))
    expect early.int_at("opening.charge") == 11_250
      and early.int_at("opening.added_waiting") == 24_750
    expect early.int_at("allowance_left") == 2_750

    power_loss()
    start([])
    recharged = show_opening(keeper, id_of(late))
    expect recharged.int_at("charge") == 24_750 and recharged.int_at("vehicles_left_over") == 30
    expect recharged.text_at("queue_clears") == today.at("11:15:00")
    expect recharged.text_at("keeper") == "kees"

    refused = ask(keeper, [add_boat(keeper)], today.at("13:00:00"))
    expect refused.status() == 409 and refused.text_at("reason") == "over_allowance"
    expect waiting_list(keeper).int_at("boats.size") == 1
  })
}

test "on a day that's overspent, only an opening that adds no waiting is allowed" {
  with_server(() => {
    empty_at_night = Plan { ..steady_plan(), traffic: road([("00:00", 0), ("06:00", 600)]) }
    keeper = set_up_bridge(empty_at_night)
    _ = book_at_ten(keeper)
    replace_plan(Plan { ..empty_at_night, daily_allowance: 10_000 })

    boat = add_boat(keeper)
    refused = ask(keeper, [boat], tomorrow.at("12:00:00"))
    expect refused.status() == 409 and refused.text_at("reason") == "over_allowance"
    free = ask(keeper, [boat], tomorrow.at("03:00:00"))
    expect free.status() == 201 and free.int_at("opening.charge") == 0
    expect free.int_at("allowance_left") == -1_250
  })
}

test "an opening that's under way blocks the next, and its queue adds to the next one's charge" {
  with_server(() => {
    keeper = set_up_bridge()
    expect ask(keeper, [add_boat(keeper)], today.at("10:01:00")).status() == 201
    wait(2m)
    boat = add_boat(keeper)
    expect ask(keeper, [boat]).text_at("reason") == "bridge_busy"
    expect ask(keeper, [boat], today.at("10:07:00")).int_at("opening.charge") == 24_750
  })
}

test "a request needs distinct boats and a time in the coming week" {
  with_server(() => {
    keeper = set_up_bridge()
    boat = add_boat(keeper)
    expect ask(keeper, [], today.at("11:00:00")).status() == 400
    expect ask(keeper, [boat, boat], today.at("11:00:00")).status() == 400
    expect ask(keeper, [boat], today.at("09:59:59")).text_at("error") == "in_the_past"
    expect ask(keeper, [boat], "9999-03-01T11:00:00+01:00").text_at("error") == "too_far_ahead"
  })
}

test "an opening has to start within a boat's times, and so does an offer" {
  with_server(() => {
    keeper = set_up_bridge(daily_ban_plan())
    _ = book_at_ten(keeper)
    boats = [add_boat(keeper, tomorrow.boat_between("11:02:00", "11:20:00"))]
    for clock in ["11:02:00", "11:20:00"] {
      expect preview(keeper, boats, tomorrow.at(clock)).text_at("decision") == "allowed"
    }

    early = preview(keeper, boats, tomorrow.at("11:01:59"))
    expect early.text_at("reason") == "outside_boat_times"
    expect early.text_at("next_time.start") == tomorrow.at("11:05:00")
    expect not early.body.contains("cheaper_time")
    asked = ask(keeper, boats, tomorrow.at("11:01:59"))
    expect asked.status() == 409 and asked.body == early.body

    late = preview(keeper, boats, tomorrow.at("11:20:01"))
    expect late.text_at("reason") == "outside_boat_times"
    expect late.int_at("opening.charge") == 11_250 and late.int_at("allowance_left") == 38_750
    for field in ["next_time", "cheaper_time", "join_instead"] {
      expect not late.body.contains(field)
    }

    expect preview(keeper, boats, tomorrow.at("17:00:00")).text_at("reason") == "outside_boat_times"
  })
}

test "a repeat of an allowed request gets the first reply, even after its time" {
  with_server(() => {
    keeper = set_up_bridge()
    boat = add_boat(keeper)
    retrying = keeper.with_header("idempotency-key", "once")
    first = ask(retrying, [boat], today.at("11:00:00"))
    wait(each(1s, 2h))
    expect ask(retrying, [boat], today.at("11:00:00")).body == first.body
    expect day_report(keeper, today).int_at("charged") == 11_250
  })
}

test "canceling an opening gives back all that it added, until it begins" {
  with_server(() => {
    keeper = set_up_bridge()
    boat = add_boat(keeper)
    (early, late) = (
      ask(keeper, [boat], today.at("10:04:00")),
      ask(keeper, [add_boat(keeper)], today.at("10:10:00")),
    )
    expect cancel(keeper, id_of(early)).status() == 204
    expect cancel(keeper, id_of(early)).status() == 404
    expect day_report(keeper, today).int_at("charged") == 11_250
    expect show_opening(keeper, id_of(late)).int_at("vehicles_left_over") == 0
    expect waiting_list(keeper).int_at("boats.0.id") == boat

    wait(10m)
    expect cancel(keeper, id_of(late)).text_at("error") == "begun"
    recorded = emergency(keeper)
    move_clock(-1h)
    expect cancel(keeper, id_of(recorded)).text_at("error") == "begun"
  })
}

test "of keepers who ask at once, only as many get an opening as the allowance covers" {
  with_server(() => {
    keeper = set_up_bridge()
    boats = List.filled_by(3, _ => add_boat(keeper, NewBoat { passage_seconds: 300 }))
    replies = simulate(
      only: [],
      () => tasks.map_index(3, i => ask(keeper, [boats[i]], today.at("1{i + 1}:00:00"))),
    )
    expect replies.map(reply => reply.status()).sorted() == [201, 201, 409]
    expect replies.any(reply => reply.status() == 409 and reply.contains("cheaper_time"))
    expect replies.any(reply => reply.status() == 409 and reply.contains("join_instead"))
    expect day_report(keeper, today).int_at("charged") == 2 * 420 * 420 / 8
  })
}

test "of keepers who ask at once for the same boat, only one gets an opening" {
  with_server(() => {
    keeper = set_up_bridge()
    boat = add_boat(keeper)
    statuses = simulate(
      only: [],
      () => tasks.map_index(2, i => ask(keeper, [boat], today.at("1{i + 1}:00:00")).status()),
    )
    expect statuses.sorted() == [201, 409]
  })
}
