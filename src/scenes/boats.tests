// The waiting list, and the times that a boat may have.
import time
import server/scenarios { power_loss, start }
import ../samples { daily_ban_plan, steady_plan }
import ./helpers {
  NewBoat, add_boat, book_at_ten, cancel, id_of, other_bridge, post_boat, remove_boat,
  set_up_bridge, tomorrow, waiting_list, with_server,
}

with scenarios

test "a keeper lists the waiting boats, and is told which need an opening" {
  with_server(() => {
    keeper = set_up_bridge()
    (low, tall) = (add_boat(keeper, NewBoat { height_cm: 200 }), add_boat(keeper))
    waiting = waiting_list(keeper)
    expect waiting.json_at("boats.0.needs_opening") == "false"
    expect waiting.json_at("boats.1.needs_opening") == "true"

    expect keeper.delete("{other_bridge}/boats/{low}").status() == 404
    expect remove_boat(keeper, low).status() == 204
    expect waiting_list(keeper).int_at("boats.0.id") == tall
    expect post_boat(keeper, bridge: other_bridge).status() == 404
    expect post_boat(keeper, NewBoat { height_cm: -1 }).status() == 400
  })
}

test "low boats and booked ones count toward the limit of 200" {
  set_time_limit(120s)
  with_server(() => {
    keeper = set_up_bridge(steady_plan())
    booked = book_at_ten(keeper)
    low = List.filled_by(199, _ => add_boat(keeper, NewBoat { height_cm: 200 }))
    refused = post_boat(keeper)
    expect refused.status() == 409 and refused.text_at("error") == "too_many_boats"

    expect cancel(keeper, id_of(booked)).status() == 204
    again = post_boat(keeper)
    expect again.status() == 409 and again.text_at("error") == "too_many_boats"

    expect remove_boat(keeper, low[0]).status() == 204
    expect post_boat(keeper).status() == 201
  })
}

// A time that's none is sent as null.
fn with_times(arrives: Text?, latest: Text?) -> NewBoat {
  NewBoat { arrives: some(arrives), latest: some(latest) }
}

test "a boat's times are shown in Dutch time and whole seconds, and only if it has them" {
  with_server(() => {
    keeper = set_up_bridge(daily_ban_plan())
    timed = post_boat(keeper, with_times("2027-03-02T08:50:00.999Z", "2027-03-29T03:30:00-05:00"))
    expect timed.status() == 201 and timed.text_at("arrives") == tomorrow.at("09:50:00")
    expect timed.text_at("latest") == "2027-03-29T10:30:00+02:00"

    (nulls, plain) = (post_boat(keeper, with_times(none, none)), post_boat(keeper))
    expect nulls.body == plain.body.replace(`"id":3`, `"id":2`)
    expect not plain.body.contains("arrives") and not plain.body.contains("latest")

    // The one that arrives first is listed last, and is still there long after its `latest`.
    gone = post_boat(keeper, with_times("2027-02-27T09:00:00+01:00", "2027-02-27T10:00:00+01:00"))
    power_loss()
    start([])
    expect waiting_list(keeper).json_at("boats")
      == "[{timed.body},{nulls.body},{plain.body},{gone.body}]"
  })
}

test "a boat's times have to be in order, and within 30 days of now either way" {
  with_server(() => {
    keeper = set_up_bridge(daily_ban_plan())
    for (boat, status) in [
      (with_times(tomorrow.at("11:00:00"), tomorrow.at("10:59:59")), 400),
      (with_times(tomorrow.at("11:00:00.9"), tomorrow.at("11:00:00.1")), 201),
      (with_times("tomorrow", none), 400),
      (with_times("0001-01-01T00:00:00Z", "9999-12-31T23:59:59Z"), 400),
    ] {
      expect post_boat(keeper, boat).status() == status
    }

    for (away, status) in [(24h * 30, 201), (24h * 30 + 1s, 400), (24h * 31, 400)] {
      for moment in [Clock.now() + away, Clock.now() - away] {
        expect post_boat(keeper, with_times(time.format(moment), none)).status() == status
        expect post_boat(keeper, with_times(none, time.format(moment))).status() == status
      }
    }

    expect waiting_list(keeper).int_at("boats.size") == 5
  })
}
