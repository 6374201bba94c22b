// Boats that ask to share an opening that's already booked.
import tasks
import server/scenarios { move_clock, wait }
import ../plan { Plan }
import ../samples { daily_ban_plan, steady_plan }
import ./helpers {
  NewBoat, add_boat, ask, book_at_ten, day_report, emergency, enter_plan, id_of, join, log_in,
  replace_plan, set_up_bridge, show_opening, today, tomorrow, waiting_list, with_server,
}
import ./random_days { Passage, check_todays_openings }
import ./replies { choices_for, joining, offers_in }

with scenarios

test "a boat can join an opening until the bridge is up, and pays only for what it adds" {
  with_server(() => {
    keeper = set_up_bridge()
    (first, other) = (add_boat(keeper), add_boat(keeper))
    opening = ask(keeper, [first])
    wait(30s)
    joined = join(keeper, id_of(opening), [other])
    expect joined.status() == 200 and joined.int_at("opening.added_waiting") == 12_800 - 11_250
    expect show_opening(keeper, id_of(opening)).int_at("boats.size") == 2
    expect day_report(keeper, today).int_at("charged") == 12_800
    expect join(keeper, id_of(opening), [other]).text_at("error") == "not_waiting"

    wait(30s)
    expect join(keeper, id_of(opening), [add_boat(keeper)]).text_at("error") == "too_late"
  })
}

test "joining is no way round a ban or the allowance" {
  with_server(() => {
    keeper = set_up_bridge()
    slow = add_boat(keeper, NewBoat { passage_seconds: 600 })
    before_ban = ask(keeper, [add_boat(keeper)], today.at("16:25:00"))
    expect join(keeper, id_of(before_ban), [slow]).text_at("reason") == "banned"
    evening = ask(keeper, [add_boat(keeper)], today.at("21:00:00"))
    expect join(keeper, id_of(evening), [slow]).text_at("reason") == "over_allowance"
    expect join(keeper, id_of(emergency(keeper)), [slow]).text_at("error") == "emergency"
  })
}

test "a join that's refused is offered no other time" {
  with_server(() => {
    keeper = set_up_bridge()
    before_ban = ask(keeper, [add_boat(keeper)], today.at("16:25:00"))
    refused = join(keeper, id_of(before_ban), [add_boat(keeper)])
    expect refused.text_at("reason") == "banned" and offers_in(refused) == []
  })
}

test "a boat can't join an opening that starts outside its times, and still waits" {
  with_server(() => {
    keeper = set_up_bridge(daily_ban_plan())
    booked = book_at_ten(keeper)
    (arrives, latest) = each(("10:02:00", "10:30:00"), ("09:00:00", "09:59:59"))
    boat = add_boat(keeper, tomorrow.boat_between(arrives, latest))
    refused = join(keeper, id_of(booked), [boat])
    expect refused.status() == 409 and refused.text_at("reason") == "outside_boat_times"
    expect not refused.body.contains("join_instead")
    expect waiting_list(keeper).int_at("boats.0.id") == boat
  })
}

test "a boat that joins just after midnight can't spend the new day's allowance on yesterday" {
  with_server(() => {
    keeper = set_up_bridge()
    opening = ask(keeper, [add_boat(keeper)], today.at("23:59:50"))
    slow = add_boat(keeper, NewBoat { passage_seconds: 1_200 })
    wait(14h)
    expect join(keeper, id_of(opening), [slow]).text_at("reason") == "over_allowance"

    replace_plan(Plan { ..samples.plan(), daily_allowance: 500_000 })
    joined = join(keeper, id_of(opening), [slow])
    expect day_report(keeper, today).int_at("allowance_left") == 50_000 - 4_500
    expect joined.text_at("error") == "too_late"
  })
}

test "of keepers who take the same join at once, only as many get it as the allowance covers" {
  with_server(() => {
    // The admin does it all, since a shorter run is tried in more orders.
    admin = log_in("admin")
    tight = Plan { ..daily_ban_plan(), daily_allowance: 14_000 }
    expect enter_plan(admin, tight).status() == 201
    booked = book_at_ten(admin)
    boats = List.filled_by(3, _ => add_boat(admin, tomorrow.boat_between("10:00:00", "10:00:00")))
    for boat in boats {
      expect choices_for(admin, [boat]) == [joining(booked, "10:00:00", "10:05:20")]
    }

    statuses = simulate(
      only: [],
      () => tasks.map(boats, boat => join(admin, id_of(booked), [boat]).status()),
    )
    expect statuses.sorted() == [200, 409, 409]
    expect day_report(admin, tomorrow).int_at("charged") == 12_800
  })
}

test "a boat can join an opening that began after the latest plan" {
  with_server(() => {
    keeper = set_up_bridge()
    _ = ask(keeper, [add_boat(keeper)])
    next = ask(keeper, [add_boat(keeper)], today.at("10:06:00"))
    wait(5m + 30s)
    replace_plan(Plan { ..samples.plan(), raising_seconds: 40 })
    wait(40s)
    expect join(keeper, id_of(next), [add_boat(keeper)]).text_at("decision") == "allowed"
    check_todays_openings(keeper)
  })
}

test "a boat can't join an opening that began under another plan, and have it timed again" {
  with_server(() => {
    keeper = set_up_bridge()
    opening = ask(keeper, [add_boat(keeper)])
    before = show_opening(keeper, id_of(opening)).body

    // The first would shorten the opening. By the second, the bridge wouldn't be up yet.
    (raising, pause) = each((20, 10s), (200, 100s))
    replace_plan(Plan { ..samples.plan(), raising_seconds: raising })
    wait(pause)
    joined = join(keeper, id_of(opening), [add_boat(keeper)])
    expect show_opening(keeper, id_of(opening)).body == before
    expect joined.text_at("error") == "too_late"
  })
}

test "a join is too late after a new plan, even if an emergency came first" {
  with_server(() => {
    keeper = set_up_bridge(steady_plan())
    opening = ask(keeper, [add_boat(keeper)])
    boats = [add_boat(keeper), add_boat(keeper, NewBoat { arrives: tomorrow.at("10:00:00") })]
    expect emergency(keeper, 60).status() == 201
    expect join(keeper, id_of(opening), [boats[0]]).text_at("reason") == "bridge_busy"

    replace_plan(Plan { ..steady_plan(), lowering_seconds: 30 })
    before = (day_report(keeper, today).body, waiting_list(keeper).body)
    for boat in boats {
      refused = join(keeper, id_of(opening), [boat])
      expect refused.status() == 409 and refused.text_at("error") == "too_late"
    }

    expect (day_report(keeper, today).body, waiting_list(keeper).body) == before
  })
}

test "after a new plan, only a tall boat that's waiting is too late before the bridge is up" {
  with_server(() => {
    keeper = set_up_bridge(steady_plan())
    opening = id_of(ask(keeper, [add_boat(keeper)]))
    (unknown, low, tall) = (99, add_boat(keeper, NewBoat { height_cm: 200 }), add_boat(keeper))
    replace_plan(steady_plan())
    for (boat, status, field, expected) in [
      (unknown, 409, "error", "not_waiting"),
      (low, 200, "decision", "no_opening_needed"),
      (tall, 409, "error", "too_late"),
    ] {
      reply = join(keeper, opening, [boat])
      expect reply.status() == status and reply.text_at(field) == expected
    }

    wait(60s)
    for boat in [unknown, low, tall] {
      reply = join(keeper, opening, [boat])
      expect reply.status() == 409 and reply.text_at("error") == "too_late"
    }
  })
}

type PauseSeconds = Int where 0 <= it <= 3
type LoweringSeconds = Int where 1 <= it <= 200
type WhileRising = nothing | alarm(Passage) | replan(LoweringSeconds)

test "whatever happens while a bridge rises, a join is too late exactly if there's been a new plan" (
  rounds: [[(PauseSeconds, WhileRising); 4]; 4],
) {
  set_time_limit(120s)
  with_server(() => {
    keeper = set_up_bridge(steady_plan())
    for events in rounds {
      move_clock(24h)
      opening = ask(keeper, [add_boat(keeper)])
      for index, (pause, event) in events {
        wait(1s * pause)
        match event {
          :nothing => {}
          :alarm(passage) => expect emergency(keeper, passage).status() == 201
          :replan(lowering_seconds) => replace_plan(Plan { ..steady_plan(), lowering_seconds })
        }

        boat = add_boat(keeper)
        is_offered = choices_for(keeper, [boat]).any(way => way.kind == "join")
        joined = join(keeper, id_of(opening), [boat])
        expect joined.status() == if is_offered { 200 } else { 409 }
        so_far = events[..index + 1]
        if so_far.any(it => it.1 is :replan(_)) {
          expect joined.text_at("error") == "too_late"
        } else {
          expect is_offered == so_far.all(it => it.1 is :nothing)
          expect joined.int_at("opening.added_waiting") >= 0
        }
      }
    }
  })
}
