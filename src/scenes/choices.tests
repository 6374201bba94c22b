// The ways through that are listed for a skipper who calls ahead. The model at the end also checks
// a refusal's offers and `join_instead`, which are picked from the same ways.
import time
import server/scenarios { TestClient }
import ../dutch_time
import ../plan { Plan }
import ../road_model
import ../samples { daily_ban_plan, monday, second, steady_plan }
import ./helpers {
  NewBoat, add_boat, ask, ask_for_choices, book_at_ten, day_report, id_of, join, magere, march,
  other_bridge, preview, replace_plan, set_up_bridge, today, tomorrow, wait_until, with_server,
}
import ./random_days { Between, Pick, check_todays_openings, take_break }
import ./replies {
  Recorded, Way, choices_for, join_instead, joining, offers_in, open_later, todays_openings,
}

with scenarios

test "a boat can go at once or wait for a booked opening, and its choices save nothing" {
  with_server(() => {
    keeper = set_up_bridge(daily_ban_plan())
    booked = book_at_ten(keeper)
    boat = add_boat(keeper, tomorrow.boat_between("09:50:00", "10:30:00"))
    expect choices_for(keeper, [boat])
      == [open_later("09:50:00", "09:55:00", 11_250), joining(booked, "10:00:00", "10:05:20")]
    expect day_report(keeper, tomorrow).int_at("charged") == 11_250

    expect join(keeper, id_of(booked), [boat]).status() == 200
    expect day_report(keeper, tomorrow).int_at("charged") == 12_800
  })
}

test "a boat that misses an opening can follow it, or wait for its queue to clear" {
  with_server(() => {
    keeper = set_up_bridge(daily_ban_plan())
    _ = book_at_ten(keeper)
    boat = add_boat(keeper, tomorrow.boat_between("10:02:00", "10:30:00"))
    expect choices_for(keeper, [boat])
      == [open_later("10:05:00", "10:10:00", 33_750), open_later("10:10:00", "10:15:00", 11_250)]
  })
}

test "a boat whose times hold no five-minute mark has a choice, though it gets no offer" {
  with_server(() => {
    keeper = set_up_bridge(steady_plan())
    boat = add_boat(keeper, tomorrow.boat_between("10:01:00", "10:04:00"))
    refused = ask(keeper, [boat], tomorrow.at("10:00:00"))
    expect refused.status() == 409 and refused.text_at("reason") == "outside_boat_times"
    expect offers_in(refused) == [] and join_instead(refused) is none
    expect choices_for(keeper, [boat]) == [open_later("10:01:00", "10:06:00", 11_250)]
  })
}

test "no choice is banned or over the allowance" {
  with_server(() => {
    keeper = set_up_bridge(daily_ban_plan())
    _ = book_at_ten(keeper)
    patient = add_boat(keeper, tomorrow.boat_between("16:28:00", "19:30:00"))
    expect choices_for(keeper, [patient])
      == [open_later("18:55:00", "19:00:00", 27_000), open_later("19:00:00", "19:05:00", 4_500)]
    hurried = add_boat(keeper, tomorrow.boat_between("16:28:00", "17:30:00"))
    expect choices_for(keeper, [hurried]) == []
  })
}

test "a choice suits all of the tall boats, and low boats alone have none" {
  with_server(() => {
    keeper = set_up_bridge(daily_ban_plan())
    _ = book_at_ten(keeper)
    early = add_boat(keeper, tomorrow.boat_between("11:02:00", "11:20:00"))
    late = add_boat(keeper, NewBoat { arrives: tomorrow.at("12:00:00") })
    low = add_boat(keeper, NewBoat { arrives: tomorrow.at("12:00:00"), height_cm: 200 })
    underneath = "[\{\"id\":{low},\"name\":\"Jacoba\"}]"
    expect choices_for(keeper, [early, low]) == [open_later("11:02:00", "11:07:00", 11_250)]
    expect ask_for_choices(keeper, [early, low]).json_at("pass_underneath") == underneath
    expect ask_for_choices(keeper, [early, late]).body == `{"choices":[],"pass_underneath":[]}`
    expect choices_for(keeper, [low]) == []
    expect ask_for_choices(keeper, [low]).json_at("pass_underneath") == underneath
  })
}

test "a boat that has already arrived can have an opening now" {
  with_server(() => {
    keeper = set_up_bridge(steady_plan())
    boat = add_boat(keeper, NewBoat { arrives: time.format(Clock.now() - 1h) })
    ways = choices_for(keeper, [boat])
    booked = ask(keeper, [boat])
    expect booked.status() == 201
    (start, end) = (booked.text_at("opening.start"), booked.text_at("opening.end"))
    expect ways == [Way { kind: "open_now", start, end, added_waiting: 11_250 }]
  })
}

test "joining is a choice while the bridge is rising, unless the plan has changed since" {
  with_server(() => {
    keeper = set_up_bridge(daily_ban_plan())
    booked = ask(keeper, [add_boat(keeper)], tomorrow.at("10:00:00"))
    boat = add_boat(keeper, tomorrow.boat_between("10:00:00", "10:00:00"))
    (clock, is_replanned, can_join) = each(
      ("10:00:00", false, true),
      ("10:00:59", false, true),
      ("10:01:00", false, false),
      ("10:00:10", true, false),
    )
    wait_until(tomorrow.at(clock))
    if is_replanned { replace_plan(samples.plan()) }
    expect choices_for(keeper, [boat])
      == if can_join { [joining(booked, "10:00:00", "10:05:20")] } else { [] }
    expect (join(keeper, id_of(booked), [boat]).status() == 200) == can_join
  })
}

test "no choice starts over 48 hours after the earliest moment, or over 7 days from now" {
  with_server(() => {
    keeper = set_up_bridge(daily_ban_plan())
    expect ask(keeper, [add_boat(keeper)], march(4).at("03:00:00")).status() == 201
    for (arrives, kinds) in [("02:59:59", "open_later"), ("03:00:00", "open_later join")] {
      ways = choices_for(keeper, [add_boat(keeper, NewBoat { arrives: tomorrow.at(arrives) })])
      expect ways.map(way => way.kind).join(" ") == kinds
    }

    for (away, count) in [(24h * 7, 1), (24h * 7 + 1s, 0)] {
      boat = add_boat(keeper, NewBoat { arrives: time.format(Clock.now() + away) })
      expect choices_for(keeper, [boat]).size == count
    }
  })
}

test "choices have a preview's errors" {
  with_server(() => {
    keeper = set_up_bridge(daily_ban_plan())
    boat = add_boat(keeper)
    requests: List<(Str, List<Int>, Int)> = [
      (magere, [], 400),
      (magere, [boat, boat], 400),
      (magere, [boat, 99], 409),
      (other_bridge, [boat], 404),
    ]
    for (bridge, boats, status) in requests {
      reply = ask_for_choices(keeper, boats, bridge)
      expect reply.status() == status
      expect reply.text_at("error") == preview(keeper, boats, bridge: bridge).text_at("error")
    }
  })
}

const roomy_allowance = 120_000

// What the model adds to the day's charges if a sample boat has this opening, or none if that isn't
// allowed. The opening takes the place of any that has its id.
fn modeled_cost(day: [Recorded], id: Int?, start: Int, end: Int) -> Int? {
  others = day.filter(it => it.id != id).map(it => (second(it.start), second(it.end)))
  if start < monday("18:00:00") and end > monday("16:30:00") { return none }
  if others.any(other => other.0 < end and start < other.1) { return none }

  // Those that start together are charged, and so rounded, in the order that they were entered.
  stops = (others + [(start, end)]).sorted_by(stop => stop.0)
  total = road_model.charges(samples.plan().traffic, stops).sum()
  added = total - day.sum(it => it.charge)
  if added > 0 and total > roomy_allowance { none } else { added }
}

// Every allowed way for a sample boat with these times, by trying each second in turn.
fn modeled_ways(day: [Recorded], arrives: Int, latest: Int, now: Int) -> List<Way> {
  var ways = List<Way>()
  for start in arrives..=latest {
    var tried = List<(Text, Int?, Int)>()
    if start == max(arrives, now) or (start > now and start % 300 == 0) {
      tried.push((if start == now { "open_now" } else { "open_later" }, none, start + 300))
    }

    for booked in day {
      if booked.is_emergency or second(booked.start) != start or now >= start + 60 { continue }
      tried.push(("join", booked.id, second(booked.end) + 20))
    }

    for (kind, id, end) in tried {
      added_waiting = modeled_cost(day, id, start, end) else continue
      ways.push(Way {
        kind,
        id,
        start: dutch_time.format(start),
        end: dutch_time.format(end),
        added_waiting,
      })
    }
  }

  ways
}

// What `offers_in` should give, if a sample boat that has these ways is refused the time `asked`.
fn modeled_offers(day: [Recorded], ways: [Way], asked: Int, asked_cost: Int) -> List<Text> {
  on_offer = ways.filter(
    way => way.id is none and second(way.start) > asked and second(way.start) % 300 == 0
  )
  next = on_offer.first() else return []
  overlaps = day.any(it => second(it.start) < asked + 300 and asked < second(it.end))
  to_beat = if overlaps { next.added_waiting } else { asked_cost }
  offers = [next] + on_offer.filter(way => way.added_waiting < to_beat).first_items(1)
  offers.map(way => "{way.start[11..16]} for {way.added_waiting}")
}

fn take_way(keeper: TestClient, boat: Int, way: Way) {
  reply = if way.id is some(id) {
    join(keeper, id, [boat])
  } else if way.kind == "open_now" {
    ask(keeper, [boat])
  } else {
    ask(keeper, [boat], way.start)
  }

  expect reply.text_at("decision") == "allowed"
  expect reply.text_at("opening.start") == way.start and reply.text_at("opening.end") == way.end
  expect reply.int_at("opening.added_waiting") == way.added_waiting
}

// Times are in half minutes, so that they often fall on a mark or on an opening's start.
type Offset = Int where -10 <= it <= 30
type HalfMinutes = Int where 0 <= it <= 40

// A skipper calls. The keeper asks for a time, and then takes a choice or the `join_instead`.
data Call { arrives: Offset, can_wait: HalfMinutes, asks_for: HalfMinutes, takes: Pick }

fn answer_call(keeper: TestClient, call: Call) {
  (now, day) = (dutch_time.second_of(Clock.now()), todays_openings(keeper))
  (arrives, asked) = (now + 30 * call.arrives, now + 30 * call.asks_for)
  latest = arrives + 30 * call.can_wait
  boat = add_boat(keeper, NewBoat {
    arrives: dutch_time.format(arrives),
    latest: dutch_time.format(latest),
  })

  ways = modeled_ways(day, arrives, latest, now)

  var offered = choices_for(keeper, [boat])
  expect offered == ways.filter(way => {
    ways.all(other => other.start >= way.start or other.added_waiting > way.added_waiting)
  })

  previewed = preview(keeper, [boat], dutch_time.format(asked))
  if previewed.text_at("decision") == "refused" {
    expect (previewed.text_at("reason") == "outside_boat_times") == not (arrives <= asked <= latest)
    expect offers_in(previewed)
      == modeled_offers(day, ways, asked, previewed.int_at("opening.added_waiting"))
    nearest =
      ways.filter(way => way.kind == "join").min_by(way => (second(way.start) - asked).abs())
    expect join_instead(previewed) == nearest
    if nearest is some(way) { offered.insert(0, way) }
  } else {
    expect arrives <= asked <= latest and join_instead(previewed) is none
  }

  if not offered.is_empty() { take_way(keeper, boat, offered[call.takes % offered.size]) }
}

test "whoever calls, the offers, choices and `join_instead` are the model's, and one is taken" (
  calls: [(Call, Between); 6],
) {
  set_time_limit(120s)
  with_server(() => {
    keeper = set_up_bridge(Plan { ..daily_ban_plan(), daily_allowance: roomy_allowance })

    // The flow doubles in ten minutes, and a ban begins in forty.
    wait_until(today.at("15:50:00"))
    for (call, between) in calls {
      answer_call(keeper, call)
      take_break(keeper, between)
    }

    check_todays_openings(keeper)
  })
}
