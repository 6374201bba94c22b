// Who can reach the routes, and what any sequence of requests can do to the data.
import server/access_test { Customer }
import server/request_search
import server/scenarios
import ../samples
import ./helpers {
  add_boat, add_staff, ask, ask_for_choices, correct, enter_plan, id_of, join, log_in, passage_json,
  preview, today, with_server,
}

with scenarios

// All of the staff share every bridge, so a customer here is one keeper and one engineer.
fn set_up_staff(name: Str) -> Customer {
  (engineer, keeper) =
    (add_staff("{name}-engineer", "engineer"), add_staff("{name}-keeper", "keeper"))
  bridge = "/bridges/{name}"
  _ = enter_plan(engineer, samples.plan(), bridge)
  boats = List.filled_by(4, _ => add_boat(keeper, bridge: bridge))
  _ = correct(keeper, boats[2], passage_json(200), bridge)
  _ = preview(keeper, [boats[0]], today.at("11:00:00"), bridge)
  _ = ask_for_choices(keeper, [boats[0]], bridge)
  booked = ask(keeper, [boats[0]], today.at("11:00:00"), bridge)
  _ = join(keeper, id_of(booked), [boats[1]], bridge)
  _ = correct(keeper, boats[1], passage_json(200), bridge)
  _ = keeper.post("{bridge}/emergencies", passage_json(60))
  _ = keeper.get("{bridge}/days/{today.date}")
  Customer {
    people: [engineer, keeper],
    staff: [log_in("admin")],
    staff_only: ["/staff/*"],
    refused: [(keeper, "PUT /bridges/:bridge")],
  }
}

test "each route keeps out strangers and lower roles" {
  set_time_limit(5m)
  access_test.run(with_server, set_up_staff, [:shared("/*")])
}

// This sends thousands of generated requests, and fails if one breaks a rule in `State.rules`,
// causes a panic or gets a 500.
test "no sequence of requests breaks a rule" (seed: request_search.Seed) {
  set_time_limit(120s)
  request_search.run(with_server, seed, set_up_staff)
}
