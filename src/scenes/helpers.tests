// How scenes set things up and call the routes. A scene runs the real server on a simulated
// network, disk and clock, and each other file in this folder has those of one subject.
import json
import server/scenarios { Reply, TestClient, anonymous, as_user, wait }
import ../boats { Direction }
import ../main
import ../plan { Plan }
import ../samples { second }

with scenarios

pub fn with_server(scene: fn()) {
  scenarios.run(main.main, settings: ["ADMIN_NAME=admin", "ADMIN_PASSWORD=admin password"], scene)
}

pub data Day { date: Text }

// Scenes begin on Monday 1 March 2027, just after Dutch clocks show 10:00.
pub const today = march(1)
pub const tomorrow = march(2)

pub fn march(day: Int) -> Day { Day { date: "2027-03-{day.zero_pad(2)}" } }

// A time such as "10:30:00" on a day in winter, as the service writes it.
pub fn Day.at(self, clock: Str) -> Text { "{@date}T{clock}+01:00" }

// It ends a little way into that second, so that the test and the server agree on which it is.
pub fn wait_until(moment: Str) {
  wait(Moment.from_seconds(second(moment)) + 100ms - Clock.now())
}

pub fn try_log_in(name: Str) -> Reply {
  anonymous().post("/login", "name={name}&password={name}+password", :form)
}

pub fn log_in(name: Str) -> TestClient { as_user(name).with_login(try_log_in(name)) }

pub fn add_staff(name: Str, role: Str) -> TestClient {
  body = json.object().put("name", name).put("password", "{name} password").put("role", role)
  expect log_in("admin").post("/staff", body.finish()).status() == 201
  log_in(name)
}

pub const magere = "/bridges/magere"

// Its id begins with the first one's, in case a lookup goes by a prefix.
pub const other_bridge = "/bridges/magere-2"

// Enters the bridge, and returns its keeper.
pub fn set_up_bridge(plan: Plan = samples.plan()) -> TestClient {
  expect enter_plan(log_in("admin"), plan).status() == 201
  add_staff("kees", "keeper")
}

// Has the admin give that bridge another plan, which has to be accepted.
pub fn replace_plan(plan: Plan) { expect enter_plan(log_in("admin"), plan).status() == 200 }

pub fn enter_plan(client: TestClient, plan: Plan, bridge: Str = magere) -> Reply {
  client.put(bridge, json.encode(plan))
}

pub fn day_report(client: TestClient, day: Day) -> Reply { client.get("{magere}/days/{day.date}") }

// The id of the boat or the opening that a request added.
pub fn id_of(reply: Reply) -> Int { reply.int_at("id") }

// By default, it needs the sample bridge to stop the road for 300 seconds. A time is left out if
// it's none, and is null if it's some(none).
pub data NewBoat is json.Json {
  name: Text = "Jacoba",
  height_cm: Int = 900,
  direction: Direction = :upstream,
  passage_seconds: Int = 180,
  arrives: Text?? = none,
  latest: Text?? = none,
}

pub fn Day.boat_between(self, arrives: Str, latest: Str) -> NewBoat {
  NewBoat { arrives: @at(arrives), latest: @at(latest) }
}

pub fn post_boat(client: TestClient, boat: NewBoat = NewBoat {}, bridge: Str = magere) -> Reply {
  client.post("{bridge}/boats", json.encode(boat))
}

// Returns the boat's id.
pub fn add_boat(client: TestClient, boat: NewBoat = NewBoat {}, bridge: Str = magere) -> Int {
  id_of(post_boat(client, boat, bridge))
}

pub fn waiting_list(client: TestClient) -> Reply { client.get("{magere}/boats") }

pub fn correct(client: TestClient, boat: Int, body: Str, bridge: Str = magere) -> Reply {
  client.patch("{bridge}/boats/{boat}", body)
}

pub fn passage_json(seconds: Int) -> Text { json.object().put("passage_seconds", seconds).finish() }

pub fn remove_boat(client: TestClient, boat: Int) -> Reply {
  client.delete("{magere}/boats/{boat}")
}

data Wanted is json.Json { boats: List<Int>, at: Text? = none }

// Asks for an opening, which is for now unless `at` is given.
pub fn ask(client: TestClient, boats: [Int], at: Text? = none, bridge: Str = magere) -> Reply {
  client.post("{bridge}/openings", json.encode(Wanted { boats, at }))
}

pub fn preview(client: TestClient, boats: [Int], at: Text? = none, bridge: Str = magere) -> Reply {
  client.post("{bridge}/previews", json.encode(Wanted { boats, at }))
}

pub fn ask_for_choices(client: TestClient, boats: [Int], bridge: Str = magere) -> Reply {
  client.post("{bridge}/choices", json.encode(Wanted { boats }))
}

pub fn join(client: TestClient, opening: Int, boats: [Int], bridge: Str = magere) -> Reply {
  client.post("{bridge}/openings/{opening}/boats", json.encode(Wanted { boats }))
}

pub fn show_opening(client: TestClient, opening: Int) -> Reply {
  client.get("{magere}/openings/{opening}")
}

pub fn cancel(client: TestClient, opening: Int) -> Reply {
  client.delete("{magere}/openings/{opening}")
}

pub fn emergency(client: TestClient, passage_seconds: Int = 180) -> Reply {
  body = json.object().put("passage_seconds", passage_seconds).put("reason", "fireboat")
  client.post("{magere}/emergencies", body.finish())
}

// Books a boat that has no times at 10:00 tomorrow.
pub fn book_at_ten(keeper: TestClient) -> Reply {
  booked = ask(keeper, [add_boat(keeper)], tomorrow.at("10:00:00"))
  expect booked.status() == 201 and booked.int_at("opening.added_waiting") == 11_250
  booked
}
