// Runs the built server with the largest plan and the most boats that it accepts, on a road that's
// as busy as a plan allows. Tests of behavior, races and failures are in src/scenes.
import exec
import json
import settings
import tasks
import time
import unix
import web

const most_boats = 200

// Starts the server, and waits until it says that it's ready.
fn start() -> exec.Child {
  program = settings.program("PROGRAM") else panic("PROGRAM isn't set")
  options = exec.Start {
    output: :pipe,
    error: :inherit,
    env: [
      exec.Variable { name: "ADMIN_NAME", value: "admin" },
      exec.Variable { name: "ADMIN_PASSWORD", value: "a long password" },
    ],
    overrides: exec.any_environment(),
  }

  :started(server) = exec.start(program, options) else panic("the server didn't start")
  if Exec.stream(server, :output)?.next() is none { panic("the server didn't start") }
  server
}

fn clock(minute: Int) -> Text { "{(minute / 60).zero_pad(2)}:{(minute % 60).zero_pad(2)}" }

// The road is 90% full all day.
fn largest_plan(capacity: Int) -> Text {
  flows = List.filled_by(
    96,
    i => json.object()
      .put("from", clock(i * 15))
      .put("vehicles_per_hour", capacity * 9 / 10)
      .finish(),
  )
  bans = List.filled_by(
    50,
    i => json.object().put("from", clock(180 + i)).put("until", clock(181 + i)).finish(),
  )
  """
    \{"name":"Busiest","clearance_cm":100,"raising_seconds":1,"lowering_seconds":1,
    "boat_gap_seconds":1,"daily_allowance":1000000000000,"bans":[{bans.join(",")}],
    "traffic":\{"capacity_per_hour":{capacity},"flows":[{flows.join(",")}]}}
    """
}

fn wanted(boat: Int, at: Moment) -> Text {
  json.object().put("boats", [boat]).put("at", time.format(at)).finish()
}

fn named(boats: [Int]) -> Text { json.object().put("boats", boats).finish() }

fn set_plan(api: web.Client, bridge: Str, capacity: Int) {
  _ = api.request("/bridges/{bridge}", web.Request {
    method: "PUT",
    body: :json(largest_plan(capacity)),
  })
}

fn add_boat(api: web.Client, bridge: Str) -> Int {
  boat = `{"name":"Jacoba","height_cm":900,"direction":"upstream","passage_seconds":60}`
  api.post_json<Saved>("/bridges/{bridge}/boats", boat).id
}

// The longest emergency on the widest road leaves a queue that takes five years to clear on the
// narrowest, and so reaches every opening that can be booked. Returns the id of the last of those.
fn book_behind_longest_queue(api: web.Client, bridge: Str, first: Moment, count: Int) -> Int {
  set_plan(api, bridge, 20_000)
  _ = api.post_json<Saved>("/bridges/{bridge}/emergencies", `{"passage_seconds":86400}`)
  set_plan(api, bridge, 100)
  var last = 0
  for index in 0..count {
    id = add_boat(api, bridge)
    last = api.post_json<Saved>("/bridges/{bridge}/openings", wanted(id, first + 5m * index)).id
  }

  last
}

// The heaviest work for an emergency, whose body is also full of emoji that were cut in half.
fn check_emergency_behind_longest_queue(api: web.Client, first: Moment) {
  bridge = "narrowed"
  last = book_behind_longest_queue(api, bridge, first, most_boats)
  reason = `\ud83d`.repeat(10_900)
  for seconds in [240, 86_400] {
    body: Text = "\{\"passage_seconds\":{seconds},\"reason\":\"{reason}\"}"
    _ = api.post_json<Saved>("/bridges/{bridge}/emergencies", body)
  }

  clears = api.get_json<Charged>("/bridges/{bridge}/openings/{last}").queue_clears
  if clears < first + 24h * 4 * 365 { panic("the queue should last for years") }
}

fn correct_passage(api: web.Client, bridge: Str, boat: Int, seconds: Int) {
  _ = api.request("/bridges/{bridge}/boats/{boat}", web.Request {
    method: "PATCH",
    body: :json(json.object().put("passage_seconds", seconds).finish()),
  })
}

// The heaviest work for a correction, which changes the queue that each later opening finds.
fn check_correction_behind_longest_queue(api: web.Client, first: Moment) {
  _ = book_behind_longest_queue(api, "corrected", first, most_boats)
  path: Url = "/bridges/corrected/days/{time.date(first)}"
  before = api.get_json<Day>(path)
  correct_passage(api, "corrected", before.openings[0].boats[0].id, 240)
  if api.get_json<Day>(path).openings[most_boats - 1].charge
      <= before.openings[most_boats - 1].charge {
    panic("the correction's queue didn't reach the last opening")
  }
}

// The heaviest work for a booking, which tries each waiting boat against each booked opening.
fn check_emergency_during_slow_bookings(api: web.Client, first: Moment) {
  set_plan(api, "quiet", 20_000)
  _ = book_behind_longest_queue(api, "crowded", first, most_boats / 2)
  boats = List.filled_by(most_boats / 2, _ => add_boat(api, "crowded"))
  (bookings_done, emergency_done) = tasks.all(
    () => tasks.map_index(6, i => {
      _ = api.post_json<Saved>("/bridges/crowded/openings", wanted(boats[i], first + 12h + 1h * i))
      Clock.monotonic()
    }),
    () => {
      _ = tasks.sleep(100ms)
      _ = api.post_json<Saved>("/bridges/quiet/emergencies", `{"passage_seconds":60}`)
      Clock.monotonic()
    },
  )

  if bookings_done.count(done => done < emergency_done) > 3 {
    panic("an emergency waited for another bridge's bookings")
  }
}

// The heaviest work for choices, which charge each booked opening again for each way.
fn check_emergency_during_slow_choices(api: web.Client, first: Moment) {
  _ = book_behind_longest_queue(api, "choosy", first, most_boats / 2)
  boats = List.filled_by(most_boats / 2, _ => add_boat(api, "choosy"))
  (choices_done, emergency_done) = tasks.all(
    () => {
      listed = api.post_json<Choices>("/bridges/choosy/choices", named(boats))
      if listed.choices.is_empty() { panic("the boats had no choices") }
      Clock.monotonic()
    },
    () => {
      _ = tasks.sleep(100ms)
      _ = api.post_json<Saved>("/bridges/choosy/emergencies", `{"passage_seconds":60}`)
      Clock.monotonic()
    },
  )

  if choices_done < emergency_done { panic("an emergency waited for a search for choices") }
}

// As many boats as may wait are taken through together, by their cheapest choice. Then one of
// them is corrected.
fn check_choices_for_most_boats(api: web.Client, first: Moment) {
  set_plan(api, "convoy", 20_000)
  boats = List.filled_by(most_boats, _ => add_boat(api, "convoy"))
  booked = api.post_json<Saved>("/bridges/convoy/openings", wanted(boats[0], first - 24h))
  choices = api.post_json<Choices>("/bridges/convoy/choices", named(boats[1..])).choices
  cheapest = choices.last() else panic("the boats had no choices")
  if cheapest.id != booked.id { panic("joining should be the cheapest choice") }
  joined = api.post_json<Joined>("/bridges/convoy/openings/{booked.id}/boats", named(boats[1..]))
  if joined.opening.added_waiting != cheapest.added_waiting { panic("a choice cost more or less") }

  path: Url = "/bridges/convoy/openings/{booked.id}"
  before = api.get_json<Booked>(path).charge
  correct_passage(api, "convoy", boats[most_boats - 1], 3_600)
  if api.get_json<Booked>(path).charge <= before { panic("a slower boat cost nothing more") }
}

data Charged is json.Json { queue_clears: Moment }
data Session is json.Json { token: Text }
data Saved is json.Json { id: Int }
data Way is json.Json { id: Int?, added_waiting: Int }
data Choices is json.Json { choices: List<Way> }
data Joined is json.Json { opening: Way }
data Refused is json.Json { reason: Text, join_instead: Way? }
data Booked is json.Json { charge: Int, boats: List<Saved> }
data Day is json.Json { charged: Int, openings: List<Booked> }

fn main() {
  url = settings.url("URL") else panic("URL isn't set")
  var api = web.Client { site: web.site(url), timeout: 30s }, server = start()
  token = api.post_json<Session>("/login", `{"name":"admin","password":"a long password"}`).token
  api.auth = web.bearer_from_secret(copy token, url)
  set_plan(api, "busiest", 20_000)
  boats = List.filled_by(most_boats, _ => add_boat(api, "busiest"))

  // Each opening's queue reaches the next, so all of them are charged again at every step.
  day = time.date(Clock.now() + 72h)
  first = day.start_of_day() + 3h
  for index, id in boats[1..] {
    _ = api.post_json<Saved>("/bridges/busiest/openings", wanted(id, first + 5m * index))
  }

  refused = api.post_json<Refused>("/bridges/busiest/previews", wanted(boats[0], first))
  if refused.reason != "bridge_busy" { panic("an overlapping opening wasn't refused") }
  if refused.join_instead is none { panic("a refusal didn't point to a booked opening") }
  if api.post_json<Choices>("/bridges/busiest/choices", named(boats[..1])).choices.is_empty() {
    panic("the last boat had no choices")
  }

  before = api.get_json<Day>("/bridges/busiest/days/{day}").charged
  emergency = api.post_json<Saved>("/bridges/busiest/emergencies", `{"passage_seconds":86400}`)
  after = api.get_json<Day>("/bridges/busiest/days/{day}").charged
  if after <= before {
    panic("the emergency's queue didn't reach the other openings")
  }

  check_emergency_behind_longest_queue(api, first)
  check_correction_behind_longest_queue(api, first)
  check_emergency_during_slow_bookings(api, first)
  check_emergency_during_slow_choices(api, first)
  check_choices_for_most_boats(api, first)

  // It's all really on the disk.
  _ = exec.stop(server, :kill, 0s)
  server = start()
  if api.get_json<Day>("/bridges/busiest/days/{day}").charged != after {
    panic("charges were lost")
  }

  _ = api.get_json<Saved>("/bridges/busiest/openings/{emergency.id}")

  // On Windows, :term is a kill.
  stopped = exec.stop(server, :term, 10s)
  if stopped is not :exited(0) and Process.system() is not :windows {
    panic("the server didn't stop cleanly")
  }
}
