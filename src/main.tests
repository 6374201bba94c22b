// These tests run the real server on a simulated network, disk and clock.
import json
import tasks
import time
import server/scenarios {
  Reply, TestClient, anonymous, as_user, kill, move_clock, power_loss, served_routes, start, wait,
}
import ./boats { Direction }
import ./dutch_time
import ./road_model
import ./samples { monday, plan_json, second }

with scenarios

fn with_server(scene: fn()) {
  scenarios.run(main, settings: ["ADMIN_NAME=admin", "ADMIN_PASSWORD=admin password"], scene)
}

fn try_log_in(name: Str) -> Reply {
  anonymous().post("/login", "name={name}&password={name}+password", :form)
}

fn log_in(name: Str) -> TestClient { as_user(name).with_login(try_log_in(name)) }

fn add_staff(name: Str, role: Str) -> TestClient {
  body = json.object().put("name", name).put("password", "{name} password").put("role", role)
  expect log_in("admin").post("/staff", body.finish()).status() == 201
  log_in(name)
}

const magere = "/bridges/magere"

// Enters the sample bridge, and returns its keeper.
fn set_up_bridge() -> TestClient {
  expect log_in("admin").put(magere, plan_json).status() == 201
  add_staff("kees", "keeper")
}

fn boat_json(height_cm: Int = 900, passage_seconds: Int = 180) -> Text {
  json.object()
    .put("name", "Jacoba")
    .put("height_cm", height_cm)
    .put("direction", "upstream")
    .put("passage_seconds", passage_seconds)
    .finish()
}

fn add_boat(keeper: TestClient, height_cm: Int = 900, passage_seconds: Int = 180) -> Int {
  keeper.post("{magere}/boats", boat_json(height_cm, passage_seconds)).int_at("id")
}

// The time is on the scene's first day, whose clocks show 10:00 as it begins.
fn wanted_json(boats: [Int], clock: Str) -> Text {
  json.object().put("boats", boats).put("at", "2027-03-01T{clock}+01:00").finish()
}

fn ask(keeper: TestClient, boats: [Int], clock: Str) -> Reply {
  keeper.post("{magere}/openings", wanted_json(boats, clock))
}

fn ask_now(keeper: TestClient, boat: Int) -> Reply {
  keeper.post("{magere}/openings", json.object().put("boats", [boat]).finish())
}

fn opening_path(allowed: Reply) -> Text { "{magere}/openings/{allowed.int_at("id")}" }

fn first_day(client: TestClient) -> Reply { client.get("{magere}/days/2027-03-01") }

fn emergency(keeper: TestClient, passage_seconds: Int = 180) -> Reply {
  body = json.object().put("passage_seconds", passage_seconds).put("reason", "fireboat")
  keeper.post("{magere}/emergencies", body.finish())
}

fn raising_in(seconds: Int) -> Text {
  plan_json.replace(`"raising_seconds":60`, "\"raising_seconds\":{seconds}")
}

fn join_together(keeper: TestClient, opening: Reply, boats: [Int]) -> Reply {
  keeper.post("{opening_path(opening)}/boats", json.object().put("boats", boats).finish())
}

fn join(keeper: TestClient, opening: Reply, boat: Int) -> Reply {
  join_together(keeper, opening, [boat])
}

type Minutes = Int where 0 <= it <= 20
type Passage = Int where 1 <= it <= 200
type Pick = Int where 0 <= it <= 3

type Step =
  | book(Minutes, Passage)
  | add_to(Pick, Passage)
  | drop(Pick)
  | alarm(Passage)
  | idle(Minutes)
  | share(Minutes, Passage)
  | replan(Minutes)
  | amend(Pick, Passage)

data Aboard is json.Json { id: Int }

data Recorded is json.Json {
  id: Int,
  start: Text,
  end: Text,
  charge: Int,
  is_emergency: Bool,
  boats: List<Aboard>,
}

fn recorded(report: Reply) -> List<Recorded> {
  json.try_decode<List<Recorded>>(report.json_at("openings")) else panic("a report has openings")
}

// The path of one of the day's openings, if there are any.
fn pick_opening(keeper: TestClient, pick: Pick) -> Text? {
  openings = recorded(first_day(keeper))
  if openings.is_empty() { return none }
  "{magere}/openings/{openings[pick % openings.size].id}"
}

// Asks for an opening, and takes the next time if it's refused and that's on the same day.
fn book(keeper: TestClient, boat: Int, at: Moment) {
  wanted = json.object().put("boats", [boat]).put("at", time.format(at)).finish()
  reply = keeper.post("{magere}/openings", wanted)
  if reply.status() == 201 or reply.text_at("next_time.day") != "2027-03-01" { return }
  taken = ask(keeper, [boat], reply.text_at("next_time.start")[11..19])
  expect taken.json_at("opening") == reply.json_at("next_time")
}

// Asks for an opening while another boat waits, and has the last boat that could share it join
// alone.
fn book_and_share(keeper: TestClient, boat: Int, at: Moment) {
  _ = add_boat(keeper, passage_seconds: 30)
  wanted = json.object().put("boats", [boat]).put("at", time.format(at)).finish()
  reply = keeper.post("{magere}/openings", wanted)
  if reply.status() != 201 { return }
  count = reply.int_at("opening.could_share.size")
  if count == 0 { return }
  joined = join(keeper, reply, reply.int_at("opening.could_share.{count - 1}.id"))
  expect joined.text_at("decision") == "allowed"
  expect joined.int_at("opening.added_waiting") + reply.int_at("opening.added_waiting")
    <= reply.int_at("opening.added_waiting_if_shared")
}

fn take_step(keeper: TestClient, admin: TestClient, step: Step) {
  match step {
    :book(minutes, passage) =>
      book(keeper, add_boat(keeper, 900, passage), Clock.now() + 1s + 1m * minutes)
    :add_to(pick, passage) => {
      boats = json.object().put("boats", [add_boat(keeper, 900, passage)]).finish()
      expect keeper.post("{pick_opening(keeper, pick) else return}/boats", boats).status() is 200
        | 409
    }
    :drop(pick) =>
      expect keeper.delete(pick_opening(keeper, pick) else return).status() is 204 | 409
    :alarm(passage) => expect emergency(keeper, passage).status() == 201
    :idle(minutes) => wait(15s * minutes)
    :share(minutes, passage) =>
      book_and_share(keeper, add_boat(keeper, 900, passage), Clock.now() + 1s + 1m * minutes)
    :replan(slowness) => {
      reply = admin.put(magere, raising_in(30 + 10 * slowness))
      expect reply.status() == 200 or reply.text_at("error") == "opening_conflicts"
    }
    :amend(pick, passage) => {
      booked = recorded(first_day(keeper)).flat_map(opening => opening.boats)
      if booked.is_empty() { return }
      reply = correct(keeper, booked[pick % booked.size].id, passage_json(passage))
      expect reply.status() is 200 | 404 | 409
    }
  }
}

// The day's charges agree with the model, and its ordinary openings are apart and outside the ban.
fn check_first_day(keeper: TestClient) {
  report = first_day(keeper)
  openings = recorded(report)
  stops = openings.map(opening => (second(opening.start), second(opening.end)))
  charges = road_model.charges(samples.plan().traffic, stops)
  expect openings.map(opening => opening.charge) == charges
  expect charges.sum() == report.int_at("charged")

  var last_end = 0
  for index, (start, end) in stops {
    if openings[index].is_emergency { continue }
    expect end <= monday("16:30:00") or start >= monday("18:00:00")
    expect start >= last_end
    last_end = end
  }
}

// Enters the sample bridge with its ban on every day, and returns the first admin.
fn set_up_daily_ban(daily_allowance: Int = 50_000) -> TestClient {
  admin = log_in("admin")
  plan = plan_json.replace(`,"days":["monday","friday"]`, "").replace("50000", "{daily_allowance}")
  expect admin.put(magere, plan).status() == 201
  admin
}

// A time such as "10:30:00" on the scene's second day.
fn tomorrow(clock: Str) -> Text { "2027-03-02T{clock}+01:00" }

// A time that's none is sent as null.
fn call_ahead(keeper: TestClient, arrives: Text?, latest: Text?, height_cm: Int = 900) -> Reply {
  times = "\"arrives\":{json.encode(arrives)},\"latest\":{json.encode(latest)}"
  keeper.post("{magere}/boats", boat_json(height_cm).replace("}", ",{times}}"))
}

// Adds a boat whose times are tomorrow's, and returns its id.
fn add_timed_boat(keeper: TestClient, arrives: Str, latest: Str?, height_cm: Int = 900) -> Int {
  call_ahead(keeper, tomorrow(arrives), latest.map(clock => tomorrow(clock)), height_cm)
    .int_at("id")
}

fn wanted_tomorrow(boats: [Int], clock: Str) -> Text {
  json.object().put("boats", boats).put("at", tomorrow(clock)).finish()
}

fn ask_tomorrow(keeper: TestClient, boats: [Int], clock: Str) -> Reply {
  keeper.post("{magere}/openings", wanted_tomorrow(boats, clock))
}

fn preview_tomorrow(keeper: TestClient, boats: [Int], clock: Str) -> Reply {
  keeper.post("{magere}/previews", wanted_tomorrow(boats, clock))
}

fn ask_for_choices(keeper: TestClient, boats: [Int]) -> Reply {
  keeper.post("{magere}/choices", json.object().put("boats", boats).finish())
}

data Way is json.Json { kind: Text, id: Int? = none, start: Text, end: Text, added_waiting: Int }

fn choices_for(keeper: TestClient, boats: [Int]) -> List<Way> {
  json.try_decode<List<Way>>(ask_for_choices(keeper, boats).json_at("choices"))
    else panic("they're choices")
}

fn open_later(start: Str, end: Str, added_waiting: Int) -> Way {
  Way { kind: "open_later", start: tomorrow(start), end: tomorrow(end), added_waiting }
}

fn steady_plan_without_ban() -> Text {
  steady = plan_json.replace(":300", ":600").replace(":1200", ":600")
  steady.replace(`{"from":"16:30","until":"18:00","days":["monday","friday"]}`, "")
}

// It ends a little way into that second, so that the test and the server agree on which it is.
fn wait_until(second: Int) { wait(Moment.from_seconds(second) + 100ms - Clock.now()) }

// Times are in half minutes, so that they often fall on a mark or on an opening's start.
type Offset = Int where -10 <= it <= 30
type Between = nothing | pause(Pick) | alarm(Passage) | drop(Pick)

fn take_break(keeper: TestClient, between: Between) {
  match between {
    :nothing => {}
    :pause(length) => wait(30s * length * length)
    :alarm(passage) => take_step(keeper, keeper, :alarm(passage))
    :drop(pick) => take_step(keeper, keeper, :drop(pick))
  }
}

fn correct(keeper: TestClient, boat: Int, body: Str) -> Reply {
  keeper.patch("{magere}/boats/{boat}", body)
}

// Corrects `arrives` or `latest` to a time tomorrow.
fn correct_time(keeper: TestClient, boat: Int, field: Str, clock: Str) -> Reply {
  correct(keeper, boat, json.object().put(field, tomorrow(clock)).finish())
}

fn waiting_list(keeper: TestClient) -> Reply { keeper.get("{magere}/boats") }

test "a waiting boat that's corrected keeps its id, its place and what wasn't sent" {
  with_server(() => {
    keeper = set_up_bridge()
    (first, other) = (add_boat(keeper), keeper.post("{magere}/boats", boat_json()))
    corrected = correct(keeper, first, `{"name":"Aleida","passage_seconds":240}`)
    expect corrected.status() == 200 and not corrected.body.contains(`"opening"`)
    expect corrected.int_at("id") == first and corrected.int_at("height_cm") == 900
    expect corrected.text_at("name") == "Aleida"
    expect waiting_list(keeper).json_at("boats") == "[{corrected.body},{other.body}]"

    previewed = preview_tomorrow(keeper, [first], "10:00:00")
    expect previewed.text_at("opening.end") == tomorrow("10:06:00")
    expect previewed.int_at("opening.charge") == 16_200
  })
}

test "a corrected time has to be in order with the other, unless that's removed" {
  with_server(() => {
    keeper = set_up_bridge()
    boat = add_timed_boat(keeper, "09:50:00", "10:30:00")
    expect correct_time(keeper, boat, "arrives", "10:10:00").status() == 200
    expect choices_for(keeper, [boat]) == [open_later("10:10:00", "10:15:00", 11_250)]

    for (field, clock) in [("arrives", "10:31:00"), ("latest", "10:09:59")] {
      refused = correct_time(keeper, boat, field, clock)
      expect refused.status() == 400 and refused.text_at("error") == "latest_before_arrives"
    }

    expect waiting_list(keeper).text_at("boats.0.arrives") == tomorrow("10:10:00")
    expect correct_time(keeper, boat, "arrives", "10:30:00.9").status() == 200

    later = correct(keeper, boat, `{"arrives":"2027-03-02T10:31:00+01:00","latest":null}`)
    expect later.status() == 200 and later.text_at("arrives") == tomorrow("10:31:00")
    expect not later.body.contains("latest")
    expect not correct(keeper, boat, `{"arrives":null}`).body.contains("arrives")
  })
}

test "only the times that a correction sends have to be within 30 days of now" {
  with_server(() => {
    keeper = set_up_bridge()
    long_ago = time.format(Clock.now() - 24h * 30)
    boat = call_ahead(keeper, long_ago, long_ago).int_at("id")
    wait(1s)
    expect correct(keeper, boat, `{"name":"Aleida"}`).status() == 200
    for field in ["arrives", "latest"] {
      for moment in [long_ago, time.format(Clock.now() + 24h * 30 + 1s)] {
        refused = correct(keeper, boat, json.object().put(field, moment).finish())
        expect refused.status() == 400 and refused.text_at("error") == "too_far_away"
      }
    }

    expect correct_time(keeper, boat, "latest", "10:00:00").status() == 200
  })
}

test "a correction's values are checked as a new boat's are, and an empty one changes nothing" {
  with_server(() => {
    keeper = set_up_bridge()
    added = keeper.post("{magere}/boats", boat_json())
    lowered = correct(keeper, added.int_at("id"), `{"height_cm":200}`)
    expect lowered.body == added.body.replace(":900", ":200").replace(":true", ":false")
    expect lowered.json_at("needs_opening") == "false"

    for body in [
      `{"name":null}`,
      `{"height_cm":null}`,
      `{"direction":null}`,
      `{"passage_seconds":null}`,
      `{"name":" "}`,
      `{"height_cm":-1}`,
      `{"direction":"sideways"}`,
      `{"passage_seconds":0}`,
      `{"name":"Aleida","passage_seconds":3601}`,
      `{"arrives":"tomorrow"}`,
      `{"id":1}`,
      `{"id":null}`,
      `{"needs_opening":true}`,
      "null",
      "[]",
    ] {
      expect correct(keeper, added.int_at("id"), body).status() == 400
    }

    unchanged = correct(keeper, added.int_at("id"), `{}`)
    expect unchanged.status() == 200 and unchanged.body == lowered.body
  })
}

test "a boat that was removed, or is at another bridge, can't be corrected" {
  with_server(() => {
    keeper = set_up_bridge()
    expect log_in("admin").put("{magere}-2", plan_json).status() == 201
    removed = add_boat(keeper)
    expect keeper.delete("{magere}/boats/{removed}").status() == 204
    elsewhere = List.filled_by(2, _ => keeper.post("{magere}-2/boats", boat_json()).int_at("id"))
    expect keeper.post("{magere}-2/openings", wanted_json(elsewhere[..1], "11:00:00")).status()
      == 201
    for boat in elsewhere + [removed, 99] {
      expect correct(keeper, boat, `{"name":"Aleida"}`).status() == 404
    }

    expect keeper.patch("/bridges/other/boats/{elsewhere[1]}", `{}`).status() == 404
  })
}

fn second_day(keeper: TestClient) -> Reply { keeper.get("{magere}/days/2027-03-02") }

fn passage_json(seconds: Int) -> Text { json.object().put("passage_seconds", seconds).finish() }

test "a booked boat that's corrected stays in its opening, which is timed and charged again" {
  with_server(() => {
    keeper = set_up_bridge()
    (first, other) = (add_boat(keeper), add_boat(keeper))
    booked = ask_tomorrow(keeper, [first], "10:00:00")
    corrected = correct(keeper, first, passage_json(240))
    expect corrected.status() == 200 and corrected.int_at("id") == first
    expect corrected.int_at("opening.id") == booked.int_at("id")
    expect corrected.text_at("opening.end") == tomorrow("10:06:00")
    expect corrected.int_at("opening.charge") == 16_200

    power_loss()
    start([])
    expect second_day(keeper).int_at("charged") == 16_200
    expect keeper.get(opening_path(booked)).body == corrected.json_at("opening")
    expect correct(keeper, first, `{}`).body == corrected.body

    expect keeper.delete(opening_path(booked)).status() == 204
    waiting = waiting_list(keeper)
    expect waiting.int_at("boats.0.passage_seconds") == 240
      and waiting.int_at("boats.1.id") == other
    expect corrected.body.replace(",\"opening\":{corrected.json_at("opening")}", "")
      == waiting.json_at("boats.0")
  })
}

test "a booked boat that turns out to go the other way takes its turn" {
  with_server(() => {
    keeper = set_up_bridge()
    boats = [add_boat(keeper), add_boat(keeper)]
    expect ask_tomorrow(keeper, boats, "10:00:00").int_at("opening.charge") == 12_800
    corrected = correct(keeper, boats[1], `{"direction":"downstream"}`)
    expect corrected.text_at("opening.end") == tomorrow("10:08:00")
    expect corrected.int_at("opening.charge") == 28_800
    expect waiting_list(keeper).int_at("boats.size") == 0
  })
}

test "later openings' charges and the day's total follow a correction" {
  with_server(() => {
    keeper = set_up_bridge()
    boat = add_boat(keeper)
    _ = ask_tomorrow(keeper, [boat], "10:00:00")
    later = ask_tomorrow(keeper, [add_boat(keeper)], "10:06:00")
    expect later.int_at("opening.charge") == 24_750

    corrected = correct(keeper, boat, passage_json(120))
    expect corrected.text_at("opening.end") == tomorrow("10:04:00")
    expect corrected.int_at("opening.charge") == 7_200
    recharged = keeper.get(opening_path(later))
    expect recharged.text_at("start") == tomorrow("10:06:00")
      and recharged.int_at("charge") == 11_250
    expect second_day(keeper).int_at("charged") == 18_450
  })
}

test "a boat can be corrected until its opening begins" {
  with_server(() => {
    keeper = log_in("admin")
    expect keeper.put(magere, steady_plan_without_ban()).status() == 201
    (leaving, booked) = (add_boat(keeper), add_boat(keeper))
    expect ask_now(keeper, leaving).status() == 201
    expect correct(keeper, leaving, `{"name":"Aleida"}`).status() == 404

    opening = ask(keeper, [booked], "11:00:00")
    expect correct(keeper, opening.int_at("id"), `{}`).status() == 404
    for (clock, status) in [("10:59:59", 200), ("11:00:00", 404), ("12:00:00", 404)] {
      wait_until(monday(clock))
      expect correct(keeper, booked, `{"name":"Aleida"}`).status() == status
    }
  })
}

test "a correction is no way round the rules, and one that's refused changes nothing" {
  with_server(() => {
    keeper = set_up_daily_ban(100_000)
    (early, next, late) = (add_boat(keeper), add_boat(keeper), add_boat(keeper))
    bookings = [(early, "10:00:00"), (next, "10:06:00"), (late, "16:25:00")].map(
      ((boat, clock)) => ask_tomorrow(keeper, [boat], clock)
    )
    before = second_day(keeper).body
    for (boat, field, status, code) in [
      (early, `"passage_seconds":241`, 409, "bridge_busy"),
      (late, `"passage_seconds":181`, 409, "banned"),
      (next, `"passage_seconds":600`, 409, "over_allowance"),
      (early, `"height_cm":249`, 409, "no_opening_needed"),
      (early, `"arrives":"2027-03-02T10:00:01+01:00"`, 409, "outside_boat_times"),
      (early, `"latest":"2027-03-02T09:59:59+01:00"`, 409, "outside_boat_times"),
      (early, `"latest":"2027-05-01T10:00:00+02:00"`, 400, "too_far_away"),
    ] {
      refused = correct(keeper, boat, "\{\"name\":\"Aleida\",{field}}")
      expect refused.status() == status and refused.text_at("error") == code
      expect second_day(keeper).body == before
    }

    for booked in bookings { expect keeper.delete(opening_path(booked)).status() == 204 }
    expect waiting_list(keeper).json_at("boats")
      == "[{[early, next, late].map(id => sample_view(id)).join(",")}]"
  })
}

// A boat from `add_boat`, as the waiting list shows it.
fn sample_view(id: Int) -> Text {
  boat_json().replace("\{", "\{\"id\":{id},").replace("}", `,"needs_opening":true}`)
}

test "a booked boat that turns out to be low stays, adds no time, and is still held to its times" {
  with_server(() => {
    keeper = set_up_bridge()
    (low, tall) = (add_boat(keeper), add_boat(keeper))
    _ = ask_tomorrow(keeper, [low, tall], "10:00:00")
    lowered = correct(keeper, low, `{"height_cm":249,"passage_seconds":900}`)
    expect lowered.json_at("needs_opening") == "false"
      and lowered.int_at("opening.charge") == 11_250
    expect lowered.int_at("opening.boats.0.id") == low
      and lowered.int_at("opening.boats.1.id") == tall

    expect correct_time(keeper, low, "arrives", "10:00:01").text_at("error") == "outside_boat_times"
    expect correct_time(keeper, low, "arrives", "10:00:00").status() == 200
    expect correct(keeper, tall, `{"height_cm":249}`).text_at("error") == "no_opening_needed"
    expect correct(keeper, low, `{"height_cm":250}`).text_at("error") == "over_allowance"
  })
}

test "an emergency that overlaps a boat's opening doesn't hold up a correction" {
  with_server(() => {
    keeper = set_up_bridge()
    boat = add_boat(keeper)
    expect ask(keeper, [boat], "10:05:00").status() == 201
    expect emergency(keeper, 240).status() == 201
    move_clock(each(0s, -1m))
    expect correct(keeper, boat, `{"name":"Aleida"}`).text_at("opening.boats.0.name") == "Aleida"
    expect correct(keeper, boat, passage_json(200)).text_at("opening.end")
      == "2027-03-01T10:10:20+01:00"
    check_first_day(keeper)
  })
}

test "on a day that's overspent, a correction is only refused if it adds waiting" {
  with_server(() => {
    keeper = set_up_bridge()
    boat = add_boat(keeper)
    expect ask(keeper, [boat], "12:00:00").status() == 201
    expect emergency(keeper, 680).int_at("charge") == 80_000
    expect correct(keeper, boat, passage_json(181)).text_at("error") == "over_allowance"
    expect correct(keeper, boat, `{"name":"Aleida"}`).int_at("opening.charge") == 11_250
    expect correct(keeper, boat, passage_json(120)).int_at("opening.charge") == 7_200
    expect first_day(keeper).int_at("charged") == 87_200
  })
}

test "an empty correction changes nothing, even if the clock has gone back past a new plan" {
  with_server(() => {
    keeper = set_up_bridge()
    boat = add_boat(keeper)
    booked = ask(keeper, [boat], "10:05:00")
    wait(20m)
    expect log_in("admin").put(magere, raising_in(90)).status() == 200
    before = keeper.get(opening_path(booked)).body
    move_clock(-20m)
    expect correct(keeper, boat, `{}`).json_at("opening") == before
  })
}

// A boat as the model has it, and as the waiting list shows it.
data Details is json.Json {
  id: Int,
  name: Text,
  height_cm: Int,
  direction: Direction,
  passage_seconds: Int,
  arrives: Moment? = none,
  latest: Moment? = none,
}

fn waiting_details(keeper: TestClient) -> List<Details> {
  json.try_decode<List<Details>>(waiting_list(keeper).json_at("boats")) else panic("they're boats")
}

type BoatPick = Int where 0 <= it <= 5
type NearClearance = Int where 249 <= it <= 252

// Times are in minutes from 15:55, so that they often fall on an opening's start.
type Fix =
  | rename(Pick)
  | height(NearClearance)
  | direction(Direction)
  | passage(Passage)
  | arrives(Offset?)
  | latest(Offset?)

// Makes a fix to the model's boat, and returns the field that asks for it.
fn Details.fix(edit self, fix: Fix) -> (Text, Text) {
  first = Moment.from_seconds(monday("15:55:00"))
  match fix {
    :rename(number) => {
      @name = "Aleida {number}"
      ("name", json.encode(@name))
    }
    :height(cm) => {
      @height_cm = cm
      ("height_cm", "{cm}")
    }
    :direction(direction) => {
      @direction = direction
      ("direction", json.quote(direction.name))
    }
    :passage(seconds) => {
      @passage_seconds = seconds
      ("passage_seconds", "{seconds}")
    }
    :arrives(offset) => {
      @arrives = offset.map(minutes => first + 1m * minutes)
      ("arrives", json.encode(@arrives))
    }
    :latest(offset) => {
      @latest = offset.map(minutes => first + 1m * minutes)
      ("latest", json.encode(@latest))
    }
  }
}

// When the model ends an opening, if it has these boats' details.
fn modeled_end(opening: Recorded, fleet: [Details]) -> Int? {
  tall = fleet.filter(boat => boat.height_cm >= 250 and opening.boats.has(Aboard { id: boat.id }))
  if tall.is_empty() { return none }
  var end = second(opening.start) + 120
  for way in Direction.all {
    passages = tall.filter(boat => boat.direction == way).map(boat => boat.passage_seconds)
    end += (passages.max() else continue) + 20 * (passages.size - 1)
  }

  end
}

const tight_allowance = 60_000

// The error that the model gives for the correction that leaves this boat, and so the fleet, as it
// is.
fn modeled_error(day: [Recorded], fleet: [Details], boat: Details, now: Int) -> Text? {
  booked = day.first_where(opening => opening.boats.has(Aboard { id: boat.id }))
  if booked is some(begun) and second(begun.start) <= now { return "not_found" }
  if boat.arrives is some(first) and boat.latest is some(last) and last < first {
    return "latest_before_arrives"
  }

  opening = try booked
  (start, end) =
    (second(opening.start), modeled_end(opening, fleet) else return "no_opening_needed")
  at = Moment.from_seconds(start)
  if at < (boat.arrives else at) or at > (boat.latest else at) { return "outside_boat_times" }
  if end > monday("16:30:00") { return "banned" }
  if day.any(it => not it.is_emergency and start < second(it.start) < end) { return "bridge_busy" }
  stops = day.map(it => (second(it.start), if it.id == opening.id { end } else { second(it.end) }))
  total = road_model.charges(samples.plan().traffic, stops).sum()
  if total > max(day.sum(it => it.charge), tight_allowance) { "over_allowance" } else { none }
}

fn try_fixes(keeper: TestClient, edit fleet: List<Details>, pick: BoatPick, fixes: [Fix]) {
  before = recorded(first_day(keeper))
  var wanted = copy fleet, fields = Map<Text, Text>()
  for fix in fixes {
    (field, value) = wanted[pick].fix(fix)
    fields[field] = value
  }

  expected = modeled_error(before, wanted, wanted[pick], dutch_time.second_of(Clock.now()))
  body = fields.map((field, value) => "\"{field}\":{value}").join(",")
  reply = correct(keeper, fleet[pick].id, "\{{body}}")
  after = recorded(first_day(keeper))
  if expected is some(code) {
    expect reply.text_at("error") == code and after == before
    return
  }

  expect json.try_decode<Details>(reply.body) == wanted[pick]
  fleet = wanted
  expect after.map(it => (it.id, it.start, it.boats))
    == before.map(it => (it.id, it.start, it.boats))
  expect after.all(it => it.is_emergency or second(it.end) == modeled_end(it, fleet))
}

test "whatever is corrected, the answer, the openings and the boats are the model's" (
  rounds: [(BoatPick, [Fix; 2], Between); 8],
) {
  set_time_limit(120s)
  with_server(() => {
    keeper = set_up_daily_ban(tight_allowance)
    wait_until(monday("15:45:00"))
    ids = List.filled_by(6, _ => add_boat(keeper, passage_seconds: 60))
    var fleet = waiting_details(keeper)
    for (from, to, clock) in [(0, 2, "15:55:00"), (2, 3, "16:00:00"), (3, 5, "16:26:00")] {
      expect ask(keeper, ids[from..to], clock).status() == 201
    }

    for (pick, fixes, between) in rounds {
      try_fixes(keeper, edit fleet, pick, fixes)
      take_break(keeper, between)
    }

    check_first_day(keeper)

    // A booked boat's details only show once it's waiting again.
    for opening in recorded(first_day(keeper)) {
      _ = keeper.delete("{magere}/openings/{opening.id}")
    }

    gone = recorded(first_day(keeper)).flat_map(opening => opening.boats)
    expect waiting_details(keeper) == fleet.filter(boat => not gone.has(Aboard { id: boat.id }))
  })
}

test "of keepers who correct boats at once, only as many succeed as the allowance covers" {
  with_server(() => {
    keeper = set_up_daily_ban(44_000)
    boats = List.filled_by(3, _ => add_boat(keeper))
    for i, boat in boats { expect ask(keeper, [boat], "1{i + 1}:00:00").status() == 201 }
    statuses = simulate(
      only: [],
      () => tasks.map(boats, boat => correct(keeper, boat, passage_json(240)).status()),
    )
    expect statuses.sorted() == [200, 200, 409]
    expect first_day(keeper).int_at("charged") == 2 * 16_200 + 11_250
  })
}

test "no correction is lost to another, or to a booking or a cancellation at the same time" {
  with_server(() => {
    keeper = set_up_bridge()
    boat = add_boat(keeper)
    booked = if each(false, true) { some(ask(keeper, [boat], "11:00:00")) } else { none }
    statuses = simulate(only: [], () => tasks.map_index(3, i => match i {
      0 => correct(keeper, boat, `{"name":"Aleida"}`).status()
      1 => correct(keeper, boat, passage_json(240)).status()
      else => if booked is some(opening) {
        keeper.delete(opening_path(opening)).status()
      } else {
        ask(keeper, [boat], "11:00:00").status()
      }
    }))

    expect statuses == [200, 200, if booked is none { 201 } else { 204 }]
    shown = correct(keeper, boat, `{}`)
    expect shown.text_at("name") == "Aleida" and shown.int_at("passage_seconds") == 240
    expect first_day(keeper).int_at("charged") == if booked is none { 16_200 } else { 0 }
  })
}
