// These tests run the real server on a simulated network, disk and clock.
import json
import tasks
import time
import server/scenarios {
  Reply, TestClient, anonymous, as_user, kill, move_clock, power_loss, served_routes, start, wait,
}
import ./boats { Direction }
import ./dutch_time
import ./road_model
import ./samples { monday, plan_json, second }

with scenarios

fn with_server(scene: fn()) {
  scenarios.run(main, settings: ["ADMIN_NAME=admin", "ADMIN_PASSWORD=admin password"], scene)
}

fn try_log_in(name: Str) -> Reply {
  anonymous().post("/login", "name={name}&password={name}+password", :form)
}

fn log_in(name: Str) -> TestClient { as_user(name).with_login(try_log_in(name)) }

const magere = "/bridges/magere"

fn boat_json(height_cm: Int = 900, passage_seconds: Int = 180) -> Text {
  json.object()
    .put("name", "Jacoba")
    .put("height_cm", height_cm)
    .put("direction", "upstream")
    .put("passage_seconds", passage_seconds)
    .finish()
}

fn add_boat(keeper: TestClient, height_cm: Int = 900, passage_seconds: Int = 180) -> Int {
  keeper.post("{magere}/boats", boat_json(height_cm, passage_seconds)).int_at("id")
}

// The time is on the scene's first day, whose clocks show 10:00 as it begins.
fn wanted_json(boats: [Int], clock: Str) -> Text {
  json.object().put("boats", boats).put("at", "2027-03-01T{clock}+01:00").finish()
}

fn ask(keeper: TestClient, boats: [Int], clock: Str) -> Reply {
  keeper.post("{magere}/openings", wanted_json(boats, clock))
}

fn opening_path(allowed: Reply) -> Text { "{magere}/openings/{allowed.int_at("id")}" }

fn first_day(client: TestClient) -> Reply { client.get("{magere}/days/2027-03-01") }

fn emergency(keeper: TestClient, passage_seconds: Int = 180) -> Reply {
  body = json.object().put("passage_seconds", passage_seconds).put("reason", "fireboat")
  keeper.post("{magere}/emergencies", body.finish())
}

fn raising_in(seconds: Int) -> Text {
  plan_json.replace(`"raising_seconds":60`, "\"raising_seconds\":{seconds}")
}

fn join_together(keeper: TestClient, opening: Reply, boats: [Int]) -> Reply {
  keeper.post("{opening_path(opening)}/boats", json.object().put("boats", boats).finish())
}

fn join(keeper: TestClient, opening: Reply, boat: Int) -> Reply {
  join_together(keeper, opening, [boat])
}

type Minutes = Int where 0 <= it <= 20
type Passage = Int where 1 <= it <= 200
type Pick = Int where 0 <= it <= 3

type Step =
  | book(Minutes, Passage)
  | add_to(Pick, Passage)
  | drop(Pick)
  | alarm(Passage)
  | idle(Minutes)
  | share(Minutes, Passage)
  | replan(Minutes)
  | amend(Pick, Passage)

data Aboard is json.Json { id: Int }

data Recorded is json.Json {
  id: Int,
  start: Text,
  end: Text,
  charge: Int,
  is_emergency: Bool,
  boats: List<Aboard>,
}

fn recorded(report: Reply) -> List<Recorded> {
  json.try_decode<List<Recorded>>(report.json_at("openings")) else panic("a report has openings")
}

// The path of one of the day's openings, if there are any.
fn pick_opening(keeper: TestClient, pick: Pick) -> Text? {
  openings = recorded(first_day(keeper))
  if openings.is_empty() { return none }
  "{magere}/openings/{openings[pick % openings.size].id}"
}

// Asks for an opening, and takes the next time if it's refused and that's on the same day.
fn book(keeper: TestClient, boat: Int, at: Moment) {
  wanted = json.object().put("boats", [boat]).put("at", time.format(at)).finish()
  reply = keeper.post("{magere}/openings", wanted)
  if reply.status() == 201 or reply.text_at("next_time.day") != "2027-03-01" { return }
  taken = ask(keeper, [boat], reply.text_at("next_time.start")[11..19])
  expect taken.json_at("opening") == reply.json_at("next_time")
}

// Asks for an opening while another boat waits, and has the last boat that could share it join
// alone.
fn book_and_share(keeper: TestClient, boat: Int, at: Moment) {
  _ = add_boat(keeper, passage_seconds: 30)
  wanted = json.object().put("boats", [boat]).put("at", time.format(at)).finish()
  reply = keeper.post("{magere}/openings", wanted)
  if reply.status() != 201 { return }
  count = reply.int_at("opening.could_share.size")
  if count == 0 { return }
  joined = join(keeper, reply, reply.int_at("opening.could_share.{count - 1}.id"))
  expect joined.text_at("decision") == "allowed"
  expect joined.int_at("opening.added_waiting") + reply.int_at("opening.added_waiting")
    <= reply.int_at("opening.added_waiting_if_shared")
}

fn take_step(keeper: TestClient, admin: TestClient, step: Step) {
  match step {
    :book(minutes, passage) =>
      book(keeper, add_boat(keeper, 900, passage), Clock.now() + 1s + 1m * minutes)
    :add_to(pick, passage) => {
      boats = json.object().put("boats", [add_boat(keeper, 900, passage)]).finish()
      expect keeper.post("{pick_opening(keeper, pick) else return}/boats", boats).status() is 200
        | 409
    }
    :drop(pick) =>
      expect keeper.delete(pick_opening(keeper, pick) else return).status() is 204 | 409
    :alarm(passage) => expect emergency(keeper, passage).status() == 201
    :idle(minutes) => wait(15s * minutes)
    :share(minutes, passage) =>
      book_and_share(keeper, add_boat(keeper, 900, passage), Clock.now() + 1s + 1m * minutes)
    :replan(slowness) => {
      reply = admin.put(magere, raising_in(30 + 10 * slowness))
      expect reply.status() == 200 or reply.text_at("error") == "opening_conflicts"
    }
    :amend(pick, passage) => {
      booked = recorded(first_day(keeper)).flat_map(opening => opening.boats)
      if booked.is_empty() { return }
      reply = correct(keeper, booked[pick % booked.size].id, passage_json(passage))
      expect reply.status() is 200 | 404 | 409
    }
  }
}

// The day's charges agree with the model, and its ordinary openings are apart and outside the ban.
fn check_first_day(keeper: TestClient) {
  report = first_day(keeper)
  openings = recorded(report)
  stops = openings.map(opening => (second(opening.start), second(opening.end)))
  charges = road_model.charges(samples.plan().traffic, stops)
  expect openings.map(opening => opening.charge) == charges
  expect charges.sum() == report.int_at("charged")

  var last_end = 0
  for index, (start, end) in stops {
    if openings[index].is_emergency { continue }
    expect end <= monday("16:30:00") or start >= monday("18:00:00")
    expect start >= last_end
    last_end = end
  }
}

// Enters the sample bridge with its ban on every day, and returns the first admin.
fn set_up_daily_ban(daily_allowance: Int = 50_000) -> TestClient {
  admin = log_in("admin")
  plan = plan_json.replace(`,"days":["monday","friday"]`, "").replace("50000", "{daily_allowance}")
  expect admin.put(magere, plan).status() == 201
  admin
}

// It ends a little way into that second, so that the test and the server agree on which it is.
fn wait_until(second: Int) { wait(Moment.from_seconds(second) + 100ms - Clock.now()) }

// Times are in half minutes, so that they often fall on a mark or on an opening's start.
type Offset = Int where -10 <= it <= 30
type Between = nothing | pause(Pick) | alarm(Passage) | drop(Pick)

fn take_break(keeper: TestClient, between: Between) {
  match between {
    :nothing => {}
    :pause(length) => wait(30s * length * length)
    :alarm(passage) => take_step(keeper, keeper, :alarm(passage))
    :drop(pick) => take_step(keeper, keeper, :drop(pick))
  }
}

fn correct(keeper: TestClient, boat: Int, body: Str) -> Reply {
  keeper.patch("{magere}/boats/{boat}", body)
}

fn waiting_list(keeper: TestClient) -> Reply { keeper.get("{magere}/boats") }

fn passage_json(seconds: Int) -> Text { json.object().put("passage_seconds", seconds).finish() }

// A boat as the model has it, and as the waiting list shows it.
data Details is json.Json {
  id: Int,
  name: Text,
  height_cm: Int,
  direction: Direction,
  passage_seconds: Int,
  arrives: Moment? = none,
  latest: Moment? = none,
}

fn waiting_details(keeper: TestClient) -> List<Details> {
  json.try_decode<List<Details>>(waiting_list(keeper).json_at("boats")) else panic("they're boats")
}

type BoatPick = Int where 0 <= it <= 5
type NearClearance = Int where 249 <= it <= 252

// Times are in minutes from 15:55, so that they often fall on an opening's start.
type Fix =
  | rename(Pick)
  | height(NearClearance)
  | direction(Direction)
  | passage(Passage)
  | arrives(Offset?)
  | latest(Offset?)

// Makes a fix to the model's boat, and returns the field that asks for it.
fn Details.fix(edit self, fix: Fix) -> (Text, Text) {
  first = Moment.from_seconds(monday("15:55:00"))
  match fix {
    :rename(number) => {
      @name = "Aleida {number}"
      ("name", json.encode(@name))
    }
    :height(cm) => {
      @height_cm = cm
      ("height_cm", "{cm}")
    }
    :direction(direction) => {
      @direction = direction
      ("direction", json.quote(direction.name))
    }
    :passage(seconds) => {
      @passage_seconds = seconds
      ("passage_seconds", "{seconds}")
    }
    :arrives(offset) => {
      @arrives = offset.map(minutes => first + 1m * minutes)
      ("arrives", json.encode(@arrives))
    }
    :latest(offset) => {
      @latest = offset.map(minutes => first + 1m * minutes)
      ("latest", json.encode(@latest))
    }
  }
}

// When the model ends an opening, if it has these boats' details.
fn modeled_end(opening: Recorded, fleet: [Details]) -> Int? {
  tall = fleet.filter(boat => boat.height_cm >= 250 and opening.boats.has(Aboard { id: boat.id }))
  if tall.is_empty() { return none }
  var end = second(opening.start) + 120
  for way in Direction.all {
    passages = tall.filter(boat => boat.direction == way).map(boat => boat.passage_seconds)
    end += (passages.max() else continue) + 20 * (passages.size - 1)
  }

  end
}

const tight_allowance = 60_000

// The error that the model gives for the correction that leaves this boat, and so the fleet, as it
// is.
fn modeled_error(day: [Recorded], fleet: [Details], boat: Details, now: Int) -> Text? {
  booked = day.first_where(opening => opening.boats.has(Aboard { id: boat.id }))
  if booked is some(begun) and second(begun.start) <= now { return "not_found" }
  if boat.arrives is some(first) and boat.latest is some(last) and last < first {
    return "latest_before_arrives"
  }

  opening = try booked
  (start, end) =
    (second(opening.start), modeled_end(opening, fleet) else return "no_opening_needed")
  at = Moment.from_seconds(start)
  if at < (boat.arrives else at) or at > (boat.latest else at) { return "outside_boat_times" }
  if end > monday("16:30:00") { return "banned" }
  if day.any(it => not it.is_emergency and start < second(it.start) < end) { return "bridge_busy" }
  stops = day.map(it => (second(it.start), if it.id == opening.id { end } else { second(it.end) }))
  total = road_model.charges(samples.plan().traffic, stops).sum()
  if total > max(day.sum(it => it.charge), tight_allowance) { "over_allowance" } else { none }
}

fn try_fixes(keeper: TestClient, edit fleet: List<Details>, pick: BoatPick, fixes: [Fix]) {
  before = recorded(first_day(keeper))
  var wanted = copy fleet, fields = Map<Text, Text>()
  for fix in fixes {
    (field, value) = wanted[pick].fix(fix)
    fields[field] = value
  }

  expected = modeled_error(before, wanted, wanted[pick], dutch_time.second_of(Clock.now()))
  body = fields.map((field, value) => "\"{field}\":{value}").join(",")
  reply = correct(keeper, fleet[pick].id, "\{{body}}")
  after = recorded(first_day(keeper))
  if expected is some(code) {
    expect reply.text_at("error") == code and after == before
    return
  }

  expect json.try_decode<Details>(reply.body) == wanted[pick]
  fleet = wanted
  expect after.map(it => (it.id, it.start, it.boats))
    == before.map(it => (it.id, it.start, it.boats))
  expect after.all(it => it.is_emergency or second(it.end) == modeled_end(it, fleet))
}

test "whatever is corrected, the answer, the openings and the boats are the model's" (
  rounds: [(BoatPick, [Fix; 2], Between); 8],
) {
  set_time_limit(120s)
  with_server(() => {
    keeper = set_up_daily_ban(tight_allowance)
    wait_until(monday("15:45:00"))
    ids = List.filled_by(6, _ => add_boat(keeper, passage_seconds: 60))
    var fleet = waiting_details(keeper)
    for (from, to, clock) in [(0, 2, "15:55:00"), (2, 3, "16:00:00"), (3, 5, "16:26:00")] {
      expect ask(keeper, ids[from..to], clock).status() == 201
    }

    for (pick, fixes, between) in rounds {
      try_fixes(keeper, edit fleet, pick, fixes)
      take_break(keeper, between)
    }

    check_first_day(keeper)

    // A booked boat's details only show once it's waiting again.
    for opening in recorded(first_day(keeper)) {
      _ = keeper.delete("{magere}/openings/{opening.id}")
    }

    gone = recorded(first_day(keeper)).flat_map(opening => opening.boats)
    expect waiting_details(keeper) == fleet.filter(boat => not gone.has(Aboard { id: boat.id }))
  })
}
