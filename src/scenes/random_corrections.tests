// Random corrections, whose answers, openings and boats are compared with a model.
import json
import server/scenarios { TestClient }
import ../boats { Direction }
import ../dutch_time
import ../plan { Plan }
import ../road_model
import ../samples { NearClearance, daily_ban_plan, monday, second }
import ./helpers {
  NewBoat, add_boat, ask, correct, magere, set_up_bridge, today, wait_until, waiting_list,
  with_server,
}
import ./random_days { Between, Passage, check_todays_openings, take_break }
import ./replies { BoatId, Recorded, todays_openings, value_at }

with scenarios

// A boat as the model has it, and as the waiting list shows it.
data Details is json.Json {
  id: Int,
  name: Text,
  height_cm: Int,
  direction: Direction,
  passage_seconds: Int,
  arrives: Moment? = none,
  latest: Moment? = none,
}

fn waiting_details(keeper: TestClient) -> List<Details> {
  value_at<List<Details>>(waiting_list(keeper), "boats")
}

type BoatPick = Int where 0 <= it <= 5
type NameNumber = Int where 0 <= it <= 3
type Minutes = Int where -10 <= it <= 30

// Times are in minutes from 15:55, so that they often fall on an opening's start.
type Fix =
  | rename(NameNumber)
  | height(NearClearance)
  | direction(Direction)
  | passage(Passage)
  | arrives(Minutes?)
  | latest(Minutes?)

// Makes a fix to the model's boat, and returns the field that asks for it.
fn Details.fix(edit self, fix: Fix) -> (Text, Text) {
  first = Moment.from_seconds(monday("15:55:00"))
  match fix {
    :rename(number) => {
      @name = "Aleida {number}"
      ("name", json.encode(@name))
    }
    :height(cm) => {
      @height_cm = cm
      ("height_cm", "{cm}")
    }
    :direction(direction) => {
      @direction = direction
      ("direction", json.quote(direction.name))
    }
    :passage(seconds) => {
      @passage_seconds = seconds
      ("passage_seconds", "{seconds}")
    }
    :arrives(offset) => {
      @arrives = offset.map(minutes => first + 1m * minutes)
      ("arrives", json.encode(@arrives))
    }
    :latest(offset) => {
      @latest = offset.map(minutes => first + 1m * minutes)
      ("latest", json.encode(@latest))
    }
  }
}

// When the model ends an opening, if it has these boats' details.
fn modeled_end(opening: Recorded, fleet: [Details]) -> Int? {
  tall = fleet.filter(boat => boat.height_cm >= 250 and opening.boats.has(BoatId { id: boat.id }))
  if tall.is_empty() { return none }
  var end = second(opening.start) + 120
  for way in Direction.all {
    passages = tall.filter(boat => boat.direction == way).map(boat => boat.passage_seconds)
    end += (passages.max() else continue) + 20 * (passages.size - 1)
  }

  end
}

const tight_allowance = 60_000

// The error that the model gives for the correction that leaves this boat, and so the fleet, as it
// is.
fn modeled_error(day: [Recorded], fleet: [Details], boat: Details, now: Int) -> Text? {
  booked = day.first_where(opening => opening.boats.has(BoatId { id: boat.id }))
  if booked is some(begun) and second(begun.start) <= now { return "not_found" }
  if boat.arrives is some(first) and boat.latest is some(last) and last < first {
    return "latest_before_arrives"
  }

  opening = try booked
  (start, end) =
    (second(opening.start), modeled_end(opening, fleet) else return "no_opening_needed")
  at = Moment.from_seconds(start)
  if at < (boat.arrives else at) or at > (boat.latest else at) { return "outside_boat_times" }
  if end > monday("16:30:00") { return "banned" }
  if day.any(it => not it.is_emergency and start < second(it.start) < end) { return "bridge_busy" }
  stops = day.map(it => (second(it.start), if it.id == opening.id { end } else { second(it.end) }))
  total = road_model.charges(samples.plan().traffic, stops).sum()
  if total > max(day.sum(it => it.charge), tight_allowance) { "over_allowance" } else { none }
}

fn try_fixes(keeper: TestClient, edit fleet: List<Details>, pick: BoatPick, fixes: [Fix]) {
  before = todays_openings(keeper)
  var wanted = copy fleet, fields = Map<Text, Text>()
  for fix in fixes {
    (field, value) = wanted[pick].fix(fix)
    fields[field] = value
  }

  expected = modeled_error(before, wanted, wanted[pick], dutch_time.second_of(Clock.now()))
  body = fields.map((field, value) => "\"{field}\":{value}").join(",")
  reply = correct(keeper, fleet[pick].id, "\{{body}}")
  after = todays_openings(keeper)
  if expected is some(code) {
    expect reply.text_at("error") == code and after == before
    return
  }

  expect json.try_decode<Details>(reply.body) == wanted[pick]
  fleet = wanted
  expect after.map(it => (it.id, it.start, it.boats))
    == before.map(it => (it.id, it.start, it.boats))
  expect after.all(it => it.is_emergency or second(it.end) == modeled_end(it, fleet))
}

test "whatever is corrected, the answer, the openings and the boats are the model's" (
  rounds: [(BoatPick, [Fix; 2], Between); 8],
) {
  set_time_limit(120s)
  with_server(() => {
    keeper = set_up_bridge(Plan { ..daily_ban_plan(), daily_allowance: tight_allowance })
    wait_until(today.at("15:45:00"))
    ids = List.filled_by(6, _ => add_boat(keeper, NewBoat { passage_seconds: 60 }))
    var fleet = waiting_details(keeper)
    for (from, to, clock) in [(0, 2, "15:55:00"), (2, 3, "16:00:00"), (3, 5, "16:26:00")] {
      expect ask(keeper, ids[from..to], today.at(clock)).status() == 201
    }

    for (pick, fixes, between) in rounds {
      try_fixes(keeper, edit fleet, pick, fixes)
      take_break(keeper, between)
    }

    check_todays_openings(keeper)

    // A booked boat's details only show once it's waiting again.
    for opening in todays_openings(keeper) { _ = keeper.delete("{magere}/openings/{opening.id}") }

    gone = todays_openings(keeper).flat_map(opening => opening.boats)
    expect waiting_details(keeper) == fleet.filter(boat => not gone.has(BoatId { id: boat.id }))
  })
}
