// The routes by which keepers list and correct the boats that wait at a bridge.
import error
import format
import json { Json }
import server/http { Request, Response }
import server/verbs { Verbs }
import ./accounts { Keeper }
import ./boats { Boat, Direction, PassageSeconds }
import ./bookings
import ./dutch_time
import ./plan { Centimeters, Name, Plan }
import ./state { BridgeId, Opening, State, database }
import ./views { OpeningView }

// This counts the boats whose opening hasn't begun, so it also limits the size of a schedule.
const max_waiting_boats = 200

const max_days_away = 30

pub fn add_routes(edit router: http.Router<Text>) {
  router.read("GET /bridges/:bridge/boats", list)
  router.write("POST /bridges/:bridge/boats", add)
  router.write("PATCH /bridges/:bridge/boats/:id", correct)
  router.write("DELETE /bridges/:bridge/boats/:id", remove)
}

data NewBoat is Json {
  name: Name,
  height_cm: Centimeters,
  direction: Direction,
  passage_seconds: PassageSeconds,
  arrives: Moment? = none,
  latest: Moment? = none,
}

// A new boat's `arrives` and `latest`, in whole seconds.
fn NewBoat.times(self, now: Int) -> (Int?, Int?) {
  (arrives, latest) = (nearby_second(@arrives, now), nearby_second(@latest, now))
  check_order(arrives, latest)
  (arrives, latest)
}

// A field that's left out is none. Only the times may be null, which is some(none).
data Correction {
  name: Name? = none,
  height_cm: Centimeters? = none,
  direction: Direction? = none,
  passage_seconds: PassageSeconds? = none,
  arrives: Moment?? = none,
  latest: Moment?? = none,
}

Correction is Json { null_is_none = false }

// A time that isn't sent stays, however long ago it now is.
fn Correction.applied_to(self, boat: Boat, now: Int) -> Boat {
  claim if succeeds { result.id == boat.id }
  claim if self == (Correction {}) and succeeds { result == boat }

  // No boat is left with times that no opening could suit.
  claim if succeeds and result.arrives is some(first) { not result.is_outside_times(first) }

  arrives = if @arrives is some(sent) { nearby_second(sent, now) } else { boat.arrives }
  latest = if @latest is some(sent) { nearby_second(sent, now) } else { boat.latest }
  check_order(arrives, latest)
  Boat {
    id: boat.id,
    name: @name else boat.name,
    height_cm: @height_cm else boat.height_cm,
    direction: @direction else boat.direction,
    passage_seconds: @passage_seconds else boat.passage_seconds,
    arrives,
    latest,
  }
}

fn check_order(arrives: Int?, latest: Int?) {
  if arrives is some(first) and latest is some(last) {
    error.check(first <= last, "`latest` is before `arrives`.", code: "latest_before_arrives")
  }
}

fn nearby_second(moment: Moment?, now: Int) -> Int? {
  second = dutch_time.second_of(try moment)
  error.check(
    (second - now).abs() <= max_days_away * 86_400,
    "A boat's times can't be over {max_days_away} days from now.",
    code: "too_far_away",
  )
  second
}

data BoatView is Json {
  id: Int,
  name: Text,
  height_cm: Int,
  direction: Direction,
  passage_seconds: Int,
  arrives: Text?,
  latest: Text?,
  needs_opening: Bool,
}

data BoatList is Json { boats: List<BoatView> }

fn view(boat: Boat, plan: Plan) -> BoatView {
  Boat { id, name, height_cm, direction, passage_seconds, arrives, latest } = boat
  BoatView {
    id,
    name,
    height_cm,
    direction,
    passage_seconds,
    arrives: arrives.map(second => dutch_time.format(second)),
    latest: latest.map(second => dutch_time.format(second)),
    needs_opening: boat.needs_opening(plan),
  }
}

fn list(_: Keeper, request: Request, bridge: BridgeId) -> BoatList {
  database.read(request, state => {
    plan = state.plan(bridge)
    BoatList { boats: state.waiting_boats(bridge).map(boat => view(boat, plan)) }
  })
}

fn add(keeper: Keeper, request: Request, bridge: BridgeId, new: NewBoat) -> Response {
  database.write(request, keeper, (state, tx) => {
    plan = state.plan(bridge)
    now = dutch_time.second_of(tx.now)
    (arrives, latest) = new.times(now)
    coming = state.openings_after(bridge, now)
    if state.waiting.count_under(bridge) + coming.sum(opening => opening.boats().size)
        >= max_waiting_boats {
      fail error.conflict("Too many boats are waiting.", code: "too_many_boats")
    }

    NewBoat { name, height_cm, direction, passage_seconds, .. } = new
    boat = Boat { id: state.new_id(), name, height_cm, direction, passage_seconds, arrives, latest }
    state.waiting.insert((bridge, boat.id), boat)
    http.json_of(201, view(boat, plan))
  })
}

// Only a booked boat has an `opening`.
data Corrected is Json { boat: format.Flat<BoatView>, opening: OpeningView? }

fn correct(
  keeper: Keeper,
  request: Request,
  bridge: BridgeId,
  id: Int,
  sent: Correction,
) -> Response {
  database.write(request, keeper, (state, tx) => {
    (boat, opening_id) =
      record_correction(edit state, bridge, id, sent, dutch_time.second_of(tx.now))
    http.json_of(200, Corrected {
      boat: format.Flat(view(boat, state.plan(bridge))),
      opening: opening_id.map(it => views.opening_view(state.opening(bridge, it))),
    })
  })
}

// Returns the corrected boat, and its opening's id if it's booked.
fn record_correction(
  edit state: State,
  bridge: Str,
  id: Int,
  sent: Correction,
  now: Int,
) -> (Boat, Int?) {
  // Rule 13. The waiting list is in the order of its keys, and an opening's key has its start and
  // its id.
  claim every key: (Text, Int) {
    (was, boat) = ((old state).waiting.row(key), state.waiting.row(key))
    boat?.id == was?.id and (key == (bridge, id) or boat == was)
  }

  claim state.keeps_other_boats(old state, bridge, id)
  claim if fails { identical(state, old state) }

  if state.waiting.get((bridge, id)) is some(waiting) {
    boat = sent.applied_to(waiting, now)
    state.waiting.put((bridge, id), boat)
    return (boat, none)
  }

  coming = state.openings_after(bridge, now)
  (index, place) = error.found(find_booked(coming, id))
  slot = coming[index].slot
  var boats = coming[index].boats()
  boat = sent.applied_to(boats[place], now)

  // If the clock has gone back past a new plan, deciding again could change the opening anyway.
  if boat == boats[place] { return (boat, slot.span.id) }

  boats[place] = boat
  quote = bookings.quote_corrected(state.schedule_after(bridge, now), coming, slot.span, boats)
  state.replace_boat(bridge, slot, boat)
  state.save_slots(bridge, quote.slots)
  (boat, slot.span.id)
}

// The index of the opening that has this boat, and the boat's place in it.
fn find_booked(openings: [Opening], id: Int) -> (Int, Int)? {
  for index, opening in openings {
    if opening.boats().find_where(boat => boat.id == id) is some(place) { return (index, place) }
  }

  none
}

// For a boat that has passed underneath or turned back.
fn remove(keeper: Keeper, request: Request, bridge: BridgeId, id: Int) -> Response {
  database.write(request, keeper, (state, _) => {
    if not state.waiting.has((bridge, id)) { fail error.not_found() }
    state.waiting.remove((bridge, id))
    http.empty(204)
  })
}
