// The routes by which keepers ask for ordinary openings, join them and cancel them.
import error
import json { Json }
import server/http { Request, Response }
import server/saved_state { Tx }
import server/verbs { Verbs }
import ./accounts { Keeper, keeper_name }
import ./answers { Answer, ChoiceList, Question }
import ./boats { Boat }
import ./choices { Search }
import ./dutch_time
import ./joins
import ./schedule { Quote }
import ./state { BridgeId, Opening, State, database }
import ./views { OpeningView }

const max_days_ahead = 7

pub fn add_routes(edit router: http.Router<Text>) {
  router.read("POST /bridges/:bridge/previews", preview)
  router.read("POST /bridges/:bridge/choices", list_choices)
  router.write("POST /bridges/:bridge/openings", request_opening)
  router.read("GET /bridges/:bridge/openings/:id", show)
  router.write("DELETE /bridges/:bridge/openings/:id", cancel)
  router.write("POST /bridges/:bridge/openings/:id/boats", join)
}

type BoatIds = List<Int>
  where not it.is_empty() and Set.of(it).size == it.size, "must name at least one boat, each once"

data Named is Json { boats: BoatIds }

// Without `at`, the opening is for now.
data Wanted is Json { boats: BoatIds, at: Moment? = none }

fn latest_start(now: Int) -> Int { now + max_days_ahead * 86_400 }

fn Wanted.start(self, now: Int) -> Int {
  start = dutch_time.second_of(@at else return now)
  error.check(start >= now, "That time has passed.", code: "in_the_past")
  error.check(
    start <= latest_start(now),
    "That's over {max_days_ahead} days away.",
    code: "too_far_ahead",
  )
  start
}

fn Wanted.question(self, state: State, bridge: Str, now: Int) -> Question {
  schedule = state.schedule_after(bridge, now)
  start = @start(now)
  named = state.find_waiting(bridge, @boats)
  Question {
    schedule,
    id: state.next_id(),
    start,
    named,
    boats: named,
    waiting: state.waiting_boats(bridge),
    latest_offer: latest_start(now),
  }
}

// A keeper asks for a new opening, or for more boats to share the one that has this id.
type Ask = open(Wanted) | join(id: Int, boats: BoatIds)

fn Ask.question(self, state: State, bridge: Str, now: Int) -> Question {
  match self {
    :open(wanted) => wanted.question(state, bridge, now)
    :join(id, boats) => joins.question(state, bridge, id, boats, now)
  }
}

// Only for a read, since it makes the searches.
fn Ask.full_answer(self, state: State, bridge: Str, now: Int) -> Answer {
  question = @question(state, bridge, now)
  decision = question.decide()
  may_join_instead = self is :open(_) and decision is :refused(_, _)
  question.answer(decision, if may_join_instead { joins.joinable(state, bridge, now) } else { [] })
}

// Answers as `request_opening` would, but saves nothing.
fn preview(_: Keeper, request: Request, bridge: BridgeId, wanted: Wanted) -> Answer {
  now = dutch_time.second_of(Clock.now())
  database.read(request, state => Ask.open(wanted).full_answer(state, bridge, now))
}

fn request_opening(keeper: Keeper, request: Request, bridge: BridgeId, wanted: Wanted) -> Response {
  ask = Ask.open(wanted)
  earlier = look_ahead(request, bridge, ask)
  if earlier is some(answer) and answer.decision is :refused { return refusal(answer) }

  response = decide_and_save(keeper, request, bridge, ask, earlier)
  if response.status != 409 { return response }

  // Another write got in first, so there are other times to look for after all.
  later = look_ahead(request, bridge, ask)
  if later is some(answer) and answer.decision is :refused { refusal(answer) } else { response }
}

// Adds boats to an opening, which is decided again at its new length. A refused join suggests
// nothing else, so the write's own refusal is complete.
fn join(keeper: Keeper, request: Request, bridge: BridgeId, id: Int, sent: Named) -> Response {
  ask = Ask.join(id, sent.boats)
  decide_and_save(keeper, request, bridge, ask, look_ahead(request, bridge, ask))
}

// Answers a question before its write. The search for other times and for boats that could share
// can be slow, and every other write would wait for it, even an emergency at another bridge.
//
// It's none for a request that doesn't fit. That may repeat one that was allowed, which only the
// write can tell.
fn look_ahead(request: Request, bridge: Str, ask: Ask) -> Answer? {
  now = dutch_time.second_of(Clock.now())
  database.read(request, state => {
    answer = ask.full_answer(state, bridge, now) catch error.Error { status: 400 | 404 | 409, .. } {
      return none
    }

    some(answer)
  })
}

// It decides afresh, since the bridge may have changed since `earlier` was found.
fn decide_and_save(
  keeper: Keeper,
  request: Request,
  bridge: Str,
  ask: Ask,
  earlier: Answer?,
) -> Response {
  database.write(request, keeper, (state, tx) => {
    question = ask.question(state, bridge, dutch_time.second_of(tx.now))
    decision = question.decide()
    answer = question.confirm(decision, earlier)
    match decision {
      :no_opening_needed => http.json_of(200, answer)
      :refused(_, _) => refusal(answer)
      :allowed(quote) => {
        id = ask.save(edit state, tx, bridge, question.named, quote)
        http.json_of(if ask is :open(_) { 201 } else { 200 }, Answer { ..answer, id })
      }
    }
  })
}

// Moves the named boats that are tall into the opening, saves the charges, and returns its id.
fn Ask.save(self, edit state: State, tx: Tx, bridge: Str, named: [Boat], quote: Quote) -> Int {
  (slot, tall) = (quote.slot, state.take_tall_boats(bridge, named))
  id = match self {
    :open(_) => {
      (keeper, requested_at) = (keeper_name(tx), dutch_time.second_of(tx.now))
      state.save(Opening { bridge, slot, purpose: :boats(tall), keeper, requested_at })
      state.new_id()  // The slot has `next_id`, which this uses up.
    }
    :join(joined, _) => {
      booked = state.opening(bridge, joined)
      state.save(Opening { ..booked, slot, purpose: :boats(booked.boats() + tall) })
      joined
    }
  }

  state.save_slots(bridge, quote.slots)
  id
}

fn refusal(answer: Answer) -> Response { http.json(409, json.encode(answer)) }

fn list_choices(_: Keeper, request: Request, bridge: BridgeId, sent: Named) -> ChoiceList {
  now = dutch_time.second_of(Clock.now())
  database.read(request, state => answers.choice_list(Search {
    schedule: state.schedule_after(bridge, now),
    joinable: joins.joinable(state, bridge, now),
    boats: state.find_waiting(bridge, sent.boats),
    id: state.next_id(),
    now,
    latest_start: latest_start(now),
  }))
}

fn show(_: Keeper, request: Request, bridge: BridgeId, id: Int) -> OpeningView {
  database.read(request, state => views.opening_view(state.opening(bridge, id)))
}

fn cancel(keeper: Keeper, request: Request, bridge: BridgeId, id: Int) -> Response {
  database.write(request, keeper, (state, tx) => {
    now = dutch_time.second_of(tx.now)
    opening = state.opening(bridge, id)

    // An emergency has always begun, even if the machine's clock has since been set back.
    if opening.slot.span.start <= now or opening.is_emergency() {
      fail error.conflict("The opening has begun.", code: "begun")
    }

    schedule = state.schedule_after(bridge, now)
    state.cancel(opening)
    state.save_slots(bridge, schedule.charge(schedule.spans_without(id)))
    http.empty(204)
  })
}
