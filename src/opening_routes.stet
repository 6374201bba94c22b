// The routes by which keepers ask for ordinary openings, join them and cancel them.
import error
import json { Json }
import server/http { Request, Response }
import server/verbs { Verbs }
import ./accounts { Keeper, keeper_name }
import ./answers { Answer, ChoiceList, Question }
import ./choices { Search }
import ./dutch_time
import ./joins
import ./state { BridgeId, Opening, Purpose, State, database }
import ./views { OpeningView }

const max_days_ahead = 7

pub fn add_routes(edit router: http.Router<Text>) {
  router.read("POST /bridges/:bridge/previews", preview)
  router.read("POST /bridges/:bridge/choices", list_choices)
  router.write("POST /bridges/:bridge/openings", request_opening)
  router.read("GET /bridges/:bridge/openings/:id", show)
  router.write("DELETE /bridges/:bridge/openings/:id", cancel)
  router.write("POST /bridges/:bridge/openings/:id/boats", join)
}

type BoatIds = List<Int>
  where not it.is_empty() and Set.of(it).size == it.size, "must name at least one boat, each once"

// Without `at`, the opening is for now.
data Wanted is Json { boats: BoatIds, at: Moment? = none }

fn latest_start(now: Int) -> Int { now + max_days_ahead * 86_400 }

fn Wanted.start(self, now: Int) -> Int {
  start = dutch_time.second_of(@at else return now)
  error.check(start >= now, "That time has passed.", code: "in_the_past")
  error.check(
    start <= latest_start(now),
    "That's over {max_days_ahead} days away.",
    code: "too_far_ahead",
  )
  start
}

fn question_for(state: State, bridge: Str, wanted: Wanted, now: Int) -> Question {
  schedule = state.schedule_after(bridge, now)
  start = wanted.start(now)
  named = state.find_waiting(bridge, wanted.boats)
  Question {
    schedule,
    id: state.next_id(),
    start,
    boats: named,
    named,
    waiting: state.waiting_boats(bridge),
    latest_offer: latest_start(now),
  }
}

// Only for a read, since it makes the searches.
fn full_answer(state: State, bridge: Str, wanted: Wanted, now: Int) -> Answer {
  question = question_for(state, bridge, wanted, now)
  decision = question.decide()
  joinable = if decision is :refused(_, _) { joins.joinable(state, bridge, now) } else { [] }
  question.answer(decision, joinable)
}

// Answers as `request_opening` would, but saves nothing.
fn preview(_: Keeper, request: Request, bridge: BridgeId, wanted: Wanted) -> Answer {
  now = dutch_time.second_of(Clock.now())
  database.read(request, state => full_answer(state, bridge, wanted, now))
}

// Answers a question before its write. The search for other times and for boats that could share
// can be slow, and every other write would wait for it, even an emergency at another bridge.
//
// It's none for a request that doesn't fit. That may repeat one that was allowed, which only the
// write can tell.
fn look_ahead(request: Request, ask: fn(State, Int) -> Answer fails error.Error) -> Answer? {
  now = dutch_time.second_of(Clock.now())
  database.read(request, state => {
    answer = ask(state, now) catch error.Error { status: 400 | 404 | 409, .. } { return none }
    some(answer)
  })
}

fn refusal(answer: Answer) -> Response { http.json(409, json.encode(answer)) }

fn request_opening(keeper: Keeper, request: Request, bridge: BridgeId, wanted: Wanted) -> Response {
  earlier = look_ahead(request, (state, now) => full_answer(state, bridge, wanted, now))
  if earlier is some(answer) and answer.decision is :refused { return refusal(answer) }

  response = database.write(request, keeper, (state, tx) => {
    now = dutch_time.second_of(tx.now)
    question = question_for(state, bridge, wanted, now)
    decision = question.decide()
    answer = question.confirm(decision, earlier)
    match decision {
      :no_opening_needed => http.json_of(200, answer)
      :refused(_, _) => refusal(answer)
      :allowed(quote) => {
        id = state.new_id()
        purpose = Purpose.boats(state.take_tall_boats(bridge, question.boats))
        state.save(Opening {
          bridge,
          slot: quote.slot,
          purpose,
          keeper: keeper_name(tx),
          requested_at: now,
        })

        state.save_slots(bridge, quote.slots)
        http.json_of(201, Answer { ..answer, id })
      }
    }
  })

  if response.status != 409 { return response }

  // Another write got in first, so there are other times to look for after all.
  later = look_ahead(request, (state, now) => full_answer(state, bridge, wanted, now))
  if later is some(answer) and answer.decision is :refused { refusal(answer) } else { response }
}

data Named is Json { boats: BoatIds }

fn list_choices(_: Keeper, request: Request, bridge: BridgeId, sent: Named) -> ChoiceList {
  now = dutch_time.second_of(Clock.now())
  database.read(request, state => answers.choice_list(Search {
    schedule: state.schedule_after(bridge, now),
    joinable: joins.joinable(state, bridge, now),
    boats: state.find_waiting(bridge, sent.boats),
    id: state.next_id(),
    now,
    latest_start: latest_start(now),
  }))
}

// Adds boats to an opening, which is decided again at its new length.
fn join(keeper: Keeper, request: Request, bridge: BridgeId, id: Int, sent: Named) -> Response {
  earlier = look_ahead(request, (state, now) => {
    question = joins.question(state, bridge, id, sent.boats, now)
    question.answer(question.decide())
  })

  database.write(request, keeper, (state, tx) => {
    question = joins.question(state, bridge, id, sent.boats, dutch_time.second_of(tx.now))
    decision = question.decide()
    answer = question.confirm(decision, earlier)
    match decision {
      :no_opening_needed => http.json_of(200, answer)
      :refused(_, _) => refusal(answer)
      :allowed(quote) => {
        opening = state.opening(bridge, id)
        joined = state.take_tall_boats(bridge, state.find_waiting(bridge, sent.boats))
        state.save(Opening {
          ..opening,
          slot: quote.slot,
          purpose: :boats(opening.boats() + joined),
        })

        state.save_slots(bridge, quote.slots)
        http.json_of(200, Answer { ..answer, id })
      }
    }
  })
}

fn show(_: Keeper, request: Request, bridge: BridgeId, id: Int) -> OpeningView {
  database.read(request, state => views.opening_view(state.opening(bridge, id)))
}

fn cancel(keeper: Keeper, request: Request, bridge: BridgeId, id: Int) -> Response {
  database.write(request, keeper, (state, tx) => {
    now = dutch_time.second_of(tx.now)
    opening = state.opening(bridge, id)

    // An emergency has always begun, even if the machine's clock has since been set back.
    if opening.slot.span.start <= now or opening.is_emergency() {
      fail error.conflict("The opening has begun.", code: "begun")
    }

    schedule = state.schedule_after(bridge, now)
    state.cancel(opening)
    state.save_slots(bridge, schedule.charge(schedule.spans_without(id)))
    http.empty(204)
  })
}
