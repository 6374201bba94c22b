// When a booked opening can be joined, and by which schedule that's decided. The joins that are
// offered and those that are asked for both come from here, so they agree, as rule 6 needs.
import error
import ./answers { Question }
import ./choices { Joinable }
import ./plan { Plan }
import ./state { Opening, State }

table Closed   | code: Literal | message: Literal {
  emergency    | "emergency"   | "An emergency can't be shared."
  bridge_up    | "too_late"    | "The bridge is already up."
  plan_changed | "too_late"    | "The plan has changed since the opening began."
}

fn Closed.refusal(self) -> error.Error { error.conflict("{@message}", code: "{@code}") }

// Why this opening takes no more tall boats, or none if one may still ask to join it.
fn why_closed(state: State, plan: Plan, opening: Opening, now: Int) -> Closed? {
  if opening.is_emergency() { return :emergency }
  if opening.is_up(plan, now) { return :bridge_up }
  if state.began_under_earlier_plan(opening) { return :plan_changed }
  none
}

// A join is decided by the schedule after this second. That has to have the opening in it, even if
// the bridge is already rising.
fn schedule_second(opening: Opening, now: Int) -> Int { min(now, opening.slot.span.start - 1) }

// The openings that a tall boat may ask to join, in order of start.
pub fn joinable(state: State, bridge: Str, now: Int) -> List<Joinable> {
  coming = Frozen.of(state.schedule_after(bridge, now))
  state.openings_after(bridge, now - coming.plan.raising_seconds).filter_map(opening => {
    if why_closed(state, coming.plan, opening, now) is not none { return none }
    second = schedule_second(opening, now)
    schedule = if second == now { coming } else { Frozen.of(state.schedule_after(bridge, second)) }
    some(Joinable { schedule, span: opening.slot.span, boats: opening.boats() })
  })
}

// Whether these waiting boats can join the opening that has this id.
pub fn question(state: State, bridge: Str, id: Int, boat_ids: [Int], now: Int) -> Question {
  opening = state.opening(bridge, id)
  schedule = state.schedule_after(bridge, schedule_second(opening, now))
  closed = why_closed(state, schedule.plan, opening, now)

  // Low boats alone change nothing, so even after a new plan they're told to pass underneath.
  if closed is some(reason) and reason is not :plan_changed { fail reason.refusal() }
  named = state.find_waiting(bridge, boat_ids)
  adds_tall_boat = named.any(boat => boat.needs_opening(schedule.plan))
  if closed is some(reason) and adds_tall_boat { fail reason.refusal() }

  Question {
    schedule,
    id,
    start: opening.slot.span.start,
    named,
    boats: if adds_tall_boat { opening.boats() + named } else { named },
    waiting: state.waiting_boats(bridge),
    latest_offer: none,  // Other boats count on this time.
  }
}
