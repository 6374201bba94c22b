// Whether booked openings can stand once a plan is entered or a boat is corrected. A skipper has
// been promised each of them, so a change that rules one out is refused until someone cancels it.
import error
import ./boats { Boat }
import ./plan { Plan }
import ./schedule { Quote, Refusal, Schedule, Span }
import ./state { Opening }

// Times a bridge's coming openings again, by a new plan. They stand whatever they now cost.
pub fn spans_under(plan: Plan, coming: [Opening]) -> List<Span> {
  code: Literal = "opening_conflicts"
  schedule = Schedule.empty(plan)
  var spans = List<Span>(), ordinary = List<Span>()
  for opening in coming {
    if opening.is_emergency() {
      spans.push(opening.slot.span)
      continue
    }

    // Later openings have yet to be timed, so an overlap is found from the second of the two.
    previous = ordinary.last_items(1)
    Span { id, start, .. } = opening.slot.span
    span = match schedule.fit(id, start, opening.boats(), :booking(previous)) {
      :fits(timed) => timed
      :no_opening_needed => fail conflict(id, not_needed, code)
      :refused(:bridge_busy, _) => fail conflict(previous[0].id, problem(:bridge_busy), code)
      :refused(reason, _) => fail conflict(id, problem(reason), code)
    }

    spans.push(span)
    ordinary.push(span)
  }

  spans
}

// Times and charges one of the schedule's coming openings again, with its boats as corrected.
pub fn quote_corrected(
  schedule: Schedule,
  coming: [Opening],
  booked: Span,
  boats: [Boat],
) -> Quote {
  ordinary = coming.filter(it => not it.is_emergency()).map(it => it.slot.span)
  match schedule.decide(booked.id, booked.start, boats, :booking(ordinary)) {
    :allowed(quote) => quote
    :no_opening_needed => fail conflict(booked.id, not_needed, "no_opening_needed")
    :refused(reason, _) => fail conflict(booked.id, problem(reason), reason.name)
  }
}

const not_needed: Literal = "wouldn't be needed"

table problem(reason: Refusal) -> Literal {
  :outside_boat_times => "would start outside the boat's times"
  :banned             => "would be in a ban"
  :bridge_busy        => "would run into the next one"
  :over_allowance     => "would take a day over its allowance"
}

fn conflict(opening_id: Int, why: Literal, code: Literal) -> error.Error {
  error.conflict("Opening {opening_id} {why}. Cancel it first.", code: "{code}")
}
