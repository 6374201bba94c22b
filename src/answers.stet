// The reply that explains a decision to a keeper.
import format
import json { Json }
import ./advice
import ./boats { Boat }
import ./schedule { Decision, Quote, Refusal, Schedule }
import ./views { BoatName, SlotView }

// `added_waiting` is the opening's charge, and what it adds to those of later openings.
pub data QuoteView is Json {
  slot: format.Flat<SlotView>,
  added_waiting: Int,
  could_share: List<BoatName> = [],
  added_waiting_if_shared: Int? = none,
}

pub type Outcome = allowed | refused | no_opening_needed

pub data Answer is Json {
  decision: Outcome,
  reason: Refusal? = none,
  id: Int? = none,  // Only an opening that has been saved has one.
  opening: QuoteView? = none,
  allowance_left: Int? = none,
  pass_underneath: List<BoatName>,
  next_time: QuoteView? = none,
  cheaper_time: QuoteView? = none,
}

// What a keeper asks: whether these boats can have an opening at `start`.
pub data Question {
  schedule: Schedule,
  id: Int,
  start: Int,
  boats: List<Boat>,
  waiting: List<Boat>,
  latest_offer: Int,
}

pub fn Question.decide(self) -> Decision { @schedule.decide(@id, @start, @boats) }

// The view is there exactly if the quote is, and has its day, its charge and its cost.
spec fn Question.shows(self, view: QuoteView?, quote: Quote?) -> Bool {
  quoted = quote else return view is none
  view is some(shown)
    and shown.slot.value.day == quoted.slot.day
    and shown.slot.value.charge == quoted.slot.delay.charge
    and shown.added_waiting == @schedule.cost_of(quoted)
}

pub fn Question.answer(self, decision: Decision) -> Answer {
  claim match decision {
    :no_opening_needed => result.decision is :no_opening_needed and result.opening is none
    :allowed(quote) => result.decision is :allowed and @shows(result.opening, quote)
    :refused(reason, quote) => {
      offers = advice.offers(@schedule, quote, @boats, @latest_offer)
      result.decision is :refused
        and result.reason == reason
        and @shows(result.opening, quote)
        and @shows(result.next_time, offers.next)
        and @shows(result.cheaper_time, offers.cheaper)
    }
  }

  claim if result.cheaper_time is some(cheaper) {
    result.opening is some(asked) and cheaper.added_waiting < asked.added_waiting
  }

  pass_underneath = views.names(@boats.filter(boat => not boat.needs_opening(@schedule.plan)))
  match decision {
    :no_opening_needed => Answer { decision: :no_opening_needed, pass_underneath }
    :allowed(quote) => Answer {
      decision: :allowed,
      opening: @view_with_sharing(quote),
      allowance_left: @schedule.allowance_left_after(quote),
      pass_underneath,
    }
    :refused(reason, quote) => {
      offers = advice.offers(@schedule, quote, @boats, @latest_offer)
      Answer {
        decision: :refused,
        reason,
        opening: @view(quote),
        allowance_left: @schedule.allowance_left(quote.slot.day),
        pass_underneath,
        next_time: offers.next.map(offer => @view_with_sharing(offer)),
        cheaper_time: offers.cheaper.map(offer => @view_with_sharing(offer)),
      }
    }
  }
}

fn Question.view(self, quote: Quote) -> QuoteView {
  QuoteView { slot: format.Flat(views.slot_view(quote.slot)), added_waiting: @schedule.cost(quote) }
}

fn Question.view_with_sharing(self, allowed: Quote) -> QuoteView {
  sharing = advice.sharing(@schedule, allowed, @boats, @waiting)
  if sharing.boats.is_empty() { return @view(allowed) }
  QuoteView {
    ..@view(allowed),
    could_share: views.names(sharing.boats),
    added_waiting_if_shared: @schedule.cost(sharing.quote),
  }
}
