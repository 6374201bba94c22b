// What replies show of openings and decisions.
import format
import json { Json }
import time { Date }
import ./advice { Offers }
import ./boats { Boat }
import ./dutch_time
import ./queue
import ./schedule { Decision, Quote, Refusal, Schedule, Slot }
import ./state { Opening }

pub data SlotView {
  start: Text,
  end: Text,
  day: Date,
  charge: Int,
  vehicles_left_over: Int,
  longest_queue: Int,
  queue_clears: Text,
}

pub SlotView is Json

fn slot_view(slot: Slot) -> SlotView {
  SlotView {
    start: dutch_time.format(slot.span.start),
    end: dutch_time.format(slot.span.end),
    day: slot.day,
    charge: slot.delay.charge,
    vehicles_left_over: queue.vehicles(slot.delay.left_over),
    longest_queue: queue.vehicles(slot.delay.longest.parts),
    queue_clears: dutch_time.format(slot.delay.clears_at),
  }
}

pub data BoatName is Json { id: Int, name: Text }

fn names(boats: [Boat]) -> List<BoatName> {
  boats.map(boat => BoatName { id: boat.id, name: boat.name })
}

pub data OpeningView is Json {
  id: Int,
  slot: format.Flat<SlotView>,
  boats: List<BoatName>,
  is_emergency: Bool,
  emergency_reason: Text?,
  keeper: Text,
  requested_at: Text,
}

pub fn opening_view(opening: Opening) -> OpeningView {
  OpeningView {
    id: opening.slot.span.id,
    slot: format.Flat(slot_view(opening.slot)),
    boats: names(opening.boats()),
    is_emergency: opening.is_emergency(),
    emergency_reason: if opening.purpose is :emergency(reason) { reason } else { none },
    keeper: opening.keeper,
    requested_at: dutch_time.format(opening.requested_at),
  }
}

// `added_waiting` is the opening's charge, and what it adds to those of later openings.
pub data QuoteView is Json { slot: format.Flat<SlotView>, added_waiting: Int }

fn quote_view(schedule: Schedule, quote: Quote) -> QuoteView {
  QuoteView { slot: format.Flat(slot_view(quote.slot)), added_waiting: schedule.cost(quote) }
}

pub type Outcome = allowed | refused | no_opening_needed

pub data DecisionView is Json {
  decision: Outcome,
  reason: Refusal? = none,
  id: Int? = none,  // Only an opening that has been saved has one.
  opening: QuoteView? = none,
  allowance_left: Int? = none,
  pass_underneath: List<BoatName>,
  next_time: QuoteView? = none,
  cheaper_time: QuoteView? = none,
}

pub fn decision_view(schedule: Schedule, boats: [Boat], decision: Decision) -> DecisionView {
  pass_underneath = names(boats.filter(boat => not boat.needs_opening(schedule.plan)))
  match decision {
    :no_opening_needed => DecisionView { decision: :no_opening_needed, pass_underneath }
    :allowed(quote) => DecisionView {
      decision: :allowed,
      opening: quote_view(schedule, quote),
      allowance_left: schedule.allowance_left_after(quote),
      pass_underneath,
    }
    :refused(reason, quote) => DecisionView {
      decision: :refused,
      reason,
      opening: quote_view(schedule, quote),
      allowance_left: schedule.allowance_left(quote.slot.day),
      pass_underneath,
    }
  }
}

pub fn DecisionView.add_offers(edit self, schedule: Schedule, offers: Offers) {
  @next_time = offers.next.map(quote => quote_view(schedule, quote))
  @cheaper_time = offers.cheaper.map(quote => quote_view(schedule, quote))
}
