// What a keeper could ask for instead. Each suggestion is put to `Schedule.decide`, so there's no
// second copy of the rules here.
import ./boats { Boat }
import ./schedule { Quote, Schedule }

// Times are offered on the five-minute marks, for long enough to see all of the next day.
const offer_step = 300
const offer_window = 48 * 3_600

// The first later time that's allowed, and the first that's also cheaper.
pub data Offers { next: Quote? = none, cheaper: Quote? = none }

spec fn is_allowed(schedule: Schedule, id: Int, boats: [Boat], quote: Quote) -> Bool {
  start = quote.slot.span.start
  schedule.decide(id, start, boats) returns _
    and schedule.decide(id, start, boats) == :allowed(quote)
}

spec fn can_be_taken(
  schedule: Schedule,
  refused: Quote,
  boats: [Boat],
  latest: Int,
  offer: Quote,
) -> Bool {
  refused.slot.span.start < offer.slot.span.start <= latest
    and is_allowed(schedule, refused.slot.span.id, boats, offer)
}

// Offers for the boats that were refused this opening, which start no later than `latest`.
pub fn offers(schedule: Schedule, refused: Quote, boats: [Boat], latest: Int) -> Offers {
  claim if result.next is some(offer) { can_be_taken(schedule, refused, boats, latest, offer) }
  claim if result.cheaper is some(offer) {
    can_be_taken(schedule, refused, boats, latest, offer)
      and schedule.cost(offer) < schedule.cost(refused)
  }

  asked = refused.slot.span
  last_start = min(asked.start + offer_window, latest)
  var next: Quote? = none
  for mark in asked.start.floor_div(offer_step) + 1..last_start.floor_div(offer_step) + 1 {
    :allowed(quote) = schedule.decide(asked.id, mark * offer_step, boats) else continue
    if next is none { next = quote }
    if schedule.cost(quote) < schedule.cost(refused) { return Offers { next, cheaper: quote } }
  }

  Offers { next }
}

// Boats that could all join an opening, and the opening with them.
pub data Sharing { boats: List<Boat>, quote: Quote }

// Goes through the waiting boats in order, and takes each that the opening can still be allowed
// with. `allowed` is the opening for `boats` alone.
pub fn sharing(schedule: Schedule, allowed: Quote, boats: [Boat], waiting: [Boat]) -> Sharing {
  claim every boat in result.boats {
    waiting.has(boat) and boat.height_cm >= schedule.plan.clearance_cm
  }

  claim result.quote.slot.span.start == allowed.slot.span.start
  claim if not result.boats.is_empty() {
    is_allowed(schedule, allowed.slot.span.id, boats + result.boats, result.quote)
  }

  span = allowed.slot.span
  var found = Sharing { boats: [], quote: allowed }
  for boat in waiting {
    if not boat.needs_opening(schedule.plan) or boats.any(other => other.id == boat.id) { continue }
    more = found.boats + [boat]
    if schedule.decide(span.id, span.start, boats + more) is :allowed(quote) {
      found = Sharing { boats: more, quote }
    }
  }

  found
}
