// What a keeper could ask for instead. Each suggestion is put to `Schedule.decide`, so there's no
// second copy of the rules here.
import ./boats { Boat }
import ./schedule { Quote, Schedule, Span }

// Times are offered on the five-minute marks, for long enough to see all of the next day.
pub const offer_step = 300
pub const offer_window = 48 * 3_600

// The first later time that's allowed, and the first that's also cheaper than the refused opening.
// But one that overlaps another isn't charged for the seconds that they share, so its cost is no
// guide. The cheaper time then has to beat the next time instead.
pub data Offers { next: Quote? = none, cheaper: Quote? = none }

// The times that NOTES.md says are offered, in numbers of its own.
spec fn is_on_offer(refused: Quote, latest: Int, start: Int) -> Bool {
  asked = refused.slot.span.start
  start.floor_mod(5 * 60) == 0 and asked < start <= min(asked + 48 * 60 * 60, latest)
}

spec fn starts_by(offer: Quote?, start: Int) -> Bool {
  offer is some(quote) and quote.slot.span.start <= start
}

// What a cheaper time has to cost less than.
spec fn Offers.cost_to_beat(self, schedule: Schedule, refused: Quote) -> Int {
  if schedule.overlaps(refused.slot.span) and @next is some(next) {
    schedule.cost_of(next)
  } else {
    schedule.cost_of(refused)
  }
}

// If this time would be allowed, the next time is no later. If it's also cheap enough, the cheaper
// time is no later.
spec fn Offers.cover(self, schedule: Schedule, refused: Quote, boats: [Boat], start: Int) -> Bool {
  if schedule.allowed_quote(refused.slot.span.id, start, boats) is some(quote) {
    starts_by(@next, start)
      and (starts_by(@cheaper, start)
        or schedule.cost_of(quote) >= @cost_to_beat(schedule, refused))
  }
}

spec fn can_be_taken(
  schedule: Schedule,
  refused: Quote,
  boats: [Boat],
  latest: Int,
  offer: Quote,
) -> Bool {
  is_on_offer(refused, latest, offer.slot.span.start)
    and schedule.allowed_quote(refused.slot.span.id, offer.slot.span.start, boats) == offer
}

// Offers for the boats that were refused this opening, which start no later than `latest`.
pub fn offers(schedule: Schedule, refused: Quote, boats: [Boat], latest: Int) -> Offers {
  claim if result.next is some(offer) { can_be_taken(schedule, refused, boats, latest, offer) }
  claim if result.cheaper is some(offer) {
    can_be_taken(schedule, refused, boats, latest, offer)
      and schedule.cost_of(offer) < result.cost_to_beat(schedule, refused)
  }

  claim every start: Int {
    if is_on_offer(refused, latest, start) { result.cover(schedule, refused, boats, start) }
  }

  asked = refused.slot.span
  last_start = min(asked.start + offer_window, latest)
  var next: Quote? = none, to_beat = schedule.cost(refused)
  for mark in asked.start.floor_div(offer_step) + 1..last_start.floor_div(offer_step) + 1 {
    invariant to_beat == Offers { next }.cost_to_beat(schedule, refused)
    invariant if next is some(offer) {
      can_be_taken(schedule, refused, boats, latest, offer)
        and offer.slot.span.start < mark * offer_step
    }

    invariant every start: Int {
      if is_on_offer(refused, latest, start) and start < mark * offer_step {
        Offers { next }.cover(schedule, refused, boats, start)
      }
    }

    quote = schedule.if_allowed(asked.id, mark * offer_step, boats) else continue
    cost = schedule.cost(quote)
    if next is none {
      next = quote
      if schedule.is_busy_during(asked) { to_beat = cost }
    }

    if cost < to_beat { return Offers { next, cheaper: quote } }
  }

  Offers { next }
}

// Boats that could all join an opening, and the opening with them.
pub data Sharing { boats: List<Boat>, quote: Quote }

// The last of the waiting boats shares exactly if it's tall, isn't in the opening already, and
// would be allowed along with those that share before it.
spec fn sharers_of(schedule: Schedule, span: Span, boats: [Boat], waiting: [Boat]) -> [Boat] {
  claim result.size <= waiting.size

  last = waiting.last() else return []
  earlier = sharers_of(schedule, span, boats, waiting[..waiting.size - 1])
  shares = last.height_cm >= schedule.plan.clearance_cm
    and (every boat in boats { boat.id != last.id })
    and schedule.allowed_quote(span.id, span.start, boats + (earlier + [last])) is not none
  if shares { earlier + [last] } else { earlier }
}

// Goes through the waiting boats in order, and takes each that the opening can still be allowed
// with. `allowed` is the opening for `boats` alone.
pub fn sharing(schedule: Schedule, allowed: Quote, boats: [Boat], waiting: [Boat]) -> Sharing {
  claim result.boats == sharers_of(schedule, allowed.slot.span, boats, waiting)
  claim every boat in result.boats {
    waiting.has(boat) and boat.height_cm >= schedule.plan.clearance_cm
  }

  claim result.quote.slot.span.start == allowed.slot.span.start
  claim if not result.boats.is_empty() {
    Span { id, start, .. } = allowed.slot.span
    schedule.allowed_quote(id, start, boats + result.boats) == result.quote
  }

  span = allowed.slot.span
  var found = Sharing { boats: [], quote: allowed }
  for at, boat in waiting {
    invariant found.boats == sharers_of(schedule, span, boats, waiting[..at])

    if not boat.needs_opening(schedule.plan) or boats.any(other => other.id == boat.id) { continue }
    more = found.boats + [boat]
    if schedule.decide(span.id, span.start, boats + more) is :allowed(quote) {
      found = Sharing { boats: more, quote }
    }
  }

  found
}

// Those that `sharing` found for an earlier state of the bridge, if they'd all still be allowed, or
// else none of them. It takes one decision, where the search takes one for each waiting boat.
pub fn still_sharing(schedule: Schedule, allowed: Quote, boats: [Boat], found: [Boat]) -> Sharing {
  spec span = allowed.slot.span
  claim result.boats.is_empty()
    or (result.boats == found
      and result.quote.slot.span.start == span.start
      and schedule.allowed_quote(span.id, span.start, boats + found) == result.quote)

  claim if schedule.allowed_quote(span.id, span.start, boats + found) is not none {
    result.boats == found
  }

  Span { id, start, .. } = allowed.slot.span
  if not found.is_empty() and schedule.decide(id, start, boats + found) is :allowed(quote) {
    return Sharing { boats: found, quote }
  }

  Sharing { boats: [], quote: allowed }
}
