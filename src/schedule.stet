// A bridge's coming openings, and the decision on one that's new or changed.
//
// Openings are charged in the order that they start, each for what it adds to those before it. So
// adding, lengthening or removing one also changes the charges of those that its queue reaches.
part proofs/schedule

import time { Date }
import ./boats { Boat, opening_seconds }
import ./dutch_time
import ./plan { Plan }
import ./queue { Delay, Queue, Road, units_per_vehicle_second }
import ./timeline { Timeline, alike_until, ends_as }

// When an opening stops the road, from `start` up to but not including `end`.
pub data Span { id: Int, start: Int, end: Int }

// The order in which openings are charged.
fn Span.is_before(self, other: Span) -> Bool {
  claim result == (@start < other.start or (@start == other.start and @id < other.id))

  (@start, @id) < (other.start, other.id)
}

fn Span.clashes_with(self, other: Span) -> Bool {
  other.id != @id and other.start < @end and @start < other.end
}

// This also means that none of them comes twice.
pub spec fn is_in_order(spans: [Span]) -> Bool {
  every j in 0..spans.size {
    every i in 0..j { spans[i].is_before(spans[j]) }
  }
}

// `day` is the day whose allowance pays for it.
pub data Slot { span: Span, day: Date, delay: Delay }

pub spec fn spans_of(slots: [Slot]) -> [Span] { slots.map(slot => slot.span) }

type SlotsInOrder = List<Slot> where every i in 1..it.size { it[i - 1].span.is_before(it[i].span) }

// The part of a bridge's record that a decision can change, and what that depends on.
pub data Schedule {
  plan: Plan,
  previous: Queue,  // What the openings before `slots` leave behind.
  slots: SlotsInOrder,
  charged: Map<Date, Int>,  // Each day's total, which includes `slots`.
}

pub fn Schedule.empty(take plan: Plan) -> Schedule {
  Schedule { plan, previous: queue.never_stopped, slots: [], charged: Map() }
}

// What an opening would do. `slots` is the whole schedule with it.
pub data Quote { slot: Slot, slots: List<Slot> }

pub type Refusal = outside_boat_times | banned | bridge_busy | over_allowance
pub type Decision = no_opening_needed | allowed(Quote) | refused(Refusal, Quote)

// The terms on which an ordinary opening is decided. They differ only in whose times count, and in
// which openings are in its way.
pub type Terms =
  // For a new opening or a join. Only tall boats' times count, and every opening is in its way.
  | request
  // For a booked opening, once a boat is corrected or a plan is entered. A low boat's times count
  // too, since that boat stays in it. Only these ordinary openings are in its way, since an
  // emergency may already overlap it.
  | booking(ordinary: [Span])

// A decision that leaves the allowance out, and so needs no charges.
pub type Fit = no_opening_needed | fits(Span) | refused(Refusal, Span)

spec fn Schedule.queue_before(self, slots: [Slot], index: Int) -> Queue {
  if 0 < index <= slots.size { slots[index - 1].delay.longest } else { @previous }
}

// Each slot is charged from the queue that the one before it leaves, to the day on which it starts.
pub spec fn Schedule.is_charged(self, slots: [Slot]) -> Bool {
  every i, slot in slots {
    (before, span) = (@queue_before(slots, i), slot.span)
    queue.delay(@plan.traffic, before, span.start, span.end) returns _
      and queue.delay(@plan.traffic, before, span.start, span.end) == slot.delay
      and slot.day.day_number() == dutch_time.day_shown(span.start)
  }
}

spec fn Schedule.timeline(self, slots: [Slot]) -> Timeline {
  Timeline { traffic: @plan.traffic, from: @previous, stops: spans_of(slots) }
}

spec fn are_clear_by(slots: [Slot], horizon: Int) -> Bool {
  horizon <= Int.max_value() and every slot in slots { slot.delay.clears_at <= horizon }
}

// The waiting with this slot and those before it, less the waiting with only those before it.
spec fn Schedule.added_by(self, slots: [Slot], index: Int, horizon: Int) -> Int {
  if index < 0 or index >= slots.size { return 0 }
  @timeline(slots[..index + 1]).waiting_until(horizon)
    - @timeline(slots[..index]).waiting_until(horizon)
}

spec fn total(slots: [Slot]) -> Int { slots.sum(slot => slot.delay.charge) }

// Each charge is what its opening adds to those before it. Together they count all the waiting that
// the openings add, once, and are over by less than a vehicle-second for each.
pub spec fn Schedule.counts_waiting_once(self, slots: [Slot], horizon: Int) -> Bool {
  added = @timeline(slots).waiting_until(horizon) - @timeline([]).waiting_until(horizon)
  excess = total(slots) * units_per_vehicle_second - added
  0 <= excess <= slots.size * (units_per_vehicle_second - 1) and every i, slot in slots {
    slot.delay.charge == @added_by(slots, i, horizon).ceil_div(units_per_vehicle_second)
  }
}

// Rule 1, for any quote, and for whatever `Schedule.charge` makes of spans that are in order.
pub proof fn waiting_is_charged_once(schedule: Schedule, slots: [Slot], horizon: Int) {
  require schedule.is_charged(slots), is_in_order(spans_of(slots)), are_clear_by(slots, horizon)

  claim schedule.counts_waiting_once(slots, horizon)

  first_slots(schedule, slots, slots.size, horizon)
}

// The quote has this span and every other opening, once each and in order, and nothing else. All of
// them are charged.
pub spec fn Schedule.is_quote_for(self, span: Span, quote: Quote) -> Bool {
  quote.slot.span == span
    and quote.slots.has(quote.slot)
    and @is_charged(quote.slots)
    and is_in_order(spans_of(quote.slots))
    and (every old_slot in @slots {
      old_slot.span.id == span.id or any slot in quote.slots { slot.span == old_slot.span }
    })
    and every slot in quote.slots {
      slot.span == span
        or (slot.span.id != span.id and any old_slot in @slots { slot.span == old_slot.span })
    }
}

// A boat whose times count wouldn't be there yet, or couldn't wait that long.
spec fn Schedule.misses_boat(self, start: Int, boats: [Boat], terms: Terms) -> Bool {
  any boat in boats {
    (boat.height_cm >= @plan.clearance_cm or terms is :booking(_)) and boat.is_outside_times(start)
  }
}

pub spec fn Schedule.breaks_ban(self, span: Span) -> Bool {
  any second in span.start..span.end { @plan.forbids(second) }
}

pub spec fn Schedule.overlaps(self, span: Span) -> Bool {
  span.start < @previous.at or any slot in @slots {
    slot.span.id != span.id and not (slot.span.end <= span.start or span.end <= slot.span.start)
  }
}

spec fn Schedule.is_blocked(self, span: Span, terms: Terms) -> Bool {
  match terms {
    :request => @overlaps(span)
    :booking(ordinary) => any other in ordinary {
      other.id != span.id and not (other.end <= span.start or span.end <= other.start)
    }
  }
}

spec fn total_on(slots: [Slot], day: Date) -> Int {
  slots.sum(slot => if slot.day == day { slot.delay.charge } else { 0 })
}

// The day's total with these slots in place of the present ones.
spec fn Schedule.charged_with(self, day: Date, slots: [Slot]) -> Int {
  (@charged.get(day) else 0) - total_on(@slots, day) + total_on(slots, day)
}

// With these slots, the day's total goes up and is over the allowance.
pub spec fn Schedule.overspends(self, day: Date, slots: [Slot]) -> Bool {
  after = @charged_with(day, slots)
  after > (@charged.get(day) else 0) and after > @plan.daily_allowance
}

// Decides on an ordinary opening. It takes the place of any opening that has the same id.
pub fn Schedule.decide(
  self,
  id: Int,
  start: Int,
  boats: [Boat],
  terms: Terms = :request,
) -> Decision {
  claim (result is :no_opening_needed)
    == every boat in boats { boat.height_cm < @plan.clearance_cm }
  claim if result is :allowed(quote) | :refused(_, quote) {
    span = quote.slot.span
    span.id == id
      and span.start == start
      and opening_seconds(@plan, boats) == span.end - start
      and @is_quote_for(span, quote)
  }

  // Rule 10. This reason comes before the others.
  claim (result is :refused(:outside_boat_times, _))
    == (result is not :no_opening_needed and @misses_boat(start, boats, terms))
  claim match result {
    :no_opening_needed | :refused(:outside_boat_times, _) => true
    :allowed(quote) => not @breaks_ban(quote.slot.span)
      and not @is_blocked(quote.slot.span, terms)
      and every day: Date { not @overspends(day, quote.slots) }
    :refused(:banned, quote) => @breaks_ban(quote.slot.span)
    :refused(:bridge_busy, quote) => @is_blocked(quote.slot.span, terms)
    :refused(:over_allowance, quote) => any day: Date { @overspends(day, quote.slots) }
  }

  match @fit(id, start, boats, terms) {
    :no_opening_needed => :no_opening_needed
    :refused(reason, span) => :refused(reason, @quote(span))
    :fits(span) => {
      quote = @quote(span)
      if @is_overspent_by(quote.slots) { :refused(:over_allowance, quote) } else { :allowed(quote) }
    }
  }
}

// Times an opening for these boats, and finds the first reason against it other than its cost.
pub fn Schedule.fit(self, id: Int, start: Int, boats: [Boat], terms: Terms) -> Fit {
  seconds = opening_seconds(@plan, boats) else return :no_opening_needed
  span = Span { id, start, end: start + seconds }
  if not @suits_boats(start, boats, terms) { return :refused(:outside_boat_times, span) }
  if @plan.has_ban_during(span.start, span.end) { return :refused(:banned, span) }
  if @runs_into_another(span, terms) { return :refused(:bridge_busy, span) }
  :fits(span)
}

// What claims mean by "would be allowed": the quote with which `decide` allows this request, or
// none if it doesn't. A claim's own lists have no limit on their size, as when it joins two, but
// code can only be given one that a List could hold.
pub spec fn Schedule.allowed_quote(self, id: Int, start: Int, boats: [Boat]) -> Quote? {
  if boats.size <= Size.max_items() and @decide(id, start, boats) returns decision {
    if decision is :allowed(quote) { return quote }
  }

  none
}

// The opening, if `decide` allows it. A search tries hundreds of times, so this doesn't charge the
// schedule for one that the boats' own times rule out.
pub fn Schedule.if_allowed(self, id: Int, start: Int, boats: [Boat]) -> Quote? {
  claim result == @allowed_quote(id, start, boats)

  if not @suits_boats(start, boats, :request) { return none }
  :allowed(quote) = @decide(id, start, boats) else return none
  quote
}

// Charges the whole schedule with this opening in it, without asking whether it's allowed.
pub fn Schedule.quote(self, span: Span) -> Quote {
  claim @is_quote_for(span, result)

  var spans = @spans_without(span.id)
  position = spans.find_where(other => span.is_before(other)) else spans.size
  spans.insert(position, span)
  slots = @charge(spans)
  Quote { slot: slots[position], slots }
}

pub fn Schedule.spans_without(self, id: Int) -> List<Span> {
  claim is_in_order(result)
  claim every span in result {
    span.id != id and any slot in @slots { slot.span == span }
  }

  claim every slot in @slots { slot.span.id == id or result.has(slot.span) }

  @slots.map(slot => slot.span).filter(span => span.id != id)
}

// Charges each of these openings for what it adds to those before it.
pub fn Schedule.charge(self, spans: [Span]) -> List<Slot> {
  claim result.size == spans.size and every i, slot in result { slot.span == spans[i] }
  claim @is_charged(result)

  var slots = List<Slot>(), previous = @previous
  for at, span in spans {
    invariant @is_charged(slots) and previous == @queue_before(slots, at)

    delay = queue.delay(@plan.traffic, previous, span.start, span.end)
    slots.push(Slot { span, day: dutch_time.date(span.start), delay })
    previous = delay.longest
  }

  slots
}

fn Schedule.suits_boats(self, start: Int, boats: [Boat], terms: Terms) -> Bool {
  claim result == not @misses_boat(start, boats, terms)

  match terms {
    :request => boats.all(boat => not boat.needs_opening(@plan) or boat.can_pass_at(start))
    :booking(_) => boats.all(boat => boat.can_pass_at(start))
  }
}

fn Schedule.runs_into_another(self, span: Span, terms: Terms) -> Bool {
  claim result == @is_blocked(span, terms)

  match terms {
    :request => @is_busy_during(span)
    :booking(ordinary) => ordinary.any(other => span.clashes_with(other))
  }
}

pub fn Schedule.is_busy_during(self, span: Span) -> Bool {
  claim result == @overlaps(span)

  span.start < @previous.at or @slots.any(slot => span.clashes_with(slot.span))
}

// Every day counts, since a queue can run past midnight and make the next day's openings dearer.
fn Schedule.is_overspent_by(self, slots: [Slot]) -> Bool {
  claim result == any day: Date { @overspends(day, slots) }

  Set.of(slots.map(slot => slot.day)).any(day => {
    added = @added_on(day, slots)
    added > 0 and added > @allowance_left(day)
  })
}

// This is negative for a day that's overspent.
pub fn Schedule.allowance_left(self, day: Date) -> Int {
  @plan.daily_allowance - (@charged.get(day) else 0)
}

pub fn Schedule.allowance_left_after(self, quote: Quote) -> Int {
  claim result == @plan.daily_allowance - @charged_with(quote.slot.day, quote.slots)

  @allowance_left(quote.slot.day) - @added_on(quote.slot.day, quote.slots)
}

fn Schedule.added_on(self, day: Date, slots: [Slot]) -> Int {
  charges_on(slots, day) - charges_on(@slots, day)
}

pub spec fn Schedule.cost_of(self, quote: Quote) -> Int { total(quote.slots) - total(@slots) }

// A quote's cost is the waiting with it less the waiting without it, but for the rounding of each
// charge. So a time that costs less by more than that rounding really does keep people waiting
// less.
pub proof fn cost_is_added_waiting(schedule: Schedule, span: Span, quote: Quote, horizon: Int) {
  spec added = schedule.timeline(quote.slots).waiting_until(horizon)
    - schedule.timeline(schedule.slots).waiting_until(horizon)
  spec excess = schedule.cost_of(quote) * units_per_vehicle_second - added

  require schedule.is_charged(schedule.slots), schedule.is_quote_for(span, quote)
  require are_clear_by(schedule.slots, horizon), are_clear_by(quote.slots, horizon)

  claim -schedule.slots.size * units_per_vehicle_second
    <= excess
    < quote.slots.size * units_per_vehicle_second

  waiting_is_charged_once(schedule, schedule.slots, horizon)
  waiting_is_charged_once(schedule, quote.slots, horizon)
}

// All that a quote adds: its own charge, and what it adds to the charges of later openings.
pub fn Schedule.cost(self, quote: Quote) -> Int {
  claim result == @cost_of(quote)

  quote.slots.sum(slot => slot.delay.charge) - @slots.sum(slot => slot.delay.charge)
}

fn charges_on(slots: [Slot], day: Date) -> Int {
  slots.sum(slot => if slot.day == day { slot.delay.charge } else { 0 })
}
