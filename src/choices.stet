// The ways to get some boats through together, in a new opening or in one that's booked. Each way
// is put to `Schedule.decide`, so there's no second copy of the rules here.
import ./advice { offer_step, offer_window }
import ./boats { Boat }
import ./schedule { Schedule, Span }

// A booked opening that boats may still ask to join, and the schedule by which that's decided.
pub data Joinable { schedule: Frozen<Schedule>, span: Span, boats: List<Boat> }

pub type Kind = open_now | open_later | join

// A way that would be allowed. `span` is the opening with the boats in it.
pub data Choice { kind: Kind, span: Span, cost: Int }

// What the ways depend on. A new opening would get `id`, and can't start after `latest_start`.
pub data Search {
  schedule: Schedule,
  joinable: List<Joinable>,
  boats: List<Boat>,
  id: Int,
  now: Int,
  latest_start: Int,
}

// What this opening would add to the waiting, or none unless it would be allowed.
spec fn allowed_cost(schedule: Schedule, id: Int, start: Int, boats: [Boat]) -> Int? {
  quote = schedule.allowed_quote(id, start, boats) else return none
  schedule.cost_of(quote)
}

// Asking for this opening is allowed, with the choice's span and for its cost.
spec fn Choice.is_granted(self, schedule: Schedule, id: Int, start: Int, boats: [Boat]) -> Bool {
  schedule.allowed_quote(id, start, boats) is some(quote)
    and quote.slot.span == @span
    and @span.id == id
    and @span.start == start
    and schedule.cost_of(quote) == @cost
}

spec fn Joinable.cost_with(self, boats: [Boat]) -> Int? {
  allowed_cost(@schedule, @span.id, @span.start, @boats + boats)
}

spec fn Joinable.grants(self, boats: [Boat], choice: Choice) -> Bool {
  choice.kind is :join and choice.is_granted(@schedule, @span.id, @span.start, @boats + boats)
}

// The times that NOTES.md says are weighed, in numbers of its own.
spec fn Search.is_in_reach(self, start: Int) -> Bool {
  start <= min(@earliest() + 48 * 60 * 60, @latest_start)
}

spec fn Search.weighs_opening_at(self, start: Int) -> Bool {
  @is_in_reach(start)
    and (start == @earliest() or (start > @earliest() and start.floor_mod(5 * 60) == 0))
}

spec fn Search.grants_opening(self, choice: Choice) -> Bool {
  start = choice.span.start
  @weighs_opening_at(start)
    and choice.kind == (if start == @now { Kind.open_now } else { Kind.open_later })
    and choice.is_granted(@schedule, @id, start, @boats)
}

spec fn Search.grants_join(self, choice: Choice) -> Bool {
  @is_in_reach(choice.span.start) and any opening in @joinable { opening.grants(@boats, choice) }
}

// If a way with this start has a cost, one of the choices is as soon and as cheap.
spec fn covers(choices: [Choice], start: Int, cost: Int?) -> Bool {
  if cost is some(added) {
    any choice in choices { choice.span.start <= start and choice.cost <= added }
  }
}

// Each is cheaper than all before it, and no sooner.
spec fn get_cheaper(choices: [Choice]) -> Bool {
  every j in 0..choices.size {
    every i in 0..j {
      choices[i].span.start <= choices[j].span.start and choices[i].cost > choices[j].cost
    }
  }
}

spec fn Search.has_tall_boat(self) -> Bool {
  any boat in @boats { boat.height_cm >= @schedule.plan.clearance_cm }
}

// The soonest way, and then each later one that's cheaper than all before it.
pub fn Search.choices(self) -> List<Choice> {
  claim if not @has_tall_boat() { result.is_empty() }
  claim get_cheaper(result)

  // Rule 6.
  claim every choice in result { @grants_opening(choice) or @grants_join(choice) }

  // No way is left out unless a choice is as good.
  claim every start: Int {
    if @has_tall_boat() and @weighs_opening_at(start) {
      covers(result, start, allowed_cost(@schedule, @id, start, @boats))
    }
  }

  claim every opening in @joinable {
    if @has_tall_boat() and @is_in_reach(opening.span.start) {
      covers(result, opening.span.start, opening.cost_with(@boats))
    }
  }

  if not @boats.any(boat => boat.needs_opening(@schedule.plan)) { return [] }
  ways = @new_openings() + @joins()
  improvements(ways.sorted_by(way => way.span.start))
}

// Rule 11, for any way that `Search.choices` covers.
pub proof fn first_is_soonest_and_last_is_cheapest(choices: [Choice], start: Int, cost: Int) {
  require get_cheaper(choices), covers(choices, start, cost)

  claim choices.first() is some(first) and first.span.start <= start
  claim choices.last() is some(last) and last.cost <= cost
}

// The first second from now at which all of the tall boats are there.
fn Search.earliest(self) -> Int {
  spec tall = @boats.filter(boat => boat.height_cm >= @schedule.plan.clearance_cm)
  claim result >= @now and every boat in tall { (boat.arrives else result) <= result }
  claim result == @now or any boat in tall { boat.arrives == result }

  var earliest = @now
  for boat in @boats {
    if boat.needs_opening(@schedule.plan) and boat.arrives is some(arrives) {
      earliest = max(earliest, arrives)
    }
  }

  earliest
}

fn Search.last_start(self) -> Int { min(@earliest() + offer_window, @latest_start) }

fn Search.new_openings(self) -> List<Choice> {
  claim every way in result { @grants_opening(way) }
  claim every at: Int {
    if @weighs_opening_at(at) { covers(result, at, allowed_cost(@schedule, @id, at, @boats)) }
  }

  last_start = @last_start()
  var ways = List<Choice>(), start = @earliest()
  while start <= last_start {
    invariant start == @earliest() or (start > @earliest() and start.floor_mod(offer_step) == 0)
    invariant every way in ways { @grants_opening(way) }
    invariant every at: Int {
      if @weighs_opening_at(at) and at < start {
        covers(ways, at, allowed_cost(@schedule, @id, at, @boats))
      }
    }

    kind = if start == @now { Kind.open_now } else { Kind.open_later }
    if weigh(@schedule, kind, @id, start, @boats) is some(way) { ways.push(way) }
    start = (start.floor_div(offer_step) + 1) * offer_step
  }

  ways
}

fn Search.joins(self) -> List<Choice> {
  claim every way in result { @grants_join(way) }
  claim every opening in @joinable {
    if @is_in_reach(opening.span.start) {
      covers(result, opening.span.start, opening.cost_with(@boats))
    }
  }

  last_start = @last_start()
  @joinable
    .filter(opening => opening.span.start <= last_start)
    .filter_map(opening => opening.with_boats(@boats))
}

spec fn is_as_near(start: Int, other: Int, asked: Int) -> Bool {
  (away, other_away) = ((start - asked).abs(), (other - asked).abs())
  away < other_away or (away == other_away and start <= other)
}

// Of the openings that these boats could join, the one that starts nearest to `asked`, and the
// earlier on a tie.
pub fn nearest_join(joinable: [Joinable], boats: [Boat], asked: Int) -> Choice? {
  // Rule 6.
  claim if result is some(choice) {
    any opening in joinable { opening.grants(boats, choice) }
  }

  claim every opening in joinable {
    if opening.cost_with(boats) is not none {
      result is some(choice) and is_as_near(choice.span.start, opening.span.start, asked)
    }
  }

  for opening in joinable.sorted_by(it => ((it.span.start - asked).abs(), it.span.start)) {
    if opening.with_boats(boats) is some(choice) { return choice }
  }

  none
}

fn Joinable.with_boats(self, boats: [Boat]) -> Choice? {
  claim result?.cost == @cost_with(boats)
  claim if result is some(choice) { @grants(boats, choice) }

  weigh(@schedule, :join, @span.id, @span.start, @boats + boats)
}

// It's none unless the opening would be allowed.
fn weigh(schedule: Schedule, kind: Kind, id: Int, start: Int, boats: [Boat]) -> Choice? {
  claim result?.cost == allowed_cost(schedule, id, start, boats)
  claim if result is some(choice) {
    choice.kind == kind and choice.is_granted(schedule, id, start, boats)
  }

  quote = try schedule.if_allowed(id, start, boats)
  Choice { kind, span: quote.slot.span, cost: schedule.cost(quote) }
}

// The first of these ways, and each that costs less than all before it.
fn improvements(ways: [Choice]) -> List<Choice> {
  proved require every j in 0..ways.size {
    every i in 0..j { ways[i].span.start <= ways[j].span.start }
  }

  claim get_cheaper(result) and every choice in result { ways.has(choice) }
  claim every way in ways { covers(result, way.span.start, way.cost) }

  var kept = List<Choice>()
  for way in ways {
    if kept.last() is some(best) and way.cost >= best.cost { continue }
    kept.push(way)
  }

  kept
}
