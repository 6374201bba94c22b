// The ways to get some boats through together, in a new opening or in one that's booked. Each way
// is put to `Schedule.decide`, so there's no second copy of the rules here.
import ./advice { offer_step, offer_window }
import ./boats { Boat }
import ./schedule { Schedule, Span }

// A booked opening that boats may still ask to join, and the schedule by which that's decided.
pub data Joinable { schedule: Frozen<Schedule>, span: Span, boats: List<Boat> }

pub type Kind = open_now | open_later | join

// A way that would be allowed. `span` is the opening with the boats in it.
pub data Choice { kind: Kind, span: Span, cost: Int }

// What the ways depend on. A new opening would get `id`, and can't start after `latest_start`.
pub data Search {
  schedule: Schedule,
  joinable: List<Joinable>,
  boats: List<Boat>,
  id: Int,
  now: Int,
  latest_start: Int,
}

// The soonest way, and then each later one that's cheaper than all before it.
pub fn Search.choices(self) -> List<Choice> {
  tall = @boats.filter(boat => boat.needs_opening(@schedule.plan))
  if tall.is_empty() { return [] }

  earliest = max(@now, tall.filter_map(boat => boat.arrives).max() else @now)
  last_start = min(earliest + offer_window, @latest_start)
  ways = @new_openings(earliest, last_start) + @joins(last_start)
  improvements(ways.sorted_by(way => way.span.start))
}

fn Search.new_openings(self, earliest: Int, last_start: Int) -> List<Choice> {
  var ways = List<Choice>(), start = earliest
  while start <= last_start {
    kind = if start == @now { Kind.open_now } else { Kind.open_later }
    if weigh(@schedule, kind, @id, start, @boats) is some(way) { ways.push(way) }
    start = (start.floor_div(offer_step) + 1) * offer_step
  }

  ways
}

fn Search.joins(self, last_start: Int) -> List<Choice> {
  @joinable
    .filter(opening => opening.span.start <= last_start)
    .filter_map(opening => opening.with_boats(@boats))
}

// Of the openings that these boats could join, the one that starts nearest to `asked`, and the
// earlier on a tie.
pub fn nearest_join(joinable: [Joinable], boats: [Boat], asked: Int) -> Choice? {
  for opening in joinable.sorted_by(it => ((it.span.start - asked).abs(), it.span.start)) {
    if opening.with_boats(boats) is some(choice) { return choice }
  }

  none
}

fn Joinable.with_boats(self, boats: [Boat]) -> Choice? {
  weigh(@schedule, :join, @span.id, @span.start, @boats + boats)
}

// It's none unless the opening would be allowed.
fn weigh(schedule: Schedule, kind: Kind, id: Int, start: Int, boats: [Boat]) -> Choice? {
  quote = try schedule.if_allowed(id, start, boats)
  Choice { kind, span: quote.slot.span, cost: schedule.cost(quote) }
}

// The first of these ways, and each that costs less than all before it.
fn improvements(ways: [Choice]) -> List<Choice> {
  var kept = List<Choice>()
  for way in ways {
    if kept.last() is some(best) and way.cost >= best.cost { continue }
    kept.push(way)
  }

  kept
}
