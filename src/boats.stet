// Which boats need an opening, and how long they take to pass together.
import ./plan { Centimeters, Name, Plan }

pub type Direction = upstream | downstream
pub type PassageSeconds = Int where 1 <= it <= 3_600

pub data Boat {
  id: Int,
  name: Name,
  height_cm: Centimeters,
  direction: Direction,
  passage_seconds: PassageSeconds,  // How long it takes to pass the open bridge alone.

  // The first and the last second at which its opening may start. None sets no limit.
  arrives: Int? = none,
  latest: Int? = none,
}

// A boat exactly as high as the clearance would touch the bridge.
pub fn Boat.needs_opening(self, plan: Plan) -> Bool { @height_cm >= plan.clearance_cm }

// Whether an opening that starts at this second is within the boat's times.
pub fn Boat.can_pass_at(self, start: Int) -> Bool {
  claim result == not @is_outside_times(start)

  (@arrives else start) <= start <= (@latest else start)
}

pub spec fn Boat.is_outside_times(self, start: Int) -> Bool {
  (@arrives is some(first) and start < first) or (@latest is some(last) and start > last)
}

// The longest passage of these boats, or 0 if there are none.
spec fn slowest_passage(boats: [Boat]) -> Int {
  claim every boat in boats { boat.passage_seconds <= result }
  claim if boats.size == 0 {
    result == 0
  } else {
    any boat in boats { boat.passage_seconds == result }
  }

  last = boats.last() else return 0
  max(slowest_passage(boats[..boats.size - 1]), last.passage_seconds)
}

// The tall boats that go one way take the slowest one's time, and a gap for each of the others.
spec fn turn_seconds(plan: Plan, boats: [Boat], direction: Direction) -> Int {
  convoy = boats
    .filter(boat => boat.height_cm >= plan.clearance_cm)
    .filter(boat => boat.direction == direction)
  slowest_passage(convoy) + plan.boat_gap_seconds * max(convoy.size - 1, 0)
}

// How long the road is stopped for these boats, or none if they all pass underneath. Those that go
// the same way follow each other, and the two ways take turns.
pub fn opening_seconds(plan: Plan, boats: [Boat]) -> Int? {
  claim (result is none) == every boat in boats { boat.height_cm < plan.clearance_cm }
  claim if result is some(seconds) {
    passing = turn_seconds(plan, boats, :upstream) + turn_seconds(plan, boats, :downstream)
    seconds == plan.raising_seconds + passing + plan.lowering_seconds
  }

  // The bridge never comes down on a boat that's still passing.
  claim if result is some(seconds) {
    every boat in boats {
      if boat.height_cm >= plan.clearance_cm {
        seconds >= plan.raising_seconds + boat.passage_seconds + plan.lowering_seconds
      }
    }
  }

  tall = boats.filter(boat => boat.needs_opening(plan))
  if tall.is_empty() { return none }
  plan.stop_seconds(convoy_seconds(plan, tall, :upstream) + convoy_seconds(plan, tall, :downstream))
}

fn convoy_seconds(plan: Plan, boats: [Boat], direction: Direction) -> Int {
  spec convoy = boats.filter(boat => boat.direction == direction)
  claim result == slowest_passage(convoy) + plan.boat_gap_seconds * max(convoy.size - 1, 0)
  claim result >= 0
  claim every boat in boats {
    if boat.direction == direction { result >= boat.passage_seconds }
  }

  passages = boats.filter(boat => boat.direction == direction).map(boat => boat.passage_seconds)
  slowest = passages.max() else return 0
  slowest + plan.boat_gap_seconds * (passages.size - 1)
}

pub proof fn low_boat_adds_no_time(plan: Plan, before: [Boat], low: Boat, after: [Boat]) {
  require low.height_cm < plan.clearance_cm, before.size + after.size < Size.max_items()

  claim opening_seconds(plan, before + [low] + after) == opening_seconds(plan, before + after)
}

// Boats that go opposite ways never have to meet under the bridge.
pub proof fn oncoming_boats_take_turns(plan: Plan, boats: [Boat], up: Boat, down: Boat) {
  require boats.has(up), up.direction == :upstream, up.height_cm >= plan.clearance_cm
  require boats.has(down), down.direction == :downstream, down.height_cm >= plan.clearance_cm

  claim opening_seconds(plan, boats) is some(seconds)
    and seconds
      >= plan.raising_seconds + up.passage_seconds + down.passage_seconds + plan.lowering_seconds
}
