// Which boats need an opening, and how long they take to pass together.
import ./plan { Centimeters, Name, Plan }

pub type Direction = upstream | downstream
pub type PassageSeconds = Int where 1 <= it <= 3_600

pub data Boat {
  id: Int,
  name: Name,
  height_cm: Centimeters,
  direction: Direction,
  passage_seconds: PassageSeconds,  // How long it takes to pass the open bridge alone.
}

// A boat exactly as high as the clearance would touch the bridge.
pub fn Boat.needs_opening(self, plan: Plan) -> Bool { @height_cm >= plan.clearance_cm }

// How long the road is stopped for these boats, or none if they all pass underneath. Those that go
// the same way follow each other, and the two ways take turns.
pub fn opening_seconds(plan: Plan, boats: [Boat]) -> Int? {
  claim (result is none) == every boat in boats { boat.height_cm < plan.clearance_cm }

  // The bridge never comes down on a boat that's still passing.
  claim if result is some(seconds) {
    every boat in boats {
      if boat.height_cm >= plan.clearance_cm {
        seconds >= plan.raising_seconds + boat.passage_seconds + plan.lowering_seconds
      }
    }
  }

  tall = boats.filter(boat => boat.needs_opening(plan))
  if tall.is_empty() { return none }
  plan.stop_seconds(convoy_seconds(plan, tall, :upstream) + convoy_seconds(plan, tall, :downstream))
}

fn convoy_seconds(plan: Plan, boats: [Boat], direction: Direction) -> Int {
  claim result >= 0
  claim every boat in boats {
    if boat.direction == direction { result >= boat.passage_seconds }
  }

  passages = boats.filter(boat => boat.direction == direction).map(boat => boat.passage_seconds)
  slowest = passages.max() else return 0
  slowest + plan.boat_gap_seconds * (passages.size - 1)
}

pub proof fn low_boat_adds_no_time(plan: Plan, before: [Boat], low: Boat, after: [Boat]) {
  require low.height_cm < plan.clearance_cm, before.size + after.size < 1 << 40

  claim opening_seconds(plan, before + [low] + after) == opening_seconds(plan, before + after)
}
