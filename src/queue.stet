// The queue that an opening causes, and the waiting that it adds.
//
// Vehicles arrive evenly at the flow for the time of day. None leave while the road is stopped, and
// then they leave at its capacity. A second's waiting is the average of the queue at its two ends.
//
// Queues are counted in parts of a vehicle, so that a flow per hour adds a whole number of parts
// each second. Waiting is counted in half parts for a second, so nothing is rounded until the end.
import ./traffic { Traffic }

const parts_per_vehicle = 3_600
const units_per_vehicle_second = 7_200

pub type Parts = Int where it >= 0

// To the nearest vehicle.
pub fn vehicles(parts: Parts) -> Int { (parts + parts_per_vehicle / 2) / parts_per_vehicle }

// The size of the queue at one second.
pub data Queue { at: Int, parts: Parts }

// The queue on a road that has never been stopped.
pub const never_stopped = Queue { at: 0, parts: 0 }

// What one opening does to the road.
pub data Delay {
  charge: Int,       // The waiting that it adds, rounded up to whole vehicle-seconds.
  left_over: Parts,  // What earlier openings had left of their queue.
  longest: Queue,    // The queue as the road reopens, which the next opening starts from.
  clears_at: Int,
}

// The delay from stopping the road from `start` to `end`, where `previous` is the queue as the road
// reopens after the openings that start earlier. If that's after `start`, as it may be around an
// emergency, the seconds that they share aren't charged again.
pub fn delay(traffic: Traffic, previous: Queue, start: Int, end: Int) -> Delay {
  stops_at = max(start, previous.at)
  reopens_at = max(end, stops_at)
  left_over = drain(traffic, previous, until: stops_at).queue.parts
  found = Queue { at: stops_at, parts: left_over }

  stopped = fill(traffic, found, reopens_at)
  cleared = drain(traffic, stopped.queue)
  waiting_anyway = drain(traffic, found).waiting
  added = stopped.waiting + cleared.waiting - waiting_anyway

  Delay {
    charge: Int((added + units_per_vehicle_second - 1) / units_per_vehicle_second),
    left_over,
    longest: stopped.queue,
    clears_at: cleared.queue.at,
  }
}

// A queue that has been followed for a while, and all the waiting in it so far.
data Run { queue: Queue, waiting: i128 = 0 }

// Follows a queue while the road is stopped.
fn fill(traffic: Traffic, from: Queue, until: Int) -> Run {
  var run = Run { queue: from }
  while run.queue.at < until {
    stretch = traffic.stretch_from(run.queue.at)
    run = run.advanced(min(stretch.until, until) - run.queue.at, stretch.flow)
  }

  run
}

// Follows a queue on the open road, and stops early if it clears.
fn drain(traffic: Traffic, from: Queue, until: Int = Int.max_value()) -> Run {
  var run = Run { queue: from }
  while run.queue.parts > 0 and run.queue.at < until {
    stretch = traffic.stretch_from(run.queue.at)
    spare = traffic.capacity_per_hour - stretch.flow
    seconds = min(stretch.until, until) - run.queue.at
    run = if run.queue.parts < spare {
      run.advanced(1, -run.queue.parts)  // The last of the queue leaves.
    } else if spare == 0 {
      run.advanced(seconds, 0)
    } else {
      run.advanced(min(seconds, run.queue.parts / spare), -spare)
    }
  }

  run
}

// The run after some seconds, in each of which the queue grows by `growth` parts.
fn Run.advanced(self, seconds: Int, growth: Int) -> Run {
  parts = @queue.parts + seconds * growth
  Run {
    queue: Queue { at: @queue.at + seconds, parts },
    waiting: @waiting + i128(@queue.parts + parts) * i128(seconds),
  }
}
