// The queue that an opening causes, and the waiting that it adds.
//
// Vehicles arrive evenly at the flow for the time of day. None leave while the road is stopped, and
// then they leave at its capacity. A second's waiting is the average of the queue at its two ends.
//
// Queues are counted in parts of a vehicle, so that a flow per hour adds a whole number of parts
// each second. Waiting is counted in half parts for a second, so nothing is rounded until the end.
part proofs/queue

import ./dutch_time
import ./traffic { Traffic }

const parts_per_vehicle = 3_600
pub const units_per_vehicle_second = 7_200
const seconds_per_day = 86_400

pub type Parts = Int where it >= 0
pub type Charge = Int where it >= 0  // No opening earns allowance back.

// To the nearest vehicle.
pub fn vehicles(parts: Parts) -> Int { (parts + parts_per_vehicle / 2) / parts_per_vehicle }

// The size of the queue at one second.
pub data Queue { at: Int, parts: Parts }

// The queue on a road that has never been stopped.
pub const never_stopped = Queue { at: 0, parts: 0 }

// The road as the claims see it, a second at a time. It has a queue of `parts` at `from`, and is
// stopped until `reopens`.
pub spec data Road { traffic: Traffic, from: Int, parts: Int, reopens: Int }

pub spec fn open_road(traffic: Traffic, queue: Queue) -> Road {
  Road { traffic, from: queue.at, parts: queue.parts, reopens: queue.at }
}

pub spec fn stopped_road(traffic: Traffic, queue: Queue, reopens: Int) -> Road {
  Road { ..open_road(traffic, queue), reopens }
}

pub spec fn Road.leaving_in(self, second: Int) -> Int {
  if second < @reopens { 0 } else { @traffic.capacity_per_hour }
}

pub spec fn Road.queue_at(self, second: Int) -> Int {
  decreases second - @from

  if second <= @from { return @parts }
  max(@queue_at(second - 1) + @traffic.flow_at(second - 1) - @leaving_in(second - 1), 0)
}

pub spec fn Road.waiting_until(self, second: Int) -> Int {
  decreases second - @from

  if second <= @from { return 0 }
  @waiting_until(second - 1) + @queue_at(second - 1) + @queue_at(second)
}

// What one opening does to the road.
pub data Delay {
  charge: Charge,    // The waiting that it adds, rounded up to whole vehicle-seconds.
  left_over: Parts,  // What earlier openings had left of their queue.
  longest: Queue,    // The queue as the road reopens, which the next opening starts from.
  clears_at: Int,
}

// The delay from stopping the road from `start` to `end`, where `previous` is the queue as the road
// reopens after the openings that start earlier. If that's after `start`, as it may be around an
// emergency, the seconds that they share aren't charged again.
pub fn delay(traffic: Traffic, previous: Queue, start: Int, end: Int) -> Delay {
  spec stopped_from = max(start, previous.at)
  spec stopped_until = max(end, stopped_from)
  spec with_it = Road {
    traffic,
    from: stopped_from,
    parts: result.left_over,
    reopens: stopped_until,
  }

  spec without_it = Road { ..with_it, reopens: stopped_from }

  claim result.left_over == open_road(traffic, previous).queue_at(stopped_from)
  claim result.longest.at == stopped_until
    and result.longest.parts == with_it.queue_at(stopped_until)

  // It's the first second with no queue, once the road is open.
  claim result.clears_at >= stopped_until and with_it.queue_at(result.clears_at) == 0
  claim every second in stopped_until..result.clears_at { with_it.queue_at(second) > 0 }

  // Counting on past the time that the queue clears would add nothing.
  claim every horizon: Int {
    if horizon >= result.clears_at {
      added = with_it.waiting_until(horizon) - without_it.waiting_until(horizon)
      result.charge == added.ceil_div(units_per_vehicle_second)
    }
  }

  stops_at = max(start, previous.at)
  reopens_at = max(end, stops_at)
  earlier = drain(traffic, previous, until: stops_at).queue
  proof if earlier.parts == 0 {
    stays_clear(open_road(traffic, previous), earlier.at, stops_at)
  }

  left_over = earlier.parts
  found = Queue { at: stops_at, parts: left_over }

  stopped = fill(traffic, found, reopens_at)
  cleared = drain(traffic, stopped.queue)
  anyway = drain(traffic, found)
  added = stopped.waiting + cleared.waiting - anyway.waiting

  // Both roads are empty from `clear` on, so the difference in their waiting stops growing.
  spec (open, closed) = (open_road(traffic, found), stopped_road(traffic, found, reopens_at))
  spec clear = cleared.queue.at
  proof resumes(closed, open_road(traffic, stopped.queue), clear)
  proof longer_is_worse(open, closed, clear)
  proof stays_clear(open, min(clear, anyway.queue.at), max(clear, anyway.queue.at))
  prove every second in reopens_at..clear { closed.queue_at(second) > 0 } by {
    resumes(closed, open_road(traffic, stopped.queue), clear - 1)
    if closed.queue_at(second) == 0 { stays_clear(closed, second, clear - 1) }
  }

  prove every horizon: Int {
    if horizon >= clear {
      closed.waiting_until(horizon) - open.waiting_until(horizon) == added
    }
  } by {
    if horizon >= clear {
      stays_clear(closed, clear, horizon)
      stays_clear(open, clear, horizon)
    }
  }

  Delay {
    charge: Int((added + units_per_vehicle_second - 1) / units_per_vehicle_second),
    left_over,
    longest: stopped.queue,
    clears_at: cleared.queue.at,
  }
}

// What's left of a queue on the open road by this second. If it has cleared, the result says when.
pub fn left_by(traffic: Traffic, from: Queue, second: Int) -> Queue {
  spec road = open_road(traffic, from)
  claim from.at <= result.at <= max(second, from.at) and result.parts == road.queue_at(result.at)
  claim result.parts == 0 or result.at >= second

  drain(traffic, from, until: second).queue
}

// A queue that has been followed for a while, and all the waiting in it so far.
data Run { queue: Queue, waiting: i128 = 0 }

spec fn Run.is_on(self, road: Road) -> Bool {
  @queue.at >= road.from
    and @queue.parts == road.queue_at(@queue.at)
    and @waiting == road.waiting_until(@queue.at)
}

// The run hasn't gone on past the second at which its queue cleared.
spec fn Run.stops_in_time(self, road: Road) -> Bool {
  @queue.parts > 0 or @queue.at == road.from or road.queue_at(@queue.at - 1) > 0
}

// Follows a queue while the road is stopped.
fn fill(traffic: Traffic, from: Queue, until: Int) -> Run {
  require from.at <= until

  spec road = stopped_road(traffic, from, until)
  claim result.is_on(road) and result.queue.at == until

  var run = Run { queue: from }
  while run.queue.at < until {
    stretch = traffic.stretch_from(run.queue.at)
    seconds = min(stretch.until, until) - run.queue.at
    proof steady(road, run.queue.at, seconds, stretch.flow)
    run = run.advanced(seconds, stretch.flow)
  }

  run
}

// Follows a queue on the open road until it clears, or to `until` if that comes first.
//
// A queue can last for years, as when a plan cuts the capacity after a long emergency, and the next
// emergency still has to charge every booked opening in one write. So a day is only followed if no
// day like it has been.
fn drain(traffic: Traffic, from: Queue, until: Int? = none) -> Run {
  spec road = open_road(traffic, from)
  claim result.is_on(road) and result.stops_in_time(road)
  claim result.queue.at <= max(until else result.queue.at, from.at)
  claim result.queue.parts == 0 or (until is some(limit) and result.queue.at >= limit)

  var run = Run { queue: from }, followed = List<Day>()
  while run.queue.parts > 0 {
    invariant run.is_on(road) and run.stops_in_time(road)
    invariant every day in followed { day.is_on(road) }

    now = run.queue.at
    clocks_change = dutch_time.next_change(now)
    stop = min(clocks_change, until else clocks_change)
    if stop <= now { break }

    if followed.first_where(day => day.begins_like(now)) is some(day) {
      days = min((stop - now) / seconds_per_day, (run.queue.parts - 1) / day.cleared())
      if days > 0 {
        proof repeats(road, day, now, days)
        run = run.after_days(day, days)
        continue
      }
    }

    next = follow(traffic, from, run, min(now + seconds_per_day, stop))
    if next.queue.at == now + seconds_per_day and next.queue.parts > 0 {
      followed.push(Day { first: run, last: next })
    }

    run = next
  }

  run
}

// Follows a run that began with the queue `from` a stretch at a time, until it clears or to
// `until`.
fn follow(traffic: Traffic, from: Queue, so_far: Run, until: Int) -> Run {
  spec road = open_road(traffic, from)
  proved require so_far.is_on(road) and so_far.queue.parts > 0 and so_far.queue.at <= until
  claim result.is_on(road) and result.stops_in_time(road) and result.queue.at <= until
  claim result.queue.parts == 0 or result.queue.at == until

  var run = so_far
  while run.queue.parts > 0 and run.queue.at < until {
    invariant run.is_on(road) and run.stops_in_time(road) and run.queue.at <= until

    stretch = traffic.stretch_from(run.queue.at)
    available = min(stretch.until, until) - run.queue.at
    spare = traffic.capacity_per_hour - stretch.flow
    if run.queue.parts < spare {
      run = run.advanced(1, -run.queue.parts)  // The last of the queue leaves.
    } else {
      seconds = if spare == 0 { available } else { min(available, run.queue.parts / spare) }

      // The queue is still there a second before the end.
      proof steady(road, run.queue.at, seconds - 1, -spare)

      // It shrinks evenly all the way.
      proof steady(road, run.queue.at, seconds, -spare)
      run = run.advanced(seconds, -spare)
    }
  }

  run
}

// 24 hours on the open road, in which the queue didn't clear and the clocks didn't change.
data Day { first: Run, last: Run }

spec fn Day.is_on(self, road: Road) -> Bool {
  @first.is_on(road)
    and @last.is_on(road)
    and @last.queue.at == @first.queue.at + seconds_per_day
    and @last.queue.parts > 0
    and dutch_time.keeps_offset(@first.queue.at, @last.queue.at)
}

fn Day.begins_like(self, second: Int) -> Bool {
  dutch_time.second_of_day(@first.queue.at) == dutch_time.second_of_day(second)
}

// This is over 0, since every plan leaves the road some room.
fn Day.cleared(self) -> Int { @first.queue.parts - @last.queue.parts }

// The run after some days like this one. In each, the queue differs from that day's by a constant.
fn Run.after_days(self, day: Day, days: Int) -> Run {
  parts = @queue.parts - days * day.cleared()
  first_excess = @queue.parts - day.first.queue.parts
  last_excess = parts - day.last.queue.parts
  average_day =
    day.last.waiting - day.first.waiting + i128(first_excess + last_excess) * seconds_per_day
  Run {
    queue: Queue { at: @queue.at + days * seconds_per_day, parts },
    waiting: @waiting + average_day * i128(days),
  }
}

// The run after some seconds, in each of which the queue grows by `growth` parts.
fn Run.advanced(self, seconds: Int, growth: Int) -> Run {
  parts = @queue.parts + seconds * growth
  Run {
    queue: Queue { at: @queue.at + seconds, parts },
    waiting: @waiting + i128(@queue.parts + parts) * i128(seconds),
  }
}
