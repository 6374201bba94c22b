// Lemmas about the road that's followed a second at a time.
part of queue

// While the queue grows or shrinks at one rate, its waiting is a trapezoid.
proof fn steady(road: Road, second: Int, seconds: Int, growth: Int) {
  require road.from <= second, seconds >= 0
  require road.queue_at(second) >= 0, road.queue_at(second) + seconds * growth >= 0
  require every each in second..second + seconds {
    road.traffic.flow_at(each) - road.leaving_in(each) == growth
  }

  claim road.queue_at(second + seconds) == road.queue_at(second) + seconds * growth
  claim road.waiting_until(second + seconds)
    == road.waiting_until(second) + (2 * road.queue_at(second) + seconds * growth) * seconds
  decreases seconds

  if seconds > 0 { steady(road, second, seconds - 1, growth) }
}

// On the open road, a queue that has cleared doesn't come back.
proof fn stays_clear(road: Road, cleared: Int, later: Int) {
  require road.from <= cleared <= later, road.reopens <= cleared, road.queue_at(cleared) == 0

  claim road.queue_at(later) == 0 and road.waiting_until(later) == road.waiting_until(cleared)
  decreases later - cleared

  if later > cleared { stays_clear(road, cleared, later - 1) }
}

// Once the road reopens, only the size of its queue matters.
proof fn resumes(road: Road, rest: Road, second: Int) {
  require road.from <= road.reopens <= second, rest.traffic == road.traffic
  require rest.from == road.reopens, rest.reopens == road.reopens
  require rest.parts == road.queue_at(road.reopens)

  claim road.queue_at(second) == rest.queue_at(second)
  claim road.waiting_until(second) == road.waiting_until(road.reopens) + rest.waiting_until(second)
  decreases second - road.reopens

  if second > road.reopens { resumes(road, rest, second - 1) }
}

// Stopping the road for longer never shortens its queue.
proof fn longer_is_worse(shorter: Road, longer: Road, second: Int) {
  require shorter.traffic == longer.traffic, shorter.from == longer.from
  require 0 <= shorter.parts == longer.parts, shorter.reopens <= longer.reopens

  claim 0 <= shorter.queue_at(second) <= longer.queue_at(second)
  claim shorter.waiting_until(second) <= longer.waiting_until(second)
  decreases second - shorter.from

  if second > shorter.from { longer_is_worse(shorter, longer, second - 1) }
}
