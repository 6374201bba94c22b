// Lemmas about the road that's followed a second at a time.
part of queue

// While the queue grows or shrinks at one rate, its waiting is a trapezoid.
proof fn steady(road: Road, second: Int, seconds: Int, growth: Int) {
  require road.from <= second, seconds >= 0
  require road.queue_at(second) >= 0, road.queue_at(second) + seconds * growth >= 0
  require every each in second..second + seconds {
    road.traffic.flow_at(each) - road.leaving_in(each) == growth
  }

  claim road.queue_at(second + seconds) == road.queue_at(second) + seconds * growth
  claim road.waiting_until(second + seconds)
    == road.waiting_until(second) + (2 * road.queue_at(second) + seconds * growth) * seconds
  decreases seconds

  if seconds > 0 { steady(road, second, seconds - 1, growth) }
}

// On the open road, a queue that has cleared doesn't come back.
proof fn stays_clear(road: Road, cleared: Int, later: Int) {
  require road.from <= cleared <= later, road.reopens <= cleared, road.queue_at(cleared) == 0

  claim road.queue_at(later) == 0 and road.waiting_until(later) == road.waiting_until(cleared)
  decreases later - cleared

  if later > cleared { stays_clear(road, cleared, later - 1) }
}

// Once the road reopens, only the size of its queue matters.
proof fn resumes(road: Road, rest: Road, second: Int) {
  require road.from <= road.reopens <= second, rest.traffic == road.traffic
  require rest.from == road.reopens, rest.reopens == road.reopens
  require rest.parts == road.queue_at(road.reopens)

  claim road.queue_at(second) == rest.queue_at(second)
  claim road.waiting_until(second) == road.waiting_until(road.reopens) + rest.waiting_until(second)
  decreases second - road.reopens

  if second > road.reopens { resumes(road, rest, second - 1) }
}

// Stopping the road for longer never shortens its queue.
proof fn longer_is_worse(shorter: Road, longer: Road, second: Int) {
  require shorter.traffic == longer.traffic, shorter.from == longer.from
  require 0 <= shorter.parts == longer.parts, shorter.reopens <= longer.reopens

  claim 0 <= shorter.queue_at(second) <= longer.queue_at(second)
  claim shorter.waiting_until(second) <= longer.waiting_until(second)
  decreases second - shorter.from

  if second > shorter.from { longer_is_worse(shorter, longer, second - 1) }
}

// While two stretches of the open road have the same flows and neither queue clears, the queues
// stay the same distance apart.
proof fn in_step(road: Road, one: Int, other: Int, seconds: Int) {
  spec excess = road.queue_at(other) - road.queue_at(one)

  require road.from <= road.reopens <= min(one, other), seconds >= 0
  require road.queue_at(one + seconds) > 0, road.queue_at(one + seconds) + excess > 0
  require every each in 0..seconds {
    road.traffic.flow_at(one + each) == road.traffic.flow_at(other + each)
  }

  claim road.queue_at(other + seconds) == road.queue_at(one + seconds) + excess
  claim road.waiting_until(other + seconds) - road.waiting_until(other)
    == road.waiting_until(one + seconds) - road.waiting_until(one) + 2 * excess * seconds

  decreases seconds

  if seconds > 0 { in_step(road, one, other, seconds - 1) }
}

// Until the clocks change, a second has the same flow as one at the same time on another day.
proof fn same_flow(traffic: Traffic, one: Int, other: Int, days: Int, seconds: Int) {
  spec later = other + days * seconds_per_day + seconds

  require days >= 0, seconds >= 0
  require dutch_time.second_of_day_shown(one) == dutch_time.second_of_day_shown(other)
  require dutch_time.keeps_offset(one, one + seconds + 1), dutch_time.keeps_offset(other, later + 1)

  claim traffic.flow_at(one + seconds) == traffic.flow_at(later)

  spec minutes = (one.floor_mod(60) + seconds).floor_div(60)
  prove dutch_time.minutes_shown(one + seconds) == dutch_time.minutes_shown(one) + minutes
  prove dutch_time.minutes_shown(later) == dutch_time.minutes_shown(other) + minutes + days * 1_440
}

// Each day that begins like this one clears as much of the queue, as long as some of it is left.
proof fn repeats(road: Road, day: Day, start: Int, days: Int) {
  spec (first, last) = (day.first.queue, day.last.queue)
  spec end = start + days * seconds_per_day
  spec parts = road.queue_at(start) - days * (first.parts - last.parts)

  require road.from == road.reopens, road.from <= start, days >= 0, day.is_on(road)
  require dutch_time.second_of_day_shown(first.at) == dutch_time.second_of_day_shown(start)
  require dutch_time.keeps_offset(start, end), first.parts >= last.parts, parts > 0

  claim road.queue_at(end) == parts
  claim road.waiting_until(end) - road.waiting_until(start)
    == days * (
      day.last.waiting - day.first.waiting
        + (road.queue_at(start) - first.parts + parts - last.parts) * seconds_per_day
    )

  decreases days

  if days > 0 {
    repeats(road, day, start, days - 1)
    prove every each in 0..seconds_per_day {
      road.traffic.flow_at(first.at + each) == road.traffic.flow_at(end - seconds_per_day + each)
    } by {
      same_flow(road.traffic, first.at, start, days - 1, each)
    }

    in_step(road, first.at, end - seconds_per_day, seconds_per_day)
  }
}
