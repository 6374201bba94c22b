// A road with any number of openings, for claims about a whole schedule. It's followed a second at
// a time, and knows nothing of their order or of whose queue is whose.
import ./queue { Queue, Road }
import ./schedule { Span }
import ./traffic { Traffic }

// The road has the queue `from`, and is stopped in each second that any of `stops` covers.
pub spec data Timeline { traffic: Traffic, from: Queue, stops: List<Span> }

pub spec fn Timeline.is_stopped(self, second: Int) -> Bool {
  any stop in @stops { stop.start <= second < stop.end }
}

pub spec fn Timeline.queue_at(self, second: Int) -> Int {
  decreases second - @from.at

  if second <= @from.at { return @from.parts }
  leaving = if @is_stopped(second - 1) { 0 } else { @traffic.capacity_per_hour }
  max(@queue_at(second - 1) + @traffic.flow_at(second - 1) - leaving, 0)
}

pub spec fn Timeline.waiting_until(self, second: Int) -> Int {
  decreases second - @from.at

  if second <= @from.at { return 0 }
  @waiting_until(second - 1) + @queue_at(second - 1) + @queue_at(second)
}

// Two timelines are alike until one is stopped and the other isn't.
pub proof fn alike_until(one: Timeline, other: Timeline, second: Int) {
  require one.traffic == other.traffic, one.from == other.from
  require every each in one.from.at..second { one.is_stopped(each) == other.is_stopped(each) }

  claim one.queue_at(second) == other.queue_at(second)
  claim one.waiting_until(second) == other.waiting_until(second)
  decreases second - one.from.at

  if second > one.from.at { alike_until(one, other, second - 1) }
}

// From its last stop on, a timeline is a road with that stop alone.
pub proof fn ends_as(timeline: Timeline, road: Road, second: Int) {
  require timeline.traffic == road.traffic, timeline.from.at <= road.from <= second
  require timeline.queue_at(road.from) == road.parts
  require every each in road.from..second { timeline.is_stopped(each) == (each < road.reopens) }

  claim timeline.queue_at(second) == road.queue_at(second)
  claim timeline.waiting_until(second)
    == timeline.waiting_until(road.from) + road.waiting_until(second)
  decreases second - road.from

  if second > road.from { ends_as(timeline, road, second - 1) }
}
