// The traffic on a bridge's road, by time of day.
import json { Json }
import ./dutch_time { ClockTime, minutes_per_day }

pub type Flow = Int where 0 <= it <= 20_000
pub type Capacity = Int where 100 <= it <= 20_000

// A flow holds until the next one begins, or else until midnight.
pub data Band is Json { from: ClockTime, vehicles_per_hour: Flow }

pub type Bands = List<Band>
  where 1 <= it.size <= 96
      and it[0].from.minute == 0
      and it[it.size - 1].from.minute < minutes_per_day
      and every i in 1..it.size { it[i - 1].from.minute < it[i].from.minute },
    "must be 1 to 96 flows in order of time, the first from 00:00"

// `capacity_per_hour` is how fast a queue drives off once the road is open again.
pub data Traffic is Json { capacity_per_hour: Capacity, flows: Bands }
  where every band in flows { band.vehicles_per_hour <= capacity_per_hour }
      and has_room_to_clear(flows, capacity_per_hour),
    "no flow may be over the capacity, nor the day's average over 90% of it"

// A road that's full all day would never clear a queue, so no opening could be charged.
fn has_room_to_clear(flows: Bands, capacity: Capacity) -> Bool {
  var total = 0
  for index, band in flows {
    total += band.vehicles_per_hour * (end_of_band(flows, index) - band.from.minute)
  }

  total * 10 <= capacity * minutes_per_day * 9
}

fn end_of_band(flows: Bands, index: Size) -> Int {
  if index + 1 < flows.size { flows[index + 1].from.minute } else { minutes_per_day }
}

// The flow of the last band that has begun by this second.
pub spec fn Traffic.flow_at(self, second: Int) -> Int {
  claim 0 <= result <= @capacity_per_hour

  minute = dutch_time.minutes_shown(second).floor_mod(minutes_per_day)
  index = @flows.find_last_where(band => band.from.minute <= minute) else return 0
  @flows[index].vehicles_per_hour
}

// A span of time in which the flow doesn't change.
pub data Stretch { flow: Flow, until: Int }

// A stretch never runs past the hour, when the clocks may change.
pub fn Traffic.stretch_from(self, second: Int) -> Stretch {
  claim second < result.until
  claim every each in second..result.until { @flow_at(each) == result.flow }

  minute = dutch_time.minute_of_day(second)
  index = @flows.partition_point(band => band.from.minute <= minute) - 1
  band_ends = (second.floor_div(60) + end_of_band(@flows, index) - minute) * 60
  hour_ends = (second.floor_div(3_600) + 1) * 3_600
  prove every each in second..min(band_ends, hour_ends) {
    @flow_at(each) == @flows[index].vehicles_per_hour
  } by {
    in_band(self, index, each)
  }

  Stretch { flow: @flows[index].vehicles_per_hour, until: min(band_ends, hour_ends) }
}

proof fn in_band(traffic: Traffic, index: Size, second: Int) {
  spec minute = dutch_time.minutes_shown(second).floor_mod(minutes_per_day)

  require index < traffic.flows.size
  require traffic.flows[index].from.minute <= minute < end_of_band(traffic.flows, index)

  claim traffic.flow_at(second) == traffic.flows[index].vehicles_per_hour
}
