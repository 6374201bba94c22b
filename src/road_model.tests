// A slow, plain model of the road, which follows it a second at a time and shares no code with the
// program.
import tzdata
import ./traffic { Traffic }

// All the waiting that these spans of stopped road cause, in 7,200ths of a vehicle-second. Each of
// `changes` is a second, and the traffic from then on.
fn total_waiting(first: Traffic, changes: [(Int, Traffic)], stops: [(Int, Int)]) -> Int {
  amsterdam = tzdata.load("Europe/Amsterdam") else panic("tzdata has Amsterdam")
  var now = stops.map(stop => stop.0).min() else return 0
  var queue = 0, waiting = 0
  while queue > 0 or stops.any(stop => now < stop.1) {
    clock = amsterdam.to_local(Moment.from_seconds(now)).time
    traffic = changes.last_where(change => change.0 <= now)?.1 else first
    var arriving = 0
    for band in traffic.flows {
      if band.from.minute <= clock.hour * 60 + clock.minute { arriving = band.vehicles_per_hour }
    }

    is_stopped = stops.any(stop => stop.0 <= now < stop.1)
    leaving = if is_stopped { 0 } else { min(traffic.capacity_per_hour, queue + arriving) }
    waiting += queue + (queue + arriving - leaving)
    queue += arriving - leaving
    now += 1
  }

  waiting
}

// What each of these spans adds to the waiting from those before it, in whole vehicle-seconds.
pub fn charges(traffic: Traffic, stops: [(Int, Int)], changes: [(Int, Traffic)] = []) -> List<Int> {
  totals = List.filled_by(stops.size + 1, count => total_waiting(traffic, changes, stops[..count]))
  List.filled_by(stops.size, index => (totals[index + 1] - totals[index]).ceil_div(7_200))
}
