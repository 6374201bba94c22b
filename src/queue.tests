import ./dutch_time { ClockTime }
import ./road_model
import ./samples { monday, second }
import ./traffic { Band }

fn delay_after(previous: Queue, start: Str, end: Str) -> Delay {
  delay(samples.plan().traffic, previous, monday(start), monday(end))
}

test "five minutes at 600 vehicles an hour cost what the textbook says" {
  // 50 vehicles queue up in 300 seconds and are gone 150 later, which is a triangle.
  first = delay_after(never_stopped, "10:00:00", "10:05:00")
  expect first.charge == 50 * 450 / 2
  expect vehicles(first.longest.parts) == 50 and first.left_over == 0
  expect first.clears_at == monday("10:07:30")
}

test "cars left from the previous opening make the next one dearer" {
  first = delay_after(never_stopped, "10:00:00", "10:05:00")
  soon = delay_after(first.longest, "10:06:00", "10:11:00")
  expect vehicles(soon.left_over) == 30 and vehicles(soon.longest.parts) == 80

  // 30 to 80 vehicles over 300 seconds, and 80 to 0 over 240, less 30 to 0 over 90.
  expect soon.charge == 16_500 + 9_600 - 1_350
  expect delay_after(first.longest, "10:07:30", "10:12:30").charge == first.charge
}

test "overlapping openings cost together what one long one does" {
  first = delay_after(never_stopped, "10:00:00", "10:05:00")
  expect delay_after(first.longest, "10:01:00", "10:02:00").charge == 0
  expect first.charge + delay_after(first.longest, "10:04:00", "10:10:00").charge == 600 * 600 / 8
}

test "a queue that runs into the rush hour clears more slowly" {
  expect delay_after(never_stopped, "15:55:00", "16:00:00").charge == 50 * 600 / 2
}

test "a part of a vehicle-second is charged as a whole one" {
  expect delay_after(never_stopped, "10:00:00", "10:00:02").charge == 1
}

type Small = Int where 0 <= it <= 900
type Load = none_at_all | light | heavy | full

test "charges agree with a count of each second" (
  loads: [(Load, Small); 3],
  spans: [(Small, Small); 3],
  extra_capacity: Small,
) {
  // The flows change between 01:50 and 03:35, on a plain night and on both that change the clocks.
  capacity = 1_000 + extra_capacity
  var flows: List<Band> = [Band { from: ClockTime { minute: 0 }, vehicles_per_hour: 211 }]
  for index, (load, late) in loads {
    vehicles_per_hour = match load {
      :none_at_all => 0
      :light => 97
      :heavy => capacity - 13
      :full => capacity
    }

    flows.push(Band { from: ClockTime { minute: 110 + index * 35 + late % 35 }, vehicles_per_hour })
  }

  flows.push(Band { from: ClockTime { minute: 215 }, vehicles_per_hour: 333 })
  traffic = Traffic { capacity_per_hour: capacity, flows }

  night = each("2027-03-01", "2027-03-28", "2027-10-31")
  var start = second("{night}T00:40:00Z"), previous = never_stopped
  var stops = List<(Int, Int)>(), charges = List<Int>()
  for (gap, seconds) in spans {
    start += gap
    found = delay(traffic, previous, start, start + seconds)
    stops.push((start, start + seconds))
    charges.push(found.charge)
    previous = found.longest
  }

  expect charges == road_model.charges(traffic, stops)
}

test "a queue that lasts for days, and past a change of the clocks, agrees with that count too" {
  flows: List<Band> = [
    Band { from: ClockTime { minute: 0 }, vehicles_per_hour: 53 },
    Band { from: ClockTime { minute: 150 }, vehicles_per_hour: 100 },
    Band { from: ClockTime { minute: 1_200 }, vehicles_per_hour: 67 },
  ]

  traffic = Traffic { capacity_per_hour: 100, flows }
  start = second(each("2027-03-23T09:12:34Z", "2027-10-26T21:43:21Z"))
  found = delay(traffic, never_stopped, start, start + 86_400)
  expect found.clears_at > start + 8 * 86_400
  expect [found.charge] == road_model.charges(traffic, [(start, start + 86_400)])
}
