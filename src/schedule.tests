import ./dutch_time { ClockTime }
import ./samples { boat, monday }
import ./traffic { Band, Traffic }

// The sample bridge, after it has allowed a five-minute opening at each of these times.
pub fn booked_at(starts: [Int], daily_allowance: Int = 50_000) -> Schedule {
  var schedule = Schedule.empty(Plan { ..samples.plan(), daily_allowance })
  for id, start in starts {
    :allowed(quote) = schedule.decide(id, start, [boat(id)]) else panic("it should be allowed")
    schedule.slots = quote.slots
    for slot in quote.slots {
      schedule.charged[slot.day] = charges_on(quote.slots, slot.day)
    }
  }

  schedule
}

fn Schedule.at(self, start: Int) -> Decision { @decide(99, start, [boat(99)]) }

test "the allowance can be spent to the last vehicle-second" {
  expect booked_at([], 11_250).at(monday("10:00:00")) is :allowed(_)
  expect booked_at([], 11_249).at(monday("10:00:00")) is :refused(:over_allowance, _)
  spent = booked_at([monday("10:00:00")], 11_250)
  expect spent.at(monday("23:59:59")) is :refused(:over_allowance, _)
  expect spent.at(monday("23:59:59") + 1) is :allowed(_)
}

test "the bridge has to be down again before a ban begins" {
  expect booked_at([]).at(monday("16:25:00")) is :allowed(_)
  expect booked_at([]).at(monday("16:25:01")) is :refused(:banned, _)
}

test "openings may touch but not overlap" {
  schedule = booked_at([monday("10:00:00")])
  expect schedule.at(monday(each("09:55:00", "10:05:00"))) is :allowed(_)
  expect schedule.at(monday(each("09:55:01", "10:00:00", "10:04:59"))) is :refused(:bridge_busy, _)
}

test "low boats need no opening, even in a ban" {
  low = Boat { ..boat(1), height_cm: 249 }
  expect booked_at([]).decide(1, monday("17:00:00"), [low]) is :no_opening_needed
}

test "a tall boat's times come before a ban, another opening and the allowance" {
  spent = booked_at([monday("10:00:00")], 11_250)
  start = monday(each("17:00:00", "10:00:00", "12:00:00"))
  late = Boat { ..boat(2), arrives: start + 1 }
  expect spent.decide(99, start, [boat(1), late]) is :refused(:outside_boat_times, _)
}

test "a low boat's times never matter" {
  low = Boat { ..boat(2), height_cm: 249, latest: monday("09:00:00") }
  expect booked_at([]).decide(99, monday("10:00:00"), [boat(1), low]) is :allowed(_)
  expect booked_at([]).decide(99, monday("10:00:00"), [low]) is :no_opening_needed
}

test "charges don't depend on the order in which openings were asked for" {
  (early, late) = (monday("10:00:00"), monday("10:06:00"))
  schedule = booked_at([late])
  :allowed(quote) = schedule.at(early) else panic("it should be allowed")
  expect quote.slots.map(slot => slot.delay.charge) == [11_250, 24_750]
  expect schedule.cost(quote) == 24_750
  expect booked_at([early, late]).slots.map(slot => slot.delay.charge) == [11_250, 24_750]
}

test "an opening is refused if its queue would take tomorrow over its allowance" {
  midnight = monday("23:59:59") + 1
  schedule = booked_at([midnight], 4_500)
  expect schedule.at(midnight - 300) is :refused(:over_allowance, _)
  expect schedule.at(midnight - 360) is :allowed(_)
}

// The decision on the first opening, if these were its boats.
fn Schedule.corrected(self, boats: [Boat]) -> Decision {
  Span { id, start, .. } = @slots[0].span
  ordinary = @slots.map(slot => slot.span)
  @decide(id, start, boats, :booking(ordinary))
}

fn taking(passage_seconds: Int) -> Boat { Boat { ..boat(0), passage_seconds } }

test "a corrected opening may reach a ban, the next opening or the allowance, but go no further" {
  (schedule, reason) = each(
    (booked_at([monday("16:24:00")], 1_000_000), Refusal.banned),
    (booked_at([monday("10:00:00"), monday("10:06:00")], 1_000_000), Refusal.bridge_busy),
    (booked_at([monday("10:00:00")], 16_200), Refusal.over_allowance),
  )
  expect schedule.corrected([taking(240)]) is :allowed(_)
  expect schedule.corrected([taking(241)]) is :refused(given, _) and given == reason
}

test "a corrected opening is refused if its queue would take tomorrow over its allowance" {
  midnight = monday("23:59:59") + 1

  // A passage of 200 seconds leaves 10 vehicles at midnight, which add 3,600 to tomorrow's 4,500.
  schedule = booked_at([midnight - 360, midnight], 8_100)
  expect schedule.corrected([taking(200)]) is :allowed(_)
  expect schedule.corrected([taking(201)]) is :refused(:over_allowance, quote)
    and quote.slot.delay.charge < 8_100
}

test "a corrected opening needs a tall boat, and has to suit the times of a low one too" {
  schedule = booked_at([monday("10:00:00")])
  low = Boat { ..taking(900), height_cm: 249 }
  gone = Boat { ..low, latest: monday("09:59:59") }
  expect schedule.corrected([each(low, gone)]) is :no_opening_needed
  expect schedule.corrected([low, boat(1)]) is :allowed(quote) and quote.slots == schedule.slots
  expect schedule.corrected([gone, boat(1)]) is :refused(:outside_boat_times, _)
}

// Following each day of these queues would take hours, so this would reach its time limit.
test "an emergency charges 200 openings again, behind a queue that lasts for centuries" {
  flows =
    List.filled_by(96, i => Band { from: ClockTime { minute: i * 15 }, vehicles_per_hour: 90 })
  plan = Plan { ..samples.plan(), traffic: Traffic { capacity_per_hour: 100, flows } }

  // The widest road has been stopped for 60 days.
  now = monday("10:00:00")
  previous = Queue { at: now, parts: 18_000 * 60 * 86_400 }
  var schedule = Schedule { plan, previous, slots: [], charged: Map() }
  spans = List.filled_by(200, id => Span {
    id,
    start: now + 600 * (id + 1),
    end: now + 600 * (id + 1) + 300,
  })

  schedule.slots = schedule.charge(spans)

  quote = schedule.quote(Span { id: 200, start: now, end: now + 240 })
  expect quote.slots.size == 201 and quote.slot.delay.clears_at > now + 290 * 365 * 86_400
}
