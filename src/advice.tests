import ./samples { boat, monday }
import ./schedule { booked_at }

// The starts of the next time and of the cheaper time.
fn offered(schedule: Schedule, start: Int, latest: Int = Int.max_value()) -> (Int?, Int?) {
  :refused(_, quote) = schedule.decide(99, start, [boat(99)]) else panic("it should be refused")
  found = offers(schedule, quote, [boat(99)], latest)
  (found.next?.slot.span.start, found.cheaper?.slot.span.start)
}

// The queue from 18:50 is the first that lasts past 19:00, when the flow drops.
test "in a ban, the next time is its end, and the cheaper one is when the rush eases" {
  expect offered(booked_at([]), monday("17:01:30"))
    == (some(monday("18:00:00")), some(monday("18:50:00")))
}

test "an opening that's too dear is offered the first time that the allowance covers" {
  evening = some(monday("19:00:00"))
  expect offered(booked_at([], 4_500), monday("10:00:00")) == (evening, evening)
}

test "if no time is cheaper, tomorrow's allowance is still offered" {
  spent = booked_at([monday("20:00:00")], 4_500)
  expect offered(spent, monday("21:00:00")) == (some(monday("23:59:59") + 1), none)
}

test "nothing is offered that couldn't be asked for" {
  expect offered(booked_at([], 4_499), monday("10:00:00")) == (none, none)
  expect offered(booked_at([]), monday("17:00:00"), latest: monday("17:59:59")) == (none, none)
}

// The ids of the boats that could share boat 1's opening.
fn sharers(schedule: Schedule, start: Str, waiting: [Boat]) -> List<Int> {
  :allowed(quote) = schedule.decide(99, monday(start), [boat(1)]) else panic("it should be allowed")
  sharing(schedule, quote, [boat(1)], waiting).boats.map(boat => boat.id)
}

test "tall boats share in the order that they were entered, as far as the allowance goes" {
  low = Boat { ..boat(2), height_cm: 100 }
  slow = Boat { ..boat(3), passage_seconds: 600 }
  waiting = [boat(1), low, slow, boat(4), boat(5), boat(6)]
  expect sharers(booked_at([], 100_000), "10:00:00", waiting) == [3, 4, 5, 6]
  expect sharers(booked_at([], 340 * 340 / 8), "10:00:00", waiting) == [4, 5]
}

test "no boat shares an opening that it would stretch into a ban or the next opening" {
  expect sharers(booked_at([]), "16:24:40", [boat(2)]) == []
  expect sharers(booked_at([], 100_000), "16:24:40", [boat(2), boat(3)]) == [2]
  expect sharers(booked_at([monday("10:05:00")]), "10:00:00", [boat(2)]) == []
}
