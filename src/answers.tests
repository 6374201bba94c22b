import ./samples { boat, monday }
import ./schedule { booked_at }

fn question(schedule: Schedule, waiting: [Boat]) -> Question {
  Question {
    schedule,
    id: 99,
    start: monday("10:00:00"),
    boats: [boat(1)],
    named: [boat(1)],
    waiting,
    latest_offer: none,
  }
}

// The ids of the boats that a write says could share, after a read has found that 2 and 3 could.
fn confirmed(schedule: Schedule, waiting: [Boat]) -> List<Int> {
  read = question(booked_at([]), [boat(1), boat(2), boat(3)])
  write = question(schedule, waiting)
  answer = write.confirm(write.decide(), read.answer(read.decide(), []))
  opening = answer.opening else panic("it should be allowed")
  opening.could_share.map(name => name.id)
}

test "a write names no boat that has stopped being able to share since the search" {
  waiting = [boat(1), boat(2), boat(3)]
  expect confirmed(booked_at([]), waiting) == [2, 3]
  expect confirmed(booked_at([]), [boat(1), boat(3)]) == [3]
  expect confirmed(booked_at([]), [boat(1), boat(2), Boat { ..boat(3), height_cm: 249 }]) == [2]
  expect confirmed(booked_at([monday("10:05:00")]), waiting) == []
}
