import ./samples { boat }

test "a boat needs an opening unless it's lower than the clearance" {
  plan = samples.plan()
  expect opening_seconds(plan, [Boat { ..boat(1), height_cm: 249 }]) is none
  expect opening_seconds(plan, [Boat { ..boat(1), height_cm: 250 }]) == 60 + 180 + 60
  expect opening_seconds(plan, []) is none
}

test "boats follow the slowest, and the two ways take turns" {
  plan = samples.plan()
  slow = Boat { ..boat(2), passage_seconds: 200 }
  oncoming = Boat { ..boat(3), direction: :downstream }
  low = Boat { ..boat(4), height_cm: 100, passage_seconds: 900 }
  expect opening_seconds(plan, [boat(1), slow]) == 120 + 200 + 20
  expect opening_seconds(plan, [boat(1), oncoming, slow]) == 120 + 200 + 20 + 180
  expect opening_seconds(plan, [boat(1), low]) == opening_seconds(plan, [boat(1)])
}
