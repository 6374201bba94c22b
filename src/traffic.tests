import ./samples { monday }

fn is_accepted(flows: [(Str, Int)]) -> Bool {
  bands = flows.map(
    ((from, flow)) => json.object().put("from", from).put("vehicles_per_hour", flow).finish()
  )
  json.try_decode<Traffic>("\{\"capacity_per_hour\":1000,\"flows\":[{bands.join(",")}]}")
    is not none
}

test "flows cover the day once, and leave room for a queue to clear" {
  expect is_accepted([("00:00", 900)])
  expect is_accepted([("00:00", 0), ("07:00", 1_000)])
  expect not is_accepted([])
  expect not is_accepted([("07:00", 100)])
  expect not is_accepted([("00:00", 100), ("09:00", 100), ("07:00", 100)])
  expect not is_accepted([("00:00", 100), ("00:00", 200)])
  expect not is_accepted([("00:00", 100), ("24:00", 200)])
  expect not is_accepted([("00:00", 0), ("23:00", 1_001)])
  expect not is_accepted([("00:00", 901)])
}

test "a flow begins at its own minute" {
  traffic = samples.plan().traffic
  expect traffic.stretch_from(monday("15:59:59"))
    == Stretch { flow: 600, until: monday("16:00:00") }
  expect traffic.stretch_from(monday("16:00:00")).flow == 1_200
  expect traffic.stretch_from(monday("23:59:59")).flow == 300
}
