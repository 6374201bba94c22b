import ./samples { monday }

test "a ban covers its first second and not its end" {
  plan = samples.plan()
  expect not plan.has_ban_during(monday("16:25:00"), monday("16:30:00"))
  expect plan.has_ban_during(monday("16:25:01"), monday("16:30:01"))
  expect plan.has_ban_during(monday("17:59:59"), monday("18:05:00"))
  expect not plan.has_ban_during(monday("18:00:00"), monday("18:05:00"))
  expect plan.has_ban_during(monday("16:00:00"), monday("19:00:00"))
}

test "a ban holds only on its days, which are all days unless it names some" {
  tuesday = monday("17:00:00") + 86_400
  expect not samples.plan().has_ban_during(tuesday, tuesday + 60)
  daily = json.decode<Plan>(samples.plan_json.replace(`,"days":["monday","friday"]`, ""))
  expect daily.has_ban_during(tuesday, tuesday + 60)
}

test "a ban that would cover nothing is refused" {
  expect json.try_decode<Ban>(`{"from":"22:00","until":"06:00"}`) is none
  expect json.try_decode<Ban>(`{"from":"07:00","until":"09:00","days":[]}`) is none
}
