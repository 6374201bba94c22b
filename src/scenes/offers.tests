// What an answer suggests: other times, boats that could share, and an opening to join instead.
import server/scenarios { start, wait }
import ../plan { Plan }
import ../samples { daily_ban_plan }
import ./helpers {
  NewBoat, add_boat, ask, book_at_ten, cancel, day_report, emergency, id_of, join, march, preview,
  set_up_bridge, today, tomorrow, waiting_list, with_server,
}
import ./replies { join_instead, joining, offers_in }

with scenarios

test "a preview saves nothing, and the cheaper time that a refusal offers can be taken" {
  with_server(() => {
    keeper = set_up_bridge()
    boat = add_boat(keeper)
    previewed = preview(keeper, [boat], today.at("11:00:00"))
    expect previewed.text_at("decision") == "allowed"
      and day_report(keeper, today).int_at("charged") == 0

    refused = ask(keeper, [boat], today.at("17:00:00"))
    expect refused.body == preview(keeper, [boat], today.at("17:00:00")).body
    expect refused.text_at("reason") == "banned" and refused.int_at("opening.charge") == 45_000
    expect refused.text_at("next_time.start") == today.at("18:00:00")
    expect refused.text_at("cheaper_time.start") == today.at("18:50:00")
    expect ask(keeper, [boat], today.at("18:50:00")).json_at("opening")
      == refused.json_at("cheaper_time")
  })
}

test "after an overlap, the cheaper time is cheaper than the next time, whatever the reason" {
  with_server(() => {
    keeper = set_up_bridge()
    (booked, boats) = (book_at_ten(keeper), [add_boat(keeper)])
    for clock in ["10:00:00", "10:02:00"] {
      refused = ask(keeper, boats, tomorrow.at(clock))
      expect refused.status() == 409 and refused.text_at("reason") == "bridge_busy"
      expect offers_in(refused) == ["10:05 for 33750", "10:10 for 11250"]
      expect join_instead(refused) == joining(booked, "10:00:00", "10:05:20")
      expect preview(keeper, boats, tomorrow.at(clock)).body == refused.body
    }

    on_its_way = add_boat(keeper, NewBoat { arrives: tomorrow.at("10:03:00") })
    early = ask(keeper, [on_its_way], tomorrow.at("10:00:00"))
    expect early.text_at("reason") == "outside_boat_times" and join_instead(early) is none
    expect offers_in(early) == ["10:05 for 33750", "10:10 for 11250"]

    hurried = add_boat(keeper, NewBoat { latest: tomorrow.at("10:07:00") })
    expect offers_in(ask(keeper, [hurried], tomorrow.at("10:00:00"))) == ["10:05 for 33750"]
  })
}

test "an opening that only touches another is itself what the cheaper time has to beat" {
  with_server(() => {
    keeper = set_up_bridge(Plan { ..daily_ban_plan(), daily_allowance: 30_000 })
    _ = book_at_ten(keeper)
    boats = [add_boat(keeper)]
    overlapping = ask(keeper, boats, tomorrow.at("10:04:00"))
    expect overlapping.text_at("reason") == "bridge_busy"
    expect offers_in(overlapping) == ["10:10 for 11250", "19:00 for 4500"]

    touching = ask(keeper, boats, tomorrow.at("10:05:00"))
    expect touching.text_at("reason") == "over_allowance"
    expect offers_in(touching) == ["10:10 for 11250", "10:10 for 11250"]
  })
}

test "an opening and an offer both say which boats could share them" {
  with_server(() => {
    keeper = set_up_bridge()
    (first, other) = (add_boat(keeper), add_boat(keeper))
    _ = add_boat(keeper, NewBoat { height_cm: 100 })
    expect ask(keeper, [first], today.at("17:00:00")).int_at("cheaper_time.could_share.0.id")
      == other

    alone = preview(keeper, [first], today.at("11:00:00"))
    expect alone.int_at("opening.could_share.size") == 1
    expect alone.int_at("opening.added_waiting_if_shared") == 320 * 320 / 8
    expect ask(keeper, [first, other], today.at("11:00:00")).int_at("opening.charge")
      == 320 * 320 / 8
  })
}

test "a booking and a join name the boats that could still share, as a preview does" {
  with_server(() => {
    keeper = set_up_bridge()
    boats =
      [180, 180, 3_000, 180].map(passage_seconds => add_boat(keeper, NewBoat { passage_seconds }))
    previewed = preview(keeper, boats[..1], today.at("11:00:00"))
    booked = ask(keeper, boats[..1], today.at("11:00:00"))
    expect booked.json_at("opening") == previewed.json_at("opening")
    expect booked.int_at("opening.could_share.size") == 2

    joined = join(keeper, id_of(booked), [boats[1]])
    expect joined.int_at("opening.could_share.size") == 1
    expect joined.int_at("opening.could_share.0.id") == boats[3]
    expect joined.int_at("opening.added_waiting_if_shared") == (340 * 340 - 300 * 300) / 8
  })
}

test "only boats that are there could share, and a canceled opening's boats keep their times" {
  with_server(() => {
    keeper = set_up_bridge(daily_ban_plan())
    in_time = add_boat(keeper, tomorrow.boat_between("09:00:00", "10:00:00"))
    _ = add_boat(keeper, NewBoat { arrives: tomorrow.at("10:01:00") })
    untimed = add_boat(keeper)
    booked = book_at_ten(keeper)
    expect booked.int_at("opening.could_share.size") == 2
    expect booked.int_at("opening.could_share.0.id") == in_time
    expect booked.int_at("opening.could_share.1.id") == untimed
    expect booked.int_at("opening.added_waiting_if_shared") == 14_450

    expect join(keeper, id_of(booked), [in_time]).status() == 200
    expect cancel(keeper, id_of(booked)).status() == 204
    start([])
    waiting = waiting_list(keeper)
    expect waiting.int_at("boats.0.id") == in_time
    expect waiting.text_at("boats.0.arrives") == tomorrow.at("09:00:00")
    expect waiting.text_at("boats.0.latest") == tomorrow.at("10:00:00")
  })
}

test "a refusal points to the nearest booked opening, and to the earlier on a tie" {
  with_server(() => {
    keeper = set_up_bridge(Plan { ..daily_ban_plan(), daily_allowance: 25_000 })
    (first, next) = (book_at_ten(keeper), ask(keeper, [add_boat(keeper)], tomorrow.at("10:30:00")))
    boats = [add_boat(keeper)]
    for (clock, reason, expected) in [
      ("10:02:00", "bridge_busy", joining(first, "10:00:00", "10:05:20")),
      ("10:15:00", "over_allowance", joining(first, "10:00:00", "10:05:20")),
      ("10:16:00", "over_allowance", joining(next, "10:30:00", "10:35:20")),
    ] {
      refused = ask(keeper, boats, tomorrow.at(clock))
      expect refused.status() == 409 and refused.text_at("reason") == reason
      expect join_instead(refused) == expected
      expect preview(keeper, boats, tomorrow.at(clock)).body == refused.body
    }

    // The allowance has room for one more boat in an opening, and not for two.
    expect join_instead(ask(keeper, [boats[0], add_boat(keeper)], tomorrow.at("10:02:00"))) is none
  })
}

test "a refusal skips openings that the boat couldn't join, however far away the next one is" {
  with_server(() => {
    keeper = set_up_bridge(Plan { ..daily_ban_plan(), daily_allowance: 100_000 })
    before_ban = ask(keeper, [add_boat(keeper)], tomorrow.at("16:25:00"))
    _ = book_at_ten(keeper)
    days_later = ask(keeper, [add_boat(keeper)], march(7).at("10:00:00"))
    boat = add_boat(keeper, NewBoat { arrives: tomorrow.at("10:00:01") })
    expect join_instead(ask(keeper, [boat], tomorrow.at("17:00:00")))?.id == id_of(days_later)

    // Only a refused request or preview has it.
    expect join_instead(preview(keeper, [boat], tomorrow.at("12:00:00"))) is none
    refused = join(keeper, id_of(before_ban), [boat])
    expect refused.text_at("reason") == "banned" and join_instead(refused) is none
  })
}

test "a refusal points to an opening whose bridge is rising, but never to an emergency" {
  with_server(() => {
    keeper = set_up_bridge(daily_ban_plan())
    is_emergency = each(false, true)
    begun = if is_emergency { emergency(keeper) } else { ask(keeper, [add_boat(keeper)]) }
    wait(30s)
    refused = ask(keeper, [add_boat(keeper)])
    expect refused.text_at("reason") == "bridge_busy"
    expect join_instead(refused)?.id == if is_emergency { none } else { some(id_of(begun)) }
  })
}
