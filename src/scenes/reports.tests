// A day's report, and the allowance that it shows as plans change and the clock moves.
import server/scenarios { TestClient, move_clock, start, wait }
import ../plan { Plan }
import ../samples { daily_ban_plan }
import ./helpers {
  NewBoat, add_boat, ask, day_report, enter_plan, log_in, magere, march, preview, replace_plan,
  set_up_bridge, today, tomorrow, with_server,
}

with scenarios

fn set_allowance(admin: TestClient, daily_allowance: Int) {
  expect enter_plan(admin, Plan { ..samples.plan(), daily_allowance }).status() is 200 | 201
}

// The allowances in the reports for the first days of March, on which nothing has been charged.
fn march_allowances(client: TestClient, days: Size) -> List<Int?> {
  List.filled_by(days, index => {
    report = day_report(client, march(index + 1))
    if report.status() == 404 { return none }
    expect report.int_at("allowance_left") == report.int_at("allowance")
    some(report.int_at("allowance"))
  })
}

test "a day's report lists its openings in order, and keeps its allowance" {
  with_server(() => {
    keeper = set_up_bridge()
    for clock in ["23:59:00", "11:00:00"] { _ = ask(keeper, [add_boat(keeper)], today.at(clock)) }
    wait(24h)
    replace_plan(Plan { ..samples.plan(), daily_allowance: 70_000 })

    report = day_report(keeper, today)
    expect report.int_at("allowance") == 50_000 and report.int_at("charged") == 11_250 + 4_500
    expect report.int_at("allowance_left") == 34_250
    expect report.text_at("openings.1.start") == today.at("23:59:00")

    next = keeper.get("{magere}/days/2027-03-01?limit=1").text_at("next")
    expect keeper.get("{magere}/days/2027-03-01?from={next}").int_at("openings.0.charge") == 4_500
    expect day_report(keeper, tomorrow).int_at("allowance_left") == 70_000
    expect keeper.get("{magere}/days/2027-02-28").status() == 404
  })
}

test "a plan replaces the allowance of one that was entered while the clock was fast" {
  with_server(() => {
    admin = log_in("admin")
    move_clock(14h + 1m)  // to 00:01 on 2 March
    set_allowance(admin, 50_000)
    move_clock(-5m)
    set_allowance(admin, 10_000)
    move_clock(34h + 4m)  // to 10:00 on 3 March
    start([])
    expect march_allowances(admin, 4) == [10_000, 10_000, 10_000, 10_000]
  })
}

test "an allowance that was entered while the clock was fast holds from when that's put right" {
  with_server(() => {
    admin = log_in("admin")
    if each(true, false) { set_allowance(admin, 50_000) }
    move_clock(14h + 1m)  // to 00:01 on 2 March
    set_allowance(admin, 10_000)
    move_clock(-5m)
    expect march_allowances(admin, 2) == [10_000, 10_000]
    expect ask(admin, [add_boat(admin, NewBoat { passage_seconds: 600 })]).int_at("allowance_left")
      == 10_000

    wait(10m)
    start([])
    expect march_allowances(admin, 2) == [10_000, 10_000]
  })
}

type DaysFast = Int where 0 <= it <= 3

// A plan is entered while the clock is some days fast, and the clock is then put right.
type DayStep = enter(DaysFast) | next_day | day_back | restart

test "whatever the clock does, a report shows the allowance that its day is or was last judged by" (
  steps: [DayStep; 8],
) {
  set_time_limit(120s)
  with_server(() => {
    _ = set_up_bridge(Plan { ..daily_ban_plan(), daily_allowance: 100 })
    admin = log_in("admin")
    boat = add_boat(admin)
    var allowances = List.filled(12, some(100)), days_ended = 0
    for index, step in steps {
      match step {
        :enter(days_fast) => {
          move_clock(24h * days_fast)
          set_allowance(admin, index)
          move_clock(-24h * days_fast)
        }
        :next_day => {
          move_clock(24h)
          days_ended += 1
        }
        :day_back => if days_ended > 0 {
          move_clock(-24h)
          days_ended -= 1
        }
        :restart => start([])
      }

      // None of these allowances covers an opening, so the refusal has all of it left.
      judged_by = preview(admin, [boat]).int_at("allowance_left")
      for day in days_ended..allowances.size { allowances[day] = judged_by }
      expect march_allowances(admin, allowances.size) == allowances
      wait(10s)
    }
  })
}
