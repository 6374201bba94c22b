// Most of these tests break a rule in `State.rules` on purpose. The routes never do, so nothing
// else would notice if a rule were weakened or removed.
import ./dutch_time { ClockTime }
import ./road_model
import ./samples { boat, daily_ban, monday }
import ./traffic { Band, Traffic }

// Saves an opening without asking whether it's allowed.
fn State.force(edit self, id: Int, start: Str, purpose: Purpose, seconds: Int = 300) {
  span = Span { id, start: monday(start), end: monday(start) + seconds }
  slot = @schedule_after("magere", span.start).quote(span).slot
  @save(Opening { bridge: "magere", slot, purpose, keeper: "kees", requested_at: 0 })
}

// The rule that an edit breaks at 10:30, when opening 1 is over and 2 and 3 are to come.
fn broken_rule(
  make_edit: fn(edit State) fails error.Error,
  daily_allowance: Int = 50_000,
  by: accounts.Role = :keeper,
) -> Text? {
  var before = State {}
  before.set_plan("magere", Plan { ..samples.plan(), daily_allowance }, monday("00:00:00"))
  before.force(1, "10:00:00", :boats([boat(1)]))
  before.force(2, "11:00:00", :boats([boat(2)]))
  before.force(3, "12:00:00", :emergency("the clock was ahead"))
  var after = copy before
  var tx = saved_state.fake_tx("kees", Moment.from_seconds(monday("10:30:00")), by.rank)
  make_edit(edit after)
  saved_state.run_rules(before, after, edit tx)
  tx.broken_rule.map(broken => copy Str(broken.text()))
}

test "only an engineer changes a plan" {
  renamed = Plan { ..samples.plan(), name: "Blauwbrug" }
  expect broken_rule(state => state.set_plan("magere", renamed, 0))
    == "only an engineer changes a plan"
}

test "a day's total is the sum of its charges" {
  day = dutch_time.date(monday("10:00:00"))
  expect broken_rule(state => state.add_charge("magere", day, -1))
    == "a day's total is the sum of its charges"
}

test "no boat takes a day over its allowance" {
  expect broken_rule(state => state.force(4, "13:00:00", :boats([boat(4)]))) is none
  expect broken_rule(state => state.force(4, "13:00:00", :emergency(""), 600)) is none
  expect broken_rule(state => state.force(4, "13:00:00", :boats([boat(4)]), 600))
    == "no boat takes a day over its allowance"
}

test "nor does a booked boat that gets slower" {
  (passage_seconds, expected) =
    each((240, none), (480, some("no boat takes a day over its allowance")))
  purpose = Purpose.boats([Boat { ..boat(2), passage_seconds }])
  expect broken_rule(state => state.force(2, "11:00:00", purpose, 120 + passage_seconds))
    == expected
}

test "a day that has ended keeps its own allowance, whatever the plan now says" {
  (daily_allowance, expected) =
    each((4_500, none), (4_499, some("no boat takes a day over its allowance")))
  broken = broken_rule(by: :engineer, make_edit: state => {
    span = Span { id: 4, start: monday("00:00:00") - 1, end: monday("00:04:59") }
    state.set_plan("magere", Plan { ..samples.plan(), daily_allowance }, span.start)
    state.set_plan("magere", samples.plan(), monday("00:00:00"))
    slot = state.schedule_after("magere", span.start).quote(span).slot
    purpose = Purpose.boats([boat(4)])
    state.save(Opening { bridge: "magere", slot, purpose, keeper: "kees", requested_at: 0 })
  })

  expect broken == expected
}

const follows_plan = "an ordinary opening is as long as its tall boats need, and outside the bans"

test "an ordinary opening is for a tall boat, and outside the bans" {
  (start, height_cm) = each(("13:00:00", 249), ("17:00:00", 900))
  purpose = Purpose.boats([Boat { ..boat(4), height_cm }])
  expect broken_rule(state => state.force(4, start, purpose), 1_000_000) == follows_plan
}

test "an ordinary opening is no shorter or longer than its tall boats need" {
  low = Boat { ..boat(5), height_cm: 249 }
  expect broken_rule(state => state.force(2, "11:00:00", :boats([boat(2), low]))) is none
  expect broken_rule(state => state.force(2, "11:00:00", :boats([boat(2), low]), each(299, 320)))
    == follows_plan
  expect broken_rule(state => state.force(2, "11:00:00", :boats([boat(2), boat(5)])))
    == follows_plan
}

test "no boat is in an opening that starts outside its times" {
  broken = some("no boat is in an opening that starts outside its times")
  (early_by, spare, expected) = each((0, 0, none), (-1, 60, broken), (60, -1, broken))
  start = monday("11:00:00")
  timed = Boat { ..boat(5), arrives: start - early_by, latest: start + spare }
  expect broken_rule(state => state.force(2, "11:00:00", :boats([boat(2), timed]), 320)) == expected
}

test "a new plan has to suit the coming ordinary openings, and no others" {
  (changed, expected) = each<(Plan, Text?)>(
    (Plan { ..samples.plan(), bans: [daily_ban("11:04", "18:00")] }, some(follows_plan)),
    (Plan { ..samples.plan(), bans: [daily_ban("11:05", "18:00")] }, none),
    (Plan { ..samples.plan(), raising_seconds: 61 }, some(follows_plan)),
    (Plan { ..samples.plan(), bans: [daily_ban("10:00", "11:00")] }, none),
  )
  expect broken_rule(state => state.set_plan("magere", changed, 0), by: :engineer) == expected
}

test "an opening is charged to the day on which it starts" {
  broken = broken_rule(state => {
    opening = state.opening("magere", 2)
    tomorrow = dutch_time.date(monday("11:00:00") + 86_400)
    state.cancel(opening)
    state.save(Opening { ..opening, slot: Slot { ..opening.slot, day: tomorrow } })
  })

  expect broken == "an opening is charged to the day on which it starts"
}

test "ordinary openings don't overlap, even with an emergency between them" {
  (start, is_clear) =
    each(("10:55:00", true), ("10:55:01", false), ("11:04:59", false), ("11:05:00", true))
  broken = broken_rule(daily_allowance: 1_000_000, make_edit: state => {
    state.force(4, "10:56:00", :emergency(""), 10)
    state.force(5, "11:01:00", :emergency(""), 10)
    state.force(6, start, :boats([boat(6)]))
  })

  expect broken == if is_clear { none } else { some("ordinary openings don't overlap") }
}

test "only an opening that hasn't begun can get shorter or cheaper" {
  (id, expected) =
    each((1, some("an opening that has begun never gets shorter or cheaper")), (2, none))
  (passage_seconds, charge) = each((179, 11_250), (180, 11_249))
  broken = broken_rule(state => {
    var opening = state.opening("magere", id)
    opening.purpose = :boats([Boat { ..boat(id), passage_seconds }])
    opening.slot.span.end = opening.slot.span.start + 120 + passage_seconds
    opening.slot.delay.charge = charge
    state.save(opening)
  })

  expect broken == expected
}

test "only an ordinary opening that hasn't begun can be removed" {
  expect broken_rule(state => state.cancel(state.opening("magere", 1)))
    == "an opening that has begun is never removed"
  expect broken_rule(state => state.cancel(state.opening("magere", 2))) is none
  expect broken_rule(state => state.cancel(state.opening("magere", 3)))
    == "an emergency stays on record"
}

type Pause = Int where 0 <= it <= 240
type Share = Int where 1 <= it <= 8
type Event = stop(seconds: Pause) | new_road(width: Share, load: Share)

test "whenever the traffic changes, an opening pays for the cars that are really there" (
  events: [(Pause, Event); 6],
) {
  var state = State {}, now = monday("10:00:00"), reopens = 0
  var stops = List<(Int, Int)>(), changes = List<(Int, Traffic)>()
  state.set_plan("magere", samples.plan(), now)
  for (pause, event) in events {
    now += pause
    match event {
      :stop(seconds) => {
        span = Span { id: state.new_id(), start: now, end: now + seconds }
        slot = state.schedule_after("magere", now).quote(span).slot
        purpose = Purpose.emergency("")
        state.save(Opening { bridge: "magere", slot, purpose, keeper: "kees", requested_at: now })
        stops.push((span.start, span.end))
        reopens = max(reopens, span.end)
        expect road_model.charges(samples.plan().traffic, stops, changes).last()
          == slot.delay.charge
      }
      :new_road(width, load) => {
        band = Band { from: ClockTime { minute: 0 }, vehicles_per_hour: 50 * width * load }
        traffic = Traffic { capacity_per_hour: 500 * width, flows: [band] }
        state.set_plan("magere", Plan { ..samples.plan(), traffic }, now)

        // An opening that's under way keeps the queue that it was charged for.
        changes.push((max(now, reopens), traffic))
      }
    }
  }
}

fn march(day: Int) -> Int { monday("10:00:00") + (day - 1) * 86_400 }

fn State.set_allowance(edit self, daily_allowance: Int, day: Int) {
  @set_plan("magere", Plan { ..samples.plan(), daily_allowance }, march(day))
}

// The allowances of the first four days of March, once they've ended.
fn State.past_allowances(self) -> List<Int?> {
  List.filled_by(4, index => @allowance_on("magere", dutch_time.date(march(index + 1)), march(5)))
}

test "a replaced allowance that an earlier version left on record is removed" {
  var state = State {}
  state.set_allowance(70_000, 1)
  state.set_allowance(10_000, 2)
  state.allowances.put(("magere", dutch_time.date(march(3))), 50_000)
  today = dutch_time.date(march(each(2..6)))
  expect state.has_leftover_allowances()
  state.remove_leftover_allowances(today)
  expect state.past_allowances() == [70_000, 10_000, 10_000, 10_000]
  expect not state.has_leftover_allowances() and state.bridges_ahead_of_clock(today).is_empty()
}

test "past days keep their allowances if the machine starts with its clock in 1970" {
  var state = State {}
  state.set_allowance(70_000, 1)
  state.set_allowance(10_000, 3)
  state.remove_leftover_allowances(dutch_time.date(0))
  state.follow_clock_back(dutch_time.date(0))
  expect state.past_allowances() == [70_000, 70_000, 10_000, 10_000]
}
