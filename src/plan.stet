// What engineers enter about a bridge.
import json { Json }
import ./dutch_time { ClockTime, Weekday }
import ./traffic { Traffic }

pub type Name = Text
  where not it.is_blank() and it.char_count() <= 100, "must have 1 to 100 characters"

pub type Centimeters = Int where 0 <= it <= 20_000
pub type MovingSeconds = Int where 1 <= it <= 3_600
pub type GapSeconds = Int where 0 <= it <= 600
pub type Allowance = Int where 0 <= it <= 1_000_000_000_000

type Days = List<Weekday> where 1 <= it.size <= 7, "must name 1 to 7 days"

pub data Ban is Json { from: ClockTime, until: ClockTime, days: Days = Weekday.all }
  where from.minute < until.minute, "must end after it begins, on the same day"

type Bans = List<Ban> where it.size <= 50, "must have at most 50 bans"

pub data Plan is Json {
  name: Name,
  clearance_cm: Centimeters,  // The headroom under the bridge while it's down.
  raising_seconds: MovingSeconds,
  lowering_seconds: MovingSeconds,
  boat_gap_seconds: GapSeconds,  // The time between boats that follow each other.
  daily_allowance: Allowance,    // in vehicle-seconds
  traffic: Traffic,
  bans: Bans,
}

// The road is stopped from the start of the raising to the end of the lowering.
pub fn Plan.stop_seconds(self, passage_seconds: Int) -> Int {
  @raising_seconds + passage_seconds + @lowering_seconds
}

pub spec fn Plan.forbids(self, second: Int) -> Bool {
  minute = dutch_time.minutes_shown(second).floor_mod(dutch_time.minutes_per_day)
  any ban in @bans {
    ban.from.minute <= minute < ban.until.minute and ban.days.has(dutch_time.weekday_shown(second))
  }
}

fn Plan.is_banned_at(self, second: Int) -> Bool {
  claim result == @forbids(second)

  (minute, weekday) = (dutch_time.minute_of_day(second), dutch_time.weekday(second))
  @bans.any(ban => ban.from.minute <= minute < ban.until.minute and ban.days.has(weekday))
}

// Whether a ban covers any second from `start` up to, but not including, `end`.
pub fn Plan.has_ban_during(self, start: Int, end: Int) -> Bool {
  claim result == any each in start..end { @forbids(each) }

  var second = start
  while second < end {
    invariant second >= start and every each in start..second { not @forbids(each) }

    if @is_banned_at(second) { return true }

    // Bans begin on the minute.
    next_minute = (second.floor_div(60) + 1) * 60

    // So no second that's skipped is in a ban.
    prove every each in second..next_minute { not @forbids(each) }

    second = next_minute
  }

  false
}
