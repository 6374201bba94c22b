// Times as Dutch clocks show them. The rest of the program counts whole seconds since 1970, in UTC,
// so a change of the clocks never makes an opening or a queue longer or shorter.
import time { Date }
import tzdata
import zone

const amsterdam: zone.Zone = tzdata.load("Europe/Amsterdam") else panic("tzdata has Amsterdam")

pub const minutes_per_day = 1_440

pub fn second_of(moment: Moment) -> Int { moment.ms().floor_div(1_000) }

// RFC 3339, with the offset that Dutch clocks have at that second.
pub fn format(second: Int) -> Text { amsterdam.format("%FT%T%:z", Moment.from_seconds(second)) }

// The hours in which the clocks keep one offset, from the end of the season before. Dutch clocks
// only change on the hour.
data Season { until_hour: Int, offset_minutes: Int }
type Seasons = List<Season> where every i in 1..it.size { it[i - 1].until_hour < it[i].until_hour }

// Unlike a zone, this list lets a proof see for how long an offset holds.
const seasons = list_seasons()

fn list_seasons() -> Seasons {
  end_of_calendar = time.parse("9999-12-31T00:00:00Z") else panic("that's a time")
  var found = List<Season>(), from = Moment.epoch()
  while from < end_of_calendar {
    until = amsterdam.next_change(from) else end_of_calendar
    offset_minutes = amsterdam.offset_at(from).seconds / 60
    found.push(Season { until_hour: second_of(until) / 3_600, offset_minutes })
    from = until
  }

  found
}

// It's none for an hour that's beyond the calendar.
fn season_of(hour: Int) -> Season? {
  seasons.get(seasons.partition_point(season => season.until_hour <= hour))
}

fn offset_minutes(hour: Int) -> Int? { season_of(hour)?.offset_minutes }

// The minutes since 1970 that a Dutch clock and calendar show.
pub spec fn minutes_shown(second: Int) -> Int {
  hour = second.floor_div(3_600)
  offset = if Int.min_value() <= hour <= Int.max_value() { offset_minutes(hour) else 0 } else { 0 }
  second.floor_div(60) + offset
}

fn clock_minutes(second: Int) -> Int {
  claim result == minutes_shown(second)

  offset = offset_minutes(second.floor_div(3_600)) else panic("the time is beyond the calendar")
  second.floor_div(60) + offset
}

// The clocks don't change from `start` up to, but not including, `end`.
pub spec fn keeps_offset(start: Int, end: Int) -> Bool {
  every each in start..end {
    minutes_shown(each) - each.floor_div(60) == minutes_shown(start) - start.floor_div(60)
  }
}

// The second at which the clocks next change.
pub fn next_change(second: Int) -> Int {
  claim second < result and keeps_offset(second, result)

  season = season_of(second.floor_div(3_600)) else panic("the time is beyond the calendar")
  season.until_hour * 3_600
}

pub fn minute_of_day(second: Int) -> Int {
  claim result == minutes_shown(second).floor_mod(minutes_per_day)

  clock_minutes(second).floor_mod(minutes_per_day)
}

pub spec fn second_of_day_shown(second: Int) -> Int {
  minutes_shown(second).floor_mod(minutes_per_day) * 60 + second.floor_mod(60)
}

pub fn second_of_day(second: Int) -> Int {
  claim result == second_of_day_shown(second)

  minute_of_day(second) * 60 + second.floor_mod(60)
}

// The days since 1970 that a Dutch calendar shows.
pub spec fn day_shown(second: Int) -> Int { minutes_shown(second).floor_div(minutes_per_day) }

pub fn date(second: Int) -> Date {
  claim result.day_number() == day_shown(second)

  Date.from_day_number(clock_minutes(second).floor_div(minutes_per_day))
}

pub type Weekday = monday | tuesday | wednesday | thursday | friday | saturday | sunday

// 1970 began on a Thursday.
pub spec fn weekday_shown(second: Int) -> Weekday {
  Weekday.all[(day_shown(second) + 3).floor_mod(7)]
}

pub fn weekday(second: Int) -> Weekday {
  claim result == weekday_shown(second)

  Weekday.all[(clock_minutes(second).floor_div(minutes_per_day) + 3).floor_mod(7)]
}

// A time of day from "00:00" to "24:00".
pub data ClockTime { minute: Int } where 0 <= minute <= minutes_per_day

pub ClockTime is Shown {
  fn text(self) -> Text { "{(@minute / 60).zero_pad(2)}:{(@minute % 60).zero_pad(2)}" }
}

pub ClockTime is FromText {
  misfit = "must be a time from 00:00 to 24:00"

  fn read(text: Str) -> ClockTime? {
    (hour_text, rest) = text.cut(':')
    minute_text = try rest
    if hour_text.size != 2 or minute_text.size != 2 { return none }
    (hours, minutes) = (try hour_text.to_u64(), try minute_text.to_u64())
    if minutes > 59 or hours > 24 or (hours == 24 and minutes > 0) { return none }
    ClockTime { minute: Int(hours) * 60 + Int(minutes) }
  }
}
