import ./samples { second }

test "a time of day is read only as HH:MM" {
  expect ClockTime.read("07:05") == ClockTime { minute: 425 }
  expect "{ClockTime { minute: 1_440 }}" == "24:00"
  expect ClockTime.read(each("24:01", "25:00", "07:60", "7:05", "+7:05", "0705", "")) is none
}

test "the day changes at Dutch midnight, in winter and in summer" {
  expect "{date(second("2027-03-01T22:59:59Z"))}" == "2027-03-01"
  expect "{date(second("2027-03-01T23:00:00Z"))}" == "2027-03-02"
  expect weekday(second("2027-07-04T21:59:59Z")) == :sunday
  expect weekday(second("2027-07-04T22:00:00Z")) == :monday
  expect format(second("2027-07-04T22:00:00Z")) == "2027-07-05T00:00:00+02:00"
}

test "the clocks skip an hour in March, and repeat one in October" {
  expect minute_of_day(second("2027-03-28T00:59:59Z")) == 119
  expect minute_of_day(second("2027-03-28T01:00:00Z")) == 180
  expect minute_of_day(second("2027-10-31T00:59:59Z")) == 179
  expect minute_of_day(second("2027-10-31T01:00:00Z")) == 120
}

test "the next change of the clocks is found from both ends of a season" {
  (spring, autumn) = (second("2027-03-28T01:00:00Z"), second("2027-10-31T01:00:00Z"))
  expect next_change(spring - 1) == spring
  expect next_change(each(spring, autumn - 1)) == autumn
}

test "on both sides of every change, the clocks show what the time zone does" {
  var change = amsterdam.next_change(Moment.epoch())
  while change is some(moment) {
    for near in [moment - 1s, moment] {
      shown = amsterdam.to_local(near)
      expect date(second_of(near)) == shown.date
      expect minute_of_day(second_of(near)) == shown.time.hour * 60 + shown.time.minute
    }

    change = amsterdam.next_change(moment)
  }
}
