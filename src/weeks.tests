import ./helpers { at }

expect "{week_of(at("2027-01-09T23:59:59+02:00"))}" == "2027-01-03"
expect "{week_of(at("2027-01-09T22:00:00Z"))}" == "2027-01-10"
expect local_text(at("2027-07-01T09:00:00Z")) == "2027-07-01 12:00"

test "a week with a clock change still ends at midnight in Cairo" {
  expect end_of(week_of(at("2027-04-26T12:00:00Z"))) == at("2027-05-02T00:00:00+03:00")
  expect end_of(week_of(at("2027-10-25T12:00:00Z"))) == at("2027-10-31T00:00:00+02:00")
}

test "every moment is before the end of its week, and the next week starts there" (hours: u16) {
  moment = at("2022-01-01T00:00:00Z") + 1h * hours
  week = week_of(moment)
  expect moment < end_of(week) <= moment + 169h
  expect week_of(end_of(week) - 1ms) == week and week_of(end_of(week)) == week.plus_days(7)
}
