test "Monday morning in Sydney is still Sunday in UTC" {
  sydney = office_hours.in_utc(11 * hour)
  expect sydney.next(5 * day) == 6 * day + 22 * hour
  expect sydney.has(6 * hour - 1) and not sydney.has(6 * hour)
}

test "a night shift belongs to the day on which it begins" {
  nights = Schedule { days: weekdays, from: 22 * hour, to: 6 * hour }.in_utc(0)
  expect not nights.has(3 * hour)
  expect nights.has(5 * day + 3 * hour)
}

test "hours that end when they begin last a whole day" {
  expect Schedule { days: weekdays, from: 0, to: 0 }.length() == day
}
