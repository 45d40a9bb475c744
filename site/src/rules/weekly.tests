test "a run includes its first minute and not its end" {
  morning = Weekly.run(9 * hour, 3 * hour)
  expect [539, 540, 719, 720].map(time => morning.has(time)) == [false, true, true, false]
}

test "a run goes on from Sunday into Monday" {
  night = Weekly.run(-hour, 2 * hour)
  expect night.has(week - 1) and night.has(0) and night.has(week + 59)
  expect not night.has(hour)
}

test "the next minute is now, later this week or next week" {
  morning = Weekly.run(540, 180)
  expect morning.next(600) == 600
  expect morning.next(-5) == 540
  expect morning.next(720) == week + 540
  expect Weekly {}.next(0) is none
}

test "runs that only touch don't overlap" {
  expect Weekly.run(0, 60).overlap(Weekly.run(60, 60)).is_empty()
  expect Weekly.run(0, 61).overlap(Weekly.run(60, 60)).spans == [Span { from: 60, to: 61 }]
}

test "a run is whole across the end of the week, and is cut off at the limits" {
  expect Weekly.run(-60, 120).between(30, 2 * week)
    == [(30, 60), (week - 60, week + 60), (2 * week - 60, 2 * week)]
  expect Weekly.run(0, week).between(-5, 3 * week) == [(-5, 3 * week)]
}

test "runs that touch cover one that spans them, but not if a minute is missing" {
  var night = Weekly.run(-60, 90)
  night.add(Weekly.run(30, 30))
  expect night.covers(Weekly.run(-60, 120)) and night.covers(Weekly {})
  expect not night.covers(Weekly.run(-61, 120)) and not night.covers(Weekly.run(-60, 121))
}
