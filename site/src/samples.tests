import ./rules/network { Network }
import ./rules/strip { Strip }
import ./rules/weekly { day }

test "in each sample, anyone's news reaches everyone" (sample: Sample) {
  team = sample.team()
  for source, member in team.people {
    expect Strip(Network(team), source, member.offset).missed == 0
  }
}

test "on five continents, a Friday decision takes until Tuesday" {
  // It's made at 23:00 on Friday in UTC, and reaches Tokyo at 09:00 on Tuesday, by Ingrid's
  // meeting.
  strip = Strip(Network(five_continents()), 0, -8 * hour)
  expect strip.wait_at(4 * day + 15 * hour) == 3 * day + 10 * hour
}
