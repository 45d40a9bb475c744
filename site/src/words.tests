expect moment(-1) == "Sun 23:59"
expect long_moment(week + day + 65) == "Tuesday 01:05"
expect length(3 * day + 30) == "3d 30m"

expect [week - 1, week, 2 * week - 1, 2 * week].map(whole_weeks)
  == ["", " (+1 week)", " (+1 week)", " (+2 weeks)"]

expect length(61) == "1h 1m"
expect delay(0) == "at once"
expect utc_offset(-210) == "UTC−3:30"
expect utc_offset(540) == "UTC+9"
expect days([true, true, true, true, false, false, true]) == "Sun–Thu"
expect days([true, false, true, false, true, false, false]) == "Mon, Wed, Fri"
expect listed(["Ann", "Bo", "Cy"]) == "Ann, Bo and Cy"
expect initial("Émile") == "É"
expect read_clock("") is none
expect read_clock("24:00") is none

test "a time of day reads back" (time: TimeOfDay) { expect read_clock(clock(time)) == time }
