// Hours on a wall clock that recur on some days of the week, such as a shift or a meeting.
import json { Json }
import ./weekly { Weekly, day, hour, week }

pub type TimeOfDay = Int where 0 <= it < day

// How many minutes a clock is ahead of UTC.
pub type Offset = Int where -12 * hour <= it <= 14 * hour

// The days begin with Monday. If `to` isn't after `from`, the hours end on the following day.
pub data Schedule is Json { days: [Bool; 7], from: TimeOfDay, to: TimeOfDay }

pub const weekdays = [true, true, true, true, true, false, false]
pub const unscheduled = Schedule { days: [false; 7], from: 9 * hour, to: 9 * hour + 30 }
pub const office_hours = Schedule { days: weekdays, from: 9 * hour, to: 17 * hour }

// This says what a schedule means, to someone who looks at a calendar and a clock on the wall.
pub spec fn Schedule.is_on(self, local_time: Int) -> Bool {
  today = local_time.floor_mod(week) / day
  yesterday = (today + 6) % 7
  clock = local_time.floor_mod(week) % day
  if @from < @to { return @days[today] and @from <= clock < @to }
  (@days[today] and clock >= @from) or (@days[yesterday] and clock < @to)
}

pub fn Schedule.length(self) -> Int {
  if @from < @to { @to - @from } else { @to + day - @from }
}

// Returns the minutes in UTC for which the schedule is on, if it's kept by a clock at `offset`.
pub fn Schedule.in_utc(self, offset: Offset) -> Weekly {
  claim every time: Int { result.has(time) == @is_on(time + offset) }

  var minutes = Weekly {}
  for weekday in 0..7 {
    if @days[weekday] {
      minutes.add(Weekly.run(weekday * day + @from - offset, @length()))
    }
  }

  minutes
}

// Returns the same moments as they read on a clock at `other`, if these are on one at `offset`.
pub fn Schedule.on_other_clock(self, offset: Offset, other: Offset) -> Schedule {
  claim every time: Int { result.is_on(time + other) == @is_on(time + offset) }

  start = @from + other - offset
  var days = [false; 7]
  for weekday, is_on in @days { days[(weekday + start.floor_div(day)).floor_mod(7)] = is_on }
  Schedule { days, from: start.floor_mod(day), to: (start + @length()).floor_mod(day) }
}
