// How times, lengths of time and links are written on the page.
import ./rules/briefing { Via }
import ./rules/schedule { Schedule, TimeOfDay }
import ./rules/strip { Strip }
import ./rules/team { Link, Team }
import ./rules/weekly { day, hour, week }

pub const day_names = ["Monday", "Tuesday", "Wednesday", "Thursday", "Friday", "Saturday", "Sunday"]

pub fn weekday_of(time: Int) -> Int { time.floor_mod(week) / day }

pub fn short_day(weekday: Int) -> Text { day_names[weekday].first_bytes(3) }

pub fn clock(time: Int) -> Text {
  minute = time.floor_mod(day)
  "{(minute / hour).zero_pad(2)}:{(minute % hour).zero_pad(2)}"
}

pub fn read_clock(text: Str) -> TimeOfDay? {
  (hours, some(minutes)) = text.cut(':') else return none
  if hours.size != 2 or minutes.size != 2 { return none }
  TimeOfDay.of((try hours.to_int()) * hour + (try minutes.to_int()))
}

pub fn moment(time: Int) -> Text { "{short_day(weekday_of(time))} {clock(time)}" }

pub fn long_moment(time: Int) -> Text { "{day_names[weekday_of(time)]} {clock(time)}" }

// Follows a day and a time, which would otherwise read as the coming one after a long wait.
pub fn whole_weeks(wait: Int) -> Text {
  if wait < week { "" } else { " (+{(wait / week).with_noun("week", "weeks")})" }
}

// Writes a length of time exactly, as in "3d 4h 30m".
pub fn length(minutes: Int) -> Text {
  parts = [(minutes / day, "d"), (minutes % day / hour, "h"), (minutes % hour, "m")]
  shown = parts.filter(part => part.0 > 0).map(part => "{part.0}{part.1}")
  if shown.is_empty() { "0m" } else { shown.join(" ") }
}

pub fn delay(minutes: Int) -> Text {
  if minutes == 0 { "at once" } else { "+{length(minutes)}" }
}

pub fn worst(strip: Strip) -> Text {
  if strip.missed > 0 { "misses {strip.missed}" } else { length(strip.worst()) }
}

// Returns what a strip's worst would become if it were `other`, or none if that's no change.
pub fn changed_worst(strip: Strip, other: Strip) -> Text? {
  claim (result is none) == (other.missed == strip.missed and other.worst() == strip.worst())

  if other.missed != strip.missed { return worst(other) }
  if other.worst() == strip.worst() { return none }
  if other.missed == 0 { return worst(other) }

  // Beside "misses 1", a length of time would read as though everyone were now reached.
  if other.worst() < strip.worst() { "quicker" } else { "slower" }
}

pub fn utc_offset(offset: Int) -> Text {
  if offset == 0 { return "UTC" }
  (sign, size) = (if offset < 0 { "−" } else { "+" }, offset.abs())
  minutes = if size % hour == 0 { "" } else { ":{(size % hour).zero_pad(2)}" }
  "UTC{sign}{size / hour}{minutes}"
}

// Writes three or more days in a row as a range, which may run over the weekend, as in "Sun–Thu".
pub fn days(chosen: [Bool; 7]) -> Text {
  numbers = [0, 1, 2, 3, 4, 5, 6].filter(weekday => chosen[weekday])
  if numbers.is_empty() { return "no days" }
  if numbers.size == 7 { return "every day" }
  firsts = numbers.filter(weekday => not chosen[(weekday + 6) % 7])
  if firsts is [first] and numbers.size >= 3 {
    return "{short_day(first)}–{short_day((first + numbers.size - 1) % 7)}"
  }

  numbers.map(short_day).join(", ")
}

pub fn hours(block: Schedule) -> Text { "{days(block.days)} {clock(block.from)}–{clock(block.to)}" }

pub fn arrow(link: Link) -> Str {
  if link.is_two_way { "↔" } else { "→" }
}

// This is for a label that's read aloud. On the screen, a link is named by the view LinkEnds.
pub fn link_name(team: Team, link: Link) -> Text {
  "{link.kind.label} {team.people[link.from].name} {arrow(link)} {team.people[link.to].name}"
}

pub fn member_name(team: Team, group: Size, person: Size) -> Text {
  "member {team.people[person].name} in {team.groups[group].name}"
}

pub fn means(team: Team, via: Via) -> Text {
  match via {
    :link(at) => "by {team.links[at].kind.label}"
    :group(at) => "in {team.groups[at].name}"
  }
}

pub fn listed(names: [Text]) -> Text {
  if names.size < 2 { return names.join("") }
  "{names[..names.size - 1].join(", ")} and {names[names.size - 1]}"
}

pub fn initial(name: Str) -> Text {
  for letter in name.chars { return "{letter}" }
  "?"
}
