import codec
import json
import random
import ./briefing { News }
import ./group { Group, Role }
import ./meetings
import ./schedule { Offset, Schedule, TimeOfDay, unscheduled, weekdays }
import ./team { Kind, Link, Person, Spot, Team }

pub fn one_way(from: Size, kind: Kind, to: Size, meets: Schedule = unscheduled) -> Link {
  Link { from, to, kind, is_two_way: false, meets }
}

pub fn two_way(from: Size, kind: Kind, to: Size, meets: Schedule = unscheduled) -> Link {
  Link { from, to, kind, is_two_way: true, meets }
}

// The first of the speakers is the host.
pub fn group_of(
  name: Str,
  kind: Kind,
  speakers: [Size],
  listeners: [Size] = [],
  meets: Schedule = unscheduled,
) -> Group {
  var members = Map<Size, Role>()
  for person in speakers { members[person] = :speaks }
  for person in listeners { members[person] = :listens }
  Group { name, kind, members, host: speakers[0], meets }
}

pub fn on_day(weekday: Int, from: TimeOfDay, to: TimeOfDay) -> Schedule {
  var days = [false; 7]
  days[weekday] = true
  Schedule { days, from, to }
}

// In UTC, Ann works from 09:00 to 17:00, Bo from 14:00 to 22:00, and Cy from 00:00 to 08:00.
pub fn ann_bo_and_cy(links: [Link]) -> Team {
  ann = Person { name: "Ann", city: "London", offset: 0, spot: Spot { x: 500, y: 200 } }
  bo = Person { name: "Bo", city: "New York", offset: -300, spot: Spot { x: 200, y: 700 } }
  cy = Person { name: "Cy", city: "Tokyo", offset: 540, spot: Spot { x: 800, y: 700 } }
  Team.of([ann, bo, cy], links)
}

// Anyone can make the code in an address, without the page's checks, and from any text.
pub fn forged_from(text: Str) -> Text { codec.base64_url(text) }

pub fn forged(team: Team) -> Text { forged_from(json.encode(team)) }

// The makings of a generated team, of one to eight people.
pub data Sketch {
  size: TeamSize,
  links_each: LinksEach,
  people: [PersonSketch; 8],
  links: [(u8, u8, Kind, Bool, Schedule); 24],
  groups: [GroupSketch?; 3],
}

pub data GroupSketch { kind: Kind, roles: [Role?; 8], host: u8, meets: Schedule }

type TeamSize = Int where 1 <= it <= 8
type LinksEach = Int where 1 <= it <= 3
type WholeHours = Int where -12 <= it <= 14

// People in offices often start or stop at the same minute, which those with odd hours seldom do.
pub type PersonSketch = office(WholeHours) | odd(Offset, Schedule, Schedule?)

pub fn PersonSketch.person(self, name: Str = "Someone") -> Person {
  match self {
    :office(ahead) => Person { name, offset: ahead * 60 }
    :odd(offset, only, none) => Person { name, offset, hours: [only] }
    :odd(offset, first, some(second)) => Person { name, offset, hours: [first, second] }
  }
}

// Turns any generated number into the position of someone in the team.
pub fn Sketch.someone(self, pick: u8) -> Size { Int(pick) % @size }

pub fn Sketch.team(self) -> Team {
  people = List.filled_by(@size, at => @people[at].person(name: "Person {at}"))
  links = @links[..@size * @links_each].map(((from, to, kind, is_two_way, meets)) => {
    Link { from: @someone(from), to: @someone(to), kind, is_two_way, meets }
  })

  var groups = List<Group>()
  for at, drawn in @groups {
    sketch = drawn else continue
    host = @someone(sketch.host)
    var members = Map<Size, Role>()
    for person, role in sketch.roles[..@size] {
      if role is not none or person == host { members[person] = role else :speaks }
    }

    groups.push(Group { name: "Group {at}", kind: sketch.kind, members, host, meets: sketch.meets })
  }

  Team.of(people, links.filter(link => link.fits(@size)), groups: groups)
}

// Links would often get there first, so this leaves more of the work to the groups.
pub fn Sketch.with_few_links(self) -> Team {
  team = @team()
  Team.of(team.people, team.links[..team.links.size / 4], groups: team.groups)
}

// A large team in offices round the world. Those who overlap chat or meet, and the rest leave
// notes.
pub fn crowd(size: Size, link_count: Size, seed: u8) -> Team {
  var rng = random.new(seed)
  people = List.filled_by(size, at => {
    from = 480 + 30 * rng.below(5)
    hours = Schedule { days: weekdays, from, to: from + 480 }
    Person { name: "Person {at}", offset: (rng.below(19) - 8) * 60, hours: [hours] }
  })

  links = List.filled_by(link_count, at => {
    from = at % size
    to = (from + 1 + rng.below(size - 1)) % size
    slots = meetings.slots(people[from], people[to])
    if slots.is_empty() { return two_way(from, :note, to) }
    if rng.below(2) == 0 { return two_way(from, :chat, to) }
    two_way(from, :meeting, to, meets: slots[rng.below(slots.size)])
  })

  Team.of(people, links)
}

// The same 60 people with no links, but with one channel for all and ten meetings of six.
pub fn crowd_in_groups(seed: u8, listeners: Size = 0) -> Team {
  people = crowd(60, 0, seed).people
  west_to_east = List<Size>.filled_by(60, at => at).sorted_by(at => people[at].offset)
  stand_up = Schedule { days: weekdays, from: 11 * 60, to: 11 * 60 + 30 }
  stand_ups = List.filled_by(10, n => {
    group_of("Stand-up {n}", :meeting, west_to_east[6 * n..6 * n + 6], meets: stand_up)
  })

  channel = group_of("All", :note, west_to_east[listeners..], listeners: west_to_east[..listeners])
  Team.of(people, [], groups: [channel] + stand_ups)
}

// These models share no code with the page. They look at one minute at a time.
fn is_during(block: Schedule, local_time: Int) -> Bool {
  length = (block.to - block.from + 1439) % 1440 + 1
  began = local_time - (local_time - block.from).floor_mod(1440)
  block.days[began.floor_div(1440).floor_mod(7)] and local_time < began + length
}

fn is_at_work(team: Team, who: Size, time: Int) -> Bool {
  team.people[who].hours.any(block => is_during(block, time + team.people[who].offset))
}

fn tell(team: Team, link: Link, from: Size, to: Size, time: Int, edit times: List<Int?>) -> Bool {
  if times[from] is none or times[to] is not none or not is_at_work(team, to, time) { return false }
  if link.kind != :note and not is_at_work(team, from, time) { return false }
  host_time = time + team.people[link.from].offset
  if link.kind == :meeting and not is_during(link.meets, host_time) { return false }
  times[to] = time
  true
}

// Whether the link passes news from one person to another, at each minute of the week.
pub fn plain_minutes(team: Team, link: Link, from: Size, to: Size) -> List<Bool> {
  goes_that_way =
    (link.from, link.to) == (from, to) or (link.is_two_way and (link.to, link.from) == (from, to))
  List.filled_by(10_080, time => {
    goes_that_way
      and is_at_work(team, to, time)
      and (link.kind == :note or is_at_work(team, from, time))
      and (link.kind != :meeting or is_during(link.meets, time + team.people[link.from].offset))
  })
}

fn tell_group(team: Team, group: Group, time: Int, edit times: List<Int?>) -> Bool {
  host_time = time + team.people[group.host].offset
  if group.kind == :meeting and not is_during(group.meets, host_time) { return false }
  is_said = group.members.any((who, role) => {
    role == :speaks
      and times[who] is not none
      and (group.kind == :note or is_at_work(team, who, time))
  })

  if not is_said { return false }
  hearer =
    group.members.keys().first_where(who => times[who] is none and is_at_work(team, who, time))
  times[hearer else return false] = time
  true
}

pub fn live_through(team: Team, news: News) -> List<Int?> {
  var times = List<Int?>.filled(team.people.size, none), time = news.start, last_told = news.start
  times[news.source] = time
  while time <= last_told + 10_080 {
    var has_told = false
    for link in team.links {
      if tell(team, link, link.from, link.to, time, edit times) { has_told = true }
      if link.is_two_way and tell(team, link, link.to, link.from, time, edit times) {
        has_told = true
      }
    }

    for group in team.groups {
      if tell_group(team, group, time, edit times) { has_told = true }
    }

    if has_told { last_told = time } else { time += 1 }
  }

  times
}

// The first and last half hour of each stretch that both work, as README.md describes them.
pub fn plain_slots(team: Team, host: Size, guest: Size) -> List<Schedule> {
  both_work = List.filled_by(10_080, minute => {
    time = minute - team.people[host].offset
    is_at_work(team, host, time) and is_at_work(team, guest, time)
  })

  var found = List<Schedule>()
  for start in 0..10_080 {
    follows_a_break = not both_work[(start + 10_079) % 10_080]
    begins_an_unbroken_week = start == 0 and not both_work.has(false)
    if not both_work[start] or not (follows_a_break or begins_an_unbroken_week) { continue }
    var end = start
    while end < start + 10_080 and both_work[end % 10_080] { end += 1 }
    found.push(slot_between(start, min(start + 30, end)))
    if end - start > 30 { found.push(slot_between(end - 30, end)) }
  }

  found
}

fn slot_between(from: Int, to: Int) -> Schedule { on_day(from / 1440 % 7, from % 1440, to % 1440) }
