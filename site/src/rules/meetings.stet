// Finds times at which two people could meet, and keeps a link sensible as it is edited.
import ./group { Group }
import ./schedule { Schedule }
import ./team { Kind, Link, Person, Team }
import ./weekly { Weekly, day, week }

const meeting_length = 30

pub fn shared_hours(one: Person, other: Person) -> Weekly { one.working().overlap(other.working()) }

// Whether the member works during any minute of the group's meeting.
pub fn ever_attends(people: [Person], group: Group, member: Size) -> Bool {
  claim result == any time: Int {
    people[member].is_working(time) and group.meets.is_on(time + people[group.host].offset)
  }

  there = group.meets.in_utc(people[group.host].offset).overlap(people[member].working())
  there.next(0) is not none
}

// Returns the first and the last half hour of each stretch that both work, on the host's clock.
pub fn slots(host: Person, guest: Person) -> List<Schedule> {
  var found = List<Schedule>()
  for (from, to) in shared_hours(host, guest).runs_in_week(-host.offset) {
    length = min(to - from, meeting_length)
    found.push(once_a_week(from + host.offset, length))
    if from < to - length { found.push(once_a_week(to - length + host.offset, length)) }
  }

  found
}

fn once_a_week(start: Int, length: Int) -> Schedule {
  var days = [false; 7]
  days[start.floor_mod(week) / day] = true
  Schedule { days, from: start.floor_mod(day), to: (start + length).floor_mod(day) }
}

// A link that has just been drawn is a chat if the two could ever have one, and otherwise a note.
pub fn first_link(team: Team, from: Size, to: Size) -> Link {
  can_chat = not shared_hours(team.people[from], team.people[to]).is_empty()
  Link { from, to, kind: if can_chat { :chat } else { :note }, is_two_way: can_chat }
}

// A link that becomes a meeting for the first time gets a slot that suits both, if there is one.
pub fn with_kind(team: Team, link: Link, kind: Kind) -> Link {
  if kind != :meeting or link.meets.days.has(true) { return Link { ..link, kind } }
  meets = slots(team.people[link.from], team.people[link.to]).first() else link.meets
  Link { ..link, kind, meets }
}

// Swaps a link's ends. A meeting stays at the same moment, and so moves to its new host's clock.
pub fn reversed(team: Team, link: Link) -> Link {
  claim result == Link { ..link, from: link.to, to: link.from, meets: result.meets }
  claim every time: Int {
    result.meets.is_on(time + team.people[link.to].offset)
      == link.meets.is_on(time + team.people[link.from].offset)
  }

  meets = link.meets.on_other_clock(team.people[link.from].offset, team.people[link.to].offset)
  Link { ..link, from: link.to, to: link.from, meets }
}
