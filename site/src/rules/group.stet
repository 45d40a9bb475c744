// A meeting, a live chat or a channel that any number of people share.
import json { Json }
import ./schedule { Schedule, weekdays }
import ./team { Kind, Person, Spot, moved_up }
import ./weekly { hour }

pub type Role = speaks | listens

pub Role is Json

// `members` has each member's role, by their position in the team. A channel's kind is :note. Only
// a meeting uses `meets`, which is on the clock of `host`. The other kinds keep both, as a link
// does.
pub data Group is Json {
  name: Text,
  kind: Kind,
  members: Map<Size, Role>,
  host: Size,
  meets: Schedule = Schedule { days: weekdays, from: 9 * hour, to: 9 * hour + 30 },
  spot: Spot = Spot { x: 500, y: 500 },
}

// Whether the members are all in a team of this size, and the host is one of them.
pub fn Group.fits(self, team_size: Size) -> Bool {
  @members.has(@host) and @members.all((person, _) => person < team_size)
}

pub fn Group.tells(self, from: Size, to: Size) -> Bool {
  from != to and @members.get(from) == :speaks and @members.has(to)
}

// Whether this group has the times of the one that it `was`, whoever hosts each. A meeting is at
// the same moments. A chat or a channel is held at no moment, so its days and times read the same.
pub spec fn Group.keeps_times(self, people: [Person], was: Group, others: [Person]) -> Bool {
  if was.kind != :meeting { return @meets == was.meets }
  every time: Int {
    @meets.is_on(time + people[@host].offset) == was.meets.is_on(time + others[was.host].offset)
  }
}

// Adds a member, or changes whether one may speak.
pub fn Group.with_member(self, person: Size, role: Role) -> Group {
  claim identical(result, Group { ..self, members: result.members })
  claim every other: Size {
    result.members.get(other) == if other == person { some(role) } else { @members.get(other) }
  }

  var members = copy @members
  members[person] = role
  Group { ..self, members }
}

pub fn Group.hosted_by(self, people: [Person], host: Size) -> Group {
  claim identical(result, Group { ..self, host, meets: result.meets })
  claim result.keeps_times(people, self, people)

  if @kind != :meeting { return Group { ..self, host } }
  Group { ..self, host, meets: @meets.on_other_clock(people[@host].offset, people[host].offset) }
}

// Whether `host` is who hosts once `gone` has left: the same person, or else the first who remains.
pub spec fn Group.is_next_host(self, gone: Size, host: Size) -> Bool {
  if gone != @host { return host == @host }
  host != gone
    and @members.has(host)
    and every person, _ in @members { person == gone or host <= person }
}

pub fn Group.has_others(self, person: Size) -> Bool { @members.any((other, _) => other != person) }

pub fn Group.without_member(self, people: [Person], gone: Size) -> Group {
  require @fits(people.size) and @has_others(gone)
  claim (result.name, result.kind, result.spot) == (@name, @kind, @spot)
  claim every person: Size {
    result.members.get(person) == if person == gone { none } else { @members.get(person) }
  }

  claim @is_next_host(gone, result.host) and result.keeps_times(people, self, people)

  var members = copy @members
  _ = members.swap_remove(gone)
  if gone != @host { return Group { ..self, members } }
  first = members.keys().min() else panic("someone remains")
  Group { ..@hosted_by(people, first), members }
}

// Returns the group for a team from which the person at `gone` has been removed.
pub fn Group.after_removal(self, people: [Person], gone: Size) -> Group {
  require @fits(people.size) and @has_others(gone) and gone < people.size
  claim result.fits(people.size - 1) and result.is_left_of(self, people, gone)

  rest = @without_member(people, gone)
  var members = Map<Size, Role>()
  for person in 0..people.size - 1 {
    invariant every seen: Size {
      members.get(seen)
        == if seen < person {
          rest.members.get(if seen < gone { seen } else { seen + 1 })
        } else {
          none
        }
    }

    if rest.members.get(if person < gone { person } else { person + 1 }) is some(role) {
      members[person] = role
    }
  }

  Group { ..rest, members, host: moved_up(rest.host, gone) }
}

// Whether this is the group that it `was` among `people`, but for the one at `gone`. The others
// have the same roles, and keep their times.
pub spec fn Group.is_left_of(self, was: Group, people: [Person], gone: Size) -> Bool {
  (@name, @kind, @spot) == (was.name, was.kind, was.spot)
    and (every person in 0..people.size - 1 {
      @members.get(person) == was.members.get(if person < gone { person } else { person + 1 })
    })
    and was.is_next_host(gone, if @host < gone { @host } else { @host + 1 })
    and @keeps_times(people.without(gone), was, people)
}
