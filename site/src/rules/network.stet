// Works out once when each link and group is open, so that many pieces of news can be followed
// quickly.
import ./briefing { Briefing, Via, can_pass, can_pass_in, is_allowed }
import ./group { Group }
import ./schedule { Schedule }
import ./team { Kind, Link, Person, Team }
import ./weekly { Weekly }

// One direction of a link, or from one member of a group to another, with the minutes at which news
// can pass along it.
pub data Channel { via: Via, from: Size, to: Size, open: Weekly }

pub fn Channel.carries(self, step: Briefing) -> Bool {
  @to == step.to and @from == step.from and @via == step.via and @open.has(step.at)
}

// `outgoing` has the channels from each person.
pub type Network {
  pub readonly team: ProofOnly<Team>,
  pub readonly size: Size,
  pub readonly outgoing: List<List<Channel>>,
  pub readonly group_kinds: List<Kind>,
}
  claim @size == @team.people.size and @outgoing.size == @size
  claim every person, channels in @outgoing {
    every channel in channels { channel.from == person and channel.to < @size }
  }
  claim @group_kinds == @team.groups.map(group => group.kind)
  // The channels carry all the briefings that the rules allow, and no others.
  claim every step: Briefing {
    is_allowed(@team, step)
      == (step.from < @size and any channel in @outgoing[step.from] { channel.carries(step) })
  }

pub fn Network.new(team: Team) -> Network {
  claim result.team == team

  outgoing =
    List.filled_by(team.people.size, person => links_from(team, person) + groups_from(team, person))
  group_kinds = team.groups.map(group => group.kind)
  Network { team: proof_only(team), size: team.people.size, outgoing, group_kinds }
}

fn links_from(team: Team, from: Size) -> List<Channel> {
  claim every channel in result { channel.from == from and channel.to < team.people.size }
  claim every step: Briefing {
    (step.from == from and step.via is :link(_) and is_allowed(team, step))
      == any channel in result { channel.carries(step) }
  }

  var channels = List<Channel>()
  for at, link in team.links {
    if link.from != from and not (link.is_two_way and link.to == from) { continue }
    to = if link.from == from { link.to } else { link.from }
    channels.push(Channel { via: :link(at), from, to, open: open_minutes(team, link, from, to) })
  }

  channels
}

fn groups_from(team: Team, from: Size) -> List<Channel> {
  claim every channel in result { channel.from == from and channel.to < team.people.size }
  claim every step: Briefing {
    (step.from == from and step.via is :group(_) and is_allowed(team, step))
      == any channel in result { channel.carries(step) }
  }

  var channels = List<Channel>()
  for at in 0..team.groups.size {
    invariant every step: Briefing {
      (step.from == from and step.via is :group(group) and group < at and is_allowed(team, step))
        == any channel in channels { channel.carries(step) }
    }

    channels.extend(members_from(team, at, from))
  }

  channels
}

fn members_from(team: Team, at: Size, from: Size) -> List<Channel> {
  require at < team.groups.size
  claim every channel in result { channel.from == from and channel.to < team.people.size }
  claim every step: Briefing {
    (step.from == from and step.via == :group(at) and is_allowed(team, step))
      == any channel in result { channel.carries(step) }
  }

  group = team.groups[at]
  var channels = List<Channel>()
  for to in 0..team.people.size {
    invariant every step: Briefing {
      (step.from == from and step.via == :group(at) and step.to < to and is_allowed(team, step))
        == any channel in channels { channel.carries(step) }
    }

    if not group.tells(from, to) { continue }
    open = open_in_group(team, group, from, to)
    channels.push(Channel { via: :group(at), from, to, open })
  }

  channels
}

// Returns the minutes at which the group takes news from a member who speaks to another member.
pub fn open_in_group(team: Team, group: Group, from: Size, to: Size) -> Weekly {
  claim if group.fits(team.people.size) and group.tells(from, to) {
    every time: Int { result.has(time) == can_pass_in(team, group, from, to, time) }
  }

  (teller, hearer, host) = (team.people[from], team.people[to], team.people[group.host])
  open_between(group.kind, teller, hearer, group.meets, host)
}

// Returns the minutes at which the link takes news from one of its ends to the other.
pub fn open_minutes(team: Team, link: Link, from: Size, to: Size) -> Weekly {
  (teller, hearer, host) = (team.people[from], team.people[to], team.people[link.from])
  open_between(link.kind, teller, hearer, link.meets, host)
}

fn open_between(
  kind: Kind,
  teller: Person,
  hearer: Person,
  meets: Schedule,
  host: Person,
) -> Weekly {
  match kind {
    :note => hearer.working()
    :chat => hearer.working().overlap(teller.working())
    :meeting => meets.in_utc(host.offset).overlap(hearer.working()).overlap(teller.working())
  }
}

// Whether a briefing that's allowed could be put off to any minute before `until`.
pub spec fn stays_open(team: Team, step: Briefing, until: Int) -> Bool {
  if is_allowed(team, step) {
    every at: Int {
      if step.at <= at < until { is_allowed(team, Briefing { ..step, at }) }
    }
  }
}

pub fn Network.open_until(self, step: Briefing) -> Int {
  claim result > step.at and stays_open(@team, step, result)

  for channel in @outgoing[step.from] {
    if channel.carries(step) { return channel.open.lasts_until(step.at) }
  }

  panic("a briefing uses one of the network's channels")
}
