// Works out once when each link and group is open, so that many pieces of news can be followed
// quickly.
import ./briefing { Briefing, Via, can_pass, can_pass_in, is_allowed }
import ./group { Group }
import ./schedule { Schedule }
import ./team { Kind, Link, Person, Team }
import ./weekly { Weekly }

// One direction of a link, or from one member of a group to another, with the minutes at which news
// can pass along it.
pub data Way { via: Via, from: Size, to: Size, open: Weekly }

pub fn Way.carries(self, step: Briefing) -> Bool {
  @to == step.to and @from == step.from and @via == step.via and @open.has(step.at)
}

// `outgoing` has the ways from each person.
pub type Network {
  pub readonly team: ProofOnly<Team>,
  pub readonly size: Size,
  pub readonly outgoing: List<List<Way>>,
  pub readonly group_kinds: List<Kind>,
}
  claim @size == @team.people.size and @outgoing.size == @size
  claim every person, ways in @outgoing {
    every way in ways { way.from == person and way.to < @size }
  }
  claim @group_kinds == @team.groups.map(group => group.kind)
  // The ways carry all the briefings that the rules allow, and no others.
  claim every step: Briefing {
    is_allowed(@team, step)
      == (step.from < @size and any way in @outgoing[step.from] { way.carries(step) })
  }

pub fn Network.new(team: Team) -> Network {
  claim result.team == team

  outgoing =
    List.filled_by(team.people.size, person => links_from(team, person) + groups_from(team, person))
  group_kinds = team.groups.map(group => group.kind)
  Network { team: proof_only(team), size: team.people.size, outgoing, group_kinds }
}

fn links_from(team: Team, from: Size) -> List<Way> {
  claim every way in result { way.from == from and way.to < team.people.size }
  claim every step: Briefing {
    (step.from == from and step.via is :link(_) and is_allowed(team, step))
      == any way in result { way.carries(step) }
  }

  var ways = List<Way>()
  for at, link in team.links {
    if link.from != from and not (link.is_two_way and link.to == from) { continue }
    to = if link.from == from { link.to } else { link.from }
    ways.push(Way { via: :link(at), from, to, open: open_by_link(team, link, from, to) })
  }

  ways
}

fn groups_from(team: Team, from: Size) -> List<Way> {
  claim every way in result { way.from == from and way.to < team.people.size }
  claim every step: Briefing {
    (step.from == from and step.via is :group(_) and is_allowed(team, step))
      == any way in result { way.carries(step) }
  }

  var ways = List<Way>()
  for at in 0..team.groups.size {
    invariant every step: Briefing {
      (step.from == from and step.via is :group(group) and group < at and is_allowed(team, step))
        == any way in ways { way.carries(step) }
    }

    ways.extend(members_from(team, at, from))
  }

  ways
}

fn members_from(team: Team, at: Size, from: Size) -> List<Way> {
  require at < team.groups.size
  claim every way in result { way.from == from and way.to < team.people.size }
  claim every step: Briefing {
    (step.from == from and step.via == :group(at) and is_allowed(team, step))
      == any way in result { way.carries(step) }
  }

  group = team.groups[at]
  var ways = List<Way>()
  for to in 0..team.people.size {
    invariant every step: Briefing {
      (step.from == from and step.via == :group(at) and step.to < to and is_allowed(team, step))
        == any way in ways { way.carries(step) }
    }

    if not group.tells(from, to) { continue }
    open = open_by_group(team, group, from, to)
    ways.push(Way { via: :group(at), from, to, open })
  }

  ways
}

// Returns the minutes at which the link takes news from one of its ends to the other.
pub fn open_by_link(team: Team, link: Link, from: Size, to: Size) -> Weekly {
  (teller, hearer, host) = (team.people[from], team.people[to], team.people[link.from])
  open_between(link.kind, teller, hearer, link.meets, host)
}

// Returns the minutes at which the group takes news from a member who speaks to another member.
pub fn open_by_group(team: Team, group: Group, from: Size, to: Size) -> Weekly {
  claim if group.fits(team.people.size) and group.tells(from, to) {
    every time: Int { result.has(time) == can_pass_in(team, group, from, to, time) }
  }

  (teller, hearer, host) = (team.people[from], team.people[to], team.people[group.host])
  open_between(group.kind, teller, hearer, group.meets, host)
}

fn open_between(
  kind: Kind,
  teller: Person,
  hearer: Person,
  meets: Schedule,
  host: Person,
) -> Weekly {
  match kind {
    :note => hearer.working()
    :chat => hearer.working().overlap(teller.working())
    :meeting => meets.in_utc(host.offset).overlap(hearer.working()).overlap(teller.working())
  }
}

// Whether a briefing that's allowed could be put off to any minute before `until`.
pub spec fn stays_open(team: Team, step: Briefing, until: Int) -> Bool {
  if is_allowed(team, step) {
    every at: Int {
      if step.at <= at < until { is_allowed(team, Briefing { ..step, at }) }
    }
  }
}

pub fn Network.open_until(self, step: Briefing) -> Int {
  claim result > step.at and stays_open(@team, step, result)

  for way in @outgoing[step.from] {
    if way.carries(step) { return way.open.lasts_until(step.at) }
  }

  panic("a briefing uses one of the network's ways")
}
