// Works out once when each link is open, so that many pieces of news can be followed quickly.
import ./briefing { Briefing, can_pass, is_allowed }
import ./team { Link, Team }
import ./weekly { Weekly }

// One direction of a link, with the minutes at which news can pass along it.
pub data Channel { link: Size, from: Size, to: Size, open: Weekly }

pub fn Channel.carries(self, step: Briefing) -> Bool {
  @link == step.link and @from == step.from and @to == step.to and @open.has(step.at)
}

pub type Network {
  pub readonly team: ProofOnly<Team>,
  pub readonly size: Size,
  pub readonly channels: List<Channel>,
}
  claim @size == @team.people.size
  claim every channel in @channels { channel.from < @size and channel.to < @size }
  // The channels carry all the briefings that the rules allow, and no others.
  claim every step: Briefing {
    is_allowed(@team, step) == any channel in @channels { channel.carries(step) }
  }

pub fn Network.new(team: Team) -> Network {
  claim result.team == team

  var channels = List<Channel>()
  for at, link in team.links {
    (from, to) = (link.from, link.to)
    channels.push(Channel { link: at, from, to, open: open_minutes(team, link, from, to) })
    if link.is_two_way {
      channels.push(Channel {
        link: at,
        from: to,
        to: from,
        open: open_minutes(team, link, to, from),
      })
    }
  }

  Network { team: proof_only(team), size: team.people.size, channels }
}

// Returns the minutes at which the link takes news from one of its ends to the other.
pub fn open_minutes(team: Team, link: Link, from: Size, to: Size) -> Weekly {
  (teller, hearer, host) = (team.people[from], team.people[to], team.people[link.from])
  match link.kind {
    :note => hearer.working()
    :chat => hearer.working().overlap(teller.working())
    :meeting => link.meets.in_utc(host.offset).overlap(hearer.working()).overlap(teller.working())
  }
}

// Whether a briefing that's allowed could be put off to any minute before `until`.
pub spec fn stays_open(team: Team, step: Briefing, until: Int) -> Bool {
  if is_allowed(team, step) {
    every at: Int {
      if step.at <= at < until { is_allowed(team, Briefing { ..step, at }) }
    }
  }
}

pub fn Network.open_until(self, step: Briefing) -> Int {
  claim result > step.at and stays_open(@team, step, result)

  for channel in @channels {
    if channel.carries(step) { return channel.open.lasts_until(step.at) }
  }

  panic("a briefing uses one of the network's channels")
}
