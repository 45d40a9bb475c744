// The rules by which news passes, written for reading and for proofs. None of these functions is
// in the built page. The code that is, in network.stet and spread.stet, is proved to keep them.
import ./group { Group }
import ./team { Link, Team }

// News that `source` learns at `start`. All the times here are in UTC.
pub data News { source: Size, start: Int }

// One of the team's links or groups, by its position.
pub type Via = link(Size) | group(Size)

// At the minute `at`, `to` hears the news from `from`.
pub data Briefing { via: Via, from: Size, to: Size, at: Int }

// Whether news that `from` already has can reach `to` over this link, at this minute.
pub spec fn can_pass(team: Team, link: Link, from: Size, to: Size, time: Int) -> Bool {
  is_forward = from == link.from and to == link.to
  is_back = link.is_two_way and from == link.to and to == link.from
  if not link.fits(team.people.size) or not (is_forward or is_back) { return false }

  both_work = team.people[from].is_working(time) and team.people[to].is_working(time)
  match link.kind {
    :meeting => both_work and link.meets.is_on(time + team.people[link.from].offset)
    :chat => both_work
    :note => team.people[to].is_working(time)
  }
}

// The same for a group. Its host only lends a meeting their clock, and needn't be working.
pub spec fn can_pass_in(team: Team, group: Group, from: Size, to: Size, time: Int) -> Bool {
  are_members = from != to and group.members.get(from) == :speaks and group.members.has(to)
  if not group.fits(team.people.size) or not are_members { return false }

  both_work = team.people[from].is_working(time) and team.people[to].is_working(time)
  match group.kind {
    :meeting => both_work and group.meets.is_on(time + team.people[group.host].offset)
    :chat => both_work
    :note => team.people[to].is_working(time)
  }
}

pub spec fn is_allowed(team: Team, step: Briefing) -> Bool {
  match step.via {
    :link(at) =>
      at < team.links.size and can_pass(team, team.links[at], step.from, step.to, step.at)
    :group(at) =>
      at < team.groups.size and can_pass_in(team, team.groups[at], step.from, step.to, step.at)
  }
}

// Whether `person` has the news by `time`, if these are the briefings that take place.
pub spec fn knows(news: News, story: [Briefing], person: Size, time: Int) -> Bool {
  (person == news.source and news.start <= time)
    or any step in story { step.to == person and step.at <= time }
}

// A story could happen if each briefing is allowed, and is given by someone who has already heard.
pub spec fn could_happen(team: Team, news: News, story: [Briefing]) -> Bool {
  every i, step in story {
    is_allowed(team, step) and knows(news, story[..i], step.from, step.at)
  }
}
