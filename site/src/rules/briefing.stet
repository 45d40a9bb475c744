// The rules by which news passes, written for reading and for proofs. None of these functions is
// in the built page. The code that is, in network.stet and spread.stet, is proved to keep them.
import ./team { Link, Team }

// News that `source` learns at `start`. All the times here are in UTC.
pub data News { source: Size, start: Int }

// At the minute `at`, `to` hears the news from `from`, over one of the team's links.
pub data Briefing { link: Size, from: Size, to: Size, at: Int }

// Whether news that `from` already has can reach `to` over this link, at this minute.
pub spec fn can_pass(team: Team, link: Link, from: Size, to: Size, time: Int) -> Bool {
  is_forward = from == link.from and to == link.to
  is_back = link.is_two_way and from == link.to and to == link.from
  if not link.fits(team.people.size) or not (is_forward or is_back) { return false }

  both_work = team.people[from].is_working(time) and team.people[to].is_working(time)
  match link.kind {
    :meeting => both_work and link.meets.is_on(time + team.people[link.from].offset)
    :chat => both_work
    :note => team.people[to].is_working(time)
  }
}

pub spec fn is_allowed(team: Team, step: Briefing) -> Bool {
  step.link < team.links.size and can_pass(team, team.links[step.link], step.from, step.to, step.at)
}

// Whether `person` has the news by `time`, if these are the briefings that take place.
pub spec fn knows(news: News, story: [Briefing], person: Size, time: Int) -> Bool {
  (person == news.source and news.start <= time)
    or any step in story { step.to == person and step.at <= time }
}

// A story could happen if each briefing is allowed, and is given by someone who has already heard.
pub spec fn could_happen(team: Team, news: News, story: [Briefing]) -> Bool {
  every i, step in story {
    is_allowed(team, step) and knows(news, story[..i], step.from, step.at)
  }
}
