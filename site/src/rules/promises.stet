// What the page promises its users, proved of the search in spread.stet.
import ./briefing { Briefing, News, Via, could_happen, is_allowed, knows }
import ./network { Network, stays_open }
import ./spread { Spread, ends_at, has_heard, is_not_missed }
import ./strip { Strip, route_closes, strips_of }
import ./weekly { week }
import ./lemmas { follows_start, keeps_up, reads_right, same_route }
import ./team { Kind, Link, Team }

spec fn kind_of(team: Team, via: Via) -> Kind {
  match via {
    :link(at) => team.links[at].kind
    :group(at) => team.groups[at].kind
  }
}

// Nobody is briefed outside their own hours, and nobody gives live news outside theirs.
pub proof fn hours_are_kept(team: Team, news: News) {
  require news.source < team.people.size
  claim every step in Spread(Network(team), news).story {
    team.people[step.to].is_working(step.at)
      and (kind_of(team, step.via) == :note or team.people[step.from].is_working(step.at))
  }
}

// Nobody hears news before it breaks.
pub proof fn nobody_hears_too_soon(team: Team, news: News, person: Size, time: Int) {
  require news.source < team.people.size
  claim if has_heard(Spread(Network(team), news).heard, person, time) { news.start <= time }

  follows_start(team, news, Spread(Network(team), news).story)
}

// However else the news could have gone round, it wouldn't have reached anyone a minute sooner.
pub proof fn nothing_is_sooner(team: Team, news: News, story: [Briefing], person: Size, time: Int) {
  require news.source < team.people.size
  require could_happen(team, news, story) and knows(news, story, person, time)
  claim has_heard(Spread(Network(team), news).heard, person, time)

  follows_start(team, news, story)
  keeps_up(team, news, news.start, Spread(Network(team), news).heard, story)
}

// The wait in the page's answer lasts until the last person hears, and no longer.
pub proof fn the_wait_is_for_everyone(team: Team, news: News) {
  require news.source < team.people.size
  claim ends_at(
    Spread(Network(team), news).heard,
    news.start + Spread(Network(team), news).wait(news),
  )
}

// Whoever had heard by some time still has once a link is added.
pub proof fn a_link_never_delays(team: Team, link: Link, news: News, person: Size, time: Int) {
  require news.source < team.people.size and link.fits(team.people.size)
  require has_heard(Spread(Network(team), news).heard, person, time)
  claim has_heard(Spread(Network(team.with_link(link)), news).heard, person, time)

  // What happened without the link could still happen with it, and the search is at least as quick.
  story = Spread(Network(team), news).story
  nothing_is_sooner(team.with_link(link), news, story, person, time)
}

// If news breaks later, but before its route closes, everyone hears when they would have anyway, or
// at once if that time has passed. The weekly strip relies on this.
pub proof fn one_search_serves(
  team: Team,
  news: News,
  later: Int,
  limit: Int,
  person: Size,
  time: Int,
) {
  require news.source < team.people.size
  require news.start
    <= later
    < route_closes(Network(team), Spread(Network(team), news).story, limit)
  claim has_heard(Spread(Network(team), News { ..news, start: later }).heard, person, time)
    == (later <= time and has_heard(Spread(Network(team), news).heard, person, time))

  late_news = News { ..news, start: later }
  (early, late) = (Spread(Network(team), news), Spread(Network(team), late_news))
  same_route(team, news, early, later, late)
}

// For each person and each minute of the week, the strip shows what a search from then would find.
pub proof fn the_strip_is_true(team: Team, news: News, minute: Int, strip: Strip, found: Spread) {
  require news.source < team.people.size
  require minute == news.start + team.people[news.source].offset and 0 <= minute < week
  require strip == strips_of(team)[news.source] and found == Spread(Network(team), news)
  claim strip.wait_at(minute) == found.wait(news)
  claim strip.missed == found.missed().size

  reads_right(team, strip, team.people[news.source].offset, minute, news, found)
}
