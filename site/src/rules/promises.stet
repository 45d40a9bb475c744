// What the page promises its users, proved of the search in spread.stet.
import ./briefing { Briefing, News, could_happen, is_allowed, knows }
import ./network { Network, stays_open }
import ./spread { Spread, ends_at, has_heard, is_not_missed }
import ./strip { route_closes }
import ./team { Link, Team }

// Nobody is briefed outside their own hours, and nobody gives live news outside theirs.
pub proof fn hours_are_kept(team: Team, news: News) {
  require news.source < team.people.size
  claim every step in Spread(Network(team), news).story {
    team.people[step.to].is_working(step.at)
      and (team.links[step.link].kind == :note or team.people[step.from].is_working(step.at))
  }
}

// Nobody hears news before it breaks.
pub proof fn nobody_hears_too_soon(team: Team, news: News, person: Size, time: Int) {
  require news.source < team.people.size
  claim if has_heard(Spread(Network(team), news).heard, person, time) { news.start <= time }

  follows_start(team, news, Spread(Network(team), news).story)
}

// However else the news could have gone round, it wouldn't have reached anyone a minute sooner.
pub proof fn nothing_is_sooner(team: Team, news: News, story: [Briefing], person: Size, time: Int) {
  require news.source < team.people.size
  require could_happen(team, news, story) and knows(news, story, person, time)
  claim has_heard(Spread(Network(team), news).heard, person, time)

  follows_start(team, news, story)
  keeps_up(team, news, news.start, Spread(Network(team), news).heard, story)
}

// The wait in the page's answer lasts until the last person hears, and no longer.
pub proof fn the_wait_is_for_everyone(team: Team, news: News) {
  require news.source < team.people.size
  claim ends_at(
    Spread(Network(team), news).heard,
    news.start + Spread(Network(team), news).wait(news),
  )
}

// Whoever had heard by some time still has once a link is added.
pub proof fn a_link_never_delays(team: Team, link: Link, news: News, person: Size, time: Int) {
  require news.source < team.people.size and link.fits(team.people.size)
  require has_heard(Spread(Network(team), news).heard, person, time)
  claim has_heard(Spread(Network(team.with_link(link)), news).heard, person, time)

  // What happened without the link could still happen with it, and the search is at least as quick.
  story = Spread(Network(team), news).story
  nothing_is_sooner(team.with_link(link), news, story, person, time)
}

// If news breaks later, but before its route closes, everyone hears when they would have anyway, or
// at once if that time has passed. The weekly strip relies on this.
pub proof fn one_search_serves(
  team: Team,
  news: News,
  later: Int,
  limit: Int,
  person: Size,
  time: Int,
) {
  require news.source < team.people.size
  require news.start
    <= later
    < route_closes(Network(team), Spread(Network(team), news).story, limit)
  claim has_heard(Spread(Network(team), News { ..news, start: later }).heard, person, time)
    == (later <= time and has_heard(Spread(Network(team), news).heard, person, time))

  late_news = News { ..news, start: later }
  (early, late) = (Spread(Network(team), news), Spread(Network(team), late_news))
  if has_heard(late.heard, person, time) {
    nobody_hears_too_soon(team, late_news, person, time)
    nothing_is_sooner(team, news, late.story, person, time)
  } else {
    keeps_up(team, news, later, late.heard, early.story)
  }
}

proof fn follows_start(team: Team, news: News, story: [Briefing]) {
  require could_happen(team, news, story)
  claim every step in story { news.start <= step.at }

  if story.size > 0 { follows_start(team, news, story[..story.size - 1]) }
}

// Times that miss no chance keep up with any story, one briefing after another. If they begin later
// than it does, but its links are still open then, they catch up at once.
proof fn keeps_up(team: Team, news: News, begin: Int, heard: [Int?], story: [Briefing]) {
  require has_heard(heard, news.source, begin)
  require every step in story {
    is_allowed(team, Briefing { ..step, at: max(step.at, begin) })
  }

  require every step: Briefing { is_not_missed(team, heard, step) }
  require could_happen(team, news, story)
  claim every step in story { has_heard(heard, step.to, max(step.at, begin)) }

  if story.last() is some(last) {
    // The story without its last briefing could happen too. Saying so makes this proof far quicker.
    could_stop_early(team, news, story)
    keeps_up(team, news, begin, heard, story[..story.size - 1])

    // The last teller has heard by now, and so the last hearer can't have been left waiting.
    prove is_not_missed(team, heard, Briefing { ..last, at: max(last.at, begin) })
  }
}

proof fn could_stop_early(team: Team, news: News, story: [Briefing]) {
  require could_happen(team, news, story) and story.size > 0
  claim could_happen(team, news, story[..story.size - 1])

  prove every i in 0..story.size { story[..story.size - 1][..i] == story[..i] }
}
