// Looks for the one new link of each kind that would help the most.
import ./briefing { News }
import ./meetings
import ./network { Network }
import ./spread { Spread }
import ./strip { Strip, strips_of }
import ./team { Kind, Link, Team }
import ./weekly { week }

// How well some people's news gets round, where less is better. Reaching everyone matters most,
// then the worst wait, and then the total of the waits from every minute.
pub data Score { missed: Int = 0, worst: Int = 0, total: Int = 0 }

pub Score is Ordered

pub data Suggestion { link: Link, score: Score }

// The suggestions are in order, with the best first.
pub data Advice { sources: List<Size>, today: Score, suggestions: List<Suggestion> }

pub fn Advice.average(self, score: Score) -> Int {
  starts = @sources.size * week
  (score.total + starts / 2) / starts
}

// Returns the links that would do most for the news that starts with `sources`.
pub fn Advice.new(team: Team, sources: [Size]) -> Advice {
  strips = strips_of(team)
  var today = Score {}
  for source in sources { today.add(strips[source]) }

  // Trying the slowest news first shows soonest that a link is no use.
  slowest_first = sources.sorted_by(source => (-strips[source].missed, -strips[source].worst()))
  trials = slowest_first.map(source => {
    worst_time = strips[source].peaks().first()?.start else 0
    News { source, start: worst_time - team.people[source].offset }
  })

  chat = best_of_kind(team, :chat, trials, today)
  meeting = if chat is none { none } else { best_of_kind(team, :meeting, trials, today) }
  note = best_of_kind(team, :note, trials, today)
    .map(best => one_way_if_enough(team, best, trials, today))
  found = [meeting, chat, note].filter_map(best => best)
  Advice { sources, today, suggestions: found.sorted_by(suggestion => suggestion.score) }
}

fn Score.add(edit self, strip: Strip) {
  @missed += strip.missed
  @worst = max(@worst, strip.worst())
  @total += strip.total()
}

fn best_of_kind(team: Team, kind: Kind, trials: [News], today: Score) -> Suggestion? {
  var best: Link? = none, score = today
  for from in 0..team.people.size {
    for to in from + 1..team.people.size {
      links = candidates(team, kind, from, to)

      // No meeting can do more than a chat between the same two, so one try may rule them all out.
      chat = Link { from, to, kind: :chat, is_two_way: true }
      if links.size > 1 and score_below(team.with_link(chat), trials, score) is none { continue }
      for link in links {
        score = score_below(team.with_link(link), trials, score) else continue
        best = link
      }
    }
  }

  Suggestion { link: try best, score }
}

// Going one way is never better than going both, so each pair is only tried once.
fn candidates(team: Team, kind: Kind, from: Size, to: Size) -> List<Link> {
  link = Link { from, to, kind, is_two_way: true }
  if kind != :meeting { return [link] }
  meetings.slots(team.people[from], team.people[to]).map(meets => Link { ..link, meets })
}

// A note that goes one way is less work, so it's preferred if it does just as well.
fn one_way_if_enough(team: Team, found: Suggestion, trials: [News], today: Score) -> Suggestion {
  forward = Link { ..found.link, is_two_way: false }
  for link in [forward, Link { ..forward, from: forward.to, to: forward.from }] {
    if score_below(team.with_link(link), trials, today) == found.score {
      return Suggestion { ..found, link }
    }
  }

  found
}

// Returns the team's score if that's better than `limit`, and gives up as soon as it can't be.
// `trials` has one piece of news for each source that counts.
fn score_below(team: Team, trials: [News], limit: Score) -> Score? {
  network = Network(team)

  // One search from a time that's known to be bad is far cheaper than a whole strip.
  if limit.missed == 0 and trials.any(news => Spread(network, news).wait(news) > limit.worst) {
    return none
  }

  var score = Score {}
  for news in trials {
    score.add(Strip(network, news.source, team.people[news.source].offset))
    if score >= limit { return none }
  }

  score
}
