// Looks for the one new link of each kind that would help the most.
import ./meetings
import ./network { Network }
import ./outlook { Outlook, Score, crossings }
import ./team { Kind, Link, Team }
import ./weekly { week }

pub data Suggestion { link: Link, score: Score }

// The suggestions are in order, with the best first.
pub data Advice { sources: List<Size>, today: Score, suggestions: List<Suggestion> }

// What each link is tried against. The slowest news comes first in `sources`, since that shows
// soonest that a link is no use.
data Trial { team: Team, outlook: Outlook, sources: List<Size>, today: Score }

pub fn Advice.average(self, score: Score) -> Int {
  starts = @sources.size * week
  (score.total + starts / 2) / starts
}

// Returns the links that would do most for the news that starts with `sources`.
pub fn Advice.new(team: Team, sources: [Size]) -> Advice {
  trial = Trial(team, sources)
  chat = trial.best_of_kind(:chat)
  meeting = if chat is none { none } else { trial.best_of_kind(:meeting) }
  note = trial.best_of_kind(:note).map(best => trial.one_way_if_enough(best))
  found = [meeting, chat, note].filter_map(best => best)
  Advice {
    sources,
    today: trial.today,
    suggestions: found.sorted_by(suggestion => suggestion.score),
  }
}

fn Trial.new(team: Team, sources: [Size]) -> Trial {
  outlook = Outlook(Network(team))
  var today = Score {}
  for source in sources { today.add(outlook.score(source, [])) }
  slowest_first = sources.sorted_by(source => outlook.score(source, [])).reversed()
  Trial { team, outlook, sources: slowest_first, today }
}

fn Trial.best_of_kind(self, kind: Kind) -> Suggestion? {
  var best: Link? = none, score = @today
  for from in 0..@team.people.size {
    for to in from + 1..@team.people.size {
      links = candidates(@team, kind, from, to)

      // No meeting can do more than a chat between the same two, so one try may rule them all out.
      chat = Link { from, to, kind: :chat, is_two_way: true }
      if links.size > 1 and @score_below(chat, score) is none { continue }
      for link in links {
        score = @score_below(link, score) else continue
        best = link
      }
    }
  }

  Suggestion { link: try best, score }
}

// Going one way is never better than going both, so each pair is only tried once.
fn candidates(team: Team, kind: Kind, from: Size, to: Size) -> List<Link> {
  link = Link { from, to, kind, is_two_way: true }
  if kind != :meeting { return [link] }
  meetings.slots(team.people[from], team.people[to]).map(meets => Link { ..link, meets })
}

// A note that goes one way is less work, so it's preferred if it does just as well.
fn Trial.one_way_if_enough(self, found: Suggestion) -> Suggestion {
  forward = Link { ..found.link, is_two_way: false }
  for link in [forward, Link { ..forward, from: forward.to, to: forward.from }] {
    if @score_below(link, @today) == found.score { return Suggestion { ..found, link } }
  }

  found
}

// Returns the score with the link if that's better than `limit`, and gives up as soon as it can't
// be.
fn Trial.score_below(self, link: Link, limit: Score) -> Score? {
  ways = crossings(@team, link)
  var score = Score {}
  for source in @sources {
    score.add(@outlook.score(source, ways))
    if score >= limit { return none }
  }

  score
}
