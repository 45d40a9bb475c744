// Finds when each person first hears a piece of news.
import ./briefing { Briefing, News, could_happen, is_allowed, knows }
import ./network { Network }
import ./team { Team }

// `heard` has each person's time, or none if the news never reaches them. `story` has the
// briefings that bring it, in the order that they happen.
pub data Spread { heard: List<Int?>, story: List<Briefing> }

pub spec fn has_heard(heard: [Int?], person: Size, time: Int) -> Bool {
  person < heard.size and heard[person] is some(first) and first <= time
}

// If someone who knows could give this briefing, its hearer knows by then too.
pub spec fn is_not_missed(team: Team, heard: [Int?], step: Briefing) -> Bool {
  if is_allowed(team, step) and has_heard(heard, step.from, step.at) {
    has_heard(heard, step.to, step.at)
  }
}

// This is Dijkstra's search. It moves the clock on to the next briefing until there are no more.
pub fn Spread.new(network: Network, news: News) -> Spread {
  require news.source < network.size
  claim could_happen(network.team, news, result.story)
  claim every person: Size, time: Int {
    has_heard(result.heard, person, time) == knows(news, result.story, person, time)
  }

  claim every step: Briefing { is_not_missed(network.team, result.heard, step) }
  claim result.heard.size == network.size

  var heard = List<Int?>.filled(network.size, none), story = List<Briefing>(), now = news.start
  heard[news.source] = now
  while next_briefing(network, heard, now) is some(step) {
    invariant every time in heard {
      if time is some(first) { first <= now }
    }

    // The story so far is a possible one, and `heard` is just what it leads to.
    invariant could_happen(network.team, news, story)
    invariant every person: Size, time: Int {
      has_heard(heard, person, time) == knows(news, story, person, time)
    }

    invariant every past: Briefing {
      if past.at < now { is_not_missed(network.team, heard, past) }
    }

    prove has_heard(heard, step.from, step.at)
    now = step.at
    heard[step.to] = now
    story.push(step)
  }

  Spread { heard, story }
}

// Returns how long the news takes to reach the last of those who ever hear it.
pub fn Spread.wait(self, news: News) -> Int { (@story.last()?.at else news.start) - news.start }

// Returns the people whom the news never reaches.
pub fn Spread.missed(self) -> List<Size> {
  var people = List<Size>()
  for person, time in @heard {
    if time is none { people.push(person) }
  }

  people
}

// Whether a briefing is still to come, and takes the news to someone who hasn't heard it.
spec fn is_fresh(heard: [Int?], now: Int, step: Briefing) -> Bool {
  if step.from >= heard.size or step.to >= heard.size { return false }
  step.at >= now and heard[step.from] is not none and heard[step.to] is none
}

fn next_briefing(network: Network, heard: [Int?], now: Int) -> Briefing? {
  proved require heard.size == network.size
  claim if result is some(step) {
    is_allowed(network.team, step) and is_fresh(heard, now, step)
  }

  claim every step: Briefing {
    if is_allowed(network.team, step) and is_fresh(heard, now, step) {
      result is some(first) and first.at <= step.at
    }
  }

  var soonest: Briefing? = none
  for i, channel in network.channels {
    invariant every seen in network.channels[..i] {
      every step: Briefing {
        if seen.carries(step) and is_fresh(heard, now, step) {
          soonest is some(first) and first.at <= step.at
        }
      }
    }

    if heard[channel.from] is none or heard[channel.to] is not none { continue }
    at = channel.open.next(now) else continue
    if soonest is some(best) and best.at <= at { continue }
    soonest = Briefing { link: channel.link, from: channel.from, to: channel.to, at }
  }

  soonest
}
