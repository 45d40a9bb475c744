// Finds when each person first hears a piece of news.
import ./briefing { Briefing, News, could_happen, is_allowed, knows }
import ./network { Network }
import ./team { Team }

// `heard` has each person's time, or none if the news never reaches them. `story` has the
// briefings that bring it, in the order that they happen.
pub data Spread { heard: List<Int?>, story: List<Briefing> }

pub spec fn has_heard(heard: [Int?], person: Size, time: Int) -> Bool {
  person < heard.size and heard[person] is some(first) and first <= time
}

pub spec fn ever_hears(heard: [Int?], person: Size) -> Bool {
  person < heard.size and heard[person] is not none
}

// If someone who knows could give this briefing, its hearer knows by then too.
pub spec fn is_not_missed(team: Team, heard: [Int?], step: Briefing) -> Bool {
  if is_allowed(team, step) and has_heard(heard, step.from, step.at) {
    has_heard(heard, step.to, step.at)
  }
}

// Links open again every week, so whoever has heard will use each of theirs in the end.
pub spec fn is_not_cut_off(team: Team, heard: [Int?], step: Briefing) -> Bool {
  if is_allowed(team, step) and ever_hears(heard, step.from) { ever_hears(heard, step.to) }
}

// Whether these are the right times: they come from a story that could happen, and miss no chance.
pub spec fn Spread.is_right(self, team: Team, news: News) -> Bool {
  @heard.size == team.people.size
    and could_happen(team, news, @story)
    and (every person: Size, time: Int {
      has_heard(@heard, person, time) == knows(news, @story, person, time)
    })
    and (every step: Briefing { is_not_missed(team, @heard, step) })
    and (every step: Briefing { is_not_cut_off(team, @heard, step) })
}

// Whether the last of those who ever hear does so at `end`.
pub spec fn ends_at(heard: [Int?], end: Int) -> Bool {
  (any time in heard { time is some(last) and last == end })
    and (every time in heard {
      if time is some(other) { other <= end }
    })
}

// The page shows the story as who hears when, so it has each hearer once, in order, at their time.
spec fn lists_arrivals(news: News, story: [Briefing], heard: [Int?]) -> Bool {
  every i, step in story {
    step.to != news.source
      and step.to < heard.size
      and heard[step.to] == step.at
      and every before in 0..i { story[before].to != step.to and story[before].at <= step.at }
  }
}

// This is Dijkstra's search. It moves the clock on to the next briefing until there are no more.
pub fn Spread.new(network: Network, news: News) -> Spread {
  require news.source < network.size
  claim terminates
  claim result.is_right(network.team, news)
  claim ends_at(result.heard, result.story.last()?.at else news.start)
  claim lists_arrivals(news, result.story, result.heard)

  var heard = List<Int?>.filled(network.size, none), story = List<Briefing>(), now = news.start
  heard[news.source] = now
  while next_briefing(network, heard, now) is some(step) {
    decreases heard.count(time => time is none)
    invariant ends_at(heard, now) and now == (story.last()?.at else news.start)
    invariant lists_arrivals(news, story, heard) and heard[news.source] == news.start

    // The story so far is a possible one, and `heard` is just what it leads to.
    invariant could_happen(network.team, news, story)
    invariant every person: Size, time: Int {
      has_heard(heard, person, time) == knows(news, story, person, time)
    }

    invariant every past: Briefing {
      if past.at < now { is_not_missed(network.team, heard, past) }
    }

    prove has_heard(heard, step.from, step.at)
    now = step.at
    heard[step.to] = now
    story.push(step)
  }

  Spread { heard, story }
}

// Returns how long the news takes to reach the last of those who ever hear it.
pub fn Spread.wait(self, news: News) -> Int { (@story.last()?.at else news.start) - news.start }

// Returns the people whom the news never reaches.
pub fn Spread.missed(self) -> List<Size> {
  claim every person in 0..@heard.size { result.has(person) == (@heard[person] is none) }
  claim result.size == @heard.count(time => time is none)

  var people = List<Size>()
  for person, time in @heard {
    if time is none { people.push(person) }
  }

  people
}

// Whether a briefing is still to come, and takes the news to someone who hasn't heard it.
spec fn is_fresh(heard: [Int?], now: Int, step: Briefing) -> Bool {
  if step.from >= heard.size or step.to >= heard.size { return false }
  step.at >= now and heard[step.from] is not none and heard[step.to] is none
}

fn next_briefing(network: Network, heard: [Int?], now: Int) -> Briefing? {
  proved require heard.size == network.size
  claim if result is some(step) {
    is_allowed(network.team, step) and is_fresh(heard, now, step)
  }

  claim every step: Briefing {
    if is_allowed(network.team, step) and is_fresh(heard, now, step) {
      result is some(first) and first.at <= step.at
    }
  }

  claim if result is none {
    every step: Briefing { is_not_cut_off(network.team, heard, step) }
  }

  var soonest: Briefing? = none
  for i, channel in network.channels {
    invariant every seen in network.channels[..i] {
      if soonest is none and ever_hears(heard, seen.from) and not seen.open.is_empty() {
        ever_hears(heard, seen.to)
      }
    }

    invariant every seen in network.channels[..i] {
      every step: Briefing {
        if seen.carries(step) and is_fresh(heard, now, step) {
          soonest is some(first) and first.at <= step.at
        }
      }
    }

    if heard[channel.from] is none or heard[channel.to] is not none { continue }
    at = channel.open.next(now) else continue
    if soonest is some(best) and best.at <= at { continue }
    soonest = Briefing { link: channel.link, from: channel.from, to: channel.to, at }
  }

  soonest
}
