// Finds when each person first hears a piece of news.
import ./briefing { Briefing, News, could_happen, is_allowed, knows }
import ./network { Network }
import ./team { Team }

// `heard` has each person's time, or none if the news never reaches them. `story` has the
// briefings that bring it, in the order that they happen.
pub data Spread { heard: List<Int?>, story: List<Briefing> }

pub spec fn has_heard(heard: [Int?], person: Size, time: Int) -> Bool {
  person < heard.size and heard[person] is some(first) and first <= time
}

pub spec fn ever_hears(heard: [Int?], person: Size) -> Bool {
  person < heard.size and heard[person] is not none
}

// If someone who knows could give this briefing, its hearer knows by then too.
pub spec fn is_not_missed(team: Team, heard: [Int?], step: Briefing) -> Bool {
  if is_allowed(team, step) and has_heard(heard, step.from, step.at) {
    has_heard(heard, step.to, step.at)
  }
}

// Links open again every week, so whoever has heard will use each of theirs in the end.
pub spec fn is_not_cut_off(team: Team, heard: [Int?], step: Briefing) -> Bool {
  if is_allowed(team, step) and ever_hears(heard, step.from) { ever_hears(heard, step.to) }
}

// Whether these are the right times: they come from a story that could happen, and miss no chance.
pub spec fn Spread.is_right(self, team: Team, news: News) -> Bool {
  @heard.size == team.people.size
    and could_happen(team, news, @story)
    and (every person: Size, time: Int {
      has_heard(@heard, person, time) == knows(news, @story, person, time)
    })
    and (every step: Briefing { is_not_missed(team, @heard, step) })
    and (every step: Briefing { is_not_cut_off(team, @heard, step) })
}

// Whether the last of those who ever hear does so at `end`.
pub spec fn ends_at(heard: [Int?], end: Int) -> Bool {
  (any time in heard { time is some(last) and last == end })
    and (every time in heard {
      if time is some(other) { other <= end }
    })
}

// The page shows the story as who hears when, so it has each hearer once, in order, at their time.
spec fn lists_arrivals(news: News, story: [Briefing], heard: [Int?]) -> Bool {
  every i, step in story {
    step.to != news.source
      and step.to < heard.size
      and heard[step.to] == step.at
      and every before in 0..i { story[before].to != step.to and story[before].at <= step.at }
  }
}

// This is Dijkstra's search. It moves the clock on to the next briefing until there are no more.
pub fn Spread.new(network: Network, news: News) -> Spread {
  require news.source < network.size
  claim terminates
  claim result.is_right(network.team, news)
  claim ends_at(result.heard, result.story.last()?.at else news.start)
  claim lists_arrivals(news, result.story, result.heard)

  var heard = List<Int?>.filled(network.size, none), story = List<Briefing>(), now = news.start
  var chances = List<Briefing?>.filled(network.size, none)
  heard[news.source] = now
  add_chances(network, heard, news.source, now, edit chances)
  while soonest(chances) is some(step) {
    decreases heard.count(time => time is none)

    // The clock is at the latest briefing, so whoever hears next is no earlier than anyone so far.
    invariant ends_at(heard, now) and now == (story.last()?.at else news.start)
    invariant lists_arrivals(news, story, heard) and heard[news.source] == news.start

    // The story so far is a possible one, and `heard` is just what it leads to.
    invariant could_happen(network.team, news, story)
    invariant every person: Size, time: Int {
      has_heard(heard, person, time) == knows(news, story, person, time)
    }

    // Nobody has heard later than they could have, and the rest each have their soonest chance.
    invariant chances.size == network.size and are_real(network.team, heard, now, chances)
    invariant every other: Briefing { is_covered(network.team, heard, chances, other) }

    prove has_heard(heard, step.from, step.at)
    now = step.at
    heard[step.to] = now
    story.push(step)
    chances[step.to] = none
    add_chances(network, heard, step.to, now, edit chances)
  }

  Spread { heard, story }
}

// Returns how long the news takes to reach the last of those who ever hear it.
pub fn Spread.wait(self, news: News) -> Int { (@story.last()?.at else news.start) - news.start }

// Returns the people whom the news never reaches.
pub fn Spread.missed(self) -> List<Size> {
  claim every person in 0..@heard.size { result.has(person) == (@heard[person] is none) }
  claim result.size == @heard.count(time => time is none)

  var people = List<Size>()
  for person, time in @heard {
    if time is none { people.push(person) }
  }

  people
}

// Whether each chance is a briefing that's still to come, from one who knows to one who doesn't.
spec fn are_real(team: Team, heard: [Int?], now: Int, chances: [Briefing?]) -> Bool {
  every person, chance in chances {
    if chance is some(step) {
      step.to == person
        and step.at >= now
        and is_allowed(team, step)
        and has_heard(heard, step.from, step.at)
        and not ever_hears(heard, person)
    }
  }
}

// Whether a briefing that someone could give is no sooner than its hearer's time, or their chance.
spec fn is_covered(team: Team, heard: [Int?], chances: [Briefing?], step: Briefing) -> Bool {
  if not is_allowed(team, step) or not ever_hears(heard, step.from) { return true }
  if ever_hears(heard, step.to) { return is_not_missed(team, heard, step) }
  step.to < chances.size
    and chances[step.to] is some(chance)
    and (chance.at <= step.at or not has_heard(heard, step.from, step.at))
}

// Of two briefings in the same minute, the one over the link that was drawn first is taken first.
// Groups come after links.
fn is_before(step: Briefing, other: Briefing?) -> Bool {
  rival = other else return true
  if step.at != rival.at { return step.at < rival.at }
  step.via is :link(link) and (rival.via is not :link(rival_link) or link < rival_link)
}

fn soonest(chances: [Briefing?]) -> Briefing? {
  claim result is none or chances.has(result)
  claim every chance in chances {
    if chance is some(step) { result is some(first) and first.at <= step.at }
  }

  var first: Briefing? = none
  for chance in chances {
    if chance is some(step) and is_before(step, first) { first = step }
  }

  first
}

// Adds the chances that come from `teller`, who has just heard.
fn add_chances(
  network: Network,
  heard: [Int?],
  teller: Size,
  now: Int,
  edit chances: List<Briefing?>,
) {
  proved require heard.size == network.size and chances.size == network.size
  proved require teller < network.size and heard[teller] == now and ends_at(heard, now)
  proved require are_real(network.team, heard, now, chances)
  proved require every step: Briefing {
    step.from == teller or is_covered(network.team, heard, chances, step)
  }

  claim chances.size == network.size and are_real(network.team, heard, now, chances)
  claim every step: Briefing { is_covered(network.team, heard, chances, step) }

  for i, way in network.outgoing[teller] {
    invariant chances.size == network.size and are_real(network.team, heard, now, chances)
    invariant every step: Briefing {
      step.from == teller or is_covered(network.team, heard, chances, step)
    }

    invariant every seen in network.outgoing[teller][..i] {
      every step: Briefing {
        if seen.carries(step) { is_covered(network.team, heard, chances, step) }
      }
    }

    if heard[way.to] is not none { continue }

    // An earlier post to a channel is read in the hearer's first minute at work. Nothing beats
    // that.
    if chances[way.to] is some(post)
        and post.from != teller
        and post.via is :group(group)
        and network.group_kinds[group] == :note {
      prove every step: Briefing {
        if way.carries(step) { is_covered(network.team, heard, chances, step) }
      } by {
        prove is_covered(network.team, heard, chances, Briefing { ..post, at: step.at })
      }

      continue
    }

    at = way.open.next(now) else continue
    step = Briefing { via: way.via, from: teller, to: way.to, at }
    if is_before(step, chances[step.to]) { chances[step.to] = step }
  }
}
