// Says what one more link or member would do to the waits, without searching the whole team again.
//
// News that gains by a new link reaches one of its ends as it does today, crosses, and then spreads
// from the other end as that person's own news does today. So today's searches are enough. A new
// member is the same, except that news may cross twice: first to them, and then from them.
import ./briefing { News, Via }
import ./network { Network, Way, open_by_group, open_by_link }
import ./spread { Spread }
import ./strip { Stretch, route_closes }
import ./team { Link, Team }
import ./weekly { week }

// How well some people's news gets round, where less is better. Reaching everyone matters most,
// then the worst wait, and then the total of the waits from every minute.
pub data Score { missed: Int = 0, worst: Int = 0, total: Int = 0 }

pub Score is Ordered

pub fn Score.add(edit self, other: Score) {
  @missed += other.missed
  @worst = max(@worst, other.worst)
  @total += other.total
}

fn Score.of(stretch: Stretch) -> Score {
  Score { worst: stretch.wait_at(stretch.from), total: stretch.total() }
}

// One person's news that breaks during a stretch, in UTC. Everyone hears it at their time in
// `heard`, or at once if that has passed, as `one_search_serves` in promises.stet proves.
// `last_first` has the people who never hear, and then the hearers from the last to the first.
data Phase { stretch: Stretch, heard: List<Int?>, last_first: List<Size> }

// For each person, the phases of their week in order.
pub type Outlook { weeks: List<List<Phase>> }

// Returns the ways that the network would gain if this became the team's last link.
pub fn ways_by_new_link(team: Team, link: Link) -> List<Way> {
  (via, from, to) = (Via.link(team.links.size), link.from, link.to)
  forward = Way { via, from, to, open: open_by_link(team, link, from, to) }
  if not link.is_two_way { return [forward] }
  [forward, Way { via, from: to, to: from, open: open_by_link(team, link, to, from) }]
}

// The ways to the newcomer come before the ways from them, as they would on a route.
pub fn ways_by_new_member(team: Team, at: Size, newcomer: Size) -> List<Way> {
  group = team.groups[at].with_member(newcomer, :speaks)
  members = group.members.keys()
  pairs = members.map(member => (member, newcomer)) + members.map(member => (newcomer, member))
  pairs
    .filter(((from, to)) => group.tells(from, to))
    .map(((from, to)) => Way {
      via: :group(at),
      from,
      to,
      open: open_by_group(team, group, from, to),
    })
    .filter(way => not way.open.is_empty())
}

pub fn Outlook.new(network: Network) -> Outlook {
  Outlook { weeks: List.filled_by(network.size, source => phases_of(network, source)) }
}

fn phases_of(network: Network, source: Size) -> List<Phase> {
  var phases = List<Phase>(), from = 0
  while from < week {
    news = News { source, start: from }
    spread = Spread(network, news)
    to = route_closes(network, spread.story, week)
    stretch = Stretch { from, to, done: from + spread.wait(news) }
    last_first = spread.missed() + spread.story.map(step => step.to).reversed()
    phases.push(Phase { stretch, heard: spread.heard, last_first })
    from = to
  }

  phases
}

// Returns the score of one person's news, if the team also had these `ways` across.
pub fn Outlook.score(self, source: Size, ways: [Way]) -> Score {
  var score = Score { missed: @missed(source, ways) }
  for phase in @weeks[source] {
    var from = phase.stretch.from
    while from < phase.stretch.to {
      stretch = @stretch_from(from, phase, ways)
      score.add(Score.of(stretch))
      from = stretch.to
    }
  }

  score
}

// Who hears in the end doesn't depend on when the news breaks, so any phase will do.
fn Outlook.missed(self, source: Size, ways: [Way]) -> Int {
  var leaps = List<Leap>()
  phase = @weeks[source][0]
  for way in ways {
    if @heard(way.from, phase, leaps) is none or @heard(way.to, phase, leaps) is not none {
      continue
    }

    if not way.open.is_empty() { leaps.push(Leap { to: way.to, at: 0, monday: 0, phase: 0 }) }
  }

  phase.last_first.count(person => @heard(person, phase, leaps) is none)
}

// A new way that the news takes. It reaches `to` at the time `at`, which is in the week that
// begins at `monday`, and in that person's phase with the position `phase`.
data Leap { to: Size, at: Int, monday: Int, phase: Size }

// Returns when someone hears the phase's news, if it also takes these leaps.
fn Outlook.heard(self, person: Size, phase: Phase, leaps: [Leap]) -> Int? {
  var first = phase.heard[person]
  for leap in leaps {
    onward = @weeks[leap.to][leap.phase].heard[person] else continue
    across = max(leap.monday + onward, leap.at)
    first = min(across, first else across)
  }

  first
}

// Returns the part of a phase that begins at `from`, and over which the news takes one route.
fn Outlook.stretch_from(self, from: Int, phase: Phase, ways: [Way]) -> Stretch {
  var leaps = List<Leap>(), to = phase.stretch.to
  for way in ways {
    ready = max(@heard(way.from, phase, leaps) else continue, from)
    known = @heard(way.to, phase, leaps)
    if known is some(time) and time <= ready { continue }
    at = way.open.next(ready) else continue
    if known is some(time) and time <= at { continue }

    monday = at - at.floor_mod(week)
    theirs = @weeks[way.to]
    onward = theirs.partition_point(it => it.stretch.to <= at - monday)
    to = min(min(to, way.open.lasts_until(at)), monday + theirs[onward].stretch.to)
    leaps.push(Leap { to: way.to, at, monday, phase: onward })
  }

  // If the ways are no use to news that breaks now, they're none for the rest of the phase.
  if leaps.is_empty() {
    return Stretch { from, to, done: max(phase.stretch.done, from) }
  }

  var done = from
  for person in phase.last_first {
    if phase.heard[person] is some(today) and today <= done { break }
    done = max(done, @heard(person, phase, leaps) else done)
  }

  Stretch { from, to, done }
}
