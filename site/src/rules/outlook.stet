// Says what one more link would do to the waits, without searching the whole team again.
//
// News that gains by a new link reaches one of its ends as it does today, crosses, and then spreads
// from the other end as that person's own news does today. So today's searches are enough.
import ./briefing { News }
import ./network { Network, open_minutes }
import ./spread { Spread }
import ./strip { Stretch, route_closes }
import ./team { Link, Team }
import ./weekly { Weekly, week }

// How well some people's news gets round, where less is better. Reaching everyone matters most,
// then the worst wait, and then the total of the waits from every minute.
pub data Score { missed: Int = 0, worst: Int = 0, total: Int = 0 }

pub Score is Ordered

pub fn Score.add(edit self, other: Score) {
  @missed += other.missed
  @worst = max(@worst, other.worst)
  @total += other.total
}

fn Score.of(stretch: Stretch) -> Score {
  Score { worst: stretch.wait_at(stretch.from), total: stretch.total() }
}

// One person's news that breaks during a stretch, in UTC. Everyone hears it at their time in
// `heard`, or at once if that has passed, as `one_search_serves` in promises.stet proves.
// `last_first` has the people who never hear, and then the hearers from the last to the first.
data Phase { stretch: Stretch, heard: List<Int?>, last_first: List<Size> }

// For each person, the phases of their week in order.
pub type Outlook { weeks: List<List<Phase>> }

// One direction of a new link.
pub data Crossing { from: Size, to: Size, open: Weekly }

pub fn crossings(team: Team, link: Link) -> List<Crossing> {
  (from, to) = (link.from, link.to)
  forward = Crossing { from, to, open: open_minutes(team, link, from, to) }
  if not link.is_two_way { return [forward] }
  [forward, Crossing { from: to, to: from, open: open_minutes(team, link, to, from) }]
}

pub fn Outlook.new(network: Network) -> Outlook {
  Outlook { weeks: List.filled_by(network.size, source => phases_of(network, source)) }
}

fn phases_of(network: Network, source: Size) -> List<Phase> {
  var phases = List<Phase>(), from = 0
  while from < week {
    news = News { source, start: from }
    spread = Spread(network, news)
    to = route_closes(network, spread.story, week)
    stretch = Stretch { from, to, done: from + spread.wait(news) }
    last_first = spread.missed() + spread.story.map(step => step.to).reversed()
    phases.push(Phase { stretch, heard: spread.heard, last_first })
    from = to
  }

  phases
}

// Returns the score of one person's news, if the team also had the link with these `ways` across.
pub fn Outlook.score(self, source: Size, ways: [Crossing]) -> Score {
  var score = Score { missed: @missed(source, ways) }
  for phase in @weeks[source] {
    var from = phase.stretch.from
    while from < phase.stretch.to {
      stretch = @stretch_from(from, phase, ways)
      score.add(Score.of(stretch))
      from = stretch.to
    }
  }

  score
}

// Who hears in the end doesn't depend on when the news breaks, so any phase will do.
fn Outlook.missed(self, source: Size, ways: [Crossing]) -> Int {
  heard = @weeks[source][0].heard
  for way in ways {
    if heard[way.from] is none or heard[way.to] is not none or way.open.is_empty() { continue }
    onward = @weeks[way.to][0].heard
    return @weeks[source][0].last_first.count(
      person => heard[person] is none and onward[person] is none
    )
  }

  heard.count(time => time is none)
}

// Returns the part of a phase that begins at `from`, and over which the news takes one route.
fn Outlook.stretch_from(self, from: Int, phase: Phase, ways: [Crossing]) -> Stretch {
  // At most one way brings the news to someone who doesn't have it yet.
  for way in ways {
    ready = phase.heard[way.from] else continue
    if phase.heard[way.to] is some(heard) and heard <= max(ready, from) { continue }
    crosses = way.open.next(max(ready, from)) else continue
    if phase.heard[way.to] is some(heard) and heard <= crosses { continue }

    monday = crosses - crosses.floor_mod(week)
    theirs = @weeks[way.to]
    onward = theirs[theirs.partition_point(it => it.stretch.to <= crosses - monday)]
    to = min(min(phase.stretch.to, way.open.lasts_until(crosses)), monday + onward.stretch.to)

    var done = from
    for person in phase.last_first {
      today = phase.heard[person]
      if today is some(time) and time <= done { break }
      across = onward.heard[person].map(time => max(monday + time, crosses))
      done = max(done, sooner(today, across) else done)
    }

    return Stretch { from, to, done }
  }

  // If the link is no use to news that breaks now, it's none for the rest of the phase.
  Stretch { from, to: phase.stretch.to, done: max(phase.stretch.done, from) }
}

fn sooner(one: Int?, other: Int?) -> Int? {
  first = one else return other
  min(first, other else first)
}
