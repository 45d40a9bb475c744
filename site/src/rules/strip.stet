// How long one person's news takes to get round, for each minute of the week at which it may break.
import ./briefing { Briefing, News }
import ./network { Network, stays_open }
import ./spread { Spread }
import ./team { Team }
import ./weekly { day, week }

// News that breaks from `from` up to `to` reaches its last hearer at `done`, or at once if that
// time has passed. These times are on the clock of the person who has the news.
pub data Stretch { from: Int, to: Int, done: Int }

pub fn Stretch.wait_at(self, start: Int) -> Int { max(@done - start, 0) }

// The stretches cover the week in order. The waits leave out the `missed` people who never hear.
pub data Strip { stretches: List<Stretch>, missed: Int }

// A minute at which the wait jumps up, because a chance to pass the news on has just gone.
pub data Peak { key start: Int, wait: Int }

// One search answers for a whole stretch, so a week takes about ten of them and not 10,080.
pub fn Strip.new(network: Network, source: Size, offset: Int) -> Strip {
  var strip = Strip { stretches: [], missed: 0 }, from = 0
  while from < week {
    news = News { source, start: from - offset }
    spread = Spread(network, news)
    to = route_closes(network, spread.story, week - offset) + offset
    done = from + spread.wait(news)
    if edit strip.stretches.last() is some(previous) and previous.done == done {
      previous.to = to
    } else {
      strip.stretches.push(Stretch { from, to, done })
    }

    strip.missed = spread.heard.count(time => time is none)
    from = to
  }

  strip
}

// Returns a strip for each person.
pub fn strips_of(team: Team) -> List<Strip> {
  network = Network(team)
  List.filled_by(team.people.size, source => Strip(network, source, team.people[source].offset))
}

// Returns a time, no later than `limit`, until which each link that the story uses stays open.
// Until then, later news can take the same route, as `one_search_serves` in promises.stet proves.
pub fn route_closes(network: Network, story: [Briefing], limit: Int) -> Int {
  claim every step in story { stays_open(network.team, step, result) }

  var closes = limit
  for step in story { closes = min(closes, network.open_until(step)) }
  closes
}

pub fn Strip.wait_at(self, start: Int) -> Int {
  minute = start.floor_mod(week)
  stretch = @stretches.first_where(it => minute < it.to) else panic("a strip covers the week")
  stretch.wait_at(minute)
}

pub fn Strip.worst(self) -> Int { @stretches.map(it => it.wait_at(it.from)).max() else 0 }

// Returns the sum of the waits from every minute of the week.
pub fn Strip.total(self) -> Int {
  @stretches.sum(it => triangle(it.wait_at(it.from)) - triangle(it.wait_at(it.to)))
}

fn triangle(n: Int) -> Int { n * (n + 1) / 2 }

pub fn Strip.average(self) -> Int { (@total() + week / 2) / week }

// Returns the worst times for news to break, at most one a day, with the longest wait first.
pub fn Strip.peaks(self) -> List<Peak> {
  starts = @stretches.map(it => Peak { start: it.from, wait: it.wait_at(it.from) })
  jumps = starts.filter(peak => peak.wait > @wait_at(peak.start - 1))
  var worst = List<Peak>()
  for peak in jumps.sorted_by(jump => -jump.wait) {
    if worst.all(other => other.start / day != peak.start / day) { worst.push(peak) }
  }

  worst
}
