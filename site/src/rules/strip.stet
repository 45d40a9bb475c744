// How long one person's news takes to get round, for each minute of the week at which it may break.
import ./briefing { Briefing, News }
import ./network { Network, stays_open }
import ./spread { Spread, ends_at }
import ./schedule { Offset }
import ./lemmas
import ./team { Team }
import ./weekly { day, week }

// News that breaks from `from` up to `to` reaches its last hearer at `done`, or at once if that
// time has passed. These times are on the clock of the person who has the news.
pub data Stretch { from: Int, to: Int, done: Int } where from <= done

pub fn Stretch.wait_at(self, start: Int) -> Int { max(@done - start, 0) }

// Returns the sum of the waits from each of the stretch's minutes.
pub fn Stretch.total(self) -> Int { triangle(@wait_at(@from)) - triangle(@wait_at(@to)) }

// The waits leave out the `missed` people who never hear.
pub type Strip { pub readonly stretches: List<Stretch>, pub readonly missed: Int }
  claim cover(@stretches, week)

// Whether the stretches run in order from 0 up to `end`, with no gap or overlap.
pub spec fn cover(stretches: [Stretch], end: Int) -> Bool {
  (stretches.last()?.to else 0) == end and every i, stretch in stretches {
    0 <= stretch.from < stretch.to <= end
      and stretch.from == (if i == 0 { 0 } else { stretches[i - 1].to })
      and every before in 0..i { stretches[before].to <= stretch.from }
  }
}

// Whether the stretch has the true wait for each of its minutes, on a clock at `offset`.
pub spec fn Stretch.is_right(self, team: Team, source: Size, offset: Int) -> Bool {
  every news: News, spread: Spread {
    if news.source == source
        and @from <= news.start + offset < @to
        and spread.is_right(team, news) {
      ends_at(spread.heard, max(@done - offset, news.start))
    }
  }
}

// Whether the source's news misses this many people, whenever it breaks.
pub spec fn always_misses(team: Team, source: Size, missed: Int) -> Bool {
  every news: News, spread: Spread {
    if news.source == source and spread.is_right(team, news) {
      spread.heard.count(time => time is none) == missed
    }
  }
}

pub spec fn Strip.is_right(self, team: Team, source: Size, offset: Int) -> Bool {
  always_misses(team, source, @missed)
    and every stretch in @stretches { stretch.is_right(team, source, offset) }
}

// A minute at which the wait jumps up, because a chance to pass the news on has just gone.
pub data Peak { key start: Int, wait: Int }

// One search answers for a whole stretch, so a week takes about ten of them and not 10,080.
pub fn Strip.new(network: Network, source: Size, offset: Offset) -> Strip {
  claim terminates
  claim result.is_right(network.team, source, offset)

  var stretches = List<Stretch>(), missed = 0, from = 0
  while from < week {
    decreases week - from
    invariant 0 <= from <= week and cover(stretches, from)
    invariant from == 0 or always_misses(network.team, source, missed)

    // Two right stretches whose news ends at the same time are still right once they're joined.
    invariant every stretch in stretches { stretch.is_right(network.team, source, offset) }

    (next, unreached) = stretch_from(network, source, offset, from)
    if edit stretches.last() is some(previous) and previous.done == next.done {
      previous.to = next.to
    } else {
      stretches.push(next)
    }

    (from, missed) = (next.to, unreached)
  }

  Strip { stretches, missed }
}

// Searches once. Returns the stretch that this answers for, and how many people never hear.
fn stretch_from(network: Network, source: Size, offset: Offset, from: Int) -> (Stretch, Int) {
  require 0 <= from < week
  claim from == result.0.from and from < result.0.to <= week
  claim result.0.is_right(network.team, source, offset)
  claim always_misses(network.team, source, result.1)

  news = News { source, start: from - offset }
  spread = Spread(network, news)
  to = route_closes(network, spread.story, week - offset) + offset
  stretch = Stretch { from, to, done: from + spread.wait(news) }
  proof lemmas.follows_start(network.team, news, spread.story)
  proof lemmas.one_search_is_enough(network.team, news, spread, offset, stretch)
  (stretch, spread.heard.count(time => time is none))
}

// Returns a strip for each person, on their own clock.
pub fn strips_of(team: Team) -> List<Strip> {
  claim result.size == team.people.size
  claim every source, strip in result { strip.is_right(team, source, team.people[source].offset) }

  network = Network(team)
  List.filled_by(team.people.size, source => Strip(network, source, team.people[source].offset))
}

// Returns a time, no later than `limit`, until which each link that the story uses stays open.
// Until then, later news can take the same route, as `one_search_serves` in promises.stet proves.
pub fn route_closes(network: Network, story: [Briefing], limit: Int) -> Int {
  claim every step in story { stays_open(network.team, step, result) }
  claim result == limit or (result < limit and any step in story { step.at < result })

  var closes = limit
  for step in story { closes = min(closes, network.open_until(step)) }
  closes
}

// The wait from a minute of the week, in the stretch that has it.
pub spec fn wait_in(stretches: [Stretch], minute: Int) -> Int {
  stretch = stretches.first_where(it => it.from <= minute < it.to) else return 0
  max(stretch.done - minute, 0)
}

// The sum of the waits from each minute before `end`.
pub spec fn sum_of_waits(stretches: [Stretch], end: Int) -> Int {
  range_list(0, end).sum(minute => wait_in(stretches, minute))
}

pub fn Strip.wait_at(self, start: Int) -> Int {
  claim never panics
  claim result == wait_in(@stretches, start.floor_mod(week))

  minute = start.floor_mod(week)
  stretch = @stretches.first_where(it => minute < it.to) else panic("a strip covers the week")
  stretch.wait_at(minute)
}

pub fn Strip.worst(self) -> Int {
  claim every minute in 0..week { wait_in(@stretches, minute) <= result }
  claim any minute in 0..week { wait_in(@stretches, minute) == result }

  prove every it in @stretches { wait_in(@stretches, it.from) == it.done - it.from }
  @stretches.map(it => it.wait_at(it.from)).max() else 0
}

// Returns the sum of the waits from every minute of the week.
pub fn Strip.total(self) -> Int {
  claim result == sum_of_waits(@stretches, week)

  var total = 0
  for i, it in @stretches {
    invariant total == sum_of_waits(@stretches, if i == 0 { 0 } else { @stretches[i - 1].to })

    proof lemmas.adds_up(@stretches, i, it.to)
    total += it.total()
  }

  total
}

fn triangle(n: Int) -> Int {
  require n >= 0
  claim result == lemmas.sum_up_to(n)

  n * (n + 1) / 2
}

pub fn Strip.average(self) -> Int {
  // It's right to the nearest minute.
  claim -week < 2 * (result * week - sum_of_waits(@stretches, week)) <= week

  (@total() + week / 2) / week
}

// Whether news that breaks at this minute waits longer than it would have a minute sooner.
pub spec fn jumps_at(stretches: [Stretch], minute: Int) -> Bool {
  wait_in(stretches, minute) > wait_in(stretches, (minute - 1).floor_mod(week))
}

// Whether one of the peaks is on the same day as `start`, and waits at least this long.
spec fn has_as_bad(peaks: [Peak], start: Int, wait: Int) -> Bool {
  any peak in peaks { peak.start / day == start / day and peak.wait >= wait }
}

// Whether the longest waits come first, and no day comes twice.
spec fn is_ranked(peaks: [Peak]) -> Bool {
  every i, peak in peaks {
    every before in 0..i {
      peaks[before].wait >= peak.wait and peaks[before].start / day != peak.start / day
    }
  }
}

// Returns the worst times for news to break, at most one a day, with the longest wait first.
pub fn Strip.peaks(self) -> List<Peak> {
  claim every peak in result {
    0 <= peak.start < week
      and peak.wait == wait_in(@stretches, peak.start)
      and jumps_at(@stretches, peak.start)
  }

  claim is_ranked(result)

  // No jump is left out, unless one that's as bad is listed for that day.
  claim every minute in 0..week {
    if jumps_at(@stretches, minute) { has_as_bad(result, minute, wait_in(@stretches, minute)) }
  }

  starts = @stretches.map(it => Peak { start: it.from, wait: it.wait_at(it.from) })
  jumps = starts.filter(peak => peak.wait > @wait_at(peak.start - 1))
  prove every minute in 0..week {
    if jumps_at(@stretches, minute) {
      any peak in jumps {
        peak.start == minute and peak.wait == wait_in(@stretches, minute)
      }
    }
  } by {
    lemmas.begins_a_stretch(@stretches, minute)
  }

  worst_of_each_day(jumps)
}

fn worst_of_each_day(jumps: [Peak]) -> List<Peak> {
  claim is_ranked(result) and every peak in result { jumps.has(peak) }
  claim every jump in jumps { has_as_bad(result, jump.start, jump.wait) }

  longest_first = jumps.sorted_by(jump => -jump.wait)
  var worst = List<Peak>()
  for i, peak in longest_first {
    invariant every seen in longest_first[..i] { has_as_bad(worst, seen.start, seen.wait) }
    invariant every kept in worst {
      jumps.has(kept)
        and every next in i..longest_first.size { kept.wait >= longest_first[next].wait }
    }

    if worst.all(other => other.start / day != peak.start / day) { worst.push(peak) }
  }

  worst
}
