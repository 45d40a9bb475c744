// Sets of minutes that repeat every week.
//
// A time is a count of minutes from a Monday's midnight. It may be negative, or run on into later
// weeks.

pub const hour = 60
pub const day = 24 * hour
pub const week = 7 * day

// The minutes of a week from `from` up to, but not including, `to`.
pub data Span { from: Int, to: Int } where 0 <= from < to <= week

// The spans are in no particular order, and may overlap.
pub data Weekly { spans: List<Span> = [] }

pub fn Span.has(self, time: Int) -> Bool { @from <= time.floor_mod(week) < @to }

pub fn Weekly.has(self, time: Int) -> Bool { @spans.any(span => span.has(time)) }

pub fn Weekly.is_empty(self) -> Bool { @spans.is_empty() }

// Returns `length` minutes in a row, which may run over the end of the week.
pub fn Weekly.run(start: Int, length: Int) -> Weekly {
  require 0 < length <= week
  claim every time: Int {
    result.has(time) == ((time - start).floor_mod(week) < length)
  }

  from = start.floor_mod(week)
  to = from + length
  if to <= week { return Weekly { spans: [Span { from, to }] } }
  Weekly { spans: [Span { from, to: week }, Span { from: 0, to: to - week }] }
}

pub fn Weekly.add(edit self, other: Weekly) {
  claim every time: Int { @has(time) == ((old self).has(time) or other.has(time)) }

  @spans.extend(other.spans)
}

pub fn Weekly.overlap(self, other: Weekly) -> Weekly {
  claim every time: Int { result.has(time) == (@has(time) and other.has(time)) }

  var shared = Weekly {}
  for span in @spans { shared.add(other.within(span)) }
  shared
}

fn Weekly.within(self, limit: Span) -> Weekly {
  claim every time: Int { result.has(time) == (@has(time) and limit.has(time)) }

  var spans = List<Span>()
  for span in @spans {
    (from, to) = (max(span.from, limit.from), min(span.to, limit.to))
    if from < to { spans.push(Span { from, to }) }
  }

  Weekly { spans }
}

// Whether the set has every minute that `other` has.
pub fn Weekly.covers(self, other: Weekly) -> Bool {
  claim result == every time: Int {
    if other.has(time) { @has(time) }
  }

  var checked = 0
  while other.next(checked) is some(start) and start < week {
    invariant every minute in 0..checked {
      if other.has(minute) { @has(minute) }
    }

    if not @has(start) { return false }
    checked = @lasts_until(start)
  }

  // Every later week is like the first.
  prove every time: Int {
    if other.has(time) { @has(time) }
  } by {
    prove other.has(time.floor_mod(week)) == other.has(time)
  }

  true
}

// Returns the first minute of the set that isn't before `time`.
pub fn Weekly.next(self, time: Int) -> Int? {
  claim (result is none) == @is_empty()
  claim if result is some(first) { first >= time and @has(first) }
  claim every later: Int {
    if later >= time and @has(later) { result is some(first) and first <= later }
  }

  var soonest: Int? = none
  for span in @spans {
    first = span.next(time)
    soonest = min(first, soonest else first)
  }

  soonest
}

// Returns a later time up to which the set goes on without a break. It may go on beyond that too.
pub fn Weekly.lasts_until(self, time: Int) -> Int {
  claim result > time
  claim if @has(time) {
    every later in time..result { @has(later) }
  }

  span = @spans.first_where(span => span.has(time)) else return time + 1
  time + (span.to - time.floor_mod(week))
}

fn Span.next(self, time: Int) -> Int {
  claim result >= time and @has(result)
  claim every later: Int {
    if later >= time and @has(later) { result <= later }
  }

  minute = time.floor_mod(week)
  if minute < @to { time + max(@from - minute, 0) } else { time + (week - minute + @from) }
}

// Returns the start and end of each unbroken run of the set's minutes, cut off at `from` and `to`.
pub fn Weekly.between(self, from: Int, to: Int) -> List<(Int, Int)> {
  var runs = List<(Int, Int)>(), end = from
  while @next(end) is some(start) and start < to {
    end = start
    while end < to and @has(end) { end = @lasts_until(end) }
    runs.push((start, min(end, to)))
  }

  runs
}

// Returns the whole of each unbroken run that begins in the week from `start`. If the set has every
// minute, that week is its one run.
pub fn Weekly.runs_in_week(self, start: Int) -> List<(Int, Int)> {
  (from, to) = (start - 1, start + 2 * week)
  runs = @between(from, to)
  if runs == [(from, to)] { return [(start, start + week)] }
  runs.filter(run => start <= run.0 < start + week)
}
