import ../samples { Sample }
import ./helpers { Sketch, ann_bo_and_cy, one_way, two_way }
import ./weekly { day, hour }

test "the worst time is the minute after Friday's last chance" {
  strip = Strip(Network(ann_bo_and_cy([two_way(0, :chat, 1)])), 1, -5 * hour)

  // Ann leaves at noon on Bo's clock, and they're next at work together at 09:00.
  expect strip.peaks().map(peak => peak.start) == [4, 0, 1, 2, 3].map(n => n * day + 12 * hour)
  expect strip.peaks().map(peak => peak.wait / hour) == [69, 21, 21, 21, 21]
  expect strip.missed == 1
}

test "someone with no links has no waits, and misses everyone" {
  strip = Strip(Network(ann_bo_and_cy([one_way(0, :note, 1)])), 2, 9 * hour)
  expect (strip.worst(), strip.average(), strip.missed) == (0, 0, 2)
  expect strip.peaks().is_empty()
}

// Looks at every minute of each day for its longest wait that's longer than the minute before's.
fn plain_peaks(waits: [Int]) -> List<Peak> {
  var found = List<Peak>()
  for weekday in 0..7 {
    var worst = Peak { start: 0, wait: 0 }
    for start in weekday * day..(weekday + 1) * day {
      wait = waits[start]
      if wait > waits[(start + week - 1) % week] and wait > worst.wait {
        worst = Peak { start, wait }
      }
    }

    if worst.wait > 0 { found.push(worst) }
  }

  found.sorted_by(peak => (-peak.wait, peak.start))
}

fn compare_with_searches(team: Team, source: Size) {
  (network, offset) = (Network(team), team.people[source].offset)
  strip = strips_of(team)[source]
  var waits = List<Int>()
  for minute in 0..week {
    start = minute - offset
    times = Spread(network, News { source, start }).heard.filter_map(time => time)
    waits.push((times.max() else start) - start)
    expect strip.wait_at(minute) == waits[minute]
    expect strip.missed == team.people.size - times.size
  }

  expect strip.total() == waits.sum()
  expect F64(strip.average()) == (F64(waits.sum()) / 10_080.0).round()
  expect strip.worst() == waits.max()
  expect (strip.peaks().first()?.wait else 0) == waits.max()
  expect strip.peaks() == plain_peaks(waits)
}

test "a strip agrees with a search from each minute" (sketch: Sketch, teller: u8) {
  set_time_limit(120s)
  compare_with_searches(sketch.team(), sketch.someone(teller))
}

test "so does each strip of the examples" {
  set_time_limit(120s)
  for sample in Sample.all {
    for source in 0..sample.team().people.size { compare_with_searches(sample.team(), source) }
  }
}
