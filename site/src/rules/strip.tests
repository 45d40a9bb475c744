import ./helpers { Sketch, ann_bo_and_cy, one_way, two_way }
import ./weekly { day, hour }

fn searched_wait(network: Network, source: Size, start: Int) -> Int {
  times = Spread(network, News { source, start }).heard.filter_map(time => time)
  (times.max() else start) - start
}

test "the worst time is the minute after Friday's last chance" {
  strip = Strip(Network(ann_bo_and_cy([two_way(0, :chat, 1)])), 1, -5 * hour)

  // Ann leaves at noon on Bo's clock, and they're next at work together at 09:00.
  expect strip.peaks().map(peak => peak.start) == [4, 0, 1, 2, 3].map(n => n * day + 12 * hour)
  expect strip.peaks().map(peak => peak.wait / hour) == [69, 21, 21, 21, 21]
  expect strip.missed == 1
}

test "someone with no links has no waits, and misses everyone" {
  strip = Strip(Network(ann_bo_and_cy([one_way(0, :note, 1)])), 2, 9 * hour)
  expect (strip.worst(), strip.average(), strip.missed) == (0, 0, 2)
  expect strip.peaks().is_empty()
}

test "a strip agrees with a search from each minute" (sketch: Sketch, teller: u8) {
  set_time_limit(120s)
  (team, source) = (sketch.team(), sketch.someone(teller))
  (network, offset) = (Network(team), team.people[source].offset)
  strip = Strip(network, source, offset)
  waits = List.filled_by(week, minute => searched_wait(network, source, minute - offset))
  for minute, wait in waits { expect strip.wait_at(minute) == wait }
  expect strip.total() == waits.sum()
  expect strip.worst() == waits.max()
  expect (strip.peaks().first()?.wait else 0) == waits.max()
}
