// The scale of colors for waits, which the diagram, the lists and the strip all share.
import ./rules/strip { Stretch }
import ./rules/weekly { day, hour }

// The shortest wait of each level. Level n is drawn by the class heat-n.
pub const floors = [0, 4 * hour, 12 * hour, day, 2 * day, 3 * day, 4 * day]

pub fn level(wait: Int) -> Int { floors.count(floor => floor <= wait) - 1 }

expect [0, 239, 240, day, 30 * day].map(level) == [0, 0, 1, 3, 6]

// A part of a strip that's all one color. Its wait falls steadily from `first` to `last`.
pub data Band { key from: Int, to: Int, first: Int, last: Int, level: Int }

pub fn bands(stretches: [Stretch]) -> List<Band> {
  var found = List<Band>()
  for stretch in stretches {
    var from = stretch.from
    while from < stretch.to {
      crossings = floors.map(floor => stretch.done - floor).filter(time => time > from)
      to = min(crossings.min() else stretch.to, stretch.to)
      (first, last) = (stretch.wait_at(from), stretch.wait_at(to))
      found.push(Band { from, to, first, last, level: level(last) })
      from = to
    }
  }

  found
}

test "a stretch is cut wherever its wait falls to another level, and where it reaches zero" {
  expect bands([Stretch { from: 0, to: 600, done: 300 }]) == [
    Band { from: 0, to: 60, first: 300, last: 240, level: 1 },
    Band { from: 60, to: 300, first: 240, last: 0, level: 0 },
    Band { from: 300, to: 600, first: 0, last: 0, level: 0 },
  ]
}
