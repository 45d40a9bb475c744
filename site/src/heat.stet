// The scale of colors for waits, which the diagram, the lists and the strip all share.
import ./rules/weekly { day, hour }

// The shortest wait of each level. Level n is drawn by the class heat-n.
pub const floors = [0, 4 * hour, 12 * hour, day, 2 * day, 3 * day, 4 * day]

pub fn level(wait: Int) -> Int { floors.count(floor => floor <= wait) - 1 }

expect [0, 239, 240, day, 30 * day].map(level) == [0, 0, 1, 3, 6]
