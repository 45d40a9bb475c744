// Where people and links are drawn on the diagram.
import ./rules/team { Link, Spot, Team }

pub data Point { x: F64, y: F64 }

pub fn Point.distance(self, other: Point) -> F64 { (@x - other.x).hypot(@y - other.y) }

// On a phone the diagram is turned on its side, so that left to right becomes top to bottom. The
// margins leave room for the labels of someone who is right at an edge.
pub table Stage | width: F64 | height: F64 | side: F64 | top: F64 | bottom: F64 {
  wide          | 1000.0     | 440.0       | 75.0      | 52.0     | 100.0
  tall          | 460.0      | 860.0       | 62.0      | 52.0     | 104.0
}

fn Stage.room(self) -> Point {
  Point { x: @width - 2.0 * @side, y: @height - @top - @bottom }
}

pub fn Stage.point(self, spot: Spot) -> Point {
  (across, down) = if self == :wide { (spot.x, spot.y) } else { (spot.y, spot.x) }
  Point { x: @side + @room().x * F64(across) / 1000.0, y: @top + @room().y * F64(down) / 1000.0 }
}

// Returns the spot that's nearest to a point, which may be outside the diagram.
pub fn Stage.spot(self, point: Point) -> Spot {
  across = (1000.0 * (point.x - @side) / @room().x).round().to_int_clamped(0, 1000)
  down = (1000.0 * (point.y - @top) / @room().y).round().to_int_clamped(0, 1000)
  if self == :wide { Spot { x: across, y: down } } else { Spot { x: down, y: across } }
}

// A link that's dropped this near to someone goes to them.
const reach = 55.0

pub fn Stage.person_at(self, team: Team, point: Point) -> Size? {
  var nearest: Size? = none, least = reach
  for at, person in team.people {
    distance = @point(person.spot).distance(point)
    if distance < least { (nearest, least) = (some(at), distance) }
  }

  nearest
}

// A link is drawn as a curve through `middle`, where its button is.
pub data Wire { from: Point, middle: Point, to: Point }

const lane_width = 44.0

// Several links between the same two people bow out in lanes of their own.
pub fn Stage.wire(self, team: Team, at: Size) -> Wire {
  link = team.links[at]
  @wire_in_lane(team, link, count_alongside(team.links[..at], link))
}

// A link that's only suggested takes the next lane out, and leaves the others where they are.
pub fn Stage.proposed_wire(self, team: Team, link: Link) -> Wire {
  @wire_in_lane(team, link, count_alongside(team.links, link))
}

fn count_alongside(links: [Link], link: Link) -> Int {
  links.count(other => other.touches(link.from) and other.touches(link.to))
}

fn Stage.wire_in_lane(self, team: Team, link: Link, lane: Int) -> Wire {
  (from, to) = (@point(team.people[link.from].spot), @point(team.people[link.to].spot))
  middle_lane = F64(count_alongside(team.links, link) - 1) / 2.0
  side = if link.from < link.to { 1.0 } else { -1.0 }
  bow = side * lane_width * (F64(lane) - middle_lane) / max(from.distance(to), 1.0)
  x = (from.x + to.x) / 2.0 - (to.y - from.y) * bow
  y = (from.y + to.y) / 2.0 + (to.x - from.x) * bow
  Wire { from, middle: Point { x, y }, to }
}

pub fn Wire.path(self) -> Text {
  x = 2.0 * @middle.x - (@from.x + @to.x) / 2.0
  y = 2.0 * @middle.y - (@from.y + @to.y) / 2.0
  "M{@from.x} {@from.y} Q{x} {y} {@to.x} {@to.y}"
}

pub fn Wire.degrees(self) -> F64 { (@to.y - @from.y).atan2(@to.x - @from.x).to_degrees() }

// Returns a spot that's as far as can be from everyone, and from the buttons of their links.
pub fn free_spot(team: Team) -> Spot {
  stage = Stage.wide
  buttons = List.filled_by(team.links.size, at => stage.wire(team, at).middle)
  taken = team.people.map(person => stage.point(person.spot)) + buttons
  grid = List.filled_by(33, i => Spot { x: i / 3 * 100, y: i % 3 * 500 })
  roomiest = grid.max_by(spot => {
    taken.map(point => point.distance(stage.point(spot)).to_int_clamped(0, 1000)).min() else 0
  })

  roomiest else panic("the grid has spots")
}
