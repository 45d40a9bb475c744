// Where people and links are drawn on the diagram.
import ./rules/team { Link, Spot, Team }

pub data Point { x: F64, y: F64 }

pub fn Point.distance(self, other: Point) -> F64 { (@x - other.x).hypot(@y - other.y) }

// On a phone the diagram is turned on its side, so that left to right becomes top to bottom. The
// margins leave room for the labels of someone who is right at an edge.
pub table Stage | width: F64 | height: F64 | side: F64 | top: F64 | bottom: F64 {
  wide          | 1000.0     | 440.0       | 75.0      | 52.0     | 100.0
  tall          | 460.0      | 860.0       | 62.0      | 52.0     | 104.0
}

fn Stage.room(self) -> Point {
  Point { x: @width - 2.0 * @side, y: @height - @top - @bottom }
}

pub fn Stage.point(self, spot: Spot) -> Point {
  (across, down) = if self == :wide { (spot.x, spot.y) } else { (spot.y, spot.x) }
  Point { x: @side + @room().x * F64(across) / 1000.0, y: @top + @room().y * F64(down) / 1000.0 }
}

// Returns the spot that's nearest to a point, which may be outside the diagram.
pub fn Stage.spot(self, point: Point) -> Spot {
  across = (1000.0 * (point.x - @side) / @room().x).round().to_int_clamped(0, 1000)
  down = (1000.0 * (point.y - @top) / @room().y).round().to_int_clamped(0, 1000)
  if self == :wide { Spot { x: across, y: down } } else { Spot { x: down, y: across } }
}

// A link that's dropped this near to someone goes to them.
const reach = 55.0

pub fn Stage.person_at(self, team: Team, point: Point) -> Size? {
  var nearest: Size? = none, least = reach
  for at, person in team.people {
    distance = @point(person.spot).distance(point)
    if distance < least { (nearest, least) = (some(at), distance) }
  }

  nearest
}

// A link is drawn as a curve through `middle`, where its button is.
pub data Wire { from: Point, middle: Point, to: Point }

// How far to the side a link may bow, with the straightest first.
const bows = [0.0, 22.0, -22.0, 44.0, -44.0, 66.0, -66.0, 88.0, -88.0, 110.0, -110.0]
const button_room = 36.0
const face_room = 58.0
const face_radius = 28
const label_depth = 86.0

// Each link bows just enough to keep its button clear of the people and of the buttons before it.
// So adding a link never moves the others. If it can't keep clear, it goes where it covers least.
pub fn Stage.wires(self, team: Team) -> List<Wire> {
  faces = team.people.map(person => @point(person.spot))
  var wires = List<Wire>(), taken = copy faces
  for link in team.links {
    choices = bows
      .map(bow => Wire.bowed(faces[link.from], faces[link.to], bow))
      .filter(wire => @has_inside(wire.middle))
    chosen = choices.first_where(wire => is_clear(wire.middle, faces, wires))
      else choices.max_by(wire => room_at(wire.middle, taken))
      else panic("a straight link is inside the diagram")
    wires.push(chosen)
    taken.push(chosen.middle)
  }

  wires
}

fn Stage.has_inside(self, point: Point) -> Bool {
  edge = button_room / 2.0
  edge < point.x < @width - edge and edge < point.y < @height - edge
}

// Returns the distance to the nearest point that's taken.
fn room_at(point: Point, taken: [Point]) -> Int {
  taken.map(other => other.distance(point).to_int_clamped(0, 1000)).min() else 1000
}

fn is_clear(point: Point, faces: [Point], wires: [Wire]) -> Bool {
  faces.all(face => face.distance(point) >= face_room and not is_on_label(face, point))
    and wires.all(wire => wire.middle.distance(point) >= button_room)
}

fn is_on_label(face: Point, point: Point) -> Bool {
  (point.x - face.x).abs() < face_room and 0.0 < point.y - face.y < label_depth
}

fn Wire.bowed(from: Point, to: Point, bow: F64) -> Wire {
  share = bow / max(from.distance(to), 1.0)
  x = (from.x + to.x) / 2.0 - (to.y - from.y) * share
  y = (from.y + to.y) / 2.0 + (to.x - from.x) * share
  Wire { from, middle: Point { x, y }, to }
}

pub fn Wire.path(self) -> Text {
  x = 2.0 * @middle.x - (@from.x + @to.x) / 2.0
  y = 2.0 * @middle.y - (@from.y + @to.y) / 2.0
  "M{@from.x} {@from.y} Q{x} {y} {@to.x} {@to.y}"
}

pub fn Wire.degrees(self) -> F64 { (@to.y - @from.y).atan2(@to.x - @from.x).to_degrees() }

// Returns a spot that's as far as can be from everyone, and from the buttons of their links.
pub fn free_spot(team: Team) -> Spot {
  stage = Stage.wide
  buttons = stage.wires(team).map(wire => wire.middle)
  taken = team.people.map(person => stage.point(person.spot)) + buttons

  // Three rows leave room for the labels. Once those are full, people go in between.
  spot = roomiest(11, 3, taken)
  if room_at(stage.point(spot), taken) >= face_radius { spot } else { roomiest(21, 5, taken) }
}

fn roomiest(columns: Size, rows: Size, taken: [Point]) -> Spot {
  grid = List.filled_by(columns * rows, i => Spot {
    x: i / rows * 1000 / (columns - 1),
    y: i % rows * 1000 / (rows - 1),
  })

  grid.max_by(spot => room_at(Stage.wide.point(spot), taken)) else panic("the grid has spots")
}
