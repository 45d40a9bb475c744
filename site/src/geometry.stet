// Where people, links and groups are drawn on the diagram.
import ./rules/team { Link, Spot, Team }

pub data Point { x: F64, y: F64 }

pub fn Point.distance(self, other: Point) -> F64 { (@x - other.x).hypot(@y - other.y) }

// On a phone the diagram is turned on its side, so that left to right becomes top to bottom. The
// margins leave room for the labels of someone who is right at an edge.
pub table Layout | width: F64 | height: F64 | growth: F64 | side: F64 | top: F64 | bottom: F64 {
  wide           | 1000.0     | 440.0       | 55.0        | 75.0      | 52.0     | 100.0
  tall           | 460.0      | 860.0       | 70.0        | 62.0      | 52.0     | 104.0
}

// A layout's height is enough for this many people and hubs. It grows for each one more, as the
// list of arrivals beside it does.
const usual_size = 8

pub data Stage { layout: Layout, width: F64, height: F64 }

pub fn Layout.stage(self, size: Int) -> Stage {
  Stage { layout: self, width: @width, height: @height + @growth * F64(max(size - usual_size, 0)) }
}

pub fn Layout.stage_for(self, team: Team) -> Stage { @stage(team.people.size + team.groups.size) }

fn Stage.room(self) -> Point {
  Point { x: @width - 2.0 * @layout.side, y: @height - @layout.top - @layout.bottom }
}

pub fn Stage.point(self, spot: Spot) -> Point {
  (across, down) = if @layout == :wide { (spot.x, spot.y) } else { (spot.y, spot.x) }
  Point {
    x: @layout.side + @room().x * F64(across) / 1000.0,
    y: @layout.top + @room().y * F64(down) / 1000.0,
  }
}

// A button is placed over the drawing by these, so that it stays on its point as that's scaled.
pub fn Stage.left_percent(self, point: Point) -> F64 { 100.0 * point.x / @width }

pub fn Stage.top_percent(self, point: Point) -> F64 { 100.0 * point.y / @height }

// Returns the spot that's nearest to a point, which may be outside the diagram.
pub fn Stage.spot(self, point: Point) -> Spot {
  across = (1000.0 * (point.x - @layout.side) / @room().x).round().to_int_clamped(0, 1000)
  down = (1000.0 * (point.y - @layout.top) / @room().y).round().to_int_clamped(0, 1000)
  if @layout == :wide { Spot { x: across, y: down } } else { Spot { x: down, y: across } }
}

// A link that's dropped this near to someone goes to them.
const reach = 55.0

pub fn Stage.person_at(self, team: Team, point: Point) -> Size? {
  var nearest: Size? = none, least = reach
  for at, person in team.people {
    distance = @point(person.spot).distance(point)
    if distance < least { (nearest, least) = (some(at), distance) }
  }

  nearest
}

// A link is drawn as a curve through `middle`, where its button is.
pub data Wire { from: Point, middle: Point, to: Point }

// How far to the side a link may bow, with the straightest first.
const bows = [0.0, 22.0, -22.0, 44.0, -44.0, 66.0, -66.0, 88.0, -88.0, 110.0, -110.0]
const button_room = 36.0
const face_room = 58.0
const label_depth = 86.0

// A group's hub and its name take as much room as a person does.
fn Stage.faces(self, team: Team) -> List<Point> {
  team.people.map(person => @point(person.spot)) + team.groups.map(group => @point(group.spot))
}

// Each link bows just enough to keep its button clear of the people and of the buttons before it.
// So adding a link never moves the others. If it can't keep clear, it goes where it covers least.
pub fn Stage.wires(self, team: Team) -> List<Wire> {
  faces = @faces(team)
  var wires = List<Wire>(), taken = copy faces
  for link in team.links {
    choices = bows
      .map(bow => Wire.bowed(faces[link.from], faces[link.to], bow))
      .filter(wire => @has_inside(wire.middle))
    chosen = choices.first_where(wire => is_clear(wire.middle, faces, wires))
      else choices.max_by(wire => room_at(wire.middle, taken))
      else panic("a straight link is inside the diagram")
    wires.push(chosen)
    taken.push(chosen.middle)
  }

  wires
}

fn Stage.has_inside(self, point: Point) -> Bool {
  edge = button_room / 2.0
  edge < point.x < @width - edge and edge < point.y < @height - edge
}

// Returns the distance to the nearest point that's taken.
fn room_at(point: Point, taken: [Point]) -> Int {
  taken.map(other => other.distance(point).to_int_clamped(0, 1000)).min() else 1000
}

fn is_clear(point: Point, faces: [Point], wires: [Wire]) -> Bool {
  faces.all(face => face.distance(point) >= face_room and not is_on_label(face, point))
    and wires.all(wire => wire.middle.distance(point) >= button_room)
}

fn is_on_label(face: Point, point: Point) -> Bool {
  (point.x - face.x).abs() < face_room and 0.0 < point.y - face.y < label_depth
}

pub fn Wire.straight(from: Point, to: Point) -> Wire { Wire.bowed(from, to, 0.0) }

fn Wire.bowed(from: Point, to: Point, bow: F64) -> Wire {
  share = bow / max(from.distance(to), 1.0)
  x = (from.x + to.x) / 2.0 - (to.y - from.y) * share
  y = (from.y + to.y) / 2.0 + (to.x - from.x) * share
  Wire { from, middle: Point { x, y }, to }
}

pub fn Wire.path(self) -> Text {
  x = 2.0 * @middle.x - (@from.x + @to.x) / 2.0
  y = 2.0 * @middle.y - (@from.y + @to.y) / 2.0
  "M{@from.x} {@from.y} Q{x} {y} {@to.x} {@to.y}"
}

pub fn Wire.degrees(self) -> F64 { (@to.y - @from.y).atan2(@to.x - @from.x).to_degrees() }

// Two people who are this far apart don't cover each other's labels.
const label_room = 140

// Returns a spot for a new person or hub. It's clear of everyone's labels in both layouts, or as
// nearly as can be, and is otherwise the furthest from them and from the buttons of their links.
// It's at least `inset` thousandths from each edge.
pub fn free_spot(team: Team, inset: Int = 0) -> Spot {
  size = team.people.size + team.groups.size + 1
  (wide, tall) = (Layout.wide.stage(size), Layout.tall.stage(size))
  (faces, turned_faces) = (wide.faces(team), tall.faces(team))
  taken = faces + wide.wires(team).map(wire => wire.middle)

  (lines, span) = (size.clamp(11, 31), 1000 - 2 * inset)
  grid = List.filled_by(lines * lines, i => Spot {
    x: inset + i / lines * span / (lines - 1),
    y: inset + i % lines * span / (lines - 1),
  })

  best = grid.max_by(spot => {
    apart = min(room_at(wide.point(spot), faces), room_at(tall.point(spot), turned_faces))
    (min(apart, label_room), room_at(wide.point(spot), taken))
  })

  best else panic("the grid has spots")
}
