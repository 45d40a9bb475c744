import ./rules/helpers { ann_bo_and_cy, one_way }
import ./rules/team { Person }

// A link's button is 28 wide and a face is 56, so at these distances part of each can be pressed.
const button_shows = 10.0
const face_shows = 28.0

test "links between the same two people are drawn apart, whichever way they point" (
  layout: Layout,
) {
  wires = layout.stage(3).wires(ann_bo_and_cy([one_way(0, :chat, 1), one_way(1, :note, 0)]))
  expect wires[0].middle.distance(wires[1].middle).round() == 44.0
}

test "links that cross over someone hide neither that person nor each other" (layout: Layout) {
  stage = layout.stage(5)
  spots = [(0, 0), (1000, 1000), (0, 1000), (1000, 0), (500, 500)].map(((x, y)) => Spot { x, y })
  people = spots.map(spot => Person { name: "Someone", spot })
  wires = stage.wires(Team.of(people, [one_way(0, :chat, 1), one_way(2, :chat, 3)]))
  expect wires[0].middle.distance(wires[1].middle) >= button_room
  expect wires.all(wire => wire.middle.distance(stage.point(spots[4])) >= face_room)
}

test "a spot is found again from where it's drawn" (layout: Layout, size: u8, spot: Spot) {
  stage = layout.stage(size)
  expect stage.spot(stage.point(spot)) == spot
}

// Places people as "Add person" does.
fn added_one_by_one(size: Size, ends: [(Size, Size)]) -> Team {
  var team = Team.of([Person { name: "Lead" }], [])
  while team.people.size < size {
    team.add_person(Person { name: "Someone", spot: free_spot(team) })
  }

  Team.of(team.people, ends.map(((from, to)) => one_way(from, :chat, to)))
}

fn least_gap(points: [Point]) -> F64 {
  var least = 1000.0
  for at, point in points {
    for other in points[..at] { least = min(least, point.distance(other)) }
  }

  least
}

test "in a team of eight, no link's button hides another's" {
  ends: List<(Size, Size)> = [
    (0, 1), (1, 2), (1, 3), (2, 4), (1, 5), (0, 6), (1, 7), (2, 4), (6, 5), (5, 6), (5, 2), (6, 5),
    (7, 5), (3, 7),
  ]
  wires = Layout.wide.stage(8).wires(added_one_by_one(8, ends))
  expect least_gap(wires.map(wire => wire.middle)) >= button_shows
}

test "the 34th person isn't put on top of someone" {
  people = added_one_by_one(34, []).people
  expect least_gap(people.map(person => Layout.wide.stage(34).point(person.spot))) >= face_shows
}

type TeamSize = Int where 2 <= it <= 30

test "every link can be pressed, with up to three between any two people" (
  layout: Layout,
  size: TeamSize,
  picks: [(u8, u8); 45],
) {
  var ends = List<(Size, Size)>()
  for (one, other) in picks {
    (from, to) = (Int(one) % size, Int(other) % size)
    if from != to and ends.count(it => it == (from, to) or it == (to, from)) < 3 {
      ends.push((from, to))
    }
  }

  wires = layout.stage(size).wires(added_one_by_one(size, ends))
  expect least_gap(wires.map(wire => wire.middle)) >= button_shows
}

test "and so can each of 60 people" (layout: Layout) {
  stage = layout.stage(60)
  people = added_one_by_one(60, []).people
  expect least_gap(people.map(person => stage.point(person.spot))) >= face_shows
}
