import ./rules/helpers { ann_bo_and_cy, one_way }
import ./rules/team { Person }

test "links between the same two people are drawn apart, whichever way they point" (stage: Stage) {
  wires = stage.wires(ann_bo_and_cy([one_way(0, :chat, 1), one_way(1, :note, 0)]))
  expect wires[0].middle.distance(wires[1].middle).round() == 44.0
}

test "links that cross over someone hide neither that person nor each other" (stage: Stage) {
  spots = [(0, 0), (1000, 1000), (0, 1000), (1000, 0), (500, 500)].map(((x, y)) => Spot { x, y })
  people = spots.map(spot => Person { name: "Someone", spot })
  wires = stage.wires(Team.of(people, [one_way(0, :chat, 1), one_way(2, :chat, 3)]))
  expect wires[0].middle.distance(wires[1].middle) >= button_room
  expect wires.all(wire => wire.middle.distance(stage.point(spots[4])) >= face_room)
}

test "a spot is found again from where it's drawn" (stage: Stage, spot: Spot) {
  expect stage.spot(stage.point(spot)) == spot
}
