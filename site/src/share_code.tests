import ./rules/helpers { Sketch }
import ./rules/team { Person }

test "a team reads back" (sketch: Sketch) {
  expect write(sketch.team()) is some(code) and read(code) == sketch.team()
}

test "a team that's too large isn't shared" {
  expect write(Team.of(List.filled(60, Person { name: "Zoë" }), [])) is not none
  expect write(Team.of(List.filled(61, Person { name: "Zoë" }), [])) is none
}
