import ./helpers { one_way }

fn trio() -> Team {
  people = ["Ann", "Bo", "Cy"].map(name => Person { name })
  Team.of(people, [one_way(0, :chat, 1), one_way(2, :note, 0), one_way(1, :note, 2)])
}

test "removing someone leaves the other links joining the same people" {
  var team = trio()
  team.remove_person(1)
  expect team.people.map(person => person.name) == ["Ann", "Cy"]
  expect team.links == [one_way(1, :note, 0)]
}

test "removing a link leaves the others in order" {
  expect trio().without_link(1).links == [one_way(0, :chat, 1), one_way(1, :note, 2)]
}

test "a team reads back from JSON, unless it's empty or links to a stranger" {
  text = json.encode(trio())
  expect json.try_decode<Team>(text) == trio()
  expect json.try_decode<Team>(text.replace(`"to":2`, `"to":3`)) is none
  expect json.try_decode<Team>(`{"people":[],"links":[]}`) is none
}
