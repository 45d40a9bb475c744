import ./helpers { group_of, on_day }
import ./team { Team }

// Ann is in Tokyo, and the others in San Francisco.
const people = [
  Person { name: "Ann", offset: 9 * hour },
  Person { name: "Bo", offset: -8 * hour },
  Person { name: "Cy", offset: -8 * hour },
]

const monday = on_day(0, 7 * hour, 8 * hour)
const sunday = on_day(6, 14 * hour, 15 * hour)

test "a meeting moves to its new host's clock" {
  turned = group_of("Sync", :meeting, [0, 1, 2], meets: monday).hosted_by(people, 2)
  expect (turned.host, turned.meets) == (2, sunday)
}

test "when the host leaves, the first in the team's order takes over, even a listener" {
  rest = group_of("Sync", :meeting, [0, 2], listeners: [1], meets: monday).without_member(people, 0)
  expect rest == Group { ..group_of("Sync", :meeting, [2], listeners: [1], meets: sunday), host: 1 }
}

test "when a guest leaves, the host stays" {
  expect group_of("Sync", :meeting, [2, 0, 1], meets: sunday).without_member(people, 1)
    == group_of("Sync", :meeting, [2, 0], meets: sunday)
}

test "someone who is removed leaves every group, and an empty one goes" {
  var team = Team.of(people, [], groups: [
    group_of("Alone", :chat, [0]),
    group_of("Sync", :meeting, [0, 1, 2], meets: monday),
    group_of("News", :note, [2], listeners: [1]),
  ])

  team.remove_person(0)
  expect team.groups == [
    group_of("Sync", :meeting, [0, 1], meets: sunday),
    group_of("News", :note, [1], listeners: [0]),
  ]
}

test "a group reads back from JSON, unless it names a stranger or its host isn't a member" {
  team = Team.of(people, [], groups: [group_of("News", :note, [0], listeners: [2])])
  text = json.encode(team)
  expect json.try_decode<Team>(text) == team

  (whole, damaged) = each(
    (`[2,"listens"]`, `[3,"listens"]`),
    (`[2,"listens"]`, `[-1,"listens"]`),
    (`"host":0`, `"host":1`),
    (`"host":0`, `"host":3`),
    (`[[0,"speaks"],[2,"listens"]]`, `[]`),
  )

  expect json.try_decode<Team>(text.replace(whole, damaged)) is none
}
