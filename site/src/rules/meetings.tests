import ./helpers { PersonSketch, ann_bo_and_cy, on_day, two_way }
import ./network { open_minutes }
import ./weekly { hour }

test "the slots are at each end of the hours that two people share" {
  people = ann_bo_and_cy([]).people
  found = slots(people[1], people[0])
  expect found.size == 10
  expect found[..2] == [on_day(0, 9 * hour, 9 * hour + 30), on_day(0, 11 * hour + 30, 12 * hour)]
  expect slots(people[0], people[2]).is_empty()
}

test "a meeting in any slot can carry news" (host: PersonSketch, guest: PersonSketch) {
  team = Team.of([host.person(), guest.person()], [])
  for slot in slots(team.people[0], team.people[1]) {
    expect not open_minutes(team, two_way(0, :meeting, 1, meets: slot), 0, 1).is_empty()
  }
}

test "a meeting that's turned round is still held at the same moments" (
  host: PersonSketch,
  guest: PersonSketch,
  meets: Schedule,
) {
  team = Team.of([host.person(), guest.person()], [])
  turned = reversed(team, two_way(0, :meeting, 1, meets: meets))
  (before, after) =
    (meets.in_utc(team.people[0].offset), turned.meets.in_utc(team.people[1].offset))
  expect (turned.from, turned.to) == (1, 0)
  expect before.spans.sorted_by(span => span.from) == after.spans.sorted_by(span => span.from)
}
