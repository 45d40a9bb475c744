import ./helpers { PersonSketch, ann_bo_and_cy, on_day, plain_slots, two_way }
import ./network { open_by_link }
import ./schedule { Offset }
import ./weekly { hour }

test "the slots are at each end of the hours that two people share" {
  people = ann_bo_and_cy([]).people
  found = slots(people[1], people[0])
  expect found.size == 10
  expect found[..2] == [on_day(0, 9 * hour, 9 * hour + 30), on_day(0, 11 * hour + 30, 12 * hour)]
  expect slots(people[0], people[2]).is_empty()
}

fn slots_of_two_who_work(hours: [Schedule], offset: Offset) -> List<Schedule> {
  slots(Person { name: "Ann", offset, hours }, Person { name: "Bo", offset, hours })
}

test "a stretch isn't cut where the week begins in UTC" {
  // That's at 09:00 on Monday in Tokyo.
  expect slots_of_two_who_work([on_day(0, 8 * hour + 45, 17 * hour)], 9 * hour)
    == [on_day(0, 8 * hour + 45, 9 * hour + 15), on_day(0, 16 * hour + 30, 17 * hour)]
}

test "extra hours that run on from the working day are one stretch with it" {
  hours = [on_day(2, 9 * hour, 17 * hour), on_day(2, 17 * hour, 17 * hour + 10)]
  expect slots_of_two_who_work(hours, 0)
    == [on_day(2, 9 * hour, 9 * hour + 30), on_day(2, 16 * hour + 40, 17 * hour + 10)]
}

test "two who never stop can meet at either end of the host's week" {
  expect slots_of_two_who_work([Schedule { days: [true; 7], from: 0, to: 0 }], 9 * hour)
    == [on_day(0, 0, 30), on_day(6, 23 * hour + 30, 0)]
}

test "the slots agree with a look at every minute" (host: PersonSketch, guest: PersonSketch) {
  team = Team.of([host.person(), guest.person()], [])
  expect slots(team.people[0], team.people[1]) == plain_slots(team, 0, 1)
}

test "a meeting in any slot can carry news" (host: PersonSketch, guest: PersonSketch) {
  team = Team.of([host.person(), guest.person()], [])
  for slot in slots(team.people[0], team.people[1]) {
    expect not open_by_link(team, two_way(0, :meeting, 1, meets: slot), 0, 1).is_empty()
  }
}

test "a meeting that's turned round is still held at the same moments" (
  host: PersonSketch,
  guest: PersonSketch,
  meets: Schedule,
) {
  team = Team.of([host.person(), guest.person()], [])
  turned = reversed(team, two_way(0, :meeting, 1, meets: meets))
  (before, after) =
    (meets.in_utc(team.people[0].offset), turned.meets.in_utc(team.people[1].offset))
  expect (turned.from, turned.to) == (1, 0)
  expect before.spans.sorted_by(span => span.from) == after.spans.sorted_by(span => span.from)
}
