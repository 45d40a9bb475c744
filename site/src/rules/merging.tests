import ./helpers { ann_bo_and_cy, on_day, one_way, two_way }
import ./schedule { weekdays }
import ./team { Kind, Person }
import ./weekly { hour }

// Ann and Bo both work from 14:00 to 17:00 on her clock, which is from 09:00 to 12:00 on his.
fn first_merger(link: Link, suggested: Link) -> Link? {
  mergers(ann_bo_and_cy([link]), link, suggested).first()
}

fn meeting(meets: Schedule) -> Link { two_way(0, :meeting, 1, meets: meets) }

const tuesday = on_day(1, 16 * hour + 30, 17 * hour)
const friday = on_day(4, 16 * hour + 30, 17 * hour)
const tuesday_and_friday = [false, true, false, false, true, false, false]

test "a meeting becomes a chat, and keeps its ends and its times" {
  expect first_merger(one_way(1, :meeting, 0, meets: tuesday), two_way(0, :chat, 1))
    == two_way(1, :chat, 0, meets: tuesday)
}

test "a link that becomes a note goes each way that either of the two does" {
  kind = each(Kind.meeting, Kind.chat)
  expect first_merger(one_way(0, kind, 1), one_way(0, :note, 1)) == one_way(0, :note, 1)
  expect first_merger(one_way(1, kind, 0), one_way(0, :note, 1)) == two_way(1, :note, 0)
  expect first_merger(two_way(0, kind, 1), one_way(0, :note, 1)) == two_way(0, :note, 1)
}

test "a note gains its way back" {
  expect first_merger(one_way(0, :note, 1), one_way(1, :note, 0)) == two_way(0, :note, 1)
}

test "a note becomes a chat only if its writer works whenever its reader does" {
  mornings = Schedule { days: weekdays, from: 9 * hour, to: 12 * hour }
  team = Team.of([Person { name: "Ann" }, Person { name: "Bo", hours: [mornings] }], [])
  chat = two_way(0, :chat, 1)
  expect mergers(team, one_way(0, :note, 1), chat) == [chat]
  expect mergers(team, one_way(1, :note, 0), chat).is_empty()
}

test "a chat or a note isn't cut down to a meeting" {
  expect first_merger(one_way(0, each(Kind.chat, Kind.note), 1), meeting(friday)) is none
}

test "a link between other people isn't changed" {
  expect first_merger(one_way(0, :note, 2), one_way(each(0, 2), :note, 1)) is none
}

test "a meeting gains a day" {
  expect first_merger(meeting(tuesday), meeting(friday))
    == meeting(Schedule { ..tuesday, days: tuesday_and_friday })
}

test "it does so on its own clock, where that may be another day" {
  people = [Person { name: "Ann", offset: -8 * hour }, Person { name: "Bo", offset: 9 * hour }]
  on_wednesday = two_way(1, :meeting, 0, meets: on_day(2, 9 * hour, 10 * hour))
  on_thursday_for_ann = meeting(on_day(3, 16 * hour + 30, 17 * hour))
  expect mergers(Team.of(people, []), on_wednesday, on_thursday_for_ann).first() is some(merged)
    and merged.from == 1
    and merged.meets
      == Schedule { ..on_wednesday.meets, days: [false, false, true, false, true, false, false] }
}

test "a meeting runs longer if the slot adjoins it" {
  (early, whole) = (on_day(1, 16 * hour, 16 * hour + 30), on_day(1, 16 * hour, 17 * hour))
  expect first_merger(meeting(early), meeting(tuesday)) == meeting(whole)
  expect first_merger(meeting(tuesday), meeting(early)) == meeting(whole)
}

test "it isn't stretched over a gap, even one in which they never both work" {
  expect first_merger(meeting(on_day(1, 15 * hour, 16 * hour)), meeting(tuesday)) is none
  expect first_merger(meeting(on_day(2, 14 * hour, 15 * hour)), meeting(tuesday)) is none
}

test "a meeting that carries no news is moved" {
  expect first_merger(meeting(on_day(5, 10 * hour, 11 * hour)), meeting(friday)) == meeting(friday)
}
