import test_tabs
import ../page_helpers { answer, ask, briefings, open_group }
import ../rules/helpers { group_of }
import ../rules/schedule { Schedule, weekdays }

with test_tabs

test "a meeting passes news among its guests while its host is off" {
  meets = Schedule { days: weekdays, from: 120, to: 135 }
  tab = open_group([-8, 0, 0], group_of("Stand-up", :meeting, [0, 1, 2], meets: meets))
  ask(tab, "Bo", "Monday", "10:14")
  expect briefings(tab) == ["Cy Mon 10:14 (at once) from Bo, in Stand-up"]
  ask(tab, "Bo", "Monday", "10:15")
  expect briefings(tab) == ["Cy Tue 10:00 (+23h 45m) from Bo, in Stand-up"]
  expect answer(tab) == "it never reaches Ann."
}

test "a channel is read in each member's hours, and a listener posts nothing" {
  (speakers, listeners): (List<Size>, List<Size>) = each(([0, 1, 2], []), ([0, 1], [2]))
  tab = open_group([0, -8, 9], group_of("News", :note, speakers, listeners: listeners))
  ask(tab, "Ann", "Friday", "16:00")
  expect briefings(tab)
    == ["Bo Fri 09:00 (+1h) from Ann, in News", "Cy Mon 09:00 (+2d 8h) from Ann, in News"]
  ask(tab, "Cy", "Friday", "16:00")
  expect briefings(tab).size == if listeners.is_empty() { 2 } else { 0 }
}

test "a live chat is relayed by whoever works with both" {
  tab = open_group([0, -5, -8], group_of("Talk", :chat, [0, 1, 2]))
  ask(tab, "Ann", "Monday", "09:00")
  expect briefings(tab)
    == ["Bo Mon 09:00 (+5h) from Ann, in Talk", "Cy Mon 09:00 (+8h) from Bo, in Talk"]
}

test "but not by someone who only listens" {
  tab = open_group([0, -5, -8], group_of("Talk", :chat, [0, 2], listeners: [1]))
  ask(tab, "Ann", "Monday", "09:00")
  expect briefings(tab) == ["Bo Mon 09:00 (+5h) from Ann, in Talk"]
  expect answer(tab) == "it never reaches Cy."
}
