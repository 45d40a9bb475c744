import test_tabs { css, open_tab }
import ../page_helpers { ask, open_group }
import ../rules/helpers { group_of }

with test_tabs

test "a group is drawn once, with a line to each member, and a listener's is different" {
  tab = open_group([0, -8, 9], group_of("News", :note, [0], listeners: [2]))
  expect tab.texts(css(".hub")) == ["News"] and tab.is_visible("listens only")
  expect (tab.count(css(".member.speaks")), tab.count(css(".member.speaks .arrow"))) == (1, 0)
  expect (tab.count(css(".member.listens")), tab.count(css(".member.listens .arrow"))) == (1, 1)
}

test "a replay goes into a channel when the news is posted, and out as each member reads it" {
  tab = open_group([0, -8, 9], group_of("News", :note, [0, 1], listeners: [2]))
  ask(tab, "Ann", "Friday", "16:00")
  for (minutes, lit) in [(0, 1), (59, 1), (60, 2), (56 * 60, 3)] {
    tab.type("Time since the news broke", "{minutes}")
    expect (tab.count(css(".hub.lit")), tab.count(css(".member.lit"))) == (1, lit)
  }

  ask(tab, "Cy", "Friday", "16:00")
  expect tab.count(css(".diagram .lit")) == 0
}

test "a chat lights up only when two of its members talk" {
  tab = open_group([0, -5, -8], group_of("Talk", :chat, [0, 1, 2]))
  ask(tab, "Ann", "Monday", "09:00")
  for (minutes, hubs, lines) in [(299, 0, 0), (300, 1, 2), (480, 1, 3)] {
    tab.type("Time since the news broke", "{minutes}")
    expect (tab.count(css(".hub.lit")), tab.count(css(".member.lit"))) == (hubs, lines)
  }
}

test "a hub is moved by a drag or an arrow key, which is saved and can be undone" {
  tab = open_group([0, 0, 0], group_of("Talk", :chat, [0, 1, 2]))
  hub = "Edit the group Talk"
  (before, ann) = (tab.bounding_box(hub), tab.bounding_box("Edit Ann"))
  tab.point_at(hub, 20.0, 20.0)
  tab.pointer_down()
  tab.point_at(hub, 120.0, 20.0)
  tab.pointer_up()
  dragged = tab.bounding_box(hub)
  expect (dragged.x - before.x - 100.0).abs() < 1.0 and tab.is_visible("Who hears when")
  tab.press_in(hub, "right")
  expect tab.bounding_box(hub).x > dragged.x
  tab.press("ctrl+z")
  tab.reload()
  expect tab.bounding_box(hub).x == dragged.x and tab.bounding_box("Edit Ann").x == ann.x
}

test "new hubs cover no one's name, and have theirs clear" {
  tab = open_tab("/")
  tab.resize(1280, 900)
  for _ in 0..3 { tab.click("Add group") }
  for hub in tab.bounding_boxes(css(".tile")) + tab.bounding_boxes(css(".hub b")) {
    for part in [".face", ".person b", ".link-button"] {
      expect not tab.bounding_boxes(css(part)).any(box => box.overlaps(hub))
    }
  }
}
