import test_tabs { css, open_tab, wait }
import ./page_helpers { answer, arrivals, names, open_trio }

with test_tabs

test "an example replaces your team only if you agree, and Undo brings yours back" {
  tab = open_trio([])
  tab.type("Who has the news", "Cy")
  for reply in ["Cancel", "Replace"] {
    expect names(tab) == ["Ann", "Bo", "Cy"]
    tab.click("Teams")
    tab.click("Example: A desk that never closes")
    tab.click(reply)
  }

  expect names(tab)[0] == "Rosa"
  tab.press("ctrl+z")
  expect arrivals(tab) == "Cy Fri 15:00, Ann never, Bo never"
  expect answer(tab) == "it never reaches Ann and Bo."
  tab.click("Redo")
  tab.reload()
  expect names(tab)[0] == "Rosa"
}

test "another tab's smaller team is followed, and can't be undone from here" {
  (tab, other) = (open_trio([]), open_tab("/"))
  tab.click("Teams")
  tab.click("Example: Five continents")
  tab.click("Replace")
  tab.type("Who has the news", "Kenji")
  expect not tab.is_disabled("Undo")
  other.click("Teams")
  other.click("Example: Everything through head office")
  expect arrivals(tab).starts_with("Helen Fri 15:00, Grace Mon 10:00, Farid Tue 14:00")
  expect tab.is_disabled("Undo")
}

test "a saved team that can't be read is reported" {
  tab = open_tab("/")
  warning = "Your saved team couldn’t be read, so this is an example."
  expect not tab.is_visible(warning)
  tab.store(:local, "team", `{"people":[],"links":[]}`)
  tab.reload()
  expect tab.is_visible(warning) and names(tab)[0] == "Maya"
}

test "on a phone, the page fits and an editor opens in view" {
  tab = open_tab("/")
  tab.resize(360, 740)
  wait(1s)
  expect not tab.overflows_horizontally(css("html"))
  tab.tap("Edit Noah")
  name = tab.bounding_box("Name")
  expect name.y > 0.0 and name.y + name.height < 740.0
  expect tab.is_focused(css("#editor"))
}

test "scrolling past the strip with a finger doesn't change the question, but a tap does" {
  tab = open_tab("/")
  row = css(`svg[aria-label="Priya’s week"]`)
  tab.finger_down(row, 5040.0, 0.5)
  tab.finger_move(row, 5040.0, -6.0)
  tab.finger_up()
  expect arrivals(tab).starts_with("Maya Fri 15:00")
  tab.tap(row)
  expect arrivals(tab).starts_with("Priya Thu 12:00")
}
