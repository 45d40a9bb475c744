import test_tabs { open_tab }
import ./page_helpers { answer, arrivals, names, open_trio }

with test_tabs

test "an example replaces your team only if you agree, and Undo brings yours back" {
  tab = open_trio([])
  tab.type("Who has the news", "Cy")
  for reply in ["Cancel", "Replace"] {
    expect names(tab) == ["Ann", "Bo", "Cy"]
    tab.click("Teams")
    tab.click("Example: A desk that never closes")
    tab.click(reply)
  }

  expect names(tab)[0] == "Rosa"
  tab.press("ctrl+z")
  expect arrivals(tab) == "Cy Fri 15:00, Ann never, Bo never"
  expect answer(tab) == "it never reaches Ann and Bo."
  tab.click("Redo")
  tab.reload()
  expect names(tab)[0] == "Rosa"
}

test "another tab's smaller team is followed, and can't be undone from here" {
  (tab, other) = (open_trio([]), open_tab("/"))
  tab.click("Teams")
  tab.click("Example: Five continents")
  tab.click("Replace")
  tab.type("Who has the news", "Kenji")
  expect not tab.is_disabled("Undo")
  other.click("Teams")
  other.click("Example: Everything through head office")
  expect arrivals(tab).starts_with("Helen Fri 15:00, Grace Mon 10:00, Farid Tue 14:00")
  expect tab.is_disabled("Undo")
}

test "a saved team that can't be read is reported" {
  tab = open_tab("/")
  warning = "Your saved team couldn’t be read, so this is an example."
  expect not tab.is_visible(warning)
  tab.store(:local, "team", `{"people":[],"links":[]}`)
  tab.reload()
  expect tab.is_visible(warning) and names(tab)[0] == "Maya"
}
