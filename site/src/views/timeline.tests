import test_tabs { BrowserTab, css }
import ../page_helpers { open_trio }
import ../rules/helpers { one_way }

with test_tabs

// In this test, the drawing shows 82 hours from Friday 12:00 in UTC, in the 888 units after 96.
fn hours_in(tab: BrowserTab, selector: Str, name: Str) -> F64? {
  x = try (try tab.attribute(css(selector), name)).to_float()
  ((x - 96.0) * 820.0 / 888.0).round() / 10.0
}

test "the timeline puts each shift and each arrival at its time" {
  tab = open_trio([one_way(0, :note, 2), one_way(2, :note, 1)])
  tab.type("Time the news breaks", "20:00")
  tab.click("Timeline")
  expect tab.texts(css(".timeline .day")) == ["Fri", "Sat", "Sun", "Mon"]
  expect tab.count(css(".hop")) == 2

  // Cy hears at midnight, and is in the second row. Bo hears at 14:00, and is in the third.
  expect hours_in(tab, `.timeline circle[cy="53"]`, "cx") == 8.0
  expect hours_in(tab, `.timeline circle[cy="99"]`, "cx") == 60.0
  expect hours_in(tab, `.timeline circle[cy="145"]`, "cx") == 74.0
  expect hours_in(tab, `.timeline rect[y="88"]`, "x") == 60.0
  expect hours_in(tab, `.timeline rect[y="134"]:first-of-type`, "x") == 2.0
}

test "adding someone goes back to the diagram" {
  tab = open_trio([])
  tab.click("Timeline")
  tab.click("Add person")
  expect tab.is_visible("Edit Colleague 4")
}
