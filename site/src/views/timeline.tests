import test_tabs { BrowserTab, css }
import ../page_helpers { open_trio }
import ../rules/helpers { one_way }

with test_tabs

// In these tests the news takes 66 hours, and the drawing has 8 more on each side. Those 82 hours
// fill the 888 units after the names.
fn hours_in(tab: BrowserTab, selector: Str, name: Str) -> F64? {
  x = try (try tab.attribute(css(selector), name)).to_float()
  ((x - 96.0) * 820.0 / 888.0).round() / 10.0
}

test "the timeline puts each shift and each arrival at its time" {
  tab = open_trio([one_way(0, :note, 2), one_way(2, :note, 1)])
  tab.type("Time the news breaks", "20:00")
  tab.click("Timeline")
  expect tab.texts(css(".timeline .day")) == ["Fri", "Sat", "Sun", "Mon"]
  expect tab.count(css(".hop")) == 2

  // Cy hears at midnight, and is in the second row. Bo hears at 14:00, and is in the third.
  expect hours_in(tab, `.timeline circle[cy="53"]`, "cx") == 8.0
  expect hours_in(tab, `.timeline circle[cy="99"]`, "cx") == 60.0
  expect hours_in(tab, `.timeline circle[cy="145"]`, "cx") == 74.0
  expect hours_in(tab, `.timeline rect[y="88"]`, "x") == 60.0
  expect hours_in(tab, `.timeline rect[y="134"]:first-of-type`, "x") == 2.0
  expect tab.count(css(`.hop[d*=" 99 Q"][d$=" 145"]`)) == 1
}

test "the days begin at the teller's midnight" {
  tab = open_trio([one_way(2, :note, 0)])
  tab.type("Who has the news", "Cy")
  tab.click("Edit Ann")
  tab.click("Work on Friday")
  tab.type("Work from", "00:00")
  tab.click("Timeline")
  expect hours_in(tab, ".timeline > .midnight:first-of-type", "x1") == 17.0
}

test "adding someone goes back to the diagram" {
  tab = open_trio([])
  tab.click("Timeline")
  tab.click("Add person")
  expect tab.is_visible("Edit Colleague 4")
}
