import test_tabs { BrowserTab, css }
import ../page_helpers { open_group, open_trio }
import ../rules/helpers { group_of, on_day, one_way }

with test_tabs

// In these tests the news takes 66 hours, and the drawing has 8 more on each side. Those 82 hours
// fill the 888 units after the names.
fn hours_in(tab: BrowserTab, selector: Str, name: Str) -> F64? {
  x = try (try tab.attribute(css(selector), name)).to_float()
  ((x - 96.0) * 820.0 / 888.0).round() / 10.0
}

test "the timeline puts each shift and each arrival at its time" {
  tab = open_trio([one_way(0, :note, 2), one_way(2, :note, 1)])
  tab.type("Time the news breaks", "20:00")
  tab.click("Timeline")
  expect tab.texts(css(".timeline .day")) == ["Fri", "Sat", "Sun", "Mon"]
  expect tab.count(css(".hop")) == 2

  // Cy hears at midnight, and is in the second row. Bo hears at 14:00, and is in the third.
  expect hours_in(tab, `.timeline circle[cy="53"]`, "cx") == 8.0
  expect hours_in(tab, `.timeline circle[cy="99"]`, "cx") == 60.0
  expect hours_in(tab, `.timeline circle[cy="145"]`, "cx") == 74.0
  expect hours_in(tab, `.timeline rect[y="88"]`, "x") == 60.0
  expect hours_in(tab, `.timeline rect[y="134"]:first-of-type`, "x") == 2.0
  expect tab.count(css(`.hop[d*=" 99 Q"][d$=" 145"]`)) == 1
}

test "the days begin at the teller's midnight" {
  tab = open_trio([one_way(2, :note, 0)])
  tab.type("Who has the news", "Cy")
  tab.click("Edit Ann")
  tab.click("Work on Friday")
  tab.type("Work from", "00:00")
  tab.click("Timeline")
  expect hours_in(tab, ".timeline > .midnight:first-of-type", "x1") == 17.0
}

test "adding someone goes back to the diagram" {
  tab = open_trio([])
  tab.click("Timeline")
  tab.click("Add person")
  expect tab.is_visible("Edit Colleague 4")
}

test "news goes into a channel's row when it's posted, and out when it's read" {
  tab = open_group([0, -5, 9], group_of("News", :note, [0, 1, 2]))
  tab.type("Time the news breaks", "22:00")
  tab.click("Timeline")
  expect tab.texts(css(".group-row")) == ["News"]

  // The rows are Ann's, the channel's, Cy's and Bo's. The news takes 64 hours, so an hour is 11.1
  // units: it's posted at 184.8, and read at 739.8 and 895.2.
  expect tab.count(css(`.inward[d^="M184.8 53 "][d*=" 184.8 99 H"]`)) == 2
  expect tab.count(css(`.outward[d^="M739.8 99 "][d$=" 145"]`)) == 1
  expect tab.count(css(`.outward[d^="M895.2 99 "][d$=" 191"]`)) == 1
  tab.type("Time since the news broke", "60")
  expect (tab.count(css(".inward")), tab.count(css(".outward"))) == (2, 0)
}

test "a meeting's row shows when it's on, and a group that the news doesn't take has no row" {
  // That's Monday from 14:00 to 15:00 for Ann.
  tab = open_group([0, -5, 9], group_of("Sync", :meeting, [1, 0], meets: on_day(0, 540, 600)))
  tab.type("Time the news breaks", "20:00")
  tab.click("Timeline")
  expect hours_in(tab, ".group-row rect", "x") == 74.0
  tab.type("Who has the news", "Cy")
  expect tab.count(css(".group-row")) == 0
}
