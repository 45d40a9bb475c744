import test_tabs { BrowserTab, css, open_tab, wait }
import ../page_helpers { answer }

with test_tabs

test "the worst time is just after Noah leaves on Wednesday, and pressing it follows that news" {
  tab = open_tab("/")

  // From 22:00 on Tuesday in UTC, Ingrid hears in time for Thursday's meeting. A day later she
  // doesn't, and the news waits for Omar to meet Priya at 09:00 on Monday. Friday at 12:00, when
  // Luiza leaves, is worse than any time on Monday, but Friday is already listed.
  expect tab.texts(css(".worst-times button"))
    == ["Wed 14:00 takes 4d 11h", "Fri 14:00 takes 3d 11h", "Mon 14:00 takes 1d 11h"]
  expect tab.texts(css(".current .worst")) == ["4d 11h"]
  tab.click("Wed 14:00 takes 4d 11h")
  expect tab.texts(css(".answer strong")) == ["4d 11h"]
  expect tab.texts(css(".reading")) == ["Wed 14:00 · 4d 11h"]
  expect tab.attribute(css("polygon.heat-6"), "points") == "3720,0 3720,-6420 4380,-5760 4380,0"
  expect tab.attribute(css(".current rect.heat-6"), "x") == "3720"
  expect tab.attribute(css(".current rect.heat-6"), "width") == "660"
}

test "dragging along someone's row picks them and a time, until the pointer is let go" {
  tab = open_tab("/")
  row = css(`svg[aria-label="Priya’s week"]`)
  tab.point_at(row, 1000.0, 0.5)
  tab.pointer_down()
  tab.point_at(row, 5040.0, 0.5)
  tab.pointer_up()
  tab.point_at(row, 9000.0, 0.5)
  expect tab.texts(css(".journey .who"))[0] == "Priya"
  expect tab.texts(css(".journey .when"))[0] == "Thu 12:00"

  // Once her Thursday meeting with Ingrid is over, nothing goes west until Tuesday.
  expect tab.texts(css(".worst-times button"))[0] == "Thu 15:30 takes 5d 7h"
}

test "the marker is at the chosen time and its wait, against the scale" {
  tab = open_tab("/")
  wait(1s)
  expect tab.texts(css(".gridline span")).filter(label => label != "")
    == ["1d", "2d", "3d", "4d", "5d"]
  (chart, dot) = (tab.bounding_box(css(".chart svg")), tab.bounding_box(css(".point")))
  hours_across = 168.0 * (dot.x + dot.width / 2.0 - chart.x) / chart.width
  hours_down = 120.0 * (dot.y + dot.height / 2.0 - chart.y) / chart.height
  expect (hours_across.round(), hours_down.round()) == (111.0, 120.0 - 82.0)
}

test "the label is clear of the chart's lines and of the heading, whenever the news breaks" {
  tab = open_tab("/")
  tab.resize(each(1280, 390), 900)
  wait(1s)
  expect tab.texts(css(".reading")) == ["Fri 15:00 · 3d 10h"]
  for (weekday, time) in [("Friday", "15:00"), ("Monday", "00:00"), ("Sunday", "23:59")] {
    tab.type("Day the news breaks", weekday)
    tab.type("Time the news breaks", time)
    (label, chart) = (tab.bounding_box(css(".reading")), tab.bounding_box(css(".chart svg")))
    expect not label.overlaps(chart) and not label.overlaps(tab.bounding_box(css(".week header")))
    expect chart.x <= label.x and label.x + label.width <= chart.x + chart.width + 1.0
  }
}

test "in a window 1280 pixels wide, a name of up to 16 letters is shown whole" {
  set_time_limit(120s)
  tab = open_tab("/")
  tab.resize(1280, 900)
  tab.click("Teams")
  tab.click("Start a new team")
  for _ in 0..19 { tab.click("Add person") }
  expect tab.texts(css(".strip-row .name")).last() == "Colleague 20"
  expect not tab.overflows_horizontally("Follow news from Colleague 20")

  for name in ["Ingrid Johansson", "MOHAMMED MAHMOUD"] {
    tab.type("Name", name)
    expect tab.texts(css(".strip-row .name")).last() == name
    expect not tab.overflows_horizontally("Follow news from {name}")

    // The teller's name is bold, which mustn't cut it short or move the strip.
    chart = tab.bounding_box(css(".chart svg"))
    tab.click("Follow news from {name}")
    expect not tab.overflows_horizontally("Follow news from {name}")
    expect tab.bounding_box(css(".chart svg")).width == chart.width
    tab.click("Follow news from Lead")
  }

  // A much longer name is still cut short, and leaves the week its room.
  tab.type("Name", "Wolfgang Maximilian Wommelmann")
  expect tab.overflows_horizontally("Follow news from Wolfgang Maximilian Wommelmann")
  expect tab.bounding_box(css(".chart svg")).width > 300.0
}

// Reads the strip's caption, and the heading of its last column.
fn compared_with(tab: BrowserTab) -> List<Text> {
  tab.texts(css(".week .caption")) + tab.texts(css("small.figure"))[2..]
}

test "the strip shows the week with a suggested link, or without the one that's being edited" {
  tab = open_tab("/")
  wait(1s)
  expect compared_with(tab) == ["with a new note Maya → Priya", "With link"]
  tab.click("Edit the live chat Priya ↔ Kenji")
  expect compared_with(tab)
    == ["without the live chat Priya ↔ Kenji, it reaches 1 fewer", "Without it"]
  tab.click("Preview the live chat Ingrid ↔ Priya")
  expect compared_with(tab) == ["with a live chat Ingrid ↔ Priya", "With link"]
  expect tab.count(css("#editor")) == 0
}

test "previewing a new member closes the group's editor, and adding them opens it again" {
  tab = open_tab("/")
  tab.click("Add group")
  tab.click("channel")
  wait(1s)
  expect tab.texts(css(".suggestions .title")).has("Add Priya to Group 1")
  tab.click("Preview the member Priya in Group 1")
  expect tab.count(css("#editor")) == 0
  expect compared_with(tab) == ["with a new member Priya in Group 1", "With them"]
  tab.click("Add the member Priya in Group 1")
  expect tab.texts(css("#editor h2")) == ["Group 1"]
  expect compared_with(tab) == ["without the channel Group 1", "Without it"]
  expect tab.texts(css(".current .worst")) == ["3d 10h"]
}

test "a note from Maya to Priya shortens her week" {
  tab = open_tab("/")
  wait(1s)
  expect answer(tab) == "everyone knows 3d 10h later. That’s Tuesday 18:00 for Kenji."
  expect tab.texts(css(".worst-times button"))[0] == "Wed 14:00 takes 4d 11h"
  expect tab.texts(css(".current .figure"))[..2] == ["2d 2h 35m", "4d 11h"]
  tab.click("Add the note Maya → Priya")
  expect answer(tab) == "everyone knows 3d 9h later. That’s Tuesday 09:00 for Amara."
  expect tab.texts(css(".current .figure"))[..2] == ["1d 16h 8m", "3d 10h"]
}
