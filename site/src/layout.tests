// Where an open editor is as the page scrolls, and what a press then reaches.
import random
import test_tabs { BoundingBox, BrowserTab, css, open_tab, wait }
import ./page_helpers { open_team, saved_team }
import ./rules/helpers { group_of, on_day, two_way }
import ./rules/team { Person, Spot, Team }
import ./rules/weekly { hour }
import ./samples { Sample }

with test_tabs

// The window is given as its width and its height.
fn open_example(window: (Int, Int)) -> BrowserTab {
  tab = open_tab("/")
  tab.resize(window.0, window.1)
  wait(1s)
  tab
}

// They're all in the meeting "All", and the last of them is the lowest on the diagram.
fn one_meeting_of(size: Size) -> Team {
  people = List.filled_by(size, n => {
    Person { name: "P{n}", spot: Spot { x: n % 6 * 200, y: 1000 * (n + 1) / size } }
  })

  everyone = List<Size>.filled_by(size, n => n)
  meeting = group_of("All", :meeting, everyone, meets: on_day(0, 9 * hour, 10 * hour))
  Team.of(people, [], groups: [meeting])
}

fn worst_wait(tab: BrowserTab) -> Text { tab.texts(css(".current .worst")).join("") }

fn box(tab: BrowserTab, selector: Str) -> BoundingBox { tab.bounding_box(css(selector)) }

fn scrolled(tab: BrowserTab) -> F64 { -box(tab, ".app").y }

// The wheel is turned in the page's margin, so that it never scrolls an editor.
fn scroll(tab: BrowserTab, pixels: F64) { tab.scroll_by(css(".app"), 0.0, pixels) }

fn scroll_to_foot(tab: BrowserTab) { scroll(tab, box(tab, ".app").height) }

fn is_in_view(part: BoundingBox, window: (Int, Int)) -> Bool {
  part.y >= 0.0 and part.y + part.height <= F64(window.1)
}

fn expect_apart(tab: BrowserTab) {
  expect not box(tab, "#editor").overlaps(box(tab, ".suggestions"))
}

// Returns a target for each control inside an element that can be pressed.
fn controls_in(tab: BrowserTab, selector: Str) -> List<Text> {
  control = ":is(button, input, select):enabled"
  if tab.count(css("{selector}{control}")) == 1 { return [css(selector)] }
  if tab.count(css("{selector} {control}")) == 0 { return [] }
  List
    .filled_by(tab.count(css("{selector} > *")), n => "{selector} > :nth-child({n + 1})")
    .flat_map(child => controls_in(tab, child))
}

// `hover` fails if a press would land on anything else, or scrolls the page to get at its target.
fn expect_presses_reach(tab: BrowserTab, panel: Str, window: (Int, Int)) {
  (frame, before) = (box(tab, panel), scrolled(tab))
  for control in controls_in(tab, panel) {
    place = tab.bounding_box(control)
    is_in_frame = frame.y <= place.y and place.y + place.height <= frame.y + frame.height
    if is_in_frame and is_in_view(place, window) { tab.hover(control) }
  }

  expect scrolled(tab) == before
}

fn add_group_meeting(tab: BrowserTab) {
  for control in ["Add group", "Priya is a member", "Kenji is a member", "meeting"] {
    tab.click(control)
  }

  wait(1s)
}

fn expect_only_kenjis_saturday_added(tab: BrowserTab) {
  var expected = Sample.five_continents.team()
  var kenji = copy expected.people[7]
  kenji.hours[0].days = [true, true, true, true, true, true, false]
  expected.set_person(7, kenji)
  expect saved_team(tab) == expected
  expect tab.texts(css("#editor h2")) == ["Kenji"] and worst_wait(tab) == "4d 11h"
}

test "with Kenji's editor open, the cards are whole, and his Sa gives him Saturdays" {
  window = (1280, 720)
  tab = open_example(window)
  tab.click("Edit Kenji")
  scroll_to_foot(tab)
  expect tab.count(css(".suggestions li")) == 3 and is_in_view(box(tab, ".suggestions"), window)
  expect_apart(tab)
  expect_presses_reach(tab, ".suggestions", window)

  scroll(tab, min(tab.bounding_box("Work on Saturday").y.floor(), 0.0))
  expect is_in_view(tab.bounding_box("Work on Saturday"), window)
  tab.click("Work on Saturday")
  expect_only_kenjis_saturday_added(tab)
}

test "Add opens an editor without scrolling, and For anyone's can still be pressed" {
  window = (1280, 900)
  tab = open_example(window)
  scroll_to_foot(tab)
  before = (scrolled(tab), box(tab, ".suggestions").y)
  tab.click("Add the note Maya → Priya")
  wait(1s)
  expect (scrolled(tab), box(tab, ".suggestions").y) == before and worst_wait(tab) == "3d 10h"
  expect is_in_view(tab.bounding_box("For anyone’s"), window)

  tab.click("For anyone’s")
  wait(1s)
  expect tab.texts(css("#editor h2")) == ["Maya → Priya"]
  expect tab.texts(css(".suggestions .title"))[0] == "A note, Luiza ↔ Omar"
  expect tab.texts(css(".gain"))[0] == "Worst wait 6d 7h → 4d 7h"
}

test "Change doesn't scroll either, though its editor opens above the window" {
  tab = open_example((1280, 720))
  scroll_to_foot(tab)
  before = (scrolled(tab), box(tab, ".suggestions").y)
  tab.click("Change to the live chat Ingrid ↔ Priya")
  wait(1s)
  expect tab.texts(css("#editor h2")) == ["Ingrid ↔ Priya"] and box(tab, "#editor").y < 0.0
  expect (scrolled(tab), box(tab, ".suggestions").y) == before
}

test "at the foot of the page, a group meeting's controls and the cards take their own presses" {
  set_time_limit(120s)
  window = (1920, 1080)
  tab = open_example(window)
  add_group_meeting(tab)
  scroll_to_foot(tab)
  expect is_in_view(tab.bounding_box("Kenji is a member"), window)
  for panel in ["#editor", ".suggestions"] { expect_presses_reach(tab, panel, window) }
}

type Editor = person | link | group

test "no editor overlaps the suggestions, from the top of the page to its foot" {
  set_time_limit(120s)
  window = each((1051, 800), (1100, 700), (1280, 720), (1280, 900), (1920, 1080))
  tab = open_example(window)
  for editor in Editor.all {
    match editor {
      :person => tab.click("Edit Kenji")
      :link => tab.click("Edit the meeting Ingrid ↔ Priya")
      :group => add_group_meeting(tab)
    }

    scroll(tab, -scrolled(tab))
    expect_apart(tab)
    for _ in 0..(box(tab, ".app").height.to_int_clamped(0, 9999) - window.1).ceil_div(50) {
      scroll(tab, 50.0)
      expect_apart(tab)
    }

    expect is_in_view(box(tab, ".help"), window)
  }
}

test "beside a diagram of thirty, an editor is in view, and a group's can be scrolled to its end" {
  set_time_limit(120s)
  window = (1280, 800)
  tab = open_team(one_meeting_of(30))
  tab.resize(window.0, window.1)
  tab.click("Edit P29")
  for target in ["Edit P29", "Name"] { expect is_in_view(tab.bounding_box(target), window) }
  expect_apart(tab)

  tab.click("Edit the group All")
  tab.scroll_by(css("#editor"), 0.0, 9999.0)
  expect_apart(tab)
  for target in ["P29 is a member", "Remove group"] {
    expect is_in_view(tab.bounding_box(target), window)
  }

  tab.click("P29 is a member")
  expect saved_team(tab).groups[0].members.keys() == List<Size>.filled_by(29, n => n)
  tab.click("Remove group")
  expect saved_team(tab).groups.is_empty()
}

test "in a narrower window, an editor is a sheet that takes its own presses over the cards" {
  window = (each(390, 1050), 800)
  tab = open_example(window)
  tab.click("Edit Kenji")
  sheet = box(tab, "#editor")
  expect sheet.x + sheet.width == F64(window.0) and sheet.y + sheet.height == 800.0

  saturday = tab.bounding_box("Work on Saturday")
  scroll(tab, tab.bounding_box("Change to the live chat Ingrid ↔ Priya").y - saturday.y)
  expect tab.bounding_boxes(css(".suggestions li")).any(card => card.overlaps(saturday))
  expect box(tab, "#editor") == sheet
  tab.click("Work on Saturday")
  expect_only_kenjis_saturday_added(tab)
}

// A run takes seconds in Chromium, so a few seeds stand in for generated parameters.
test "in any wide window, an editor opens in view, stays by the diagram and covers nothing" {
  set_time_limit(120s)
  editor = each(Editor.person, Editor.link, Editor.group)
  var rng = random.new(10 * each(0..4) + Int(editor))
  window = (1051 + rng.below(1500), 400 + rng.below(1000))
  last = 1 + rng.below(29)
  tab = open_team(one_meeting_of(last + 1).with_link(two_way(0, :meeting, last)))
  tab.resize(window.0, window.1)
  wait(1s)
  opener = match editor {
    :person => "Edit P{last}"
    :link => "Edit the meeting P0 ↔ P{last}"
    :group => "Edit the group All"
  }

  // At the window's very top, there's the least of the diagram left to be beside.
  for from_top in [0, rng.below(window.1)] {
    tab.press("escape")
    scroll(tab, tab.bounding_box(opener).y.floor() - F64(from_top))
    tab.click(opener)
    for target in [opener, css("#editor h2")] {
      expect is_in_view(tab.bounding_box(target), window)
    }
  }

  foot = box(tab, ".app").height - F64(window.1)
  for share in [0.0, 0.25, 0.5, 0.75, 1.0, rng.float()] {
    scroll(tab, (share * foot - scrolled(tab)).round())
    (panel, stage) = (box(tab, "#editor"), box(tab, ".stage"))
    for part in [".question", ".stage", ".week", ".suggestions", ".help"] {
      expect not panel.overlaps(box(tab, part))
    }

    if stage.y <= 0.0 and stage.y + stage.height >= F64(window.1) {
      expect is_in_view(panel, window)
    }
  }

  for panel in ["#editor", ".suggestions"] { expect_presses_reach(tab, panel, window) }

  // The first and last controls can be scrolled to, wherever they are now.
  for control in ["Done", css("#editor footer .danger"), "For anyone’s"] { tab.hover(control) }
}
