import test_tabs { BrowserTab, css, open_tab, wait }
import ../page_helpers { arrivals, open_team, open_trio }
import ../rules/helpers { one_way }
import ../rules/team { Person, Spot, Team }

with test_tabs

test "the diagram shows each person's wait, and lights only the links that the news takes" {
  tab = open_tab("/")
  expect tab.texts(css(".person b"))[..4] == ["Maya", "Noah", "Luiza", "Ingrid"]
  expect tab.texts(css(".person .wait"))[..4] == ["has the news", "+2d 18h", "+2d 18h", "+3d 8h"]
  expect tab.texts(css(".person.heat-4 .place")) == ["Toronto UTC−5", "São Paulo UTC−3"]
  expect (tab.count(css(".wire")), tab.count(css(".wire.lit"))) == (10, 7)
  expect tab.count(css(`.lit[aria-label="Edit the note Noah → Ingrid"]`)) == 1
  expect tab.count(css(".wire.meeting.lit")) == 1
  expect (tab.count(css(".wire.note .arrow")), tab.count(css(".wire.meeting .arrow"))) == (2, 6)
}

test "dragging a handle makes a chat if the two overlap, and otherwise a note" {
  tab = open_trio([])
  tab.drag("Draw a link from Ann", "Edit Bo")
  expect tab.texts(css("#editor h2")) == ["Ann ↔ Bo"]
  tab.drag("Draw a link from Bo", "Edit Cy")
  expect tab.is_visible("Edit the live chat Ann ↔ Bo") and tab.is_visible("Edit the note Bo → Cy")
  tab.click("Done")
  expect arrivals(tab) == "Ann Fri 15:00, Bo Fri 10:00, Cy Mon 09:00"
}

test "a link can be drawn with the keyboard, or given up" {
  tab = open_trio([])
  tab.press_in("Draw a link from Ann", "enter")
  expect tab.is_visible("Now choose whom Ann briefs.")
  tab.press("escape")
  tab.click("Edit Cy")
  tab.click("Draw a link from Ann")
  tab.click("Edit Ann")
  tab.drag("Draw a link from Ann", css("h1"))
  expect tab.count(css(".wire")) == 0 and not tab.is_visible("Now choose whom Ann briefs.")
  tab.press_in("Draw a link from Ann", "enter")
  tab.press_in("Edit Cy", "enter")
  expect tab.is_visible("Edit the note Ann → Cy")
}

fn pull_ann(tab: BrowserTab, pixels: F64) {
  tab.point_at("Edit Ann", 20.0, 20.0)
  tab.pointer_down()
  tab.point_at("Edit Ann", 20.0 + pixels, 20.0)
}

test "someone who is dragged stays where they're dropped, and their editor doesn't open" {
  tab = open_trio([])
  before = tab.bounding_box("Edit Ann").x
  pull_ann(tab, 100.0)
  tab.pointer_up()
  expect tab.is_visible("Who hears when")
  tab.reload()
  expect (tab.bounding_box("Edit Ann").x - before - 100.0).abs() < 1.0
}

test "Escape gives up a drag" {
  tab = open_trio([])
  before = tab.bounding_box("Edit Ann").x
  pull_ann(tab, 100.0)
  tab.press("escape")
  tab.pointer_up()
  expect tab.bounding_box("Edit Ann").x == before and tab.is_disabled("Undo")
}

test "a link isn't drawn from someone whom Undo has just removed" {
  tab = open_trio([])
  tab.click("Add person")
  tab.click("Draw a link from Colleague 4")
  tab.press("ctrl+z")
  tab.click("Edit Bo")
  expect tab.count(css(".wire")) == 0 and tab.value("Name") == "Bo"
}

test "an arrow points at the person who is briefed" {
  // Bo is level with Cy, and to the left.
  tab = open_trio([one_way(1, :note, 2)])
  expect tab.attribute(css(".wire:not(.proposed) g"), "transform")
    == "translate(500 253.6) rotate(0)"
}

test "someone can be moved with the keyboard" {
  tab = open_trio([])
  before = tab.attribute(css(".person.source"), "style")
  tab.press_in("Edit Ann", "right")
  expect tab.attribute(css(".person.source"), "style") != before
}

test "each arrow moves a person its way on either layout, and a run of them is one saved edit" {
  tab = open_trio([])
  tab.resize(each(1280, 390), 1400)
  wait(1s)
  (key, across, down) =
    each(("left", -1.0, 0.0), ("right", 1.0, 0.0), ("up", 0.0, -1.0), ("down", 0.0, 1.0))
  before = tab.bounding_box("Edit Ann")
  for _ in 0..2 { tab.press_in("Edit Ann", key) }
  after = tab.bounding_box("Edit Ann")
  expect (after.x - before.x).round().clamp(-1.0, 1.0) == across
  expect (after.y - before.y).round().clamp(-1.0, 1.0) == down
  tab.press("ctrl+z")
  expect tab.bounding_box("Edit Ann") == before and tab.is_disabled("Undo")
  tab.press("ctrl+shift+z")
  tab.reload()
  expect tab.bounding_box("Edit Ann") == after
}

test "as people are added, the diagram fills its panel and no name is covered" {
  set_time_limit(120s)
  tab = open_tab("/")
  tab.resize(1280, 900)
  tab.click("Teams")
  tab.click("Start a new team")
  for _ in 0..19 {
    tab.click("Add person")
    expect_clear_names(tab)
  }

  tab.click("Done")
  expect tab.bounding_box(css(".diagram")).height > 0.8 * tab.bounding_box(css(".stage")).height
  tab.resize(390, 800)
  wait(1s)
  expect_clear_names(tab)
}

fn expect_clear_names(tab: BrowserTab) {
  names = tab.bounding_boxes(css(".person b"))
  for part in [".face", ".handle", ".label"] {
    for whose, box in tab.bounding_boxes(css(".person {part}")) {
      for at, name in names { expect at == whose or not name.overlaps(box) }
    }
  }
}

test "an editor opens in view from the foot of a tall diagram" {
  people =
    List.filled_by(30, n => Person { name: "P{n}", spot: Spot { x: n % 6 * 200, y: n * 34 } })
  tab = open_team(Team.of(people, []))
  tab.resize(1280, 800)
  tab.click("Edit P29")
  for target in ["Edit P29", "Name"] { expect 0.0 < tab.bounding_box(target).y < 800.0 }
}
