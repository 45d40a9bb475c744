import json
import test_tabs { BrowserTab, css, open_tab }
import ./rules/group { Group }
import ./rules/helpers { ann_bo_and_cy }
import ./rules/team { Link, Person, Team }

// Opens the page on a small team. The news is Ann's, and breaks on Friday at 15:00 in UTC.
pub fn open_trio(links: [Link]) -> BrowserTab { open_team(ann_bo_and_cy(links)) }

pub fn open_team(team: Team) -> BrowserTab {
  tab = open_tab("/")
  tab.store(:local, "team", json.encode(team))
  tab.reload()
  tab
}

pub fn saved_team(tab: BrowserTab) -> Team {
  json.decode<Team>(tab.stored(:local, "team") else panic("a team is saved"))
}

pub fn address_of(code: Str) -> Text { "/#team={code}" }

// Reads the list of who hears when, as in "Ann Fri 15:00, Bo never".
pub fn arrivals(tab: BrowserTab) -> Text {
  (people, times) = (tab.texts(css(".journey .who")), tab.texts(css(".journey .when")))
  List.filled_by(people.size, i => "{people[i]} {times[i]}").join(", ")
}

pub fn answer(tab: BrowserTab) -> Text { tab.texts(css(".answer")).join("") }

pub fn names(tab: BrowserTab) -> List<Text> { tab.texts(css(".person b")) }

// Opens the page on Ann, Bo and Cy, with no links. Their offsets are in hours.
pub fn open_group(offsets: [Int], group: Group) -> BrowserTab {
  people = List.filled_by(3, at => {
    Person { ..ann_bo_and_cy([]).people[at], city: "", offset: offsets[at] * 60 }
  })

  open_team(Team.of(people, [], groups: [group]))
}

pub fn ask(tab: BrowserTab, who: Str, weekday: Str, time: Str) {
  tab.type("Who has the news", who)
  tab.type("Day the news breaks", weekday)
  tab.type("Time the news breaks", time)
}

// Reads the arrivals in full, after the teller's, as in "Bo Fri 09:00 (+1h) from Ann, in News".
pub fn briefings(tab: BrowserTab) -> List<Text> {
  [who, when, delay, how] = ["who", "when", "delay", "how"].map(
    part => tab.texts(css(".journey .{part}"))
  ) else panic("there are four parts")
  List.filled_by(delay.size - 1, n => "{who[n + 1]} {when[n + 1]} ({delay[n + 1]}) {how[n + 1]}")
}

// Opens an editor and presses one of its controls, or types in it if `typed` isn't empty.
pub fn expect_keys_undo_and_redo(tab: BrowserTab, editor: Str, control: Str, typed: Str) {
  before = tab.stored(:local, "team")
  tab.click(editor)
  if typed == "" { tab.click(control) } else { tab.type(control, typed) }
  after = tab.stored(:local, "team")
  expect after != before
  tab.press_in(control, "ctrl+z")
  expect tab.stored(:local, "team") == before
  tab.press_in(control, "ctrl+shift+z")
  expect tab.stored(:local, "team") == after
}
