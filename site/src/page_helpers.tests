import json
import test_tabs { BrowserTab, css, open_tab }
import ./rules/helpers { ann_bo_and_cy }
import ./rules/team { Link, Team }

// Opens the page on a small team. The news is Ann's, and breaks on Friday at 15:00 in UTC.
pub fn open_trio(links: [Link]) -> BrowserTab { open_team(ann_bo_and_cy(links)) }

pub fn open_team(team: Team) -> BrowserTab {
  tab = open_tab("/")
  tab.store(:local, "team", json.encode(team))
  tab.reload()
  tab
}

// Reads the list of who hears when, as in "Ann Fri 15:00, Bo never".
pub fn arrivals(tab: BrowserTab) -> Text {
  (people, times) = (tab.texts(css(".journey .who")), tab.texts(css(".journey .when")))
  List.filled_by(people.size, i => "{people[i]} {times[i]}").join(", ")
}

pub fn answer(tab: BrowserTab) -> Text { tab.texts(css(".answer")).join("") }

pub fn names(tab: BrowserTab) -> List<Text> { tab.texts(css(".person b")) }
