// Taking a suggestion for two people who are already linked.
import test_tabs { BrowserTab, css, open_tab, wait }
import ./page_helpers { open_team, saved_team }
import ./rules/helpers { group_of, on_day, one_way, two_way }
import ./rules/schedule { Schedule, office_hours }
import ./rules/team { Link, Person, Spot, Team }
import ./rules/weekly { hour }
import ./samples { Sample }

with test_tabs

const ann = Person { name: "Ann", spot: Spot { x: 200, y: 200 } }
const bo = Person { name: "Bo", spot: Spot { x: 800, y: 200 } }

// The teller's average and worst wait.
fn figures(tab: BrowserTab) -> List<Text> { tab.texts(css(".current .figure"))[..2] }

// What the card for a link says that it changes.
fn changes(tab: BrowserTab, name: Str) -> List<Text> {
  tab.click("Preview the {name}")
  tab.texts(css(".shown .changes"))
}

test "a meeting becomes a live chat, and one Undo brings it back" {
  tab = open_tab("/")
  wait(1s)
  expect changes(tab, "live chat Ingrid ↔ Priya") == ["Changes their meeting"]
  expect tab.texts(css(".shown .add")) == ["Change"]
  expect tab.texts(css(".shown .gain b")) == ["3d 10h", "1d 22h 3m"]
  expect tab.texts(css(".week .caption")) == ["with a live chat Ingrid ↔ Priya"]

  tab.click("Change to the live chat Ingrid ↔ Priya")
  before = Sample.five_continents.team()
  chat = Link { ..before.links[7], kind: :chat }
  expect saved_team(tab) == Team.of(before.people, before.links[..7] + [chat] + before.links[8..])
  expect tab.count(css(".link-button")) == 10
  expect tab.texts(css("#editor h2")) == ["Ingrid ↔ Priya"]
  expect tab.texts(css(`#editor [aria-pressed="true"]`)) == ["live chat"]
  expect figures(tab) == ["1d 22h 3m", "3d 10h"]

  tab.click("Undo")
  expect saved_team(tab) == before and tab.is_disabled("Undo")
  expect figures(tab)[1] == "4d 11h"
  tab.click("Edit the meeting Ingrid ↔ Priya")
  expect tab.is_visible("For Priya, that’s Tue, Thu 14:30–15:30.")
}

test "the preview marks the line that they have, and draws no second one" {
  tab = open_tab("/")
  wait(1s)
  expect tab.count(css(".wire")) == 11 and tab.count(css(".mark")) == 0
  tab.click("Preview the live chat Ingrid ↔ Priya")
  expect tab.count(css(".wire")) == 10 and tab.count(css(".proposal")) == 0
  expect tab.attribute(css(".mark"), "d") == tab.attribute(css(".wire:nth-child(8) .line"), "d")
  expect tab.is_disabled("Undo")
  tab.click("Change to the live chat Ingrid ↔ Priya")
  expect tab.count(css(".wire")) == 10 and tab.count(css(".mark")) == 0
}

test "a note gains its way back" {
  tab = open_team(Team.of([ann, Person { ..bo, offset: -8 * hour }], [one_way(0, :note, 1)]))
  tab.type("Who has the news", "Bo")
  wait(1s)
  expect changes(tab, "note Bo → Ann") == ["Changes their note"]
  tab.click("Change to the note Bo → Ann")
  expect saved_team(tab).links == [two_way(0, :note, 1)]
  expect tab.texts(css(".strip-row .worst")) == ["2d 16h", "2d 16h"]
  expect tab.texts(css(".strip-row .average")) == ["15h 15m", "15h 15m"]
}

test "a meeting gains a day" {
  evenings = Schedule { ..office_hours, from: 16 * hour + 30, to: 23 * hour }
  tuesday = on_day(1, 16 * hour + 30, 17 * hour)
  tab = open_team(
    Team.of([ann, Person { ..bo, hours: [evenings] }], [two_way(0, :meeting, 1, meets: tuesday)])
  )
  wait(1s)
  expect changes(tab, "meeting Ann ↔ Bo") == ["Changes their meeting"]
  expect tab.is_visible("Fri 16:30–17:00 for Ann")
  tab.click("Change to the meeting Ann ↔ Bo")

  twice = Schedule { ..tuesday, days: [false, true, false, false, true, false, false] }
  for _ in 0..2 {
    expect saved_team(tab).links == [two_way(0, :meeting, 1, meets: twice)]
    expect figures(tab) == ["1d 18h 22m", "3d 23h 30m"]
    tab.reload()
  }
}

test "a link for two who have none is added, and so is any that's drawn by hand" {
  tab = open_tab("/")
  wait(1s)
  expect changes(tab, "note Maya → Priya").is_empty() and tab.texts(css(".shown .add")) == ["Add"]
  tab.click("Add the note Maya → Priya")
  expect tab.count(css(".link-button")) == 11
  tab.click("Draw a link from Ingrid")
  tab.click("Edit Priya")
  expect saved_team(tab).links
    == Sample.five_continents.team().links + [one_way(0, :note, 6), two_way(3, :chat, 6)]
}

test "a group is never changed in place of a link" {
  sync = group_of("Sync", :meeting, [0, 1], meets: on_day(0, 9 * hour, 9 * hour + 30))
  tab = open_team(Team.of([ann, bo], [], groups: [sync]))
  wait(1s)
  expect changes(tab, "live chat Ann ↔ Bo").is_empty() and tab.texts(css(".shown .add")) == ["Add"]
  tab.click("Add the live chat Ann ↔ Bo")
  expect saved_team(tab) == Team.of([ann, bo], [two_way(0, :chat, 1)], groups: [sync])
  expect figures(tab)[1] == "2d 16h"
}

test "a chat that is changed for a one-way note still takes the other person’s news back" {
  tab = open_team(Team.of([ann, Person { ..bo, offset: -5 * hour }], [two_way(0, :chat, 1)]))
  wait(1s)
  expect tab.texts(css(".strip-row .worst")) == ["2d 21h", "2d 21h"]
  expect changes(tab, "note Ann → Bo") == ["Changes their live chat"]
  tab.click("Change to the note Ann → Bo")
  expect saved_team(tab).links == [two_way(0, :note, 1)]
  expect tab.texts(css(".strip-row .worst")) == ["2d 16h", "2d 16h"]
}

test "a note that a chat would slow down is kept, and the chat is a second link" {
  note = one_way(1, :note, 0)
  tab = open_team(Team.of([ann, Person { ..bo, offset: -5 * hour }], [note]))
  wait(1s)
  expect changes(tab, "live chat Ann ↔ Bo").is_empty()
  tab.click("Add the live chat Ann ↔ Bo")
  expect saved_team(tab).links == [note, two_way(0, :chat, 1)]
  expect tab.texts(css(".strip-row .worst")) == ["2d 21h", "2d 16h"]
}

test "a card can't change a link once another tab has removed it" {
  (tab, other) = (open_tab("/"), open_tab("/"))
  wait(1s)
  other.click("Edit the meeting Ingrid ↔ Priya")
  other.click("Remove link")
  expect tab.is_disabled("Change to the live chat Ingrid ↔ Priya")
  wait(1s)
  expect tab.count(css(".link-button")) == 9 and tab.count(css(".changes")) == 0
}
