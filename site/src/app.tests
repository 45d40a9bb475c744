import test_tabs { css, open_tab, wait }
import ./page_helpers { answer, arrivals, expect_keys_undo_and_redo, names, open_team, open_trio }
import ./rules/helpers { two_way }
import ./rules/team { Person, Spot, Team }

with test_tabs

test "another tab's smaller team is followed, and can't be undone from here" {
  (tab, other) = (open_trio([]), open_tab("/"))
  tab.click("Teams")
  tab.click("Example: Five continents")
  tab.click("Replace")
  tab.type("Who has the news", "Kenji")
  expect not tab.is_disabled("Undo")
  other.click("Teams")
  other.click("Example: Everything through head office")
  expect arrivals(tab).starts_with("Helen Fri 15:00, Grace Mon 10:00, Farid Tue 14:00")
  expect tab.is_disabled("Undo")
}

test "the news stays with its teller when another tab removes someone else" {
  (tab, other) = (open_trio([]), open_tab("/"))
  tab.type("Who has the news", "Bo")
  other.click("Edit Ann")
  other.click("Remove person")
  expect arrivals(tab) == "Bo Fri 15:00, Cy never"
}

test "once another tab has removed the teller, a newcomer isn't handed the news" {
  (tab, other) = (open_trio([]), open_tab("/"))
  tab.type("Who has the news", "Cy")
  other.click("Edit Cy")
  other.click("Remove person")
  tab.click("Add person")
  tab.click("Done")
  expect arrivals(tab) == "Ann Fri 15:00, Bo never, Colleague 3 never"
}

test "the teller is found again after this tab's own edits and another's" {
  (tab, other) = (open_trio([]), open_tab("/"))
  tab.click("Add person")
  tab.click("Start the news here")
  other.click("Edit Ann")
  other.click("Remove person")
  expect arrivals(tab) == "Colleague 4 Fri 15:00, Bo never, Cy never"
}

test "a saved team that can't be read is reported" {
  tab = open_tab("/")
  warning = "Your saved team couldn’t be read, so this is an example."
  expect not tab.is_visible(warning)
  tab.store(:local, "team", `{"people":[],"links":[]}`)
  tab.reload()
  expect tab.is_visible(warning) and names(tab)[0] == "Maya"
}

test "on a phone, the page fits and an editor opens in view" {
  tab = open_tab("/")
  tab.resize(360, 740)
  wait(1s)
  expect not tab.overflows_horizontally(css("html"))
  tab.tap("Edit Noah")
  name = tab.bounding_box("Name")
  expect name.y > 0.0 and name.y + name.height < 740.0
  expect tab.is_focused(css("#editor"))
}

test "scrolling past the strip with a finger doesn't change the question, but a tap does" {
  tab = open_tab("/")
  row = css(`svg[aria-label="Priya’s week"]`)
  tab.finger_down(row, 5040.0, 0.5)
  tab.finger_move(row, 5040.0, -6.0)
  tab.finger_up()
  expect arrivals(tab).starts_with("Maya Fri 15:00")
  tab.tap(row)
  expect arrivals(tab).starts_with("Priya Thu 12:00")
}

test "random use doesn't break the page" {
  set_time_limit(120s)
  tab = open_trio([])
  tab.run_random_steps(100)
}

test "a team of thirty is answered" {
  set_time_limit(120s)
  people = List.filled_by(30, n => Person {
    name: "Person {n}",
    offset: (n - 15) * 30,
    spot: Spot { x: n % 10 * 111, y: n / 10 * 500 },
  })

  tab = open_team(Team.of(people, List.filled_by(29, n => two_way(n, :chat, n + 1))))
  wait(1s)

  // Each day, the news gets as far east as the last person who hasn't yet gone home. On Friday
  // that's Person 3, on Monday it's Person 18, and on Tuesday it's everyone.
  expect answer(tab) == "everyone knows 3d 9h later. That’s Tuesday 14:30 for Person 29."

  // Whenever two of them could chat, so can everyone between them, so only a note can help.
  expect tab.texts(css(".suggestions .title")) == ["A note, Person 0 → Person 16"]

  // What's left is the wait from when Person 29 leaves on Friday until Person 28 starts on Monday.
  expect tab.texts(css(".gain"))[0] == "Worst wait 3d 9h → 2d 16h 30m"
}

test "editing goes on when the browser can't save" {
  tab = open_trio([])
  tab.set_storage_full(true)
  tab.click("Add person")
  expect names(tab) == ["Ann", "Bo", "Cy", "Colleague 4"]
}

// Names and cities are left out, since the browser has its own Undo for text.
test "the keys undo and redo an edit to a person or a link, from whichever control made it" {
  tab = open_trio([two_way(0, :meeting, 1)])
  (person, link) = ("Edit Ann", "Edit the meeting Ann ↔ Bo")
  (editor, control, typed) = each(
    (person, "Clock", "UTC+1"),
    (person, "Work on Sunday", ""),
    (person, "Work from", "08:00"),
    (person, "Work until", "18:00"),
    (link, "note", ""),
    (link, "Bo briefs Ann too", ""),
    (link, "Meet from", "08:00"),
    (link, "Meet until", "18:00"),
    (link, "Swap ends", ""),
  )

  expect_keys_undo_and_redo(tab, editor, control, typed)
}
