import test_tabs { BrowserTab, css, open_tab, wait }
import ../page_helpers {
  answer, ask, briefings, expect_keys_undo_and_redo, names, open_group, open_team, open_trio,
}
import ../rules/helpers { group_of, on_day }
import ../rules/schedule { Schedule }
import ../rules/team { Person, Spot, Team }
import ../rules/weekly { hour }

with test_tabs

fn their_times(tab: BrowserTab) -> List<Text> { tab.texts(css(".their-time")) }

test "a new group holds only the person who has the news, who can't be unticked until another is in" {
  tab = open_trio([])
  tab.type("Who has the news", "Bo")
  tab.click("Add group")
  expect tab.is_focused("Name") and tab.texts(css(".hub")) == ["Group 1"]
  expect ["Ann", "Bo", "Cy"].map(name => tab.is_checked("{name} is a member"))
    == [false, true, false]
  expect tab.is_disabled("Bo is a member")
  tab.click("Cy is a member")
  tab.click("Bo is a member")
  expect tab.is_disabled("Cy is a member") and tab.count(css(".member")) == 1
  tab.click("Remove group")
  expect tab.count(css(".hub")) == 0 and tab.is_visible("Who hears when")
}

test "a meeting's editor gives each member's time, and marks whoever is never there" {
  tab = open_group([-8, 0, 0], group_of("Talk", :chat, [0]))
  tab.click("Edit the group Talk")
  tab.type("Name", "Stand-up")
  for control in ["Bo is a member", "Cy is a member", "meeting"] { tab.click(control) }
  for name in words.day_names[..5] { tab.click("Meet on {name}") }
  tab.type("Meet from", "02:00")
  tab.type("Meet until", "02:15")
  expect their_times(tab)
    == ["Mon–Fri 02:00–02:15 never there", "Mon–Fri 10:00–10:15", "Mon–Fri 10:00–10:15"]

  // Changing the host's offset moves the meeting.
  tab.click("Edit Ann")
  tab.type("Clock", "UTC−7")
  tab.click("Done")
  ask(tab, "Bo", "Monday", "08:00")
  expect briefings(tab) == ["Cy Mon 09:00 (+1h) from Bo, in Stand-up"]
}

test "a member can be made to listen only, and then to speak again" {
  tab = open_group([0, -5, -8], group_of("Talk", :chat, [0, 1, 2]))
  ask(tab, "Ann", "Monday", "09:00")
  tab.click("Edit the group Talk")
  tab.click("Bo listens only")
  expect answer(tab) == "it never reaches Cy."
  tab.click("Bo listens only")
  expect answer(tab) == "everyone knows 8h later. That’s Monday 09:00 for Cy."
}

test "a meeting stays at the same moments when its host is removed, changed or unticked" {
  daily = [Schedule { days: [true; 7], from: 9 * hour, to: 17 * hour }]
  people = [
    Person { name: "Ann", offset: 9 * hour, spot: Spot { x: 0, y: 0 } },
    Person { name: "Bo", offset: -8 * hour, hours: daily, spot: Spot { x: 1000, y: 0 } },
    Person { name: "Cy", offset: -8 * hour, hours: daily, spot: Spot { x: 1000, y: 1000 } },
  ]

  sync = group_of("Sync", :meeting, [0, 1, 2], meets: on_day(0, 7 * hour, 8 * hour))
  tab = open_team(Team.of(people, [], groups: [sync]))
  ask(tab, "Bo", "Friday", "15:00")
  expect briefings(tab) == ["Cy Sun 14:00 (+1d 23h) from Bo, in Sync"]

  way = each("removed", "changed", "unticked")
  tab.click(if way == "removed" { "Edit Ann" } else { "Edit the group Sync" })
  if way == "changed" {
    tab.type("Host", "Bo")
  } else {
    tab.click(if way == "removed" { "Remove person" } else { "Ann is a member" })
  }

  tab.click("Edit the group Sync")
  expect tab.value("Host") == if way == "removed" { "0" } else { "1" }
  expect tab.is_visible("When, on Bo’s clock") and tab.value("Meet from") == "14:00"
  expect their_times(tab).reversed()[..2] == ["Sun 14:00–15:00", "Sun 14:00–15:00"]
  tab.click("Done")
  expect briefings(tab) == ["Cy Sun 14:00 (+1d 23h) from Bo, in Sync"]

  tab.click("Undo")
  tab.click("Edit the group Sync")
  expect tab.is_visible("When, on Ann’s clock") and tab.is_disabled("Undo")
  expect their_times(tab)[0] == "Mon 07:00–08:00 never there"
}

// In Five continents, the group begins with Maya, who has the news.
fn open_new_group() -> BrowserTab {
  tab = open_tab("/")
  for control in ["Add group", "Priya is a member", "Kenji is a member"] { tab.click(control) }
  tab
}

test "a new group's first meeting is at 09:00, though its first host has gone" {
  tab = open_new_group()
  way = each("unticked", "removed", "reloaded")
  if way == "removed" {
    tab.click("Edit Maya")
    tab.click("Remove person")
  } else {
    tab.click("Maya is a member")
  }

  if way == "reloaded" { tab.reload() }
  tab.click("Edit the group Group 1")
  tab.click("meeting")
  expect tab.is_visible("When, on Priya’s clock")
  expect their_times(tab) == ["Mon–Fri 09:00–09:30 never there", "Mon–Fri 12:30–13:00"]
}

test "a group that was a meeting when its host went keeps those moments, as a chat too" {
  tab = open_new_group()
  for controls in [["meeting", "Maya is a member"], ["live chat", "meeting"]] {
    for control in controls { tab.click(control) }
    expect their_times(tab)
      == ["Mon–Fri 22:30–23:00 never there", "Tue–Sat 02:00–02:30 never there"]
  }
}

test "a channel of all eight shortens the week, and its editor shows the week without it" {
  tab = open_tab("/")
  tab.click("Add group")
  tab.type("Name", "All")
  tab.click("channel")
  for name in names(tab)[1..] { tab.click("{name} is a member") }
  wait(1s)
  expect answer(tab) == "everyone knows 2d 15h later. That’s Monday 09:00 for Noah."
  expect tab.texts(css(".current .figure")) == ["1d 4h 25m", "2d 16h", "4d 11h"]
  expect tab.texts(css(".week .caption")) == ["without the channel All"]
  expect tab.count(css(".strip-row")) == 8
  expect tab.texts(css(".progress")) == ["8 of 8 after 2d 15h"]
  tab.click("Done")
  expect briefings(tab)[0] == "Omar Sun 09:00 (+1d 8h) from Maya, in All"
}

test "the keys undo and redo an edit to a group, from whichever control made it" {
  tab = open_group([0, -5, -8], group_of("Sync", :meeting, [0, 1]))
  (control, typed) = each(
    ("channel", ""),
    ("Host", "Bo"),
    ("Meet on Sunday", ""),
    ("Meet from", "08:00"),
    ("Cy is a member", ""),
    ("Bo listens only", ""),
  )

  expect_keys_undo_and_redo(tab, "Edit the group Sync", control, typed)
}
