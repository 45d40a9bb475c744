// Replacing the page's team: the question, Undo, the teams that are kept, and what happens when
// storage is full or blocked.
import json
import test_tabs { BrowserTab, css, open_blank_tab, open_tab, wait }
import ./page_helpers { address_of, answer, arrivals, names, open_team, open_trio, saved_team }
import ./rules/helpers { ann_bo_and_cy, group_of, on_day, two_way }
import ./rules/team { Person, Team }
import ./samples { Sample }
import ./share_code

with test_tabs

// Where the team that replaces the page's comes from.
type Source = new_team | example | shared | kept

fn agree(tab: BrowserTab) {
  wait(1s)
  if tab.is_visible("Replace your team?") { tab.click("Replace") }
}

fn choose(tab: BrowserTab, item: Str) {
  tab.click("Teams")
  tab.click(item)
  agree(tab)
}

fn team_of(lead: Str, size: Size) -> Team { Team.of(List.filled(size, Person { name: lead }), []) }

// `other` is the team that's shared, or that was kept.
fn replace_from(tab: BrowserTab, source: Source, other: Team = team_of("Friend", 1)) {
  match source {
    :new_team => choose(tab, "Start a new team")
    :example => choose(tab, "Example: Midweek and weekend crews")
    :shared => {
      tab.visit(address_of(share_code.write(other) else panic("it's small enough")))
      agree(tab)
    }
    :kept => choose(tab, "Bring back {other.people[0].name}’s team of {other.people.size}")
  }
}

fn kept_teams(tab: BrowserTab) -> List<Team>? {
  json.try_decode<List<Team>>(try tab.stored(:local, "replaced_teams"))
}

test "an example replaces your team only if you agree, and Undo brings yours back" {
  tab = open_trio([])
  tab.type("Who has the news", "Cy")
  for reply in ["Cancel", "Replace"] {
    expect names(tab) == ["Ann", "Bo", "Cy"]
    tab.click("Teams")
    tab.click("Example: Midweek and weekend crews")
    tab.click(reply)
  }

  expect names(tab)[0] == "Rosa"
  tab.press("ctrl+z")
  expect arrivals(tab) == "Cy Fri 15:00, Ann never, Bo never"
  expect answer(tab) == "it never reaches Ann and Bo."
  tab.click("Redo")
  tab.reload()
  expect names(tab)[0] == "Rosa"
}

test "a replaced team can be had back after an edit in another tab has cleared Undo" {
  (tab, other) = (open_trio([]), open_tab("/"))
  tab.click("Teams")
  tab.click("Example: Five continents")
  tab.click("Replace")
  other.click("Add person")
  expect tab.is_disabled("Undo")
  tab.click("Teams")
  tab.click("Bring back Ann’s team of 3")
  tab.click("Replace")
  expect names(tab) == ["Ann", "Bo", "Cy"]
}

type Step = replace(Source) | add_person | undo | reload

fn take_step(tab: BrowserTab, step: Step) {
  match step {
    :replace(source) => replace_from(tab, source)
    :add_person => tab.click("Add person")
    :undo => if not tab.is_disabled("Undo") { tab.click("Undo") }
    :reload => tab.reload()
  }
}

// Replaces a team, goes on working in two tabs, and then looks for the team that was replaced.
test "whatever is done next, a replaced team comes back whole" {
  set_time_limit(120s)
  first = each(Source.new_team, :example, :shared)
  next = each(
    Step.replace(:new_team),
    :replace(:example),
    :replace(:shared),
    :add_person,
    :undo,
    :reload,
  )
  is_here = each(true, false)
  team = ann_bo_and_cy([two_way(0, :meeting, 1, meets: on_day(0, 840, 900))])
    .with_group(group_of("Sync", :meeting, [2, 0], listeners: [1], meets: on_day(1, 600, 660)))
  (tab, other) = (open_team(team), open_tab("/"))
  replace_from(tab, first)

  // With this edit elsewhere, Undo can't bring the team back to be changed by a later step.
  other.click("Add person")
  take_step(if is_here { tab } else { other }, next)

  choose(tab, "Bring back Ann’s team of 3")
  expect saved_team(tab) == team
}

test "the last ten teams are kept, each once and the latest first, and examples aren't" {
  tab = open_tab("/")
  offered = css("[role=menuitem]")
  for number in 0..=11 { replace_from(tab, :shared, other: team_of("{number}", 1)) }
  choose(tab, "Bring back 5’s team of 1")
  choose(tab, "Example: Five continents")
  choose(tab, "Start a new team")
  tab.click("Teams")
  expect tab.texts(offered)[4..]
    == [5, 11, 10, 9, 8, 7, 6, 4, 3, 2].map(number => "Bring back {number}’s team of 1")
}

const no_room = "There's no room to keep your team, so it wasn't replaced."

// Chromium lets a site store this many characters, and Stet keeps about 110 where no test sees
// them.
const quota = 5 * 1024 * 1024 - 120

// Fills the site's storage, as another of its pages could, until there's about this much room.
fn leave_room(tab: BrowserTab, room: Int) {
  used = tab.stored_keys(:local).sum(key => "{key}{tab.stored(:local, key) else ""}".char_count())
  tab.store(:local, "other", "x".repeat(quota - used - "other".size - room))
}

test "with no room to keep a team, it isn't replaced until there is some" {
  set_time_limit(120s)
  source = each(Source.new_team, :example, :shared)
  tab = open_tab("/")
  tab.click("Add person")
  nine = tab.stored(:local, "team")
  leave_room(tab, 200)
  replace_from(tab, source)
  expect names(tab).size == 9 and tab.is_visible(no_room) and tab.is_enabled("Undo")
  tab.reload()
  expect names(tab).size == 9

  tab.store(:local, "other", none)
  replace_from(tab, source)
  expect names(tab).size < 9 and not tab.is_visible(no_room)
  tab.reload()
  choose(tab, "Bring back Maya’s team of 9")
  expect tab.stored(:local, "team") == nine
}

test "storage that's full of something else isn't taken for a browser that blocks saving" {
  set_time_limit(120s)
  tab = open_blank_tab()
  leave_room(tab, 0)
  tab.visit("/")
  tab.click("Add person")
  replace_from(tab, :new_team)
  expect tab.is_visible(no_room) and names(tab).size == 9
  expect tab.stored_keys(:local) == ["other"]
}

test "a refusal leaves another tab its team, its news and its Undo" {
  set_time_limit(120s)
  tab = open_tab("/")
  tab.click("Add person")
  other = open_tab("/")
  other.click("Add person")
  other.type("Who has the news", "Kenji")
  leave_room(tab, 200)
  replace_from(tab, :new_team)
  expect tab.is_visible(no_room) and (names(tab).size, names(other).size) == (10, 10)
  expect other.texts(css(".source b")) == ["Kenji"]
  other.click("Undo")
  expect names(other).size == 9
}

test "a browser that blocks saving keeps more than one team" {
  tab = open_blank_tab()
  tab.set_storage_full(true)
  tab.visit("/")
  for _ in 0..2 {
    tab.click("Add person")
    replace_from(tab, :new_team)
  }

  tab.click("Teams")
  expect tab.texts(css("[role=menuitem]"))[4..]
    == ["Bring back Lead’s team of 2", "Bring back Maya’s team of 9"]
}

test "after a save has failed, Replace doesn't save over a team that another tab has kept" {
  tab = open_blank_tab()
  tab.set_storage_full(true)
  tab.visit("/")
  tab.click("Add person")
  replace_from(tab, :new_team)
  tab.set_storage_full(false)
  tab.store(:local, "replaced_teams", json.encode([team_of("Bo", 1)]))
  tab.click("Add person")
  replace_from(tab, :new_team)
  expect kept_teams(tab) is some(kept) and kept.has(team_of("Bo", 1))
}

test "in a browser that blocks saving, a team is still replaced and brought back" {
  tab = open_blank_tab()
  tab.set_storage_full(true)
  tab.visit("/")
  tab.click("Add person")
  replace_from(tab, :new_team)
  expect names(tab) == ["Lead"] and tab.stored_keys(:local).is_empty()
  choose(tab, "Bring back Maya’s team of 9")
  expect names(tab).size == 9
}

type Headcount = Int where 1 <= it <= 6

// There are 1, 9 or 10 kept teams, since a full shelf drops its oldest to make way for another.
table Shelf | size: Size {
  one       | 1
  nine      | 9
  full      | 10
}

// In hundreds of characters. A person takes about 150.
type Room = Int where 0 <= it <= 25

fn replace_with_little_room(
  source: Source,
  room: Room,
  shelf: Shelf,
  own_size: Size,
  other_size: Size,
) {
  (own, other) = (team_of("Ann", own_size), team_of("Bo", other_size))
  kept = List.filled_by(shelf.size - 1, n => team_of("Kept {n}", 1)) + [other]
  tab = open_team(own)
  tab.store(:local, "replaced_teams", json.encode(kept))
  leave_room(tab, 100 * room)
  wanted = match source {
    :new_team => team_of("Lead", 1)
    :example => Sample.support_desk.team()
    :shared | :kept => other
  }

  replace_from(tab, source, other: other)
  (is_refused, shown) = (tab.is_visible(no_room), names(tab))
  tab.reload()
  expect names(tab) == shown
  if is_refused {
    expect saved_team(tab) == own and kept_teams(tab) == kept
    expect 100 * room < max(json.encode(own).size, json.encode(wanted).size) + 200
  } else {
    expect saved_team(tab) == wanted and kept_teams(tab) == [own] + kept[..min(kept.size, 9)]
  }
}

test "however little room there is, Replace is saved whole or changes nothing" (
  source: Source,
  room: Room,
  shelf: Shelf,
  own_size: Headcount,
  other_size: Headcount,
) {
  set_time_limit(120s)
  replace_with_little_room(source, room, shelf, own_size, other_size)
}

test "the line that a slot stores at its first save doesn't crowd out the new team" {
  set_time_limit(120s)
  replace_with_little_room(:example, 9, :full, 1, 5)
}
