import json
import test_tabs { BrowserTab, css, open_tab, wait }
import ../page_helpers { address_of, arrivals, names, open_team, open_trio, saved_team }
import ../rules/group { Group }
import ../rules/helpers { ann_bo_and_cy, forged, forged_from, group_of, on_day }
import ../rules/schedule { Schedule }
import ../rules/team { Person, Spot, Team }
import ../samples { Sample }

with test_tabs

test "a friend gets the same team, and keeps their own edits after a reload" {
  tab = open_trio([])
  tab.click("Share")
  address = tab.copied() else panic("nothing was copied")
  friend = open_tab("/#{address.cut('#').1 else ""}", browser: "friend")
  expect names(friend) == ["Ann", "Bo", "Cy"]
  friend.click("Add person")
  friend.reload()
  expect names(friend).size == 4 and not friend.is_visible("Replace your team?")
}

test "a shared team doesn't replace your own unless you agree, and a damaged one is reported" {
  tab = open_trio([])
  code = share_code.write(Sample.head_office.team()) else ""
  expect open_tab(address_of(code)).is_visible("Replace your team?")
  tab.visit(address_of(code))
  expect tab.is_visible("Replace your team?")
  tab.click("Cancel")
  tab.visit(address_of(code.first_bytes(200)))
  expect tab.is_visible(
    "That address doesn’t hold a team that this page can open. It may have been cut short."
  )
  expect names(tab) == ["Ann", "Bo", "Cy"]
}

test "a team whose address would be too long is refused, and nothing is copied" {
  tab = open_team(Team.of([Person { name: "Ann", city: "x".repeat(75_000) }], []))
  tab.click("Share")
  expect tab.is_visible("This team is too large to share.") and tab.copied() is none
}

// Ann and Bo have no link. Block n runs from 09:00 until n minutes past 10:00, on every day.
fn pair_in_blocks(anns: Size, bos: Size) -> Team {
  people = [("Ann", anns), ("Bo", bos)].map(((name, blocks)) => Person {
    name,
    hours: List.filled_by(blocks, n => Schedule { days: [true; 7], from: 540, to: 600 + n }),
  })

  Team.of(people, [])
}

test "an address opens if nobody has more than 20 blocks of hours" {
  tab = open_tab(address_of(forged(pair_in_blocks(20, 20))))
  wait(1s)
  tab.click("Add the note Ann → Bo")
  expect tab.texts(css(".current .worst")) == ["22h 41m"]
}

test "an address in which anyone has more blocks is refused, and changes nothing" {
  (anns, bos) = each((21, 20), (20, 21), (350, 350), (550, 550))
  tab = open_trio([])
  tab.visit(address_of(forged(pair_in_blocks(anns, bos))))
  expect tab.is_visible(
    "That address doesn’t hold a team that this page can open. It may have been cut short."
  )
  expect names(tab) == ["Ann", "Bo", "Cy"] and not tab.is_visible("Replace your team?")
  expect saved_team(tab) == ann_bo_and_cy([]) and tab.stored_keys(:local) == ["team"]
}

test "a saved team with more than 20 blocks opens, but isn't shared" {
  tab = open_team(pair_in_blocks(21, 20))
  tab.click("Share")
  expect names(tab) == ["Ann", "Bo"]
  expect tab.is_visible("This team is too large to share.") and tab.copied() is none
}

fn team_with_groups() -> Team {
  sync = group_of("Sync", :meeting, [1, 0], listeners: [2], meets: on_day(0, 540, 600))
  ann_bo_and_cy([])
    .with_group(Group { ..sync, spot: Spot { x: 90, y: 10 } })
    .with_group(group_of("News", :note, [1, 2]))
}

test "a friend gets the groups whole, and still has them after a reload" {
  tab = open_team(team_with_groups())
  tab.click("Share")
  address = tab.copied() else panic("nothing was copied")
  friend = open_tab("/#{address.cut('#').1 else ""}", browser: "friend")
  friend.reload()
  expect saved_team(friend) == team_with_groups()
  expect friend.texts(css(".hub")) == ["Sync", "News"]
  expect arrivals(friend) == "Ann Fri 15:00, Bo Mon 09:00, Cy Tue 09:00"
}

test "a saved or shared group that names a stranger, or isn't hosted by a member, is refused" {
  (whole, damaged) = each((`[2,"listens"]`, `[3,"listens"]`), (`[1,"speaks"],`, ""))
  text = json.encode(team_with_groups()).replace(whole, damaged)
  tab = open_tab(address_of(forged_from(text)))
  expect tab.is_visible(
    "That address doesn’t hold a team that this page can open. It may have been cut short."
  )
  tab.store(:local, "team", text)
  tab.reload()
  expect tab.is_visible("Your saved team couldn’t be read, so this is an example.")
}

// The page wrote this before there were groups. Ann briefs Bo on Mondays at 15:00.
const old_code = [
  "eyJwZW9wbGUiOlt7Im5hbWUiOiJBbm4iLCJjaXR5IjoiIiwib2Zmc2V0IjowLCJob3VycyI6W3siZGF5cyI6W3RydWUs",
  "dHJ1ZSx0cnVlLHRydWUsdHJ1ZSxmYWxzZSxmYWxzZV0sImZyb20iOjU0MCwidG8iOjEwMjB9XSwic3BvdCI6eyJ4Ijo1",
  "MDAsInkiOjUwMH19LHsibmFtZSI6IkJvIiwiY2l0eSI6IiIsIm9mZnNldCI6LTMwMCwiaG91cnMiOlt7ImRheXMiOlt0",
  "cnVlLHRydWUsdHJ1ZSx0cnVlLHRydWUsZmFsc2UsZmFsc2VdLCJmcm9tIjo1NDAsInRvIjoxMDIwfV0sInNwb3QiOnsi",
  "eCI6MCwieSI6MH19XSwibGlua3MiOlt7ImZyb20iOjAsInRvIjoxLCJraW5kIjoibWVldGluZyIsImlzX3R3b193YXki",
  "OmZhbHNlLCJtZWV0cyI6eyJkYXlzIjpbdHJ1ZSxmYWxzZSxmYWxzZSxmYWxzZSxmYWxzZSxmYWxzZSxmYWxzZV0sImZy",
  "b20iOjkwMCwidG8iOjkzMH19XX0",
].join("")

test "an address from before there were groups opens as it did, and is still written so" {
  tab = open_tab(address_of(old_code))
  expect arrivals(tab) == "Ann Fri 15:00, Bo Mon 10:00"
  tab.click("Share")
  expect tab.copied() is some(address) and address.ends_with("#team={old_code}")
}
