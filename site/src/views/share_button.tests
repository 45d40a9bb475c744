import test_tabs { open_tab }
import ../page_helpers { names, open_team, open_trio }
import ../rules/team { Person, Team }
import ../samples { Sample }

with test_tabs

test "a friend gets the same team, and keeps their own edits after a reload" {
  tab = open_trio([])
  tab.click("Share")
  address = tab.copied() else panic("nothing was copied")
  friend = open_tab("/#{address.cut('#').1 else ""}", browser: "friend")
  expect names(friend) == ["Ann", "Bo", "Cy"]
  friend.click("Add person")
  friend.reload()
  expect names(friend).size == 4 and not friend.is_visible("Replace your team?")
}

test "a shared team doesn't replace your own unless you agree, and a damaged one is reported" {
  tab = open_trio([])
  code = share_code.write(Sample.head_office.team()) else ""
  expect open_tab("/#team={code}").is_visible("Replace your team?")
  tab.visit("/#team={code}")
  expect tab.is_visible("Replace your team?")
  tab.click("Cancel")
  tab.visit("/#team={code.first_bytes(200)}")
  expect tab.is_visible(
    "That address doesn’t hold a team that this page can open. It may have been cut short."
  )
  expect names(tab) == ["Ann", "Bo", "Cy"]
}

test "a team whose address would be too long is refused, and nothing is copied" {
  tab = open_team(Team.of([Person { name: "Ann", city: "x".repeat(75_000) }], []))
  tab.click("Share")
  expect tab.is_visible("This team is too large to share.") and tab.copied() is none
}
