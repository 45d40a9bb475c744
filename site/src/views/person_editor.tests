import test_tabs { css, open_blank_tab }
import ../page_helpers { answer, arrivals, names, open_trio }
import ../rules/helpers { one_way, two_way }

with test_tabs

const chain = [two_way(0, :chat, 1), one_way(1, :note, 2)]

test "someone's days, hours and clock decide when they hear" {
  tab = open_trio(chain)
  expect arrivals(tab) == "Ann Fri 15:00, Bo Fri 10:00, Cy Mon 09:00"
  tab.click("Edit Cy")
  tab.click("Work on Sunday")
  expect answer(tab) == "everyone knows 1d 9h later. That’s Sunday 09:00 for Cy."
  tab.type("Work from", "08:07")
  expect answer(tab) == "everyone knows 1d 8h 7m later. That’s Sunday 08:07 for Cy."
  tab.type("Clock", "UTC+5:45")
  expect answer(tab) == "everyone knows 1d 11h 22m later. That’s Sunday 08:07 for Cy."
}

test "extra hours count, even past midnight, until they're removed" {
  tab = open_trio(chain)
  tab.click("Edit Cy")
  tab.click("Add other hours, such as evenings or a half day")
  tab.type("Extra hours 1 until", "00:01")
  expect tab.is_visible("This ends on the next day.")
  expect answer(tab) == "everyone knows at once."
  tab.click("Remove extra hours 1")
  expect answer(tab) == "everyone knows 2d 9h later. That’s Monday 09:00 for Cy."
}

test "someone with no working days never hears" {
  tab = open_trio(chain)
  tab.click("Edit Cy")
  for name in words.day_names[..5] { tab.click("Work on {name}") }
  expect tab.is_visible("With no working days, they never hear anything.")
  expect answer(tab) == "it never reaches Cy."
}

test "a name or a time that's left blank goes back to what it was" {
  tab = open_trio(chain)
  tab.click("Edit Bo")
  tab.type("Name", " ")
  tab.type("Work from", "")
  tab.focus("City")
  expect (tab.value("Name"), tab.value("Work from")) == ("Bo", "09:00")
  expect tab.is_disabled("Undo")
}

test "a name that's being typed stays with its person, and is undone in one step" {
  tab = open_trio(chain)
  tab.click("Edit Bo")
  tab.type("Name", "Bob")
  tab.type("Name", "Bobby")
  tab.click("Edit Cy")
  expect names(tab) == ["Ann", "Bobby", "Cy"] and tab.value("Name") == "Cy"
  tab.click("Undo")
  expect names(tab) == ["Ann", "Bo", "Cy"] and tab.is_disabled("Undo")
}

test "the news stays with its teller when someone else is removed, and when that's undone" {
  tab = open_trio(chain)
  tab.click("Edit Bo")
  tab.click("Start the news here")
  tab.click("Edit Ann")
  tab.click("Remove person")
  expect arrivals(tab) == "Bo Fri 15:00, Cy Mon 09:00"
  tab.click("Undo")
  tab.press("escape")
  expect arrivals(tab) == "Bo Fri 15:00, Cy Mon 09:00, Ann Mon 14:00"
}

test "a new team begins with its lead, on this device's clock" {
  tab = open_blank_tab()
  tab.set_time_zone("Asia/Tokyo")
  tab.visit("/")
  tab.click("Teams")
  tab.click("Start a new team")
  expect answer(tab) == "there’s nobody to tell yet."
  expect tab.texts(css(".person .place")) == ["UTC+9"]
  tab.click("Edit Lead")
  expect tab.is_disabled("Remove person")
  tab.click("Add person")
  expect names(tab) == ["Lead", "Colleague 2"] and tab.is_focused("Name")
  for letter in ["j", "o"] { tab.press(letter) }
  expect names(tab) == ["Lead", "jo"]
}

test "Ctrl+Z undoes a time while the focus is still in its field" {
  tab = open_trio(chain)
  tab.click("Edit Cy")
  tab.type("Work from", "08:07")
  tab.press_in("Work from", "ctrl+z")
  expect tab.value("Work from") == "09:00"
}
