import test_tabs { css }
import ../page_helpers { answer, open_trio }
import ../rules/helpers { one_way, two_way }

with test_tabs

test "a chat becomes a meeting at a time that suits both, which can then be moved" {
  tab = open_trio([two_way(0, :chat, 1), one_way(1, :note, 2)])
  tab.click("Edit the live chat Ann ↔ Bo")
  tab.click("meeting")
  expect tab.is_visible("For Bo, that’s Mon 09:00–09:30.")
  expect answer(tab) == "everyone knows 3d 9h later. That’s Tuesday 09:00 for Cy."
  tab.click("Meet on Friday")
  tab.type("Meet until", "15:01")
  expect answer(tab) == "everyone knows 2d 9h later. That’s Monday 09:00 for Cy."
  tab.click("note")
  tab.click("meeting")
  expect tab.is_visible("For Bo, that’s Mon, Fri 09:00–10:01.")
}

test "a link that can never carry news says why" {
  tab = open_trio([one_way(0, :note, 2)])
  tab.click("Edit the note Ann → Cy")
  expect tab.count(css(".alert")) == 0
  tab.click("live chat")
  expect tab.texts(css(".alert")) == ["Their hours never overlap, so they can’t chat. Try a note."]
  expect answer(tab) == "it never reaches Bo and Cy."
}

test "a link can be turned round, made two-way and removed" {
  tab = open_trio([two_way(0, :chat, 1), one_way(0, :note, 2)])
  tab.click("Edit the note Ann → Cy")
  tab.click("Swap ends")
  expect answer(tab) == "it never reaches Cy."
  tab.click("Ann briefs Cy too")
  expect answer(tab) == "everyone knows 2d 9h later. That’s Monday 09:00 for Cy."
  tab.click("Remove link")
  expect answer(tab) == "it never reaches Cy." and tab.is_visible("Who hears when")
}
