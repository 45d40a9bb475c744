import test_tabs { css, open_tab, wait }
import ../page_helpers { open_trio }
import ../rules/helpers { one_way, two_way }

with test_tabs

test "the slider shows who knows, who is working, and the time on each clock" {
  tab = open_trio([two_way(0, :chat, 1), one_way(1, :note, 2)])
  tab.type("Time since the news broke", "120")
  expect tab.texts(css(".progress")) == ["2 of 3 after 2h"]
  expect tab.texts(css(".person .place")) == ["Fri 17:00", "Fri 12:00", "Sat 02:00"]
  expect tab.texts(css(".person.knows b")) == ["Ann", "Bo"]
  expect tab.texts(css(".person.away b")) == ["Ann", "Cy"]
  expect tab.count(css(".wire.lit")) == 1
}

test "a replay can be paused, and goes on to the end" {
  tab = open_tab("/")
  tab.set_frame_rate(5)
  tab.click("Watch it spread")
  wait(9s)
  tab.click("Pause")
  wait(5s)
  expect tab.texts(css(".person.knows b")) == ["Maya", "Noah", "Luiza"]
  tab.click("Watch it spread")
  wait(3s)
  expect tab.texts(css(".progress")) == ["8 of 8 after 3d 10h"] and not tab.is_visible("Pause")
}

test "asking about other news ends the replay" {
  tab = open_tab("/")
  tab.click("Watch it spread")
  wait(200ms)
  tab.type("Day the news breaks", "Wednesday")
  wait(200ms)
  expect tab.texts(css(".progress")) == ["8 of 8 after 4d 10h"]
  expect tab.value("Time since the news broke") == "6360"
}
