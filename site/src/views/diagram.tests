import test_tabs { css, open_tab }

with test_tabs

test "the diagram shows each person's wait, and lights only the links that the news takes" {
  tab = open_tab("/")
  expect tab.texts(css(".person b"))[..4] == ["Maya", "Noah", "Luiza", "Ingrid"]
  expect tab.texts(css(".person .wait"))[..4] == ["has the news", "+2d 18h", "+2d 18h", "+3d 8h"]
  expect tab.texts(css(".person.heat-4 .place")) == ["Toronto UTC−5", "São Paulo UTC−3"]
  expect (tab.count(css(".wire")), tab.count(css(".wire.lit"))) == (10, 7)
  expect tab.count(css(`.lit[aria-label="Edit the note Noah → Ingrid"]`)) == 1
  expect tab.count(css(".wire.meeting.lit")) == 1
  expect (tab.count(css(".wire.note .arrow")), tab.count(css(".wire.meeting .arrow"))) == (2, 6)
}
