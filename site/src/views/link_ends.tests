import json
import test_tabs { BrowserTab, css, wait }
import ../page_helpers { open_team }
import ../rules/team { Person, Spot }
import ../rules/weekly { hour }

with test_tabs

// Their hours never overlap, so the only suggestion is a note from the teller to the hearer.
fn pair(teller: Str, hearer: Str) -> Team {
  west = Person { name: hearer, offset: -8 * hour, spot: Spot { x: 0, y: 500 } }
  Team.of([Person { name: teller }, west], [])
}

// Reads the link's name in this part of the page from left to right, as it's laid out.
fn as_drawn(tab: BrowserTab, place: Str) -> List<Text> {
  parts = css("{place} .link-ends > *")
  (texts, boxes) = (tab.texts(parts), tab.bounding_boxes(parts))
  List<Size>.filled_by(texts.size, at => at).sorted_by(at => boxes[at].x).map(at => texts[at])
}

test "a note's teller is left of its arrow, in Arabic and Hebrew too" {
  set_time_limit(120s)
  (teller, hearer) = each(("سارة", "عمر"), ("שרה", "דוד"), ("Ann", "דוד"), ("דוד", "Ann"))
  tab = open_team(pair(teller, hearer))
  wait(1s)
  expect as_drawn(tab, ".suggestions") == [teller, "→", hearer]
  tab.click("Add the note {teller} → {hearer}")
  expect as_drawn(tab, "#editor h2") == [teller, "→", hearer]
  expect as_drawn(tab, ".caption") == [teller, "→", hearer]
  expect tab.texts(css(".current .worst")) == ["2d 16h"]
  tab.click("Swap ends")
  expect as_drawn(tab, "#editor h2") == [hearer, "→", teller]
  expect json.try_decode<Team>(tab.stored(:local, "team") else "")?.people
    == pair(teller, hearer).people
}
