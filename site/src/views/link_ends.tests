import json
import test_tabs { BrowserTab, css, open_tab, wait }
import ../page_helpers { open_team, saved_team }
import ../rules/team { Person, Spot }
import ../rules/weekly { hour }

with test_tabs

// Their hours never overlap, so the only suggestion is a note from the teller to the hearer.
fn pair(teller: Str, hearer: Str) -> Team {
  west = Person { name: hearer, offset: -8 * hour, spot: Spot { x: 0, y: 500 } }
  Team.of([Person { name: teller }, west], [])
}

// Reads the link's name in this part of the page from left to right, as it's laid out.
fn as_drawn(tab: BrowserTab, place: Str) -> List<Text> {
  parts = css("{place} .link-ends > *")
  (texts, boxes) = (tab.texts(parts), tab.bounding_boxes(parts))
  List<Size>.filled_by(texts.size, at => at).sorted_by(at => boxes[at].x).map(at => texts[at])
}

test "a note's teller is left of its arrow, in Arabic and Hebrew too" {
  set_time_limit(120s)
  (teller, hearer) = each(("سارة", "عمر"), ("שרה", "דוד"), ("Ann", "דוד"), ("דוד", "Ann"))
  tab = open_team(pair(teller, hearer))
  wait(1s)
  expect as_drawn(tab, ".suggestions") == [teller, "→", hearer]
  tab.click("Add the note {teller} → {hearer}")
  expect as_drawn(tab, "#editor h2") == [teller, "→", hearer]
  expect as_drawn(tab, ".caption") == [teller, "→", hearer]
  expect tab.texts(css(".current .worst")) == ["2d 16h"]
  tab.click("Swap ends")
  expect as_drawn(tab, "#editor h2") == [hearer, "→", teller]
  expect saved_team(tab).people == pair(teller, hearer).people
}

// A name of each sort that a browser lays out in its own way, and the direction that it reads in.
// The last three have marks that are never seen, but that pasted text may bring along.
const sorts_of_name: List<(Text, Text)> = [
  ("Ann", "ltr"),
  ("عمر", "rtl"),
  ("דוד!", "rtl"),
  ("42", "ltr"),
  ("Bo דוד", "ltr"),
  ("سارة 2", "rtl"),
  ("\u{202E}Cy", "ltr"),
  ("שרה\u{2067}", "rtl"),
  ("\u{2069}שרה", "rtl"),
]

fn arrows_in(tab: BrowserTab, selector: Str) -> Int {
  tab.texts(css(selector)).sum(text => text.split_text("→").list().size - 1)
}

fn expect_named(tab: BrowserTab, places: [Str], teller: (Text, Text), hearer: (Text, Text)) {
  for place in places {
    expect as_drawn(tab, place) == [teller.0, "→", hearer.0]
    expect tab.count(css("{place} .link-ends > :first-child:dir({teller.1})")) == 1
    expect tab.count(css("{place} .link-ends > :last-child:dir({hearer.1})")) == 1
  }

  // No link is named anywhere else, since the page's only other arrows are between two figures.
  expect arrows_in(tab, "body") == places.size + arrows_in(tab, ".gain")
}

test "whatever the names, every link's name on the screen points the way that its news goes" {
  set_time_limit(120s)
  teller = sorts_of_name[each(0..sorts_of_name.size)]
  tab = open_tab("/")
  for hearer in sorts_of_name {
    tab.store(:local, "team", json.encode(pair(teller.0, hearer.0)))
    tab.reload()
    wait(1s)
    expect_named(tab, [".suggestions", ".caption"], teller, hearer)
    tab.click(css(".add"))
    wait(1s)
    expect_named(tab, ["#editor h2", ".caption"], teller, hearer)
  }
}
