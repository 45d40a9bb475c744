import test_tabs { BrowserTab, css, wait }
import ../page_helpers { answer, ask, briefings, open_team, open_trio }
import ../rules/helpers { group_of, on_day, one_way, two_way }
import ../rules/schedule { Schedule, weekdays }
import ../rules/team { Person, Spot, Team }
import ../rules/weekly { hour }

with test_tabs

// Ann only sees Bo on Monday, from 14:00 to 15:00, and Cy has been removed.
fn open_pair() -> BrowserTab {
  tab = open_trio([two_way(0, :meeting, 1, meets: on_day(0, 14 * hour, 15 * hour))])
  tab.click("Edit Cy")
  tab.click("Remove person")
  wait(1s)
  tab
}

test "each suggestion gives the worst and the average wait, before and after" {
  tab = open_pair()

  // A gap of g minutes adds g × (g + 1) / 2 to the total. A note leaves gaps of 64h and 4 × 16h,
  // and a chat 69h and 4 × 21h. The second meeting leaves 73h 30m and 93h.
  expect tab.texts(css(".suggestions .title"))
    == ["A note, Ann → Bo", "A live chat, Ann ↔ Bo", "A meeting, Ann ↔ Bo"]
  expect tab.texts(css(".gain"))[..2]
    == ["Worst wait 6d 23h → 2d 16h", "Average 3d 11h 1m → 15h 15m"]
  expect tab.texts(css(".gain b"))[2..] == ["2d 21h", "19h 26m", "3d 21h", "1d 17h 50m"]
  expect tab.is_visible("Thu 16:30–17:00 for Ann")
  expect tab.texts(css(".strip-row .average")) == ["3d 11h 1m", "3d 11h 1m"]
}

test "the strip shows what the previewed link would do, and nothing changes until it's added" {
  tab = open_pair()

  // Their meeting would become a note that still goes both ways, so Bo's news gains too.
  expect tab.texts(css(".week .caption")) == ["with a note Ann ↔ Bo"]
  expect tab.texts(css(".strip-row .compared")) == ["2d 16h", "2d 16h"]
  tab.click("Preview the meeting Ann ↔ Bo")
  expect tab.texts(css(".week .caption")) == ["with a new meeting Ann ↔ Bo"]
  expect tab.texts(css(".strip-row .compared")) == ["3d 21h", "3d 21h"]
  expect tab.attribute(css(".chart .compared"), "points")
    == "0,-840 840,0 900,0 900,-4410 5310,0 5340,0 5340,-5580 10080,-840"
  expect tab.texts(css(".strip-row .worst")) == ["6d 23h", "6d 23h"]
  expect tab.count(css(".wire.proposed")) == 1

  tab.click("Add the meeting Ann ↔ Bo")
  wait(1s)
  expect tab.texts(css(".strip-row .worst")) == ["3d 21h", "3d 21h"]
  expect tab.texts(css(".week .caption")) == ["without the meeting Ann ↔ Bo"]
  expect tab.texts(css(".strip-row .compared")) == ["6d 23h", "6d 23h"]
  expect tab.count(css(".wire.proposed")) == 0
}

test "for anyone's news, the note goes both ways, and still beats a chat" {
  tab = open_pair()
  tab.click("For anyone’s")
  wait(1s)
  expect tab.texts(css(".suggestions .title"))
    == ["A note, Ann ↔ Bo", "A live chat, Ann ↔ Bo", "A meeting, Ann ↔ Bo"]

  // Bo's news has the same gaps as Ann's, so the figures for both are those for hers.
  expect tab.texts(css(".gain"))[..2]
    == ["Worst wait 6d 23h → 2d 16h", "Average 3d 11h 1m → 15h 15m"]
  expect tab.texts(css(".strip-row .compared")) == ["2d 16h", "2d 16h"]
}

test "a link that only helps the average says that the worst wait stays" {
  people = ["Ann", "Bo", "Cy", "Di"].map(name => Person { name })
  meetings = [(1, 0), (2, 1), (3, 3)].map(((guest, weekday)) => {
    two_way(0, :meeting, guest, meets: on_day(weekday, 14 * hour, 15 * hour))
  })

  tab = open_team(Team.of(people, meetings))
  wait(1s)

  // The wait falls from 167h after each meeting, for one day, two and then four. At best, a link
  // lets Bo and Di share their two meetings.
  expect tab.texts(css(".gain"))[..2]
    == ["Worst wait still 6d 23h", "Average 5d 11h 1m → 3d 17h 52m"]
}

test "a suggestion reaches someone who was left out, and can't be added once it's out of date" {
  tab = open_trio([one_way(0, :note, 1)])
  wait(1s)
  expect tab.texts(css(".gain")) == ["People never reached 1 → 0"]
  expect tab.texts(css(".strip-row .worst")) == ["misses 1", "misses 2", "misses 2"]
  expect tab.texts(css(".week .caption")) == ["with a new note Ann → Cy, it reaches 1 more"]
  expect tab.texts(css(".reading")) == ["Fri 15:00 · 0m, not to all"]
  expect tab.count(css(".chart .compared")) == 0
  tab.click("Add the note Ann → Cy")
  expect tab.is_disabled("Add the note Ann → Cy")
  wait(1s)
  expect answer(tab) == "everyone knows 2d 9h later. That’s Monday 09:00 for Cy."
  expect tab.is_visible("No single link would get this news to everyone any sooner.")
}

test "a link that changes the worst wait isn't called the same because someone is never reached" {
  people = [Person { name: "Ann" }, Person { name: "Bo" }, Person { name: "On leave", hours: [] }]
  tab = open_team(Team.of(people, [
    two_way(0, :meeting, 1, meets: on_day(0, 14 * hour, 15 * hour)),
  ]))
  wait(1s)
  expect tab.texts(css(".gain"))[0] == "Worst wait 6d 23h → 2d 16h"
  expect tab.texts(css(".strip-row .worst")) == ["misses 1", "misses 1", "misses 2"]
  expect tab.texts(css(".strip-row .compared")) == ["quicker", "quicker", "same"]
  tab.click("Add the meeting Ann ↔ Bo")
  expect tab.texts(css(".strip-row .compared")) == ["slower", "slower", "same"]
}

test "the best person to add to a group is ranked, previewed and added as a link is" {
  people = [("Ann", 9, 12), ("Bo", 14, 17), ("Cy", 9, 17)].map(((name, from, to)) => Person {
    name,
    hours: [Schedule { days: weekdays, from: from * hour, to: to * hour }],
    spot: Spot { x: from * 50, y: to * 50 },
  })

  workshop = group_of("Workshop", :meeting, [0, 1], meets: on_day(0, 9 * hour, 17 * hour))
  tab = open_team(Team.of(people, [], groups: [workshop]))
  wait(1s)
  expect answer(tab) == "it never reaches Bo and Cy."
  expect tab.texts(css(".suggestions .title")) is ["Add Cy to Workshop", _, _, _]
  expect tab.texts(css(".gain"))[0] == "People never reached 2 → 0"

  tab.click("Preview the note Ann → Cy")
  expect tab.count(css(".member.proposed")) == 0
  tab.click("Preview the member Cy in Workshop")
  expect tab.texts(css(".week .caption")) == ["with a new member Cy in Workshop, it reaches 2 more"]
  expect tab.texts(css(".current .compared")) == ["7d 2h"] and tab.is_visible("With them")
  expect tab.count(css(".member.proposed")) == 1 and tab.is_disabled("Undo")

  tab.click("Add the member Cy in Workshop")
  expect tab.is_checked("Cy is a member") and not tab.is_checked("Cy listens only")
  tab.click("Done")
  ask(tab, "Ann", "Monday", "11:00")
  expect briefings(tab)
    == ["Cy Mon 11:00 (at once) from Ann, in Workshop", "Bo Mon 14:00 (+3h) from Cy, in Workshop"]
  ask(tab, "Ann", "Monday", "12:00")
  expect briefings(tab) == [
    "Cy Mon 09:00 (+6d 21h) from Ann, in Workshop",
    "Bo Mon 14:00 (+1 week) (+7d 2h) from Cy, in Workshop",
  ]
  expect answer(tab) == "everyone knows 7d 2h later. That’s Monday 14:00 (+1 week) for Bo."
  expect tab.texts(css(".current .figure"))[..2] == ["3d 14h 1m", "7d 2h"]
  wait(1s)
  expect not tab.texts(css(".suggestions .title")).any(title => title.starts_with("Add"))
}
