import test_tabs { css, open_tab }
import ../page_helpers { answer, arrivals, open_team }
import ../rules/helpers { on_day, two_way }
import ../rules/team { Person, Team }
import ../rules/weekly { hour }

with test_tabs

test "the first screen follows a Friday decision until Tuesday" {
  tab = open_tab("/")
  expect tab.texts(css(".answer"))
    == ["everyone knows 3d 10h later. That’s Tuesday 18:00 for Kenji."]
  expect tab.texts(css(".journey .who"))
    == ["Maya", "Noah", "Luiza", "Ingrid", "Amara", "Omar", "Priya", "Kenji"]
  expect tab.texts(css(".journey .when")).join(", ")
    == "Fri 15:00, Mon 12:00, Mon 14:00, Tue 08:00, Tue 09:00, Tue 10:00, Tue 14:30, Tue 18:00"
  expect tab.texts(css(".journey .delay"))[..4] == ["at once", "+2d 18h", "+2d 18h", "+3d 8h"]
  expect tab.texts(css(".journey .how"))[2..4] == ["from Noah, by live chat", "from Noah, by note"]
}

test "the answer follows the person, the day and the minute" {
  tab = open_tab("/")
  tab.type("Who has the news", "Kenji")
  tab.type("Day the news breaks", "Tuesday")

  // With a minute to spare, it goes by Priya's meeting with Ingrid, and is waiting when Maya
  // starts.
  tab.type("Time the news breaks", "18:59")
  tab.press("enter")
  expect tab.texts(css(".answer")) == ["everyone knows 7h 1m later. That’s Tuesday 09:00 for Maya."]
  tab.type("Time the news breaks", "19:00")
  tab.press("enter")
  expect tab.texts(css(".answer"))
    == ["everyone knows 2d 7h later. That’s Thursday 09:00 for Maya."]
}

test "a wait of a week or more says how many whole weeks it takes" {
  people = ["Ann", "Bo", "Cy", "Di"].map(name => Person { name })
  meetings = [(0, 14), (1, 11), (2, 9)].map(((host, start)) => {
    two_way(host, :meeting, host + 1, meets: on_day(0, start * hour, (start + 1) * hour))
  })

  tab = open_team(Team.of(people, meetings))
  expect arrivals(tab)
    == "Ann Fri 15:00, Bo Mon 14:00, Cy Mon 11:00 (+1 week), Di Mon 09:00 (+2 weeks)"
  expect answer(tab) == "everyone knows 16d 18h later. That’s Monday 09:00 (+2 weeks) for Di."
}

test "Ctrl+Z in the time field undoes the last edit to the team, and brings back whose news it was" {
  tab = open_tab("/")
  tab.click("Add person")
  tab.type("Who has the news", "Kenji")
  tab.type("Time the news breaks", "11:00")
  tab.press_in("Time the news breaks", "ctrl+z")
  expect tab.count(css(".person")) == 8 and arrivals(tab).starts_with("Maya Fri 11:00")
}
