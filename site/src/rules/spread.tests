import ./helpers { Sketch, ann_bo_and_cy, live_through, on_day, one_way, two_way }
import ./team { Link }
import ./weekly { day, hour, week }

fn heard(links: [Link], source: Size, start: Int) -> List<Int?> {
  Spread(Network(ann_bo_and_cy(links)), News { source, start }).heard
}

test "a chat waits until both are working, and a note until its reader is" {
  links = [two_way(0, :chat, 1), one_way(1, :note, 2)]
  expect heard(links, 0, 10 * hour) == [some(10 * hour), some(14 * hour), some(day)]
}

test "missing Friday's last minute costs the weekend" {
  links = [two_way(0, :chat, 1)]
  closing = 4 * day + 17 * hour
  expect heard(links, 0, closing - 1)[1] == closing - 1
  expect heard(links, 0, closing)[1] == week + 14 * hour
}

test "a one-way link doesn't carry news back" {
  expect heard([one_way(0, :chat, 1)], 1, 0) == [none, some(0), none]
}

test "people whose hours never overlap can't chat" {
  expect heard([two_way(0, :chat, 2)], 0, 0)[2] is none
}

test "a note can be left outside its writer's hours" {
  expect heard([one_way(0, :note, 2)], 0, 3 * hour)[2] == 3 * hour
}

test "a meeting is on its host's clock, and counts only while both are working" {
  early = on_day(1, 8 * hour, 10 * hour)
  expect heard([two_way(1, :meeting, 0, meets: early)], 0, 0)[1] == day + 14 * hour
  expect heard([two_way(0, :meeting, 1, meets: early)], 0, 0)[1] is none
}

test "the search agrees with living through every minute" (sketch: Sketch, teller: u8, start: i16) {
  set_time_limit(120s)
  news = News { source: sketch.someone(teller), start }
  for team in [sketch.team(), sketch.with_few_links()] {
    expect Spread(Network(team), news).heard == live_through(team, news)
  }
}

test "groups give the times that a link from each speaker to each other member would" (
  sketch: Sketch,
  teller: u8,
  start: i16,
) {
  (team, news) = (sketch.with_few_links(), News { source: sketch.someone(teller), start })
  var links = copy team.links
  for group in team.groups {
    for from, role in group.members {
      meets = group.meets.on_other_clock(team.people[group.host].offset, team.people[from].offset)
      for to, _ in group.members {
        if role == :speaks and to != from {
          links.push(one_way(from, group.kind, to, meets: meets))
        }
      }
    }
  }

  expect Spread(Network(team), news).heard
    == Spread(Network(Team.of(team.people, links)), news).heard
}
