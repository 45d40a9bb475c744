import random
import ./rules/advice { Advice }
import ./rules/helpers { Sketch, crowd, crowd_in_groups, forged, group_of, on_day, two_way }
import ./rules/schedule { Schedule, weekdays }
import ./rules/strip { strips_of }
import ./rules/team { Kind, Link, Person }

test "a team reads back" (sketch: Sketch) {
  expect write(sketch.team()) is some(code) and read(code) == sketch.team()
}

test "a team that's too large isn't shared" {
  expect write(Team.of(List.filled(60, Person { name: "Zoë" }), [])) is not none
  expect write(Team.of(List.filled(61, Person { name: "Zoë" }), [])) is none
}

fn all_linked(size: Size) -> Team {
  var links = List<Link>()
  for to in 0..size {
    for from in 0..to { links.push(two_way(from, :chat, to)) }
  }

  Team.of(List.filled(size, Person { name: "Zoë" }), links)
}

test "links count toward the length of an address, as README.md says" {
  expect write(all_linked(32)) is not none
  expect write(all_linked(35)) is none

  crowd = all_linked(60)
  expect write(Team.of(crowd.people, crowd.links[..400])) is not none
}

fn with_name_of(letters: Size) -> Team { Team.of([Person { name: "x".repeat(letters) }], []) }

test "a code may have 100,000 characters, and no more" {
  // Four characters hold three bytes.
  room = 75_000 - json.encode(with_name_of(0)).size
  (largest, too_large) = (with_name_of(room), with_name_of(room + 1))
  expect write(largest) is some(code) and code.size == 100_000 and read(code) == largest
  expect write(too_large) is none and read(forged(too_large)) is none
}

// Reads a forged code, having checked that only the limit on work could refuse it.
fn read_by_work_alone(team: Team) -> Team? {
  expect forged(team).size < max_code_size and team.people.size <= max_people
  expect team.people.all(person => person.hours.size <= max_blocks)
  read(forged(team))
}

test "a short address that would hang the page is refused" {
  hours = List.filled_by(20, n => Schedule { days: [true; 7], from: n, to: 1400 - n })
  team =
    Team.of(List.filled(2, Person { name: "Zoë", hours }), List.filled(500, two_way(0, :chat, 1)))
  is_refused = read_by_work_alone(team) is none
  expect is_refused
}

// The blocks either lie one inside another, or are short and apart. Everyone's end at different
// times.
fn in_pieces(size: Size, blocks: Size, link_count: Size, is_nested: Bool) -> Team {
  people = List.filled_by(size, at => {
    hours = List.filled_by(blocks, n => {
      (from, to) = if is_nested {
        (600 - n, 700 + n)
      } else {
        (n * (1440 / blocks), (n + 1) * (1440 / blocks) - 2)
      }

      Schedule { days: [true; 7], from, to }
    })

    Person { name: "Zoë", offset: at, hours }
  })

  links = List.filled_by(
    link_count,
    n => two_way(n % size, :chat, (n + 1 + n / size % (size - 1)) % size),
  )
  Team.of(people, links)
}

test "a team with more than 20 blocks each is refused, however many links it has" {
  (size, blocks, links) = each(
    (2, 100, 0),
    (2, 550, 0),
    (10, 100, 0),
    (25, 40, 0),
    (2, 30, 300),
    (2, 60, 60),
    (2, 60, 300),
    (2, 120, 60),
    (2, 200, 200),
    (2, 210, 300),
    (2, 320, 170),
    (10, 24, 60),
    (10, 42, 300),
    (10, 64, 170),
  )
  code = forged(in_pieces(size, blocks, links, each(true, false)))
  is_refused = code.size < max_code_size and read(code) is none
  expect is_refused
}

// Each size of team is tried on both sides of the limit, so that this can't pass by refusing all.
test "any team that gets through is drawn in good time" {
  set_time_limit(30s)
  (size, blocks, links, gets_through) = each(
    (2, 10, 460, true),
    (2, 20, 110, true),
    (2, 20, 300, false),
    (10, 6, 300, true),
    (10, 12, 60, true),
    (10, 12, 300, true),
    (10, 20, 110, true),
    (10, 20, 300, false),
    (30, 20, 20, true),
    (30, 20, 110, false),
    (60, 1, 300, true),
    (60, 2, 60, true),
    (60, 2, 300, true),
    (60, 4, 60, true),
    (60, 7, 300, false),
    (60, 10, 170, false),
  )
  found = read_by_work_alone(in_pieces(size, blocks, links, each(true, false)))
  expect (found is not none) == gets_through
  if found is some(opened) { expect strips_of(opened).size == size }
}

// The page previews a suggestion unasked, so a team without links is no less work.
test "any unlinked team that gets through is still bearable with a suggestion's link" {
  set_time_limit(60s)
  (size, blocks) = each((2, 20), (10, 20), (25, 20), (50, 20), (60, 17))
  opened = read_by_work_alone(in_pieces(size, blocks, 0, each(true, false)))
    else panic("a team with no links is little work")
  suggestions = Advice(opened, [0]).suggestions
  expect not suggestions.is_empty()
  for suggestion in suggestions { expect workload.is_bearable(suggestion.taken_by(opened)) }
}

test "a large team on split shifts can still be shared" {
  team = crowd(60, 300, 3)
  people = team.people.map(person => {
    usual = person.hours[0]
    evening = Schedule { ..usual, from: usual.to + 125, to: usual.to + 235 }
    Person {
      ..person,
      hours: [Schedule { ..usual, to: 12 * 60 }, Schedule { ..usual, from: 13 * 60 }, evening],
    }
  })

  expect write(Team.of(people, team.links)) is not none
}

test "60 people with one channel for all and ten meetings of six can be shared" {
  team = crowd_in_groups(each(1, 2, 3))
  expect write(team) is some(code) and read(code) == team
}

// Everyone is in a group of each kind. The first person hosts, on weekdays at 09:00–09:30.
fn all_in(kinds: [Kind], people: List<Person>) -> Team {
  everyone = List<Size>.filled_by(people.size, at => at)
  meets = Schedule { days: weekdays, from: 540, to: 570 }
  Team.of(people, [], groups: kinds.map(kind => group_of("All", kind, everyone, meets: meets)))
}

test "a team whose hours differ by weekday can be shared, all in one chat and one meeting" {
  (size, has_meeting) = each((31, true), (44, false), (60, true))
  hours = List.filled_by(5, weekday => on_day(weekday, 540, 1020 - 30 * weekday))
  people = List.filled_by(size, at => Person { name: "Zoë", offset: (at % 19 - 8) * 60, hours })
  team = if has_meeting { all_in([:chat, :meeting], people) } else { all_in([:chat], people) }
  is_shared = write(team) is some(code) and read(code) == team
  expect is_shared
}

type Headcount = Int where 1 <= it <= max_people

// A shift begins between 07:00 and 10:00, on the half hour, and lasts from four to ten hours.
test "any team with one shift a day can be shared, all in a chat, a meeting and a channel" (
  size: Headcount,
  days: [Bool; 7],
  seed: u8,
) {
  var rng = random.new(seed)
  people = List.filled_by(size, _ => {
    var hours = List<Schedule>()
    for weekday, is_worked in days {
      from = 420 + 30 * rng.below(7)
      if is_worked {
        hours.push(on_day(weekday, from, from + 240 + 30 * rng.below(13)))
      }
    }

    Person { name: "Zoë", offset: (rng.below(19) - 8) * 60, hours }
  })

  team = all_in([:chat, :meeting, :note], people)
  is_shared = write(team) is some(code) and read(code) == team
  expect is_shared
}

// None has more than 20 blocks each, and each would keep a browser busy for far too long.
test "a team that would freeze the page is refused, even if its blocks are all on one day" {
  (blocks, chats, is_nested) = each((10, 4, true), (16, 1, true), (16, 1, false))
  days = each([true; 7], on_day(0, 0, 0).days)
  people = in_pieces(60, blocks, 0, is_nested).people.map(person => {
    Person { ..person, hours: person.hours.map(block => Schedule { ..block, days }) }
  })

  team = all_in(List.filled(chats, Kind.chat), people)
  is_refused = read_by_work_alone(team) is none
  expect is_refused
}

test "any groups that get through are drawn in good time" {
  set_time_limit(30s)
  (size, blocks, count) =
    each((2, 20, 25), (2, 20, 100), (10, 10, 4), (60, 1, 1), (60, 1, 12), (60, 1, 60), (60, 3, 1))
  people = in_pieces(size, blocks, 0, each(true, false)).people
  daily = Schedule { days: [true; 7], from: 0, to: 0 }
  group =
    group_of("All", each(Kind.meeting, :chat, :note), List.filled_by(size, at => at), meets: daily)
  team = Team.of(people, [], groups: List.filled(count, group))
  if read_by_work_alone(team) is some(opened) { expect strips_of(opened).size == size }
}
