import ../samples { Sample }
import ./helpers {
  PersonSketch, Sketch, ann_bo_and_cy, crowd, crowd_in_groups, group_of, on_day, one_way,
  plain_minutes, plain_slots, two_way,
}
import ./schedule { Schedule, weekdays }
import ./strip { Strip }
import ./team { Person }
import ./weekly { hour }

fn suggested_link(suggestion: Suggestion) -> Link {
  match suggestion.proposal {
    :new_link(link) | :changed_link(link, _) => link
    :new_member(_, _) => panic("a link is suggested")
  }
}

fn change_in(suggestion: Suggestion) -> Change? {
  if suggestion.proposal is :changed_link(_, change) { change } else { none }
}

test "reaching someone who is left out matters more than speed" {
  advice = Advice(ann_bo_and_cy([two_way(0, :chat, 1)]), [0])
  expect advice.today.missed == 1
  expect advice.suggestions[0].proposal == :new_link(one_way(0, :note, 2))
  expect advice.suggestions[0].score.missed == 0
}

test "a weekly meeting is bettered by a note, a chat, or a second meeting half a week on" {
  monday = two_way(0, :meeting, 1, meets: on_day(0, 14 * hour, 15 * hour))
  advice = Advice(ann_bo_and_cy([monday, one_way(0, :note, 2)]), [0])
  expect advice.today.worst == 167 * hour
  expect advice.suggestions.map(it => it.score.worst) == [64 * hour, 69 * hour, 93 * hour]
  expect suggested_link(advice.suggestions[2]).meets == on_day(3, 16 * hour + 30, 17 * hour)
}

test "a note goes both ways if that helps, and otherwise just the way that it's needed" {
  team = ann_bo_and_cy([two_way(0, :chat, 1)])
  expect Advice(team, [2]).suggestions.map(it => it.proposal) == [:new_link(one_way(2, :note, 0))]
  expect Advice(team, [0, 1, 2]).suggestions is [best]
    and suggested_link(best).is_two_way
    and best.score.missed == 0
}

test "nothing is suggested when nothing would help" {
  team = ann_bo_and_cy([one_way(0, :note, 1), one_way(0, :note, 2)])
  expect Advice(team, [0]).suggestions.is_empty()
}

// The people missed, the worst wait and the total. It isn't a Score, so that a change to the order
// of that type's fields can't change the ranking here too.
type Rank = (Int, Int, Int)

fn rank_of(score: Score) -> Rank { (score.missed, score.worst, score.total) }

fn plain_rank(team: Team, sources: [Size]) -> Rank {
  network = Network(team)
  strips = sources.map(source => Strip(network, source, team.people[source].offset))
  worst = strips.map(strip => strip.worst()).max() else 0
  (strips.sum(strip => strip.missed), worst, strips.sum(strip => strip.total()))
}

// All the notes or chats that the editor can make, or all the meetings that README.md promises.
fn possible_links(team: Team, kind: Kind) -> List<Link> {
  var links = List<Link>()
  for from in 0..team.people.size {
    for to in 0..team.people.size {
      if from == to { continue }
      if kind == :meeting {
        for meets in plain_slots(team, from, to) {
          links.extend([
            one_way(from, kind, to, meets: meets),
            two_way(from, kind, to, meets: meets),
          ])
        }
      } else {
        links.extend([one_way(from, kind, to), two_way(from, kind, to)])
      }
    }
  }

  links
}

fn with_link_at(team: Team, at: Size, link: Link) -> Team {
  Team.of(team.people, team.links[..at] + [link] + team.links[at + 1..], groups: team.groups)
}

fn passes_as_much(team: Team, link: Link, other: Link) -> Bool {
  [(other.from, other.to), (other.to, other.from)].all(((from, to)) => {
    (has, needs) = (plain_minutes(team, link, from, to), plain_minutes(team, other, from, to))
    for minute, is_needed in needs {
      if is_needed and not has[minute] { return false }
    }

    true
  })
}

// README.md's words for a link that would do, if the one at `at` became `link`.
fn would_do(team: Team, sources: [Size], at: Size, link: Link, suggested: Link) -> Bool {
  link.kind == suggested.kind
    and passes_as_much(team, link, suggested)
    and passes_as_much(team, link, team.links[at])
    and plain_rank(with_link_at(team, at, link), sources)
      == plain_rank(team.with_link(suggested), sources)
}

// The suggested link, and the old one as that kind with any one more day, each going either way or
// both.
fn plain_changes(old_link: Link, suggested: Link) -> List<Link> {
  var links: List<Link> = [suggested]
  for weekday in 0..if suggested.kind == :meeting { 7 } else { 1 } {
    var link = Link { ..old_link, kind: suggested.kind }
    link.meets.days[weekday] = true
    links.push(link)
  }

  links + links.map(link => Link { ..link, is_two_way: true })
}

fn check_taking(team: Team, sources: [Size], suggestion: Suggestion) {
  suggested = suggested_link(suggestion)
  taken = suggestion.taken_by(team)
  expect plain_rank(taken, sources) == rank_of(suggestion.score)
  if change_in(suggestion) is some(change) {
    expect taken == with_link_at(team, change.at, change.link)
    expect would_do(team, sources, change.at, change.link, suggested)
  } else {
    expect taken == Team.of(team.people, team.links + [suggested], groups: team.groups)
  }

  for at, passed_over in team.links[..change_in(suggestion)?.at else team.links.size] {
    if not passed_over.touches(suggested.from) or not passed_over.touches(suggested.to) { continue }
    for link in plain_changes(passed_over, suggested) {
      expect not would_do(team, sources, at, link, suggested)
    }
  }
}

fn compare_with_trying_every_link(team: Team, sources: [Size]) {
  (advice, today) = (Advice(team, sources), plain_rank(team, sources))
  expect advice.sources == sources and rank_of(advice.today) == today
  expect F64(advice.average(advice.today)) == (F64(today.2) / F64(sources.size * 10_080)).round()

  ranks = advice.suggestions.map(suggestion => rank_of(suggestion.score))
  expect ranks == ranks.sorted()

  for kind in Kind.all {
    tried =
      possible_links(team, kind).map(link => (link, plain_rank(team.with_link(link), sources)))
    best = tried.map(trial => trial.1).filter(rank => rank < today).min()
    offered = advice.suggestions.filter(suggestion => suggestion.sort() == :link(kind))
    expect offered.size == if best is none { 0 } else { 1 }
    for suggestion in offered {
      expect rank_of(suggestion.score) == best
      expect tried.has((suggested_link(suggestion), rank_of(suggestion.score)))
      check_taking(team, sources, suggestion)
    }
  }

  // Sorting these puts the earlier group, and then the earlier person, first in a tie.
  var joined = List<(Rank, Size, Size)>()
  for at, group in team.groups {
    for person in everyone(team).filter(person => not group.members.has(person)) {
      joined.push((plain_rank(team.with_speaker(at, person), sources), at, person))
    }
  }

  offered = advice.suggestions.filter(suggestion => suggestion.sort() == :member)
  if joined.min() is some((rank, at, person)) and rank < today {
    expect offered is [only]
      and only.proposal == :new_member(at, person)
      and rank_of(only.score) == rank
      and only.taken_by(team) == team.with_speaker(at, person)
  } else {
    expect offered.is_empty()
  }
}

fn everyone(team: Team) -> List<Size> { List.filled_by(team.people.size, person => person) }

test "no link is better for one person's news" (sketch: Sketch, teller: u8) {
  set_time_limit(120s)
  compare_with_trying_every_link(sketch.team(), [sketch.someone(teller)])
}

test "no link is better for anyone's news" (sketch: Sketch) {
  set_time_limit(120s)
  compare_with_trying_every_link(sketch.team(), everyone(sketch.team()))
}

test "no link or member is better where groups do most of the work" (sketch: Sketch, teller: u8) {
  set_time_limit(120s)
  team = sketch.with_few_links()
  compare_with_trying_every_link(
    team,
    if teller < 200 { [sketch.someone(teller)] } else { everyone(team) },
  )
}

// Links at random times can seldom gain a day, so these meetings are held in suggested slots.
test "a link is changed just when it would do, for two who are already linked" (
  people: [PersonSketch; 2],
  drawn: [(Bool, Kind, Bool, u8)?; 3],
) {
  set_time_limit(120s)
  var team = Team.of(people.map(sketch => sketch.person()), [])
  for (is_turned, kind, is_two_way, pick) in drawn.filter_map(link => link) {
    (from, to) = if is_turned { (1, 0) } else { (0, 1) }
    slots = meetings.slots(team.people[from], team.people[to])
    meets = if slots.is_empty() { on_day(0, 0, 30) } else { slots[Int(pick) % slots.size] }
    team = team.with_link(Link { from, to, kind, is_two_way, meets })
  }

  for sources in [everyone(team)[..1], everyone(team)[1..], everyone(team)[..]] {
    for suggestion in Advice(team, sources).suggestions { check_taking(team, sources, suggestion) }
  }
}

fn change_of(kind: Kind, team: Team, source: Size) -> Change? {
  found = Advice(team, [source]).suggestions.first_where(it => it.sort() == :link(kind))
  change_in(found else panic("a link of that kind is suggested"))
}

test "of several links that would do, the first drawn is changed" {
  (monday, tuesday) = (on_day(0, 14 * hour, 15 * hour), on_day(1, 14 * hour, 15 * hour))
  team = ann_bo_and_cy([
    one_way(0, :note, 2),
    one_way(1, :note, 0),
    two_way(1, :meeting, 0, meets: monday),
    two_way(0, :meeting, 1, meets: tuesday),
  ])

  // Bo's note can't become a chat, since Ann reads it while he's asleep.
  expect change_of(:chat, team, 0) == Change { at: 2, link: two_way(1, :chat, 0, meets: monday) }
  expect change_of(:note, team, 0) == Change { at: 1, link: two_way(1, :note, 0) }
}

test "a meeting isn't changed if that would give other figures than the card's" {
  evenings = Schedule { days: weekdays, from: 16 * hour + 30, to: 23 * hour }
  people = [Person { name: "Ann" }, Person { name: "Bo", hours: [evenings] }]
  tuesday = on_day(1, 16 * hour + 30, 17 * hour)
  team = Team.of(people, [one_way(0, :meeting, 1, meets: tuesday)])

  // Going both ways, it would let Bo tell Ann on Tuesday too. Her news gains nothing by that.
  expect change_of(:meeting, team, 1) is none
  expect change_of(:meeting, team, 0) is not none
}

test "a tie between new members goes to the earlier group, and then the earlier person" {
  people = ["Ann", "Bo", "Cy", "Di"].map(name => Person { name })
  groups = [group_of("Apart", :chat, [3]), group_of("One", :chat, [0]), group_of("Two", :chat, [0])]
  team = Team.of(people, [two_way(1, :chat, 2)], groups: groups)
  expect Advice(team, [0]).suggestions.any(it => it.proposal == :new_member(1, 1))
}

test "no link is better for any question about the examples" {
  set_time_limit(120s)
  for sample in Sample.all {
    team = sample.team()
    for source in everyone(team) { compare_with_trying_every_link(team, [source]) }
    compare_with_trying_every_link(team, everyone(team))
  }
}

// The time limit is what this tests. Checking the figures keeps a quick but wrong answer out.
fn advise_quickly(team: Team) {
  advice = Advice(team, everyone(team))
  expect not advice.suggestions.is_empty()
  for suggestion in advice.suggestions {
    expect rank_of(suggestion.score) == plain_rank(suggestion.taken_by(team), everyone(team))
    if suggestion.proposal is :changed_link(suggested, _) {
      expect rank_of(suggestion.score) == plain_rank(team.with_link(suggested), everyone(team))
    }
  }
}

test "32 people with 496 links don't wait minutes for suggestions" {
  set_time_limit(120s)
  advise_quickly(crowd(32, 496, 1))
}

test "nor do the most people that can be shared, however they're linked" {
  set_time_limit(120s)
  advise_quickly(crowd(60, each(30, 100, 400), 2))
}

test "nor do 60 with ten meetings and a channel, which can't be bettered if all may post" {
  set_time_limit(120s)
  team = crowd_in_groups(4)
  advice = Advice(team, everyone(team))
  expect advice.suggestions.is_empty() and rank_of(advice.today) == plain_rank(team, everyone(team))
  advise_quickly(crowd_in_groups(4, listeners: 6))
}
