// Tells, without doing the work, whether a team's strips would keep the page busy for too long.
import ./group { Group }
import ./network { Network }
import ./team { Person, Team }

// Either of these takes a browser a few seconds at most.
const max_comparisons = 3_000_000
const max_search_steps = 1_500_000_000

pub fn is_bearable(team: Team) -> Bool {
  // To find when a link is open, each stretch of one end's hours is compared with the other's.
  comparisons = team.links.sum(
    link => most_spans(team.people[link.from]) * most_spans(team.people[link.to])
  ) + team.groups.sum(group => comparisons_in(team, group))
  if comparisons > max_comparisons { return false }

  var spans = 0, closing_times = Set<Int>()
  for ways in Network(team).outgoing {
    for way in ways {
      spans += way.open.spans.size
      for span in way.open.spans { closing_times.add(span.to) }
    }
  }

  // Each person's strip may need a new search whenever a link closes.
  size = team.people.size
  searches = size * (closing_times.size + 1)
  pairs = team.groups.sum(group => group.members.size * group.members.size)
  searches * (spans + pairs + size * size) <= max_search_steps
}

// A group is as much work as a link between every two of its members. A channel only copies hours.
fn comparisons_in(team: Team, group: Group) -> Int {
  spans = group.members.keys().sum(member => most_spans(team.people[member]))
  if group.kind == :note { spans * group.members.size } else { spans * spans }
}

// A block of hours has a span for each of its days, and one more if it runs over the end of the
// week. Whoever has fewer is still as much work as someone with one block on every day.
fn most_spans(person: Person) -> Int {
  max(person.hours.sum(block => block.days.count(is_on => is_on) + 1), 8)
}
