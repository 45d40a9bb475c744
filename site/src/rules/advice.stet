// Looks for the one new link of each kind, and the one new member of a group, that would help most.
import ./meetings
import ./merging { does_work_of, mergers }
import ./network { Network, Way }
import ./outlook { Outlook, Score, ways_by_new_link, ways_by_new_member }
import ./team { Kind, Link, Team }
import ./weekly { week }

// What taking a suggestion does. A change is made in place of adding the suggested link, and gives
// the same score. A new member may speak.
pub type Proposal =
  | new_link(Link)
  | changed_link(suggested: Link, change: Change)
  | new_member(group: Size, person: Size)

// The team's link at the position `at` becomes `link`, which may go more ways than was suggested.
pub data Change { at: Size, link: Link }

pub data Suggestion { proposal: Proposal, score: Score }

// There's at most one suggestion of each sort.
pub type Sort = link(Kind) | member

pub fn Suggestion.sort(self) -> Sort {
  match @proposal {
    :new_link(link) | :changed_link(link, _) => :link(link.kind)
    :new_member(_, _) => :member
  }
}

// Whether any change is to a link between the suggested two, which takes the suggested kind and
// does the work of both its old self and the suggested link.
pub spec fn Suggestion.loses_nothing(self, team: Team) -> Bool {
  :changed_link(suggested, change) = @proposal else return true
  change.at < team.links.size
    and team.links[change.at].touches(suggested.from)
    and team.links[change.at].touches(suggested.to)
    and change.link.from == team.links[change.at].from
    and change.link.to == team.links[change.at].to
    and change.link.kind == suggested.kind
    and does_work_of(team, change.link, team.links[change.at])
    and does_work_of(team, change.link, suggested)
}

pub fn Suggestion.taken_by(self, team: Team) -> Team {
  claim result.people == team.people
  claim match @proposal {
    :new_link(link) => result.links == team.links + [link] and result.groups == team.groups
    :changed_link(_, change) => result.links == team.links.with_item_at(change.at, change.link)
      and result.groups == team.groups
    :new_member(at, person) => result.links == team.links
      and result.groups
        == team.groups.with_item_at(at, team.groups[at].with_member(person, :speaks))
  }

  match @proposal {
    :new_link(link) => team.with_link(link)
    :changed_link(_, change) => {
      var changed = copy team
      changed.set_link(change.at, change.link)
      changed
    }
    :new_member(at, person) => team.with_speaker(at, person)
  }
}

// The suggestions are in order, with the best first.
pub data Advice { sources: List<Size>, today: Score, suggestions: List<Suggestion> }

// What each addition is tried against. The slowest news comes first in `sources`, since that shows
// soonest that it's no use. News that nothing could speed up is left out, and scored in `settled`.
data Trial { team: Team, outlook: Outlook, sources: List<Size>, settled: Score, today: Score }

// A link that would help, before it's known whether an old one could be changed in its place.
data ScoredLink { link: Link, score: Score }

pub fn Advice.average(self, score: Score) -> Int {
  starts = @sources.size * week
  (score.total + starts / 2) / starts
}

// Returns the additions that would do most for the news that starts with `sources`.
pub fn Advice.new(team: Team, sources: [Size]) -> Advice {
  claim every suggestion in result.suggestions { suggestion.loses_nothing(team) }

  trial = Trial(team, sources)
  chat = trial.best_of_kind(:chat)
  meeting = if chat is none { none } else { trial.best_of_kind(:meeting) }
  note = trial.best_of_kind(:note).map(best => trial.one_way_if_enough(best))
  links = [meeting, chat, note].filter_map(best => best).map(best => trial.suggest(best))
  found = if trial.best_member() is some(member) { links + [member] } else { links }
  Advice { sources, today: trial.today, suggestions: found.sorted_by(it => it.score) }
}

fn Trial.new(team: Team, sources: [Size]) -> Trial {
  claim result.team == team

  outlook = Outlook(Network(team))
  var today = Score {}, settled = Score {}, open = List<Size>()
  for source in sources {
    score = outlook.score(source, [])
    today.add(score)
    if posts_to_everyone(team, source) { settled.add(score) } else { open.push(source) }
  }

  slowest_first = open.sorted_by(source => outlook.score(source, [])).reversed()
  Trial { team, outlook, sources: slowest_first, settled, today }
}

// Then everyone hears in their first minute at work, which can't be bettered.
fn posts_to_everyone(team: Team, source: Size) -> Bool {
  team.groups.any(group => {
    group.kind == :note
      and group.members.size == team.people.size
      and group.members.get(source) == :speaks
  })
}

fn Trial.best_of_kind(self, kind: Kind) -> ScoredLink? {
  var best: Link? = none, score = @today
  for from in 0..@team.people.size {
    for to in from + 1..@team.people.size {
      links = candidates(@team, kind, from, to)

      // No meeting can do more than a chat between the same two, so one try may rule them all out.
      chat = Link { from, to, kind: :chat, is_two_way: true }
      if links.size > 1 and @score_below(ways_by_new_link(@team, chat), score) is none { continue }
      for link in links {
        score = @score_below(ways_by_new_link(@team, link), score) else continue
        best = link
      }
    }
  }

  ScoredLink { link: try best, score }
}

// Only a better score takes the place of the best, so ties go to the earlier group and person.
fn Trial.best_member(self) -> Suggestion? {
  claim if result is some(found) { found.proposal is :new_member(_, _) }

  var best: (Size, Size)? = none, score = @today
  for at, group in @team.groups {
    for person in 0..@team.people.size {
      if group.members.has(person) { continue }
      score = @score_below(ways_by_new_member(@team, at, person), score) else continue
      best = (at, person)
    }
  }

  (at, person) = try best
  Suggestion { proposal: :new_member(at, person), score }
}

// Going one way is never better than going both, so each pair is only tried once.
fn candidates(team: Team, kind: Kind, from: Size, to: Size) -> List<Link> {
  link = Link { from, to, kind, is_two_way: true }
  if kind != :meeting { return [link] }
  meetings.slots(team.people[from], team.people[to]).map(meets => Link { ..link, meets })
}

// A note that goes one way is less work, so it's preferred if it does just as well.
fn Trial.one_way_if_enough(self, both_ways: ScoredLink) -> ScoredLink {
  forward = Link { ..both_ways.link, is_two_way: false }
  for link in [forward, Link { ..forward, from: forward.to, to: forward.from }] {
    if @score_below(ways_by_new_link(@team, link), @today) == both_ways.score {
      return ScoredLink { ..both_ways, link }
    }
  }

  both_ways
}

// Suggests changing the first link that would do, or else adding the one that was found. A changed
// link passes all that it did before, so it scores as it would beside its old self.
fn Trial.suggest(self, found: ScoredLink) -> Suggestion {
  claim result.loses_nothing(@team)

  for at, old_link in @team.links {
    for link in mergers(@team, old_link, found.link) {
      if @score_below(ways_by_new_link(@team, link), @today) != found.score { continue }
      return Suggestion {
        proposal: :changed_link(found.link, Change { at, link }),
        score: found.score,
      }
    }
  }

  Suggestion { proposal: :new_link(found.link), score: found.score }
}

// Returns the score with these ways if that's better than `limit`, and gives up as soon as it can't
// be.
fn Trial.score_below(self, ways: [Way], limit: Score) -> Score? {
  var score = @settled
  for source in @sources {
    if score >= limit { break }
    score.add(@outlook.score(source, ways))
  }

  if score < limit { score } else { none }
}
