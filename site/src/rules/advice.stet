// Looks for the one new link of each kind, and the one new member of a group, that would help most.
import ./meetings
import ./merging { does_work_of, mergers }
import ./network { Network }
import ./outlook { Crossing, Outlook, Score, crossings, joining }
import ./team { Kind, Link, Team }
import ./weekly { week }

// A new member may speak.
pub type Addition = link(Link) | member(group: Size, person: Size)

// The team's link at the position `at` becomes `link`.
pub data Change { at: Size, link: Link }

// If there's a `change`, that's made in place of the addition, and gives the same score.
pub data Suggestion { addition: Addition, score: Score, change: Change? = none }

// There's at most one suggestion of each sort.
pub type Sort = link(Kind) | member

pub fn Addition.sort(self) -> Sort {
  match self {
    :link(link) => :link(link.kind)
    :member(_, _) => :member
  }
}

pub fn Addition.made_to(self, team: Team) -> Team {
  match self {
    :link(link) => team.with_link(link)
    :member(group, person) => team.with_speaker(group, person)
  }
}

// Whether any change is to a link between the suggested two, which takes the suggested kind and
// does the work of both its old self and the suggested link.
pub spec fn Suggestion.loses_nothing(self, team: Team) -> Bool {
  change = @change else return true
  :link(suggested) = @addition else return false
  change.at < team.links.size
    and team.links[change.at].touches(suggested.from)
    and team.links[change.at].touches(suggested.to)
    and change.link.from == team.links[change.at].from
    and change.link.to == team.links[change.at].to
    and change.link.kind == suggested.kind
    and does_work_of(team, change.link, team.links[change.at])
    and does_work_of(team, change.link, suggested)
}

pub fn Suggestion.taken_by(self, team: Team) -> Team {
  claim result.people == team.people
  claim match (@change, @addition) {
    (some(change), _) => result.links == team.links.with_item_at(change.at, change.link)
      and result.groups == team.groups
    (none, :link(link)) => result.links == team.links + [link] and result.groups == team.groups
    (none, :member(at, person)) => result.links == team.links
      and result.groups
        == team.groups.with_item_at(at, team.groups[at].with_member(person, :speaks))
  }

  change = @change else return @addition.made_to(team)
  var changed = copy team
  changed.set_link(change.at, change.link)
  changed
}

// The suggestions are in order, with the best first.
pub data Advice { sources: List<Size>, today: Score, suggestions: List<Suggestion> }

// What each addition is tried against. The slowest news comes first in `sources`, since that shows
// soonest that it's no use. News that nothing could speed up is left out, and scored in `settled`.
data Trial { team: Team, outlook: Outlook, sources: List<Size>, settled: Score, today: Score }

pub fn Advice.average(self, score: Score) -> Int {
  starts = @sources.size * week
  (score.total + starts / 2) / starts
}

// Returns the additions that would do most for the news that starts with `sources`.
pub fn Advice.new(team: Team, sources: [Size]) -> Advice {
  claim every suggestion in result.suggestions { suggestion.loses_nothing(team) }

  trial = Trial(team, sources)
  chat = trial.best_of_kind(:chat)
  meeting = if chat is none { none } else { trial.best_of_kind(:meeting) }
  note = trial.best_of_kind(:note).map(best => trial.one_way_if_enough(best))
  found = [meeting, chat, note, trial.best_member()].filter_map(best => best)
  Advice {
    sources,
    today: trial.today,
    suggestions: found
      .sorted_by(suggestion => suggestion.score)
      .map(suggestion => Suggestion { ..suggestion, change: trial.change_for(suggestion) }),
  }
}

fn Trial.new(team: Team, sources: [Size]) -> Trial {
  claim result.team == team

  outlook = Outlook(Network(team))
  var today = Score {}, settled = Score {}, open = List<Size>()
  for source in sources {
    score = outlook.score(source, [])
    today.add(score)
    if posts_to_everyone(team, source) { settled.add(score) } else { open.push(source) }
  }

  slowest_first = open.sorted_by(source => outlook.score(source, [])).reversed()
  Trial { team, outlook, sources: slowest_first, settled, today }
}

// Then everyone hears in their first minute at work, which can't be bettered.
fn posts_to_everyone(team: Team, source: Size) -> Bool {
  team.groups.any(group => {
    group.kind == :note
      and group.members.size == team.people.size
      and group.members.get(source) == :speaks
  })
}

fn Trial.best_of_kind(self, kind: Kind) -> Suggestion? {
  var best: Link? = none, score = @today
  for from in 0..@team.people.size {
    for to in from + 1..@team.people.size {
      links = candidates(@team, kind, from, to)

      // No meeting can do more than a chat between the same two, so one try may rule them all out.
      chat = Link { from, to, kind: :chat, is_two_way: true }
      if links.size > 1 and @score_below(crossings(@team, chat), score) is none { continue }
      for link in links {
        score = @score_below(crossings(@team, link), score) else continue
        best = link
      }
    }
  }

  Suggestion { addition: :link(try best), score }
}

// Only a better score takes the place of the best, so ties go to the earlier group and person.
fn Trial.best_member(self) -> Suggestion? {
  var best: Addition? = none, score = @today
  for at, group in @team.groups {
    for person in 0..@team.people.size {
      if group.members.has(person) { continue }
      score = @score_below(joining(@team, at, person), score) else continue
      best = :member(at, person)
    }
  }

  Suggestion { addition: try best, score }
}

// Going one way is never better than going both, so each pair is only tried once.
fn candidates(team: Team, kind: Kind, from: Size, to: Size) -> List<Link> {
  link = Link { from, to, kind, is_two_way: true }
  if kind != :meeting { return [link] }
  meetings.slots(team.people[from], team.people[to]).map(meets => Link { ..link, meets })
}

// A note that goes one way is less work, so it's preferred if it does just as well.
fn Trial.one_way_if_enough(self, found: Suggestion) -> Suggestion {
  :link(both_ways) = found.addition else return found
  forward = Link { ..both_ways, is_two_way: false }
  for link in [forward, Link { ..forward, from: forward.to, to: forward.from }] {
    if @score_below(crossings(@team, link), @today) == found.score {
      return Suggestion { ..found, addition: :link(link) }
    }
  }

  found
}

// Returns a change to the first link that would do in place of a new one. A changed link passes all
// that it did before, so it scores as it would beside its old self.
fn Trial.change_for(self, found: Suggestion) -> Change? {
  claim Suggestion { ..found, change: result }.loses_nothing(@team)

  :link(suggested) = found.addition else return none
  for at, old_link in @team.links {
    for link in mergers(@team, old_link, suggested) {
      if @score_below(crossings(@team, link), @today) == found.score { return Change { at, link } }
    }
  }

  none
}

// Returns the score with these ways if that's better than `limit`, and gives up as soon as it can't
// be.
fn Trial.score_below(self, ways: [Crossing], limit: Score) -> Score? {
  var score = @settled
  for source in @sources {
    if score >= limit { break }
    score.add(@outlook.score(source, ways))
  }

  if score < limit { score } else { none }
}
