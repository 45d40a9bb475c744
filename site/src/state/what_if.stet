// The links and the member that are suggested, and the one whose effect the weekly strip shows.
import worker
import ../rules/advice { Advice, Proposal, Sort, Suggestion }
import ../rules/group { Group }
import ../rules/strip { Strip, strips_of }
import ../rules/team { Link, Team }
import ./board

pub data Finding { team: Team, advice: Advice }

pub type Difference = with_proposal(Proposal) | without_link(Link) | without_group(Group)

// The strips as they would be, with that one difference to the team.
pub data Comparison { difference: Difference, strips: List<Strip> }

pub fn Comparison.is_removal(self) -> Bool { @difference is not :with_proposal(_) }

pub var is_for_anyone = false
pub var finding: Finding? = none
var picked_sort: Sort? = none

live sources: List<Size> = if @is_for_anyone {
  List.filled_by(board.team.people.size, person => person)
} else {
  [board.source]
}

// The last finding stays on the page during a new search, but nothing may be done with it.
pub live is_current =
  @finding is some(found) and found.team == board.team and found.advice.sources == @sources

pub live previewed = previewed_suggestion()
pub live comparison = compare()

task search {
  restart on board.team, @sources

  (team, people) = (copy board.team, copy @sources)

  // If the browser can't start a worker, the page does the work itself.
  advice = (await worker.run(() => Advice(team, people))) else Advice(team, people)
  @finding = Finding { team, advice }
}

pub fn search_for_anyone(is_on: Bool) { @is_for_anyone = is_on }

pub fn preview(sort: Sort) {
  @picked_sort = sort
  if board.selection is :link(_) | :group(_) { board.select(:nothing) }
}

fn previewed_suggestion() -> Suggestion? {
  if not @is_current or board.selection is :link(_) | :group(_) { return none }
  offered = (try @finding).advice.suggestions
  offered.first_where(it => it.sort() == @picked_sort) else try offered.first()
}

fn compare() -> Comparison? {
  if board.selection is :link(at) and board.team.links.get(at) is some(link) {
    return comparison_of(:without_link(link), board.team.without_link(at))
  }

  if board.selection is :group(at) and board.team.groups.get(at) is some(group) {
    return comparison_of(:without_group(group), board.team.without_group(at))
  }

  suggestion = try @previewed
  comparison_of(:with_proposal(suggestion.proposal), suggestion.taken_by(board.team))
}

fn comparison_of(difference: Difference, team: Team) -> Comparison {
  Comparison { difference, strips: strips_of(team) }
}
