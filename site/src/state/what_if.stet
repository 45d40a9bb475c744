// The links and the member that are suggested, and the one whose effect the weekly strip shows.
import worker
import ../rules/advice { Advice, Sort, Suggestion }
import ../rules/strip { Strip, strips_of }
import ../rules/team { Link, Team }
import ../words
import ./board

pub data Finding { team: Team, advice: Advice }

// The strips as they would be if what's named were added, or if it were taken away. A link's
// `name` is only its kind, and its ends are drawn after that.
pub data Comparison { name: Text, link: Link? = none, is_added: Bool, strips: List<Strip> }

pub var is_for_anyone = false
pub var finding: Finding? = none
var picked_sort: Sort? = none

live sources: List<Size> = if @is_for_anyone {
  List.filled_by(board.team.people.size, person => person)
} else {
  [board.source]
}

// The last finding stays on the page during a new search, but nothing may be done with it.
pub live is_current =
  @finding is some(found) and found.team == board.team and found.advice.sources == @sources

pub live previewed = previewed_suggestion()
pub live comparison = compare()

task search {
  restart on board.team, @sources

  (team, people) = (copy board.team, copy @sources)

  // If the browser can't start a worker, the page does the work itself.
  advice = (await worker.run(() => Advice(team, people))) else Advice(team, people)
  @finding = Finding { team, advice }
}

pub fn search_for_anyone(is_on: Bool) { @is_for_anyone = is_on }

pub fn preview(sort: Sort) {
  @picked_sort = sort
  if board.selection is :link(_) | :group(_) { board.select(:nothing) }
}

fn previewed_suggestion() -> Suggestion? {
  if not @is_current or board.selection is :link(_) | :group(_) { return none }
  offered = (try @finding).advice.suggestions
  offered.first_where(it => it.addition.sort() == @picked_sort) else try offered.first()
}

fn compare() -> Comparison? {
  if board.selection is :link(at) and board.team.links.get(at) is some(chosen) {
    return Comparison {
      name: chosen.kind.label,
      link: chosen,
      is_added: false,
      strips: strips_of(board.team.without_link(at)),
    }
  }

  if board.selection is :group(at) and board.team.groups.get(at) is some(chosen) {
    return Comparison {
      name: "{chosen.kind.group_label} {chosen.name}",
      is_added: false,
      strips: strips_of(board.team.without_group(at)),
    }
  }

  suggestion = try @previewed

  // A changed link may go more ways than the one that's suggested.
  (name, link): (Text, Link?) = match (suggestion.change, suggestion.addition) {
    (some(change), _) => (change.link.kind.label, change.link)
    (none, :link(added)) => ("new {added.kind.label}", added)
    (none, :member(_, _)) => ("new {words.addition_name(board.team, suggestion.addition)}", none)
  }

  Comparison { name, link, is_added: true, strips: strips_of(suggestion.taken_by(board.team)) }
}
