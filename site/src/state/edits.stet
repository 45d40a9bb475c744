// The changes that someone can make to the team. Each is one step for Undo.
import ../geometry
import ../rules/advice { Suggestion }
import ../rules/group { Group, Role }
import ../rules/team { Link, Person, moved_up }
import ../stand_ins
import ./board

// From a corner, a hub's lines would run behind people who aren't its members.
const hub_inset = 150

pub fn add_person() {
  var team = copy board.team
  team.add_person(Person { name: stand_ins.new_person_name(team), spot: geometry.free_spot(team) })
  board.change(team)
  board.select(:person(team.people.size - 1))
}

pub fn set_person(at: Size, person: Person, field: Text? = none) {
  var team = copy board.team
  team.set_person(at, person)
  board.change(team, field: field)
}

pub fn remove_person(at: Size) {
  var team = copy board.team
  team.remove_person(at)
  source = if board.source == at { 0 } else { moved_up(board.source, at) }
  board.change(team)
  board.select(:nothing)
  board.break_news(source, board.start)
}

pub fn add_link(link: Link) {
  board.change(board.team.with_link(link))
  board.select(:link(board.team.links.size - 1))
}

pub fn set_link(at: Size, link: Link, field: Text? = none) {
  var team = copy board.team
  team.set_link(at, link)
  board.change(team, field: field)
}

pub fn remove_link(at: Size) {
  board.change(board.team.without_link(at))
  board.select(:nothing)
}

pub fn add_group() {
  group = Group {
    name: stand_ins.new_group_name(board.team),
    kind: :chat,
    members: Map.of([board.source], person => (person, Role.speaks)),
    host: board.source,
    spot: geometry.free_spot(board.team, inset: hub_inset),
  }

  board.change(board.team.with_group(group))
  board.select(:group(board.team.groups.size - 1))
}

pub fn set_group(at: Size, group: Group, field: Text? = none) {
  var team = copy board.team
  team.set_group(at, group)
  board.change(team, field: field)
}

pub fn remove_group(at: Size) {
  board.change(board.team.without_group(at))
  board.select(:nothing)
}

pub fn take_advice(suggestion: Suggestion) {
  board.change(suggestion.taken_by(board.team))
  match suggestion.proposal {
    :new_link(_) => board.select(:link(board.team.links.size - 1))
    :changed_link(_, change) => board.select(:link(change.at))
    :new_member(group, _) => board.select(:group(group))
  }
}
