// The changes that someone can make to the team. Each is one step for Undo.
import json
import storage
import widgets/toasts
import ../geometry
import ../rules/advice { Suggestion }
import ../rules/group { Group, Role }
import ../rules/schedule { Offset }
import ../rules/team { Link, Person, Team, moved_up }
import ../samples { Sample }
import ./board
import ./room

pub const stand_in_name = "Colleague "
pub const stand_in_group_name = "Group "

// From a corner, a hub's lines would run behind people who aren't its members.
const hub_inset = 150

pub const max_replaced = 10

const shelf_key = "replaced_teams"

// Undo is cleared by a reload or by another tab, so replaced teams are saved too, the latest first.
live shelf = storage.slot(shelf_key, List<Team>())

pub live replaced = @shelf.value

// A team that's waiting for permission to replace the one on the page.
pub var offered: Team? = none

pub fn offer_team(team: Team) {
  @offered = team
  if not replaces_own_work(team) { answer_offer(true) }
}

fn replaces_own_work(team: Team) -> Bool {
  board.team != team and Sample.all.all(sample => sample.team() != board.team)
}

fn with_latest(teams: [Team], team: Team) -> List<Team> {
  others = teams.filter(other => other != team)
  [team] + others[..min(others.size, max_replaced - 1)]
}

// Keeps the page's team, and returns whether it may now be replaced. Its successor has to fit too,
// since that may be the very team that drops off the shelf.
fn make_way_for(successor: Team) -> Bool {
  team = copy board.team
  can_save = room.is_storage_in_use()
  saves: List<(Text, Text)> = [
    (shelf_key, json.encode(with_latest(@replaced, team))),
    (board.team_key, json.encode(successor)),
  ]

  if can_save and not room.would_fit(saves) { return false }
  @shelf.change(teams => teams = with_latest(teams, team))
  not (can_save and @shelf.has_failed)
}

pub fn answer_offer(is_accepted: Bool) {
  team = @offered.take() else return
  if not is_accepted { return }
  if replaces_own_work(team) and not make_way_for(team) {
    return toasts.show("There's no room to keep your team, so it wasn't replaced.", kind: :error)
  }

  board.change(team)
  board.select(:nothing)
  board.break_news(0, board.start)
}

pub fn start_new_team() {
  offset = Offset.of(Window.utc_offset_minutes()) else 0
  offer_team(Team.of([Person { name: "Lead", offset }], []))
}

pub fn add_person() {
  var team = copy board.team, number = team.people.size + 1
  while team.people.any(person => person.name == "{stand_in_name}{number}") { number += 1 }
  team.add_person(Person { name: "{stand_in_name}{number}", spot: geometry.free_spot(team) })
  board.change(team)
  board.select(:person(team.people.size - 1))
}

pub fn set_person(at: Size, person: Person, field: Text? = none) {
  var team = copy board.team
  team.set_person(at, person)
  board.change(team, field: field)
}

pub fn remove_person(at: Size) {
  var team = copy board.team
  team.remove_person(at)
  source = if board.source == at { 0 } else { moved_up(board.source, at) }
  board.change(team)
  board.select(:nothing)
  board.break_news(source, board.start)
}

pub fn add_link(link: Link) {
  board.change(board.team.with_link(link))
  board.select(:link(board.team.links.size - 1))
}

pub fn set_link(at: Size, link: Link, field: Text? = none) {
  var team = copy board.team
  team.set_link(at, link)
  board.change(team, field: field)
}

pub fn remove_link(at: Size) {
  board.change(board.team.without_link(at))
  board.select(:nothing)
}

pub fn add_group() {
  var number = board.team.groups.size + 1
  while board.team.groups.any(group => group.name == "{stand_in_group_name}{number}") {
    number += 1
  }

  group = Group {
    name: "{stand_in_group_name}{number}",
    kind: :chat,
    members: Map.of([board.source], person => (person, Role.speaks)),
    host: board.source,
    spot: geometry.free_spot(board.team, inset: hub_inset),
  }

  board.change(board.team.with_group(group))
  board.select(:group(board.team.groups.size - 1))
}

pub fn set_group(at: Size, group: Group, field: Text? = none) {
  var team = copy board.team
  team.set_group(at, group)
  board.change(team, field: field)
}

pub fn remove_group(at: Size) {
  board.change(board.team.without_group(at))
  board.select(:nothing)
}

pub fn take_advice(suggestion: Suggestion) {
  board.change(suggestion.taken_by(board.team))
  match suggestion.addition {
    :link(_) => board.select(:link(suggestion.change?.at else (board.team.links.size - 1)))
    :member(group, _) => board.select(:group(group))
  }
}
