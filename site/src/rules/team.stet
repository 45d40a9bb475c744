// The people of a team, and their links and groups. Each is known by its position in the team's
// list.
import json { Json }
import ./group { Group }
import ./schedule { Offset, Schedule, office_hours, unscheduled }
import ./weekly { Weekly }

// A place on the diagram, in thousandths of its width and height.
pub data Spot is Json { x: Int, y: Int } where 0 <= x <= 1000 and 0 <= y <= 1000

pub data Person is Json {
  name: Text,
  city: Text = "",
  offset: Offset = 0,
  hours: List<Schedule> = [office_hours],
  spot: Spot = Spot { x: 500, y: 500 },
}

pub table Kind | label: Str  | group_label: Str {
  meeting      | "meeting"   | "meeting"
  chat         | "live chat" | "live chat"
  note         | "note"      | "channel"
}

pub Kind is Json

// `from` briefs `to`. Only a meeting uses `meets`, which is on the clock of `from`. The other kinds
// keep it so that it isn't lost when someone tries another kind.
pub data Link is Json {
  from: Size,
  to: Size,
  kind: Kind,
  is_two_way: Bool,
  meets: Schedule = unscheduled,
}

pub type Team {
  pub readonly people: List<Person>,
  pub readonly links: List<Link>,
  pub readonly groups: List<Group> = [],
}
  claim @people.size > 0
  claim every link in @links { link.fits(@people.size) }
  claim every group in @groups { group.fits(@people.size) }

// A team with no groups is written as it was before there were any, and so keeps its address.
pub Team is Json { omits_defaults = true }

// Whether the link joins two different people in a team of this size.
pub fn Link.fits(self, team_size: Size) -> Bool {
  @from < team_size and @to < team_size and @from != @to
}

pub fn Link.touches(self, person: Size) -> Bool { @from == person or @to == person }

pub spec fn Person.is_working(self, time: Int) -> Bool {
  any block in @hours { block.is_on(time + @offset) }
}

// Returns the person's working minutes, in UTC.
pub fn Person.working(self) -> Weekly {
  claim every time: Int { result.has(time) == @is_working(time) }

  var minutes = Weekly {}
  for block in @hours { minutes.add(block.in_utc(@offset)) }
  minutes
}

pub fn Team.of(
  take people: List<Person>,
  take links: List<Link>,
  take groups: List<Group> = [],
) -> Team {
  require people.size > 0 and links.all(link => link.fits(people.size))
  require groups.all(group => group.fits(people.size))

  Team { people, links, groups }
}

pub fn Team.add_person(edit self, take person: Person) {
  claim @people == old @people + [old person] and @links == old @links and @groups == old @groups

  @people.push(person)
}

pub fn Team.set_person(edit self, at: Size, take person: Person) {
  require at < @people.size
  claim @people == (old @people).with_item_at(at, old person)
    and @links == old @links
    and @groups == old @groups

  @people[at] = person
}

// Removes someone along with their links, and any group that had nobody else. The other links and
// groups go on joining the same people.
pub fn Team.remove_person(edit self, gone: Size) {
  require gone < @people.size and @people.size > 1
  spec others = (old @links).filter(link => link.from != gone and link.to != gone)
  spec shared = (old @groups).filter(group => group.has_others(gone))
  claim @people == (old @people).without(gone)
  claim @groups.size == shared.size
  claim every i, group in @groups { group.is_left_of(shared[i], old @people, gone) }
  claim @links.size == others.size
  claim every i, link in @links { link.is_renumbered(others[i], gone) }

  // Nobody finds a link of theirs going to someone else.
  claim every i, link in @links {
    @people[link.from] == (old @people)[others[i].from]
      and @people[link.to] == (old @people)[others[i].to]
  }

  var kept = List<Link>()
  for link in @links {
    if link.touches(gone) { continue }
    kept.push(Link { ..link, from: moved_up(link.from, gone), to: moved_up(link.to, gone) })
  }

  @links = kept
  @groups =
    @groups.filter(group => group.has_others(gone)).map(group => group.after_removal(@people, gone))
  _ = @people.remove(gone)
}

// Whether putting someone back at the position `gone` would make this link what it `was`.
spec fn Link.is_renumbered(self, was: Link, gone: Size) -> Bool {
  was.from == (if @from < gone { @from } else { @from + 1 })
    and was.to == (if @to < gone { @to } else { @to + 1 })
    and was == Link { ..self, from: was.from, to: was.to }
}

// Returns a person's position after the one at `gone` has been removed.
pub fn moved_up(person: Size, gone: Size) -> Size {
  if person > gone { person - 1 } else { person }
}

// Finds someone from an earlier version of the team. People have no ids, but an edit changes just
// one thing, so a person who has been edited still has either their name or their spot.
pub fn Team.find_again(self, earlier: Team, at: Size) -> Size? {
  was = earlier.people[at]
  if @people.find(was) is some(found) { return found }
  @people.find_where(person => {
    not earlier.people.has(person) and (person.name == was.name or person.spot == was.spot)
  })
}

pub fn Team.with_link(self, link: Link) -> Team {
  require link.fits(@people.size)
  claim result.people == @people and result.links == @links + [link] and result.groups == @groups

  Team { ..self, links: @links + [link] }
}

pub fn Team.without_link(self, at: Size) -> Team {
  require at < @links.size
  claim result.people == @people and result.links == @links.without(at) and result.groups == @groups

  Team { ..self, links: @links[..at] + @links[at + 1..] }
}

pub fn Team.set_link(edit self, at: Size, link: Link) {
  require at < @links.size and link.fits(@people.size)
  claim @people == old @people and @links == (old @links).with_item_at(at, link)
  claim @groups == old @groups

  @links[at] = link
}

pub fn Team.with_group(self, group: Group) -> Team {
  require group.fits(@people.size)
  claim result.people == @people and result.links == @links
  claim identical(result.groups, @groups + [group])

  Team { ..self, groups: @groups + [group] }
}

pub fn Team.without_group(self, at: Size) -> Team {
  require at < @groups.size
  claim result.people == @people and result.links == @links and result.groups == @groups.without(at)

  Team { ..self, groups: @groups[..at] + @groups[at + 1..] }
}

pub fn Team.set_group(edit self, at: Size, group: Group) {
  require at < @groups.size and group.fits(@people.size)
  claim @people == old @people and @links == old @links
  claim @groups == (old @groups).with_item_at(at, group)

  @groups[at] = group
}

// Returns the team with `person` as a speaking member of the group at `at`.
pub fn Team.with_speaker(self, at: Size, person: Size) -> Team {
  require at < @groups.size and person < @people.size
  claim result.people == @people and result.links == @links
  claim result.groups == @groups.with_item_at(at, @groups[at].with_member(person, :speaks))

  var team = copy self
  team.set_group(at, @groups[at].with_member(person, :speaks))
  team
}
