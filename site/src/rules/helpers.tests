import ./schedule { Schedule, office_hours }
import ./team { Kind, Link, Person, Team }

pub fn team_of(people: [Person], links: [Link]) -> Team {
  var team = Team(people[0])
  for person in people[1..] { team.add_person(person) }
  for link in links { team = team.with_link(link) }
  team
}

pub fn one_way(from: Size, kind: Kind, to: Size, meets: Schedule = office_hours) -> Link {
  Link { from, to, kind, is_two_way: false, meets }
}

pub fn two_way(from: Size, kind: Kind, to: Size, meets: Schedule = office_hours) -> Link {
  Link { from, to, kind, is_two_way: true, meets }
}
