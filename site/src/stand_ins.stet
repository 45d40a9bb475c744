// The names that a new person and a new group have until someone types their own.
import ./rules/team { Team }

const person_prefix = "Colleague "
const group_prefix = "Group "

pub fn new_person_name(team: Team) -> Text {
  free_name(person_prefix, team.people.map(person => person.name))
}

pub fn new_group_name(team: Team) -> Text {
  free_name(group_prefix, team.groups.map(group => group.name))
}

// Counts up from the newcomer's own place in the list.
fn free_name(prefix: Str, taken: [Text]) -> Text {
  var number = taken.size + 1
  while taken.any(name => name == "{prefix}{number}") { number += 1 }
  "{prefix}{number}"
}

// These two have to differ. Anything may follow a person's prefix, so "Colleague in Lima" is a
// stand-in. Only a number may follow a group's, so "Group leads" is a real name.
pub fn is_person_stand_in(name: Str) -> Bool { name.starts_with(person_prefix) }

pub fn is_group_stand_in(name: Str) -> Bool {
  name.strip_prefix(group_prefix)?.to_int() is not none
}
