// A team as text that can go in an address.
import codec
import json
import ./rules/team { Team }
import ./rules/workload

// A shared team is saved as soon as it's opened, so a huge one could hang the page at every visit.
const max_people = 60
const max_blocks = 20
const max_code_size = 100_000

// Returns none if the team is too large or too slow for `read` to accept.
pub fn write(team: Team) -> Text? {
  claim if result is some(shared) { read(shared) == team }

  code = codec.base64_url(json.encode(team))
  if read(code) is none { none } else { code }
}

pub fn read(code: Str) -> Team? {
  // The 20 is README.md's. If this said `max_blocks`, a slip there would loosen the claim too.
  claim if result is some(opened) {
    every person in opened.people { person.hours.size <= 20 }
  }

  if code.size > max_code_size { return none }
  text = try (try codec.from_base64_exact(code, codec.base64_url_safe)).utf8()
  team = try json.try_decode<Team>(text)
  if team.people.size > max_people { return none }
  if team.people.any(person => person.hours.size > max_blocks) { return none }
  if workload.is_bearable(team) { team } else { none }
}
