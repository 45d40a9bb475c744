// Teams to explore before drawing your own. Their offsets are those of January.
import ./rules/schedule { Offset, Schedule }
import ./rules/team { Link, Person, Spot, Team }
import ./rules/weekly { hour }

pub table Sample  | title: Str {
  five_continents | "Five continents"
  head_office     | "Everything through head office"
  support_desk    | "Midweek and weekend crews"
}

pub fn Sample.team(self) -> Team {
  match self {
    :five_continents => five_continents()
    :head_office => head_office()
    :support_desk => support_desk()
  }
}

fn five_continents() -> Team {
  (maya, noah, luiza, ingrid, amara, omar, priya, kenji) = (0, 1, 2, 3, 4, 5, 6, 7)
  people = [
    person("Maya", "San Francisco", -8 * hour, 0, 400),
    person("Noah", "Toronto", -5 * hour, 220, 40),
    person("Luiza", "São Paulo", -3 * hour, 220, 960),
    Person {
      ..person("Ingrid", "Berlin", hour, 500, 0),
      hours: [weekly_at([0, 1, 2, 3, 4], 8, 16)],
    },
    person("Amara", "Lagos", hour, 470, 820),
    Person {
      ..person("Omar", "Cairo", 2 * hour, 740, 1000),
      hours: [weekly_at([6, 0, 1, 2, 3], 9, 17)],
    },
    Person {
      ..person("Priya", "Bengaluru", 330, 780, 130),
      hours: [weekly_at([0, 1, 2, 3, 4], 10, 18)],
    },
    Person {
      ..person("Kenji", "Tokyo", 9 * hour, 1000, 620),
      hours: [weekly_at([0, 1, 2, 3, 4], 10, 19)],
    },
  ]
  links = [
    chat(maya, noah),
    chat(noah, luiza),
    meeting(maya, luiza, weekly_at([2], 10, 11)),
    note(noah, ingrid),
    chat(luiza, amara),
    chat(ingrid, amara),
    note(amara, omar),
    meeting(ingrid, priya, weekly_at([1, 3], 10, 11)),
    meeting(omar, priya, weekly_at([0, 2], 11, 12)),
    chat(priya, kenji),
  ]
  Team.of(people, links)
}

fn head_office() -> Team {
  (helen, diego, grace, farid, mei, tama) = (0, 1, 2, 3, 4, 5)
  people = [
    person("Helen", "London", 0, 430, 430),
    person("Diego", "Mexico City", -6 * hour, 60, 900),
    person("Grace", "Boston", -5 * hour, 100, 30),
    person("Farid", "Dubai", 4 * hour, 700, 1000),
    Person {
      ..person("Mei", "Singapore", 8 * hour, 750, 0),
      hours: [weekly_at([0, 1, 2, 3, 4], 9, 18)],
    },
    person("Tama", "Auckland", 13 * hour, 1000, 650),
  ]
  links = [
    meeting(helen, diego, weekly_at([3], 16, 17)),
    meeting(helen, grace, weekly_at([0, 2], 15, 16)),
    meeting(helen, farid, weekly_at([1], 10, 11)),
    meeting(helen, mei, weekly_at([2], 9, 10)),
    chat(mei, tama),
  ]
  Team.of(people, links)
}

fn support_desk() -> Team {
  (rosa, sam, zofia, thabo, jun, ruby) = (0, 1, 2, 3, 4, 5)
  (midweek, weekend) = ([weekly_at([0, 1, 2, 3], 8, 17)], [weekly_at([4, 5, 6, 0], 8, 17)])
  people = [
    Person { ..person("Rosa", "Denver", -7 * hour, 0, 500), hours: midweek },
    Person { ..person("Sam", "Lima", -5 * hour, 280, 1000), hours: weekend },
    Person { ..person("Zofia", "Kraków", hour, 280, 0), hours: midweek },
    Person { ..person("Thabo", "Cape Town", 2 * hour, 720, 1000), hours: weekend },
    Person { ..person("Jun", "Manila", 8 * hour, 720, 0), hours: midweek },
    Person { ..person("Ruby", "Brisbane", 10 * hour, 1000, 500), hours: weekend },
  ]
  links = [
    chat(rosa, zofia),
    chat(zofia, jun),
    chat(sam, thabo),
    chat(thabo, ruby),
    note(jun, ruby),
    note(sam, rosa),
  ]
  Team.of(people, links)
}

fn person(name: Str, city: Str, offset: Offset, x: Int, y: Int) -> Person {
  Person { name, city, offset, spot: Spot { x, y } }
}

// The days are counted from Monday, which is 0.
fn weekly_at(chosen_days: [Int], from_hour: Int, to_hour: Int) -> Schedule {
  var days = [false; 7]
  for weekday in chosen_days { days[weekday] = true }
  Schedule { days, from: from_hour * hour, to: to_hour * hour }
}

fn meeting(from: Size, to: Size, meets: Schedule) -> Link {
  Link { from, to, kind: :meeting, is_two_way: true, meets }
}

fn chat(from: Size, to: Size) -> Link { Link { from, to, kind: :chat, is_two_way: true } }

fn note(from: Size, to: Size) -> Link { Link { from, to, kind: :note, is_two_way: false } }
