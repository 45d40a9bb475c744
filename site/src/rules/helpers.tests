import ./schedule { Offset, Schedule, TimeOfDay, unscheduled }
import ./team { Kind, Link, Person, Spot, Team }

pub fn one_way(from: Size, kind: Kind, to: Size, meets: Schedule = unscheduled) -> Link {
  Link { from, to, kind, is_two_way: false, meets }
}

pub fn two_way(from: Size, kind: Kind, to: Size, meets: Schedule = unscheduled) -> Link {
  Link { from, to, kind, is_two_way: true, meets }
}

pub fn on_day(weekday: Int, from: TimeOfDay, to: TimeOfDay) -> Schedule {
  var days = [false; 7]
  days[weekday] = true
  Schedule { days, from, to }
}

// In UTC, Ann works from 09:00 to 17:00, Bo from 14:00 to 22:00, and Cy from 00:00 to 08:00.
pub fn ann_bo_and_cy(links: [Link]) -> Team {
  ann = Person { name: "Ann", city: "London", offset: 0, spot: Spot { x: 500, y: 200 } }
  bo = Person { name: "Bo", city: "New York", offset: -300, spot: Spot { x: 200, y: 700 } }
  cy = Person { name: "Cy", city: "Tokyo", offset: 540, spot: Spot { x: 800, y: 700 } }
  Team.of([ann, bo, cy], links)
}

// The makings of a generated team, of one to eight people.
pub data Sketch {
  size: TeamSize,
  links_each: LinksEach,
  people: [PersonSketch; 8],
  links: [(u8, u8, Kind, Bool, Schedule); 24],
}

type TeamSize = Int where 1 <= it <= 8
type LinksEach = Int where 1 <= it <= 3
type WholeHours = Int where -12 <= it <= 14

// People in offices often start or stop at the same minute, which those with odd hours seldom do.
pub type PersonSketch = office(WholeHours) | odd(Offset, Schedule, Schedule?)

pub fn PersonSketch.person(self, name: Str = "Someone") -> Person {
  match self {
    :office(ahead) => Person { name, offset: ahead * 60 }
    :odd(offset, only, none) => Person { name, offset, hours: [only] }
    :odd(offset, first, some(second)) => Person { name, offset, hours: [first, second] }
  }
}

// Turns any generated number into the position of someone in the team.
pub fn Sketch.someone(self, pick: u8) -> Size { Int(pick) % @size }

pub fn Sketch.team(self) -> Team {
  people = List.filled_by(@size, at => @people[at].person(name: "Person {at}"))
  links = @links[..@size * @links_each].map(((from, to, kind, is_two_way, meets)) => {
    Link { from: @someone(from), to: @someone(to), kind, is_two_way, meets }
  })

  Team.of(people, links.filter(link => link.fits(@size)))
}
