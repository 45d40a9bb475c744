import ./schedule { Offset, Schedule, TimeOfDay, unscheduled }
import ./team { Kind, Link, Person, Spot, Team }

pub fn one_way(from: Size, kind: Kind, to: Size, meets: Schedule = unscheduled) -> Link {
  Link { from, to, kind, is_two_way: false, meets }
}

pub fn two_way(from: Size, kind: Kind, to: Size, meets: Schedule = unscheduled) -> Link {
  Link { from, to, kind, is_two_way: true, meets }
}

pub fn on_day(weekday: Int, from: TimeOfDay, to: TimeOfDay) -> Schedule {
  var days = [false; 7]
  days[weekday] = true
  Schedule { days, from, to }
}

// In UTC, Ann works from 09:00 to 17:00, Bo from 14:00 to 22:00, and Cy from 00:00 to 08:00.
pub fn ann_bo_and_cy(links: [Link]) -> Team {
  ann = Person { name: "Ann", city: "London", offset: 0, spot: Spot { x: 500, y: 200 } }
  bo = Person { name: "Bo", city: "New York", offset: -300, spot: Spot { x: 200, y: 700 } }
  cy = Person { name: "Cy", city: "Tokyo", offset: 540, spot: Spot { x: 800, y: 700 } }
  Team.of([ann, bo, cy], links)
}

// The makings of a generated team of four.
pub type OneOfFour = Int where 0 <= it < 4

pub data Sketch {
  people: [(Offset, Schedule, Schedule?); 4],
  links: [(OneOfFour, OneOfFour, Kind, Bool, Schedule); 7],
}

pub fn Sketch.team(self) -> Team {
  people = @people.map(((offset, first, second)) => {
    var hours: List<Schedule> = [first]
    if second is some(block) { hours.push(block) }
    Person { name: "Someone", offset, hours }
  })

  links =
    @links.map(((from, to, kind, is_two_way, meets)) => Link { from, to, kind, is_two_way, meets })
  Team.of(people, links.filter(link => link.fits(4)))
}
