// Finds how a link could be changed to do the work of a suggested one as well.
import ./briefing { can_pass }
import ./meetings
import ./network { open_by_link }
import ./schedule { Schedule }
import ./team { Link, Team }
import ./weekly { Weekly, day }

// Whether `merged` passes news whenever `other` does, and in the same direction.
pub spec fn does_work_of(team: Team, merged: Link, other: Link) -> Bool {
  every from: Size, to: Size, time: Int {
    if can_pass(team, other, from, to, time) { can_pass(team, merged, from, to, time) }
  }
}

// Returns what `link` could become, with the smallest change first. Each may pass more news than
// the two links do between them.
pub fn mergers(team: Team, link: Link, suggested: Link) -> List<Link> {
  require link.fits(team.people.size) and suggested.fits(team.people.size)
  claim every merged in result {
    link.touches(suggested.from)
      and link.touches(suggested.to)
      and merged.from == link.from
      and merged.to == link.to
      and merged.kind == suggested.kind
      and does_work_of(team, merged, link)
      and does_work_of(team, merged, suggested)
  }

  if not link.touches(suggested.from) or not link.touches(suggested.to) { return [] }
  is_turned = suggested.from != link.from
  is_two_way = link.is_two_way or suggested.is_two_way or is_turned
  slot = if is_turned { meetings.reversed(team, suggested).meets } else { suggested.meets }
  schedules: List<Schedule> = match (link.kind, suggested.kind) {
    (:meeting, :meeting) => with_slot(link.meets, slot)
    (_, :meeting) => [slot]
    else => [link.meets]
  }

  schedules
    .map(meets => Link { ..link, kind: suggested.kind, is_two_way, meets })
    .filter(merged => covers(team, merged, link) and covers(team, merged, suggested))
}

// A meeting has the same times on each of its days. These are its own times, the slot's, and both
// together if one runs into the other. Each is on the days when it would overlap either.
fn with_slot(meets: Schedule, slot: Schedule) -> List<Schedule> {
  joined = [Schedule { ..meets, to: slot.to }, Schedule { ..meets, from: slot.from }].filter(
    times => times.length() <= meets.length() + slot.length()
  )

  var wanted = meets.in_utc(0)
  wanted.add(slot.in_utc(0))
  ([meets, slot] + joined).map(times => on_days_of(wanted, times))
}

fn on_days_of(wanted: Weekly, times: Schedule) -> Schedule {
  var days = [false; 7]
  for weekday in 0..7 {
    days[weekday] =
      not Weekly.run(weekday * day + times.from, times.length()).overlap(wanted).is_empty()
  }

  Schedule { ..times, days }
}

fn covers(team: Team, merged: Link, other: Link) -> Bool {
  require merged.fits(team.people.size) and other.fits(team.people.size)
  claim if result { does_work_of(team, merged, other) }

  covers_way(team, merged, other, other.from, other.to)
    and (not other.is_two_way or covers_way(team, merged, other, other.to, other.from))
}

fn covers_way(team: Team, merged: Link, other: Link, from: Size, to: Size) -> Bool {
  goes_that_way = (merged.from == from and merged.to == to)
    or (merged.is_two_way and merged.from == to and merged.to == from)
  goes_that_way and open_by_link(team, merged, from, to).covers(open_by_link(team, other, from, to))
}
