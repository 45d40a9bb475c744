import ./helpers { Sketch }
import ./schedule { Schedule }
import ./strip { strips_of }
import ./team { Kind }

test "a link's score is what adding it and searching again would give" (
  sketch: Sketch,
  ends: (u8, u8),
  kind: Kind,
  is_two_way: Bool,
  meets: Schedule,
) {
  team = sketch.team()
  outlook = Outlook(Network(team))
  link = Link { from: sketch.someone(ends.0), to: sketch.someone(ends.1), kind, is_two_way, meets }
  (ways, changed) = if link.fits(team.people.size) {
    (ways_by_new_link(team, link), team.with_link(link))
  } else {
    (List<Way>(), team)
  }

  for source, strip in strips_of(changed) {
    expect outlook.score(source, ways)
      == Score { missed: strip.missed, worst: strip.worst(), total: strip.total() }
  }
}

test "a new member's score is what adding them and searching again would give" (sketch: Sketch) {
  set_time_limit(120s)
  team = sketch.with_few_links()
  outlook = Outlook(Network(team))
  for at, group in team.groups {
    for person in 0..team.people.size {
      if group.members.has(person) { continue }
      for source, strip in strips_of(team.with_speaker(at, person)) {
        expect outlook.score(source, ways_by_new_member(team, at, person))
          == Score { missed: strip.missed, worst: strip.worst(), total: strip.total() }
      }
    }
  }
}
