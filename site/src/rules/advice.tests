import ./helpers { Sketch, ann_bo_and_cy, on_day, one_way, two_way }
import ./weekly { hour }

test "reaching someone who is left out matters more than speed" {
  advice = Advice(ann_bo_and_cy([two_way(0, :chat, 1)]), [0])
  expect advice.today.missed == 1
  expect advice.suggestions[0].link == one_way(0, :note, 2)
  expect advice.suggestions[0].score.missed == 0
}

test "a weekly meeting is bettered by a note, a chat, or a second meeting half a week on" {
  monday = two_way(0, :meeting, 1, meets: on_day(0, 14 * hour, 15 * hour))
  advice = Advice(ann_bo_and_cy([monday, one_way(0, :note, 2)]), [0])
  expect advice.today.worst == 167 * hour
  expect advice.suggestions.map(it => it.score.worst) == [64 * hour, 69 * hour, 93 * hour]
  expect advice.suggestions[2].link.meets == on_day(3, 16 * hour + 30, 17 * hour)
}

test "nothing is suggested when nothing would help" {
  team = ann_bo_and_cy([one_way(0, :note, 1), one_way(0, :note, 2)])
  expect Advice(team, [0]).suggestions.is_empty()
}

fn plain_score(team: Team) -> Score {
  strips = strips_of(team)
  worst = strips.map(strip => strip.worst()).max() else 0
  Score {
    missed: strips.sum(strip => strip.missed),
    worst,
    total: strips.sum(strip => strip.total()),
  }
}

test "the shortcuts lose no better link" (sketch: Sketch, kind: Kind) {
  (team, size) = (sketch.team(), sketch.size)
  var scores: List<Score> = [plain_score(team)]
  for pair in 0..size * size {
    for link in candidates(team, kind, pair / size, pair % size) {
      scores.push(plain_score(team.with_link(link)))
    }
  }

  advice = Advice(team, List.filled_by(size, person => person))
  found = advice.suggestions.first_where(suggestion => suggestion.link.kind == kind)
  expect (found?.score else advice.today) == scores.min()
  if found is some(best) { expect plain_score(team.with_link(best.link)) == best.score }
}
