import ./rules/helpers { ann_bo_and_cy, one_way }

test "links between the same two people are drawn apart, whichever way they point" (stage: Stage) {
  team = ann_bo_and_cy([one_way(0, :chat, 1), one_way(1, :note, 0)])
  gap = stage.wire(team, 0).middle.distance(stage.wire(team, 1).middle)
  expect gap.round() == lane_width
}
