// How a group is drawn on the diagram: a hub, with a line to each member.
import ../geometry { Stage, Wire }
import ../rules/group { Group }
import ../rules/team { Person }
import ../state/board
import ../state/gesture
import ../state/replay
import ./kind_icon { KindIcon }
import ./person_node { GripButton }
import ./wires { MemberLine }

pub view MemberLines(stage: Stage, people: List<Person>, at: Size, group: Group) {
  for member, person in people key member {
    role = group.members.get(member) else continue
    <MemberLine
      kind={group.kind}
      role={role}
      wire={Wire.straight(stage.point(group.spot), stage.point(person.spot))}
      class.lit={has_crossed(at, member)}
    />
  }
}

pub view Hub(stage: Stage, at: Size, group: Group) {
  live point = stage.point(group.spot)

  <div
    class="hub"
    class.lit={group.members.any((member, _) => has_crossed(at, member))}
    style.left="{stage.left_percent(@point)}%"
    style.top="{stage.top_percent(@point)}%"
  >
    <GripButton
      grip={:hub(at)}
      class="plain tile"
      class.selected={board.selection == :group(at)}
      aria-label="Edit the group {group.name}"
      on.keydown={gesture.nudge(:hub(at), event)}
    >
      <KindIcon kind={group.kind}/>
    </GripButton>
    <b>{group.name}</b>
  </div>
}

// Whether the news has gone from this member into the group, or from the group to them.
fn has_crossed(group: Size, member: Size) -> Bool {
  board.spread.story.any(step => {
    step.via == :group(group)
      and ((step.from == member and replay.has_passed(board.sent_at(step)))
        or (step.to == member and replay.has_passed(step.at)))
  })
}
