// The panel for editing one group. Each change takes effect as it's made.
import ../rules/group { Group }
import ../rules/meetings
import ../rules/team { Kind }
import ../stand_ins
import ../state/board
import ../state/edits
import ../words
import ./editor { Editor }
import ./fields { KindField, NameField, ScheduleFields }

table explanation(kind: Kind) -> Str {
  :meeting => "News passes during the meeting, between any two who are working."
  :chat    => "News passes between any two who are both working."
  :note    => "News is posted at once, and each member reads it in their own hours."
}

pub view GroupEditor(at: Size, group: Group) {
  live people = board.team.people

  <Editor label="Group">
    view heading() { {group.name} }
    <NameField
      name={group.name}
      is_stand_in={stand_ins.is_group_stand_in(group.name)}
      on.pick={edits.set_group(at, Group { ..group, name: value }, field: "name")}
    />
    <KindField
      label="Kind of group"
      chosen={group.kind}
      on.pick={edits.set_group(at, Group { ..group, kind: value })}
    >
      view name(kind) { {kind.group_label} }
    </KindField>
    <small class="muted">{explanation(group.kind)}</small>
    if group.kind == :meeting {
      <label>
        "Host"
        <select value={group.host} on.change={edits.set_group(at, group.hosted_by(@people, value))}>
          for member, person in @people key member {
            if group.members.has(member) { <option value={member}>{person.name}</option> }
          }
        </select>
      </label>
      <h3>"When, on {@people[group.host].name}’s clock"</h3>
      <ScheduleFields
        label="Meet"
        block={group.meets}
        on.pick={edits.set_group(at, Group { ..group, meets: value.0 }, field: value.1)}
      />
    }
    <h3>"Members"</h3>
    <ul>
      for member in 0..@people.size {
        <MemberRow group={group} member={member} on.pick={edits.set_group(at, value)}/>
      }
    </ul>
    <footer class="row">
      <button class="small ghost danger end" on.click={edits.remove_group(at)}>
        "Remove group"
      </button>
    </footer>
  </Editor>
}

view MemberRow(group: Group, member: Size, on.pick: Group) {
  live people = board.team.people
  live name = @people[member].name
  live role = group.members.get(member)

  <li>
    <label>
      <input
        type="checkbox"
        aria-label="{@name} is a member"
        checked={@role is not none}
        disabled={not group.has_others(member)}
        on.change={on.pick(
          if checked {
            group.with_member(member, :speaks)
          } else {
            group.without_member(@people, member)
          }
        )}
      />
      {@name}
    </label>
    if @role is not none {
      <label class="role muted">
        <input
          type="checkbox"
          role="switch"
          aria-label="{@name} listens only"
          checked={@role == :listens}
          on.change={on.pick(group.with_member(member, if checked { :listens } else { :speaks }))}
        />
        "listens only"
      </label>
      if group.kind == :meeting {
        <small class="their-time muted">
          {words.hours(group.hosted_by(@people, member).meets)}
          if not meetings.ever_attends(@people, group, member) {
            " " <b class="danger">"never there"</b>
          }
        </small>
      }
    }
  </li>
}
