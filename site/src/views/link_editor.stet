// The panel for editing one link. Each change takes effect as it's made.
import ../rules/meetings
import ../rules/team { Kind, Link }
import ../state/board
import ../state/edits
import ../words
import ./editor { Editor }
import ./fields { KindField, ScheduleFields }
import ./link_ends { LinkEnds }

table explanation(kind: Kind) -> Str {
  :meeting => "News passes during the meeting, while both are working."
  :chat    => "News passes whenever both are working."
  :note    => "A note is left at once, and read when its reader is working."
}

table why_it_is_idle(kind: Kind) -> Str {
  :meeting => "This meeting carries no news, since it’s never held while both are working."
  :chat    => "Their hours never overlap, so they can’t chat. Try a note."
  :note    => "This note is never read, since its reader has no working hours."
}

pub view LinkEditor(at: Size, link: Link) {
  live host = board.team.people[link.from]
  live guest = board.team.people[link.to]
  live turned = meetings.reversed(board.team, link)
  live is_idle =
    board.network.outgoing.all(ways => ways.all(way => way.via != :link(at) or way.open.is_empty()))

  <Editor label="Link">
    view heading() { <LinkEnds team={board.team} link={link}/> }
    <KindField
      label="Kind of link"
      chosen={link.kind}
      on.pick={edits.set_link(at, meetings.with_kind(board.team, link, value))}
    >
      view name(kind) { {kind.label} }
    </KindField>
    <small class="muted">{explanation(link.kind)}</small>
    <label>
      <input
        type="checkbox"
        role="switch"
        checked={link.is_two_way}
        on.change={edits.set_link(at, Link { ..link, is_two_way: checked })}
      />
      "{@guest.name} briefs {@host.name} too"
    </label>
    if link.kind == :meeting {
      <h3>"When, on {@host.name}’s clock"</h3>
      <ScheduleFields
        label="Meet"
        block={link.meets}
        on.pick={edits.set_link(at, Link { ..link, meets: value.0 }, field: value.1)}
      />
      <small>"For {@guest.name}, that’s {words.hours(@turned.meets)}."</small>
    }
    if @is_idle { <p class="alert warning">{why_it_is_idle(link.kind)}</p> }
    <footer class="row">
      <button class="small" on.click={edits.set_link(at, @turned)}>"Swap ends"</button>
      <button class="small ghost danger end" on.click={edits.remove_link(at)}>"Remove link"</button>
    </footer>
  </Editor>
}
