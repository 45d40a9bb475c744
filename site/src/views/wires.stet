// How a link, or the line to a group's member, is drawn on the diagram.
import ../geometry { Point, Stage, Wire }
import ../rules/group { Role }
import ../rules/team { Kind, Link }
import ../state/board
import ../words
import ./kind_icon { KindIcon }

// The arrowheads are beside the link's button, where no one's label can hide them. A link that a
// suggestion would change is marked from behind, so that it can still be lit.
pub view LinkLine(link: Link, wire: Wire, is_marked: Bool = false, ...g) {
  <g class="wire {link.kind.name}" ...>
    if is_marked { <path class="mark" d={wire.path()}/> }
    <path class="line" d={wire.path()}/>
    <g transform="translate({wire.middle.x} {wire.middle.y}) rotate({wire.degrees()})">
      <path class="arrow" d="M17 -6 L28 0 L17 6 Z"/>
      if link.is_two_way { <path class="arrow" d="M-17 -6 L-28 0 L-17 6 Z"/> }
    </g>
  </g>
}

// The wire runs from the hub. A listener's is thin, and has an open arrowhead that points at them.
pub view MemberLine(kind: Kind, role: Role, wire: Wire, ...g) {
  <g class="wire member {kind.name} {role.name}" ...>
    <path class="line" d={wire.path()}/>
    if role == :listens {
      <path
        class="arrow"
        d="M-10 -6 L10 0 L-10 6 Z"
        transform="translate({wire.middle.x} {wire.middle.y}) rotate({wire.degrees()})"
      />
    }
  </g>
}

pub view LinkButton(stage: Stage, middle: Point, at: Size, link: Link, is_lit: Bool) {
  <button
    class="plain link-button"
    class.lit={is_lit}
    class.selected={board.selection == :link(at)}
    style.left="{stage.left_percent(middle)}%"
    style.top="{stage.top_percent(middle)}%"
    aria-label="Edit the {words.link_name(board.team, link)}"
    on.click={board.open_editor(:link(at))}
  >
    <KindIcon kind={link.kind}/>
  </button>
}
