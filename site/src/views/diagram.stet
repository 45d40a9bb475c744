// The diagram of who briefs whom. Its lines are SVG, and its people, links and hubs are buttons on
// top.
import ../geometry { Wire }
import ../state/board
import ../state/gesture
import ../state/replay
import ../state/what_if
import ./hub { Hub, MemberLines }
import ./person_node { PersonNode }
import ./wires { LinkButton, LinkLine, MemberLine }

pub view Diagram() {
  live stage = gesture.stage
  live team = gesture.team
  live proposal = if replay.now is none { what_if.previewed?.proposal } else { none }
  live wires =
    @stage.wires(if @proposal is some(:new_link(link)) { @team.with_link(link) } else { @team })

  <div
    class="diagram {@stage.layout.name}"
    role="presentation"
    on.click={if event.target_is_self { gesture.cancel() }}
    on.pointermove={gesture.follow(event)}
    on.pointerup={gesture.let_go(event)}
    on.pointercancel={gesture.lose(event)}
  >
    <svg viewBox="0 0 {@stage.width} {@stage.height}" aria-hidden="true">
      for at, group in @team.groups key at {
        <MemberLines stage={@stage} people={@team.people} at={at} group={group}/>
      }
      for at, link in @team.links key at {
        <LinkLine
          link={link}
          wire={@wires[at]}
          is_marked={@proposal is some(:changed_link(_, change)) and change.at == at}
          class.lit={is_lit(at)}
        />
      }
      if @proposal is some(:new_link(link)) {
        wire = @wires[@team.links.size]
        <LinkLine link={link} wire={wire} class="proposed"/>
        <QuestionMark wire={wire}/>
      } else if @proposal is some(:new_member(at, person)) {
        group = @team.groups[at]
        wire = Wire.straight(@stage.point(group.spot), @stage.point(@team.people[person].spot))
        <MemberLine kind={group.kind} role={:speaks} wire={wire} class="proposed"/>
        <QuestionMark wire={wire}/>
      }
      if gesture.current is :linking(from, tip) and @team.people.get(from) is some(person) {
        home = @stage.point(person.spot)
        <line class="new-link" x1={home.x} y1={home.y} x2={tip.x} y2={tip.y}/>
      }
    </svg>
    for at, person in @team.people key at { <PersonNode stage={@stage} at={at} person={person}/> }
    for at, group in @team.groups key at { <Hub stage={@stage} at={at} group={group}/> }
    for at, link in @team.links key at {
      <LinkButton
        stage={@stage}
        middle={@wires[at].middle}
        at={at}
        link={link}
        is_lit={is_lit(at)}
      />
    }
  </div>
}

view QuestionMark(wire: Wire) {
  <text class="proposal" x={wire.middle.x} y={wire.middle.y}>"?"</text>
}

fn is_lit(link: Size) -> Bool {
  board.spread.story.any(step => step.via == :link(link) and replay.has_passed(step.at))
}
