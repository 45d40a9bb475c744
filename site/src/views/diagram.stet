// The diagram of who briefs whom. Its lines are SVG, and its people and links are buttons on top.
import ../geometry { Stage }
import ../state/board
import ./person_node { PersonNode }
import ./wires { LinkButton, LinkLine }

pub view Diagram() {
  var stage = Stage.wide

  task fit_window {
    loop {
      @stage = if Window.size().0 <= 700 { :tall } else { :wide }
      await Window.wait_for(["resize"])
    }
  }

  <div class="diagram {@stage.name}">
    <svg viewBox="0 0 {@stage.width} {@stage.height}" aria-hidden="true">
      for at, link in board.team.links key at {
        <LinkLine link={link} wire={@stage.wire(board.team, at)} class.lit={is_lit(at)}/>
      }
    </svg>
    for at, person in board.team.people key at {
      <PersonNode stage={@stage} at={at} person={person}/>
    }
    for at, link in board.team.links key at {
      <LinkButton stage={@stage} at={at} link={link} is_lit={is_lit(at)}/>
    }
  </div>
}

fn is_lit(link: Size) -> Bool { board.spread.story.any(step => step.link == link) }
