// The dark panel that holds the diagram, with the controls around it.
import icons { Icon }
import ../rules/team { Kind }
import ../state/board
import ../state/edits
import ../state/gesture
import ./diagram { Diagram }
import ./kind_icon { KindIcon }
import ./replay_bar { ReplayBar }

pub view StagePanel() {
  <section class="stage dark" aria-label="The team">
    <header>
      <div class="legend">
        for kind in Kind.all { <span><KindIcon kind={kind}/>{kind.label}</span> }
        <span class="route">"the news’s route"</span>
        <span class="route suggested">"suggested"</span>
      </div>
      <button
        class="small"
        on.click={
          edits.add_person()
          Window.focus("person-name")
        }
      >
        <Icon name={icons.user_plus}/>"Add person"
      </button>
    </header>
    <div><Diagram/><Hint/></div>
    <ReplayBar/>
  </section>
}

view Hint() {
  <p class="hint" class.urgent={gesture.link_source is not none} aria-live="polite">
    if gesture.link_source is some(from) and board.team.people.get(from) is some(person) {
      "Now choose whom {person.name} briefs."
    } else if board.team.people.size == 1 {
      "Press the circle to set a name and hours, and then add a colleague."
    } else {
      "Press a person or a link to edit it. Drag a + to draw a link."
    }
  </p>
}
