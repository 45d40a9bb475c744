// The dark panel that holds the diagram, with the controls around it.
import icons { Icon }
import ../rules/team { Kind }
import ../state/edits
import ./diagram { Diagram }
import ./kind_icon { KindIcon }

pub view StagePanel() {
  <section class="stage dark" aria-label="The team">
    <header>
      <div class="legend">
        for kind in Kind.all { <span><KindIcon kind={kind}/>{kind.label}</span> }
        <span class="route">"the news’s route"</span>
      </div>
      <button
        class="small"
        on.click={
          edits.add_person()
          Window.focus("person-name")
        }
      >
        <Icon name={icons.user_plus}/>"Add person"
      </button>
    </header>
    <Diagram/>
  </section>
}
