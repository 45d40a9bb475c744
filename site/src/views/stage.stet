// The dark panel that holds the diagram, with the controls around it.
import ../rules/team { Kind }
import ./diagram { Diagram }
import ./kind_icon { KindIcon }

pub view StagePanel() {
  <section class="stage dark" aria-label="The team">
    <header>
      <div class="legend">
        for kind in Kind.all { <span><KindIcon kind={kind}/>{kind.label}</span> }
        <span class="route">"the news’s route"</span>
      </div>
    </header>
    <Diagram/>
  </section>
}
