// The dark panel that holds the diagram, with the controls around it.
import icons { Icon }
import widgets/tabs
import ../rules/team { Kind }
import ../state/board
import ../state/edits
import ../state/gesture
import ./diagram { Diagram }
import ./kind_icon { KindIcon }
import ./replay_bar { ReplayBar }
import ./timeline { Timeline }

table Picture | title: Str {
  diagram     | "Diagram"
  timeline    | "Timeline"
}

pub view StagePanel() {
  var picture = Picture.diagram

  fn show(chosen: Picture) {
    @picture = chosen
    gesture.cancel()
  }

  fn add_person() {
    show(:diagram)
    edits.add_person()
    Window.focus("name-field")
  }

  fn add_group() {
    show(:diagram)
    edits.add_group()
    Window.focus("name-field")
  }

  <section class="stage dark" aria-label="The team">
    <header>
      <tabs.Tabs
        id="pictures"
        aria-label="Pictures"
        items={Picture.all}
        selected={@picture}
        on.select={show(value)}
      >
        view label(item) { {item.title} }
      </tabs.Tabs>
      if @picture == :diagram { <Legend/> }
      <div class="adders">
        <button class="small" on.click={add_person()}>
          <Icon name={icons.user_plus}/>"Add person"
        </button>
        <button class="small" on.click={add_group()}><Icon name={icons.users}/>"Add group"</button>
      </div>
    </header>
    <tabs.Panel id="pictures" class="picture">
      if @picture == :diagram { <Diagram/><Hint/> } else { <Timeline/> }
    </tabs.Panel>
    <ReplayBar/>
  </section>
}

view Legend() {
  <div class="legend">
    for kind in Kind.all { <span><KindIcon kind={kind}/>{kind.label}</span> }
    <span class="route">"the news’s route"</span>
    <span class="route suggested">"suggested"</span>
    if board.team.groups.any(group => group.members.any((_, role) => role == :listens)) {
      <span><Icon name={icons.play}/>"listens only"</span>
    }
  </div>
}

view Hint() {
  <p class="hint" class.urgent={gesture.link_source is not none} aria-live="polite">
    if gesture.link_source is some(from) and board.team.people.get(from) is some(person) {
      "Now choose whom {person.name} briefs."
    } else if board.team.people.size == 1 {
      "Press the circle to set a name and hours, and then add a colleague."
    } else {
      "Press a person, a link or a group to edit it. Drag a + to draw a link."
    }
  </p>
}
