// How a person is drawn on the diagram.
import ../geometry { Stage }
import ../heat
import ../rules/team { Person }
import ../state/board
import ../words

pub view PersonNode(stage: Stage, at: Size, person: Person) {
  live point = stage.point(person.spot)
  live wait = board.spread.heard[at].map(time => time - board.news.start)

  <div
    class="person heat-{heat.level(@wait else 0)}"
    class.knows={@wait is not none}
    class.source={at == board.source}
    style.left="{100.0 * @point.x / stage.width}%"
    style.top="{100.0 * @point.y / stage.height}%"
  >
    <button
      class="plain face"
      aria-label="Edit {person.name}"
      class.selected={board.selection == :person(at)}
      on.click={board.select(:person(at))}
    >
      {words.initial(person.name)}
    </button>
    <div class="label">
      <span class="wait" class.never={@wait is none}>
        if at == board.source { "has the news" } else { {@wait.map(words.delay) else "never"} }
      </span>
      <b>{person.name}</b>
      <span class="place">"{person.city} {words.utc_offset(person.offset)}"</span>
    </div>
  </div>
}
