// How a person is drawn on the diagram.
import icons { Icon }
import ../geometry { Stage }
import ../heat
import ../rules/team { Person }
import ../state/board
import ../state/gesture { Grip }
import ../state/replay
import ../words

pub view PersonNode(stage: Stage, at: Size, person: Person) {
  live point = stage.point(person.spot)
  live wait = board.spread.heard[at].map(time => time - board.news.start)
  live knows = board.spread.heard[at] is some(time) and replay.has_passed(time)
  live working = person.working()
  live is_away = replay.now is some(now) and not @working.has(now)
  live is_chosen = match gesture.current {
    :linking(from, tip) => at != from and stage.person_at(board.team, tip) == at
    else => board.selection == :person(at)
  }

  <div
    class="person heat-{heat.level(@wait else 0)}"
    class.knows={@knows}
    class.away={@is_away}
    class.source={at == board.source}
    style.left="{stage.left_percent(@point)}%"
    style.top="{stage.top_percent(@point)}%"
  >
    <GripButton
      grip={:face(at)}
      class="plain face"
      class.selected={@is_chosen}
      aria-label="Edit {person.name}"
      on.keydown={gesture.nudge(:face(at), event)}
    >
      {words.initial(person.name)}
    </GripButton>
    <GripButton
      grip={:handle(at)}
      class="plain handle"
      aria-pressed={gesture.link_source == at}
      aria-label="Draw a link from {person.name}"
    >
      <Icon name={icons.plus}/>
    </GripButton>
    if @is_away { <span class="moon"><Icon name={icons.moon}/></span> }
    <div class="label">
      <span class="wait" class.never={@wait is none}>
        if at == board.source { "has the news" } else { {@wait.map(words.delay) else "never"} }
      </span>
      <b>{person.name}</b>
      <span class="place">
        if replay.now is some(now) {
          {words.moment(now + person.offset)}
        } else {
          "{person.city} {words.utc_offset(person.offset)}"
        }
      </span>
    </div>
  </div>
}

// The empty handler makes the button keep the pointer, whose moves then bubble to the diagram.
pub view GripButton(grip: Grip, children: view(), ...button) {
  <button
    on.pointerdown={gesture.hold(grip, event)}
    on.pointermove={}
    on.click={gesture.click(grip, event)}
    ...
  >
    children()
  </button>
}
