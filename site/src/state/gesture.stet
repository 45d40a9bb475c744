// What the pointer or the keys are doing on the diagram: moving someone, or drawing a link.
import ../geometry { Layout, Point }
import ../rules/meetings
import ../rules/team { Person, Team }
import ./board
import ./edits

// A press that strays by fewer pixels than this is still a click.
const click_slack = 5.0

// How far an arrow key moves someone, in the drawing's units.
const nudge_distance = 15.0

pub type Grip = face | handle

data Press { person: Size, grip: Grip, pointer: Int, began: Point }

// While `choosing`, the handle has been clicked, and the next person to be clicked gets the link.
pub type Gesture = idle | moving(Size, Point) | linking(Size, Point) | choosing(Size)

var press: Press? = none
var was_dragged = false
var layout = Layout.wide

pub var current = Gesture.idle

pub live stage = @layout.stage_for(board.team)

// The team as it's drawn, which is only saved when the person who is being moved is let go.
pub live team = if @current is :moving(at, point) { moved(at, point) } else { board.team }

pub live link_source: Size? = match @current {
  :linking(from, _) | :choosing(from) => from
  else => none
}

task fit_window {
  loop {
    @layout = if Window.size().0 <= 700 { :tall } else { :wide }
    await Window.wait_for(["resize"])
  }
}

// Undo or another tab may remove the very person who is being held.
task stop_when_team_changes {
  restart on board.team

  cancel()
}

pub fn cancel() {
  @press = none
  @current = :idle
}

pub fn hold(person: Size, grip: Grip, event: PointerEvent) {
  if event.button != 0 or (@press is some(held) and held.pointer != event.id) { return }
  @press = Press {
    person,
    grip,
    pointer: event.id,
    began: Point { x: event.client_x, y: event.client_y },
  }

  @was_dragged = false
}

// The event has to be the diagram's own, so that its position and width are the diagram's.
pub fn follow(event: PointerEvent) {
  held = @press else return
  (dx, dy) = (event.client_x - held.began.x, event.client_y - held.began.y)
  if event.id != held.pointer or (not @was_dragged and dx.hypot(dy) < click_slack) { return }

  @was_dragged = true
  scale = @stage.width / event.width
  home = @stage.point(board.team.people[held.person].spot)
  @current = match held.grip {
    :face => :moving(held.person, Point { x: home.x + dx * scale, y: home.y + dy * scale })
    :handle => :linking(held.person, Point { x: event.x * scale, y: event.y * scale })
  }
}

pub fn let_go(event: PointerEvent) {
  if @press?.pointer != event.id { return }
  @press = none
  match @current {
    :moving(at, point) => board.change(moved(at, point))
    :linking(from, point) => if @stage.person_at(board.team, point) is some(to) { join(from, to) }
    else => return
  }

  cancel()
}

// The browser takes the pointer away when it starts to scroll.
pub fn lose(event: PointerEvent) {
  if @press?.pointer == event.id { cancel() }
}

pub fn click(person: Size, grip: Grip, event: PointerEvent) {
  // The browser sends a click at the end of a drag too. One from the keyboard has no count.
  if replace(edit @was_dragged, false) and event.click_count > 0 { return }

  if @current is :choosing(from) {
    join(from, person)
    cancel()
  } else if grip == :handle {
    @current = :choosing(person)
  } else {
    board.open_editor(:person(person))
  }
}

pub fn nudge(person: Size, event: KeyEvent) {
  if event.alt or event.ctrl or event.meta { return }
  var point = @stage.point(board.team.people[person].spot)
  match event.key {
    "ArrowLeft" => point.x -= nudge_distance
    "ArrowRight" => point.x += nudge_distance
    "ArrowUp" => point.y -= nudge_distance
    "ArrowDown" => point.y += nudge_distance
    else => return
  }

  event.prevent_default()
  board.change(moved(person, point), field: "spot of {person}")
}

fn join(from: Size, to: Size) {
  if from != to { edits.add_link(meetings.first_link(board.team, from, to)) }
}

fn moved(at: Size, point: Point) -> Team {
  var changed = copy board.team
  if changed.people.get(at) is some(person) {
    changed.set_person(at, Person { ..person, spot: @stage.spot(point) })
  }

  changed
}
