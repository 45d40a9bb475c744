// What the pointer or the keys are doing on the diagram: moving someone or a hub, or drawing a
// link.
import ../geometry { Layout, Point }
import ../rules/group { Group }
import ../rules/meetings
import ../rules/team { Person, Team }
import ./board
import ./edits

// A press that strays by fewer pixels than this is still a click.
const click_slack = 5.0

// How far an arrow key moves someone, in the drawing's units.
const nudge_distance = 15.0

// A person's face or handle, or a group's hub.
pub type Grip = face(Size) | handle(Size) | hub(Size)

data Press { grip: Grip, pointer: Int, began: Point }

// While `choosing`, the handle has been clicked, and the next person to be clicked gets the link.
pub type Gesture = idle | moving(Grip, Point) | linking(Size, Point) | choosing(Size)

var press: Press? = none
var was_dragged = false
var layout = Layout.wide

pub var current = Gesture.idle

pub live stage = @layout.stage_for(board.team)

// The team as it's drawn, which is only saved when what is being moved is let go.
pub live team = if @current is :moving(grip, point) { moved(grip, point) } else { board.team }

pub live link_source: Size? = match @current {
  :linking(from, _) | :choosing(from) => from
  else => none
}

task fit_window {
  loop {
    @layout = if Window.size().0 <= 700 { :tall } else { :wide }
    await Window.wait_for(["resize"])
  }
}

// Undo or another tab may remove the very person who is being held.
task stop_when_team_changes {
  restart on board.team

  cancel()
}

pub fn cancel() {
  @press = none
  @current = :idle
}

pub fn hold(grip: Grip, event: PointerEvent) {
  if event.button != 0 or (@press is some(held) and held.pointer != event.id) { return }
  @press = Press { grip, pointer: event.id, began: Point { x: event.client_x, y: event.client_y } }

  @was_dragged = false
}

// The event has to be the diagram's own, so that its position and width are the diagram's.
pub fn follow(event: PointerEvent) {
  held = @press else return
  (dx, dy) = (event.client_x - held.began.x, event.client_y - held.began.y)
  if event.id != held.pointer or (not @was_dragged and dx.hypot(dy) < click_slack) { return }

  @was_dragged = true
  scale = @stage.width / event.width
  home = home_of(held.grip)
  @current = match held.grip {
    :handle(person) => :linking(person, Point { x: event.x * scale, y: event.y * scale })
    else => :moving(held.grip, Point { x: home.x + dx * scale, y: home.y + dy * scale })
  }
}

pub fn let_go(event: PointerEvent) {
  if @press?.pointer != event.id { return }
  @press = none
  match @current {
    :moving(grip, point) => board.change(moved(grip, point))
    :linking(from, point) => if @stage.person_at(board.team, point) is some(to) { join(from, to) }
    else => return
  }

  cancel()
}

// The browser takes the pointer away when it starts to scroll.
pub fn lose(event: PointerEvent) {
  if @press?.pointer == event.id { cancel() }
}

pub fn click(grip: Grip, event: PointerEvent) {
  // The browser sends a click at the end of a drag too. One from the keyboard has no count.
  if replace(edit @was_dragged, false) and event.click_count > 0 { return }

  match (@current, grip) {
    (:choosing(from), :face(person) | :handle(person)) => {
      join(from, person)
      cancel()
    }
    (_, :handle(person)) => @current = :choosing(person)
    (_, :face(person)) => board.open_editor(:person(person))
    (_, :hub(group)) => {
      cancel()
      board.open_editor(:group(group))
    }
  }
}

pub fn nudge(grip: Grip, event: KeyEvent) {
  if event.alt or event.ctrl or event.meta { return }
  var point = home_of(grip)
  match event.key {
    "ArrowLeft" => point.x -= nudge_distance
    "ArrowRight" => point.x += nudge_distance
    "ArrowUp" => point.y -= nudge_distance
    "ArrowDown" => point.y += nudge_distance
    else => return
  }

  event.prevent_default()
  field = match grip {
    :face(person) | :handle(person) => "spot of {person}"
    :hub(group) => "spot of group {group}"
  }

  board.change(moved(grip, point), field: field)
}

fn join(from: Size, to: Size) {
  if from != to { edits.add_link(meetings.first_link(board.team, from, to)) }
}

fn home_of(grip: Grip) -> Point {
  match grip {
    :face(person) | :handle(person) => @stage.point(board.team.people[person].spot)
    :hub(group) => @stage.point(board.team.groups[group].spot)
  }
}

fn moved(grip: Grip, point: Point) -> Team {
  spot = @stage.spot(point)
  var changed = copy board.team
  if grip is :face(at) and changed.people.get(at) is some(person) {
    changed.set_person(at, Person { ..person, spot })
  } else if grip is :hub(at) and changed.groups.get(at) is some(group) {
    changed.set_group(at, Group { ..group, spot })
  }

  changed
}
