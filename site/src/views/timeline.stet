// Everyone's working hours side by side, with the news hopping between them. This shows why it
// waits where it does.
import ../heat
import ../rules/group { Group }
import ../rules/team { Person }
import ../rules/weekly { day, hour }
import ../state/board
import ../state/gesture
import ../state/replay
import ../words

const names_width = 96.0
const axis_height = 30.0
const row_height = 46.0

// The times, in UTC, at the two ends of the drawing.
data Axis { from: Int, to: Int, width: F64 }

fn Axis.x(self, time: Int) -> F64 {
  names_width + (@width - names_width - 16.0) * F64(time - @from) / F64(@to - @from)
}

type Row = person(Size) | group(Size)

// People come in the order that they hear, and a group just before the first who hears in it.
fn rows() -> List<Row> {
  var found: List<Row> = [:person(board.source)]
  for step in board.spread.story {
    if step.via is :group(at) and not found.has(:group(at)) { found.push(:group(at)) }
    found.push(:person(step.to))
  }

  found + board.spread.missed().map(at => Row.person(at))
}

fn hop(x: F64, from: F64, to: F64) -> Text {
  "M{x} {from} Q{x - (to - from) / 3.0} {(from + to) / 2.0} {x} {to}"
}

pub view Timeline() {
  live order = rows()
  live margin = max(board.wait / 10, 8 * hour)
  live axis = Axis {
    from: board.news.start - @margin,
    to: board.news.start + board.wait + @margin,
    width: gesture.stage.width,
  }

  live height = axis_height + row_height * F64(@order.size)

  fn y_of(row: Row) -> F64 {
    number = @order.find(row) else panic("everyone has a row, and so does each group on the route")
    axis_height + row_height * (F64(number) + 0.5)
  }

  <svg
    class="timeline"
    viewBox="0 0 {@axis.width} {@height}"
    role="img"
    aria-label="Everyone’s working hours, and when they hear"
  >
    <Midnights axis={@axis} height={@height}/>
    for at, person in board.team.people key at {
      <Shifts axis={@axis} person={person} heard={board.spread.heard[at]} y={y_of(:person(at))}/>
    }
    for at, group in board.team.groups key at {
      if @order.has(:group(at)) {
        <GroupRow axis={@axis} group={group} y={y_of(:group(at))}/>
      }
    }
    for step in board.spread.story key step.to {
      sent = board.sent_at(step)
      if not replay.has_passed(sent) { continue }
      (x, from, to) = (@axis.x(step.at), y_of(:person(step.from)), y_of(:person(step.to)))
      if step.via is :group(at) {
        (hub, until) = (y_of(:group(at)), min(step.at, replay.now else step.at))
        <path class="hop inward" d="{hop(@axis.x(sent), from, hub)} H{@axis.x(until)}"/>
        if replay.has_passed(step.at) { <path class="hop outward" d={hop(x, hub, to)}/> }
      } else {
        <path class="hop" d={hop(x, from, to)}/>
      }
    }
    for at, heard in board.spread.heard key at {
      if heard is some(time) and replay.has_passed(time) {
        <circle
          class="heat-{heat.level(time - board.news.start)}"
          cx={@axis.x(time)}
          cy={y_of(:person(at))}
          r="8"
        />
      }
    }
    if replay.now is some(now) {
      <path class="now" d="M{@axis.x(now)} {axis_height} V{@height}"/>
    }
  </svg>
  <p>"The bars are working hours, and the days are on {board.teller.name}’s clock."</p>
}

view Midnights(axis: Axis, height: F64) {
  live offset = board.teller.offset

  for number in (axis.from + @offset).floor_div(day)..=(axis.to + @offset).floor_div(day) {
    midnight = number * day - @offset
    (left, right) = (axis.x(max(midnight, axis.from)), axis.x(min(midnight + day, axis.to)))
    if midnight >= axis.from {
      <line class="midnight" x1={left} x2={left} y1="4" y2={height}/>
    }
    if right - left > 32.0 {
      <text class="day" x={(left + right) / 2.0} y="14">
        {words.short_day(number.floor_mod(7))}
      </text>
    }
  }
}

view Shifts(axis: Axis, person: Person, heard: Int?, y: F64) {
  <g class="shifts">
    <RowName name={person.name} y={y}/>
    for i, (from, to) in person.working().between(axis.from, axis.to) key i {
      <rect x={axis.x(from)} y={y - 11.0} width={axis.x(to) - axis.x(from)} height="22" rx="4"/>
    }
    if heard is some(time) and replay.has_passed(time) {
      <path class="knowing" d="M{axis.x(time)} {y} H{axis.x(replay.now else axis.to)}"/>
    }
  </g>
}

// A meeting has a bar for each time that it's on. The other kinds are always there.
view GroupRow(axis: Axis, group: Group, y: F64) {
  <g class="group-row">
    <RowName name={group.name} y={y}/>
    <path d="M{axis.x(axis.from)} {y} H{axis.x(axis.to)}"/>
    if group.kind == :meeting {
      meets = group.meets.in_utc(board.team.people[group.host].offset)
      for i, (from, to) in meets.between(axis.from, axis.to) key i {
        <rect x={axis.x(from)} y={y - 11.0} width={axis.x(to) - axis.x(from)} height="22"/>
      }
    }
  </g>
}

// An inner drawing cuts off a name that's too long.
view RowName(name: Str, y: F64) {
  <svg x="16" y={y - 12.0} width={names_width - 22.0} height="24"><text y="12">{name}</text></svg>
}
