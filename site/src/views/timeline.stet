// Everyone's working hours side by side, with the news hopping between them. This shows why it
// waits where it does.
import ../heat
import ../rules/team { Person }
import ../rules/weekly { day, hour }
import ../state/board
import ../state/gesture
import ../state/replay
import ../words

const names_width = 96.0
const axis_height = 30.0
const row_height = 46.0

// The times, in UTC, at the two ends of the drawing.
data Axis { from: Int, to: Int, width: F64 }

fn Axis.x(self, time: Int) -> F64 {
  names_width + (@width - names_width - 16.0) * F64(time - @from) / F64(@to - @from)
}

pub view Timeline() {
  live order: List<Size> =
    [board.source] + board.spread.story.map(step => step.to) + board.spread.missed()
  live margin = max(board.wait / 10, 8 * hour)
  live axis = Axis {
    from: board.news.start - @margin,
    to: board.news.start + board.wait + @margin,
    width: gesture.stage.width,
  }

  live height = axis_height + row_height * F64(@order.size)

  fn y_of(person: Size) -> F64 {
    row = @order.find(person) else panic("everyone has a row")
    axis_height + row_height * (F64(row) + 0.5)
  }

  <svg
    class="timeline"
    viewBox="0 0 {@axis.width} {@height}"
    role="img"
    aria-label="Everyone’s working hours, and when they hear"
  >
    <Midnights axis={@axis} height={@height}/>
    for at, person in board.team.people key at {
      <Shifts axis={@axis} person={person} heard={board.spread.heard[at]} y={y_of(at)}/>
    }
    for step in board.spread.story key step.to {
      if not replay.has_passed(step.at) { continue }
      (x, from, to) = (@axis.x(step.at), y_of(step.from), y_of(step.to))
      <path class="hop" d="M{x} {from} Q{x - (to - from) / 3.0} {(from + to) / 2.0} {x} {to}"/>
    }
    for at, heard in board.spread.heard key at {
      if heard is some(time) and replay.has_passed(time) {
        <circle
          class="heat-{heat.level(time - board.news.start)}"
          cx={@axis.x(time)}
          cy={y_of(at)}
          r="8"
        />
      }
    }
    if replay.now is some(now) {
      <path class="now" d="M{@axis.x(now)} {axis_height} V{@height}"/>
    }
  </svg>
  <p>"The bars are working hours, and the days are on {board.teller.name}’s clock."</p>
}

view Midnights(axis: Axis, height: F64) {
  live offset = board.teller.offset

  for number in (axis.from + @offset).floor_div(day)..=(axis.to + @offset).floor_div(day) {
    midnight = number * day - @offset
    (left, right) = (axis.x(max(midnight, axis.from)), axis.x(min(midnight + day, axis.to)))
    if midnight >= axis.from {
      <line class="midnight" x1={left} x2={left} y1="4" y2={height}/>
    }
    if right - left > 32.0 {
      <text class="day" x={(left + right) / 2.0} y="14">
        {words.short_day(number.floor_mod(7))}
      </text>
    }
  }
}

view Shifts(axis: Axis, person: Person, heard: Int?, y: F64) {
  <g class="shifts">
    // An inner drawing cuts off a name that's too long.
    <svg x="16" y={y - 12.0} width={names_width - 22.0} height="24">
      <text y="12">{person.name}</text>
    </svg>
    for i, (from, to) in person.working().between(axis.from, axis.to) key i {
      <rect x={axis.x(from)} y={y - 11.0} width={axis.x(to) - axis.x(from)} height="22" rx="4"/>
    }
    if heard is some(time) and replay.has_passed(time) {
      <path class="knowing" d="M{axis.x(time)} {y} H{axis.x(replay.now else axis.to)}"/>
    }
  </g>
}
