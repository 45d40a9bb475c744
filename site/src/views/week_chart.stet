// The large chart of one person's week. It's drawn in minutes, both across and up.
import ../heat { Band }
import ../rules/strip { Strip }
import ../rules/weekly { day, hour, week }
import ../state/board
import ../words

// A pixel is about ten minutes wide, so the pointer picks a round time.
const pointer_step = 15

pub view WeekChart(strip: Strip, compared: Strip?) {
  live highest = max(strip.worst(), compared?.worst() else 0)
  live step = gridline_step(@highest)
  live top = (@highest / @step + 1) * @step
  live wait = strip.wait_at(board.start)
  live caveat = if strip.missed > 0 { ", not to all" } else { "" }

  <div class="chart">
    for line in 0..=@top by @step {
      <div class="gridline" style.bottom="{percent(line, @top)}%">
        <span>
          if line > 0 { {words.length(line)} }
        </span>
      </div>
    }
    <StartPicker source={board.source}>
      <svg
        viewBox="0 {-@top} {week} {@top}"
        preserveAspectRatio="none"
        role="img"
        aria-label="The wait through the week"
      >
        for band in heat.bands(strip.stretches) {
          <polygon class="heat-{band.level}" points={corners(band)}/>
        }
        if compared is some(other) {
          // The veil fades whatever is above the line, which is the waiting that a link would save.
          <polygon class="veil" points="0,{-@top} {outline(other)} {week},{-@top}"/>
          <polyline class="compared" points={outline(other)}/>
        }
      </svg>
      across = percent(board.start, week)
      <div class="point" style.left="{across}%" style.bottom="{percent(@wait, @top)}%"></div>

      // The label is above the chart, where no line goes. It slides so as to stay within both ends.
      <div class="reading" style.left="{across}%" style.translate="{-across}%">
        "{words.moment(board.start)} · {words.length(@wait)}{@caveat}"
      </div>
    </StartPicker>
  </div>
}

// Lets the pointer choose when `source` has the news, by pressing or dragging along a week.
pub view StartPicker(source: Size, children: view()) {
  var is_held = false

  fn pick(pointer: PointerEvent) {
    steps = week / pointer_step
    step = (pointer.x / pointer.width * F64(steps)).round().to_int_clamped(0, steps - 1)
    board.break_news(source, step * pointer_step)
  }

  // A finger may be about to scroll, so it picks nothing until it moves sideways or lifts.
  <div
    class="picker"
    on.pointerdown={
      @is_held = event.button == 0
      if @is_held and not event.touch { pick(event) }
    }
    on.pointermove={
      if @is_held and (not event.touch or event.dx.abs() > event.dy.abs()) { pick(event) }
    }
    on.pointerup={
      if @is_held and event.touch { pick(event) }
      @is_held = false
    }
    on.pointercancel={@is_held = false}
  >
    children()
    if source == board.source {
      <div class="marker" style.left="{percent(board.start, week)}%"></div>
    }
  </div>
}

fn gridline_step(worst: Int) -> Int {
  if worst < day { 6 * hour } else { (worst / (6 * day) + 1) * day }
}

fn percent(part: Int, whole: Int) -> F64 { 100.0 * F64(part) / F64(whole) }

fn corners(band: Band) -> Text {
  "{band.from},0 {band.from},{-band.first} {band.to},{-band.last} {band.to},0"
}

fn outline(strip: Strip) -> Text {
  var points = List<Text>()
  for stretch in strip.stretches {
    points.push("{stretch.from},{-stretch.wait_at(stretch.from)}")
    if stretch.from < stretch.done < stretch.to { points.push("{stretch.done},0") }
    points.push("{stretch.to},{-stretch.wait_at(stretch.to)}")
  }

  points.join(" ")
}
