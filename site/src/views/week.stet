// The weekly strip: how long news takes to reach everyone, by when it breaks.
import ../heat
import ../rules/strip { Strip }
import ../rules/weekly { week }
import ../state/board
import ../words
import ./week_chart { StartPicker, WeekChart }

const worst_times_shown = 3

pub view WeekPanel() {
  live strip = board.strips[board.source]

  <section class="panel week">
    <header>
      <h2>"How long {board.teller.name}’s news takes, all week"</h2>
    </header>
    <div class="strips">
      <WeekChart strip={@strip}/>
      <WorstTimes strip={@strip}/>
      <small class="name">"News from"</small>
      <div class="days">
        for weekday in 0..7 { <small>{words.short_day(weekday)}</small> }
      </div>
      <small class="figure">"Worst"</small>
      <small class="figure average">"Average"</small>
      for at, row in board.strips key at { <StripRow at={at} strip={row}/> }
    </div>
    <Legend/>
  </section>
}

view WorstTimes(strip: Strip) {
  live peaks = strip.peaks()

  <div class="worst-times">
    if not @peaks.is_empty() { <h3>"Worst times to start"</h3> }
    for peak in @peaks[..min(@peaks.size, worst_times_shown)] {
      <button class="small" on.click={board.break_news(board.source, peak.start)}>
        <span class="swatch heat-{heat.level(peak.wait)}"></span>
        "{words.moment(peak.start)} takes {words.length(peak.wait)}"
      </button>
    }
  </div>
}

view StripRow(at: Size, strip: Strip) {
  live name = board.team.people[at].name

  <div class="strip-row" class.current={at == board.source} class.partial={strip.missed > 0}>
    <button
      class="plain name"
      aria-label="Follow news from {@name}"
      on.click={board.break_news(at, board.start)}
    >
      {@name}
    </button>
    <StartPicker source={at}>
      <svg viewBox="0 0 {week} 1" preserveAspectRatio="none" role="img" aria-label="{@name}’s week">
        for band in heat.bands(strip) {
          <rect class="heat-{band.level}" x={band.from} width={band.to - band.from} height="1"/>
        }
      </svg>
    </StartPicker>
    if strip.missed > 0 {
      <span class="figure worst danger">"misses {strip.missed}"</span>
      <span class="figure average">"–"</span>
    } else {
      <span class="figure worst">{words.length(strip.worst())}</span>
      <span class="figure average">{words.length(strip.average())}</span>
    }
  </div>
}

view Legend() {
  <div class="legend">
    <span>
      if board.strips.any(strip => strip.missed > 0) {
        "The waits leave out anyone whom the news never reaches. "
      } else {
        "The wait until everyone knows, by the local time that news breaks. "
      }
      "Press or drag to try a time."
    </span>
    <span class="scale">
      for level, floor in heat.floors key level {
        <span class="heat-{level}">
          if floor == 0 { "0" } else { {words.length(floor)} }
        </span>
      }
    </span>
  </div>
}
