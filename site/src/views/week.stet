// The weekly strip: how long news takes to reach everyone, by when it breaks.
import ../heat
import ../rules/strip { Strip }
import ../rules/team { Link }
import ../rules/weekly { week }
import ../state/board
import ../state/what_if { Comparison, Difference }
import ../words
import ./link_ends { LinkEnds }
import ./week_chart { StartPicker, WeekChart }

const worst_times_shown = 3

table last_heading(difference: Difference?) -> Str {
  some(:without_link(_) | :without_group(_)) => "Without it"
  some(:with_proposal(:new_member(_, _)))    => "With them"
  else                                       => "With link"
}

pub view WeekPanel() {
  live strip = board.strips[board.source]
  live other = what_if.comparison.map(it => it.strips[board.source])

  <section class="panel week" class.without={what_if.comparison?.is_removal() == true}>
    <header>
      <h2>"How long {board.teller.name}’s news takes, all week"</h2>
      if what_if.comparison is some(comparison) { <Caption comparison={comparison}/> }
    </header>
    <div class="strips">
      // Waits for different people can't be compared: reaching one more would look like a delay.
      <WeekChart
        strip={@strip}
        compared={if @other?.missed == @strip.missed { @other } else { none }}
      />
      <WorstTimes strip={@strip}/>
      <small class="name">"News from"</small>
      <div class="days">
        for weekday in 0..7 { <small>{words.short_day(weekday)}</small> }
      </div>
      <small class="figure average">"Average"</small>
      <small class="figure">"Worst"</small>
      <small class="figure">{last_heading(what_if.comparison?.difference)}</small>
      for at, row in board.strips key at { <StripRow at={at} strip={row}/> }
    </div>
    <Legend/>
  </section>
}

view Caption(comparison: Comparison) {
  live reached = board.strips[board.source].missed - comparison.strips[board.source].missed

  <small class="caption" class.has-line={@reached == 0}>
    match comparison.difference {
      :with_proposal(:new_link(link)) => { "with a new " <LinkName link={link}/> }
      :with_proposal(:changed_link(_, change)) => { "with a " <LinkName link={change.link}/> }
      :with_proposal(:new_member(group, person)) => {
        "with a new "
        {words.member_name(board.team, group, person)}
      }
      :without_link(link) => { "without the " <LinkName link={link}/> }
      :without_group(group) => "without the {group.kind.group_label} {group.name}"
    }
    if @reached > 0 { ", it reaches {@reached} more" }
    if @reached < 0 { ", it reaches {-@reached} fewer" }
  </small>
}

view LinkName(link: Link) {
  "{link.kind.label} "
  <LinkEnds team={board.team} link={link}/>
}

view WorstTimes(strip: Strip) {
  live peaks = strip.peaks()

  <div class="worst-times">
    if not @peaks.is_empty() { <h3>"Worst times to start"</h3> }
    for peak in @peaks[..min(@peaks.size, worst_times_shown)] {
      <button class="small" on.click={board.break_news(board.source, peak.start)}>
        <span class="swatch heat-{heat.level(peak.wait)}"></span>
        "{words.moment(peak.start)} takes {words.length(peak.wait)}"
      </button>
    }
  </div>
}

view StripRow(at: Size, strip: Strip) {
  live name = board.team.people[at].name

  <div class="strip-row" class.current={at == board.source} class.partial={strip.missed > 0}>
    <button
      class="plain name"
      aria-label="Follow news from {@name}"
      data-name={@name}
      on.click={board.break_news(at, board.start)}
    >
      {@name}
    </button>
    <StartPicker source={at}>
      <svg viewBox="0 0 {week} 1" preserveAspectRatio="none" role="img" aria-label="{@name}’s week">
        for band in heat.bands(strip.stretches) {
          <rect class="heat-{band.level}" x={band.from} width={band.to - band.from} height="1"/>
        }
      </svg>
    </StartPicker>
    <span class="figure average">
      if strip.missed > 0 { "–" } else { {words.length(strip.average())} }
    </span>
    <span class="figure worst" class.danger={strip.missed > 0}>{words.worst(strip)}</span>
    if what_if.comparison is some(comparison) {
      if words.changed_worst(strip, comparison.strips[at]) is some(change) {
        <span class="figure compared" class.success={not comparison.is_removal()}>{change}</span>
      } else {
        <span class="figure compared muted">"same"</span>
      }
    }
  </div>
}

view Legend() {
  <div class="legend">
    <span>
      if board.strips.any(strip => strip.missed > 0) {
        "The waits leave out anyone whom the news never reaches. "
      } else {
        "The wait until everyone knows, by the local time that news breaks. "
      }
      "Press or drag to try a time."
    </span>
    <span class="scale">
      for level, floor in heat.floors key level {
        <span class="heat-{level}">
          if floor == 0 { "0" } else { {words.length(floor)} }
        </span>
      }
    </span>
  </div>
}
