// The team that's on the page, and the piece of news that's being followed through it.
import json
import storage
import extra/undo
import ../rules/briefing { Briefing, News }
import ../rules/network { Network }
import ../rules/spread { Spread }
import ../rules/strip { strips_of }
import ../rules/team { Team }
import ../rules/weekly { day, hour, week }
import ../samples { Sample }

pub type Selection = nothing | person(Size) | link(Size) | group(Size)

// People are known by their positions, so Undo brings back the positions along with the team.
data Snapshot { team: Team, source: Size, selection: Selection }

const team_key = "team"

live saved =
  storage.slot(team_key, Sample.five_continents.team(), on.outside_change: start_afresh())

var history = undo.History<Snapshot>.new(max_steps: 200)
var last_field: Text? = none
var chosen_source: Size = 0

// The team that `chosen_source` is a position in, which lags behind when another tab saves.
var last_seen = copy @saved.value

pub var selection = Selection.nothing

// The minute of the week at which the news breaks, on its teller's clock.
pub var start = 4 * day + 15 * hour

pub live team = @saved.value
pub live is_unreadable = @saved.is_unreadable
pub live can_undo = @history.can_undo()
pub live can_redo = @history.can_redo()

// Another tab may have removed the person who was chosen.
pub live source: Size = if @chosen_source < @team.people.size { @chosen_source } else { 0 }
pub live teller = @team.people[@source]
pub live news = News { source: @source, start: @start - @teller.offset }
pub live network = Network(@team)
pub live spread = Spread(@network, @news)
pub live strips = strips_of(@team)
pub live wait = @spread.wait(@news)
pub live missed = @spread.missed().map(at => @team.people[at].name)

pub fn break_news(person: Size, local_time: Int) {
  @chosen_source = person
  @start = local_time.floor_mod(week)
}

// Returns when the news went into the link or the group that brings it. In a channel it then waits.
pub fn sent_at(step: Briefing) -> Int {
  if step.via is :group(at) and @team.groups[at].kind == :note {
    return @spread.heard[step.from] else panic("a teller has heard")
  }

  step.at
}

pub fn select(chosen: Selection) {
  @selection = chosen
  @last_field = none
}

// The focus goes along, so that the keyboard needn't cross the whole diagram to reach the editor.
pub fn open_editor(chosen: Selection) {
  select(chosen)
  Window.focus("editor")
}

// Every edit is saved by this. Edits in a row that are typed in the same `field` are undone as one.
pub fn change(changed: Team, field: Text? = none) {
  if changed == @team { return }
  if field is none or field != @last_field { @history.record(snapshot()) }
  @last_field = field
  save(changed)
}

pub fn step_back() {
  var state = snapshot()
  if @history.undo(edit state) { restore(state) }
}

pub fn step_forward() {
  var state = snapshot()
  if @history.redo(edit state) { restore(state) }
}

// Returns the key and the text that `save` would store for a team.
pub fn as_stored(team: Team) -> (Text, Text) { (team_key, json.encode(team)) }

fn save(changed: Team) {
  @saved.set(changed)
  @last_seen = changed
}

fn snapshot() -> Snapshot {
  Snapshot { team: @team, source: @source, selection: @selection }
}

fn restore(state: Snapshot) {
  save(state.team)
  @chosen_source = state.source
  select(state.selection)
}

// Once another tab has changed the team, Undo would erase its work, and positions may have moved.
fn start_afresh() {
  @history.clear()
  @chosen_source = @team.find_again(@last_seen, @chosen_source) else 0
  @last_seen = @team
  select(:nothing)
}
