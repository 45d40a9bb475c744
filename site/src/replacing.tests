// Replaces a team, goes on working in two tabs, and then looks for the team that was replaced.
import json
import test_tabs { BrowserTab, open_tab, wait }
import ./page_helpers { open_team }
import ./rules/helpers { Sketch }
import ./rules/team { Person, Team }
import ./samples { Sample }
import ./share_code

with test_tabs

type Replacement = new_team | example(Sample) | shared
type Step = replace(Replacement) | add_person | undo | reload

fn agree(tab: BrowserTab) {
  wait(1s)
  if tab.is_visible("Replace your team?") { tab.click("Replace") }
}

fn choose(tab: BrowserTab, item: Str) {
  tab.click("Teams")
  tab.click(item)
  agree(tab)
}

fn open_shared(tab: BrowserTab, name: Str) {
  code = share_code.write(Team.of([Person { name }], [])) else panic("it's small enough")
  tab.visit("/#team={code}")
  agree(tab)
}

fn take_step(tab: BrowserTab, step: Step) {
  match step {
    :replace(:new_team) => choose(tab, "Start a new team")
    :replace(:example(sample)) => choose(tab, "Example: {sample.title}")
    :replace(:shared) => open_shared(tab, "Friend")
    :add_person => tab.click("Add person")
    :undo => if not tab.is_disabled("Undo") { tab.click("Undo") }
    :reload => tab.reload()
  }
}

test "whatever is done next, a replaced team comes back whole" (
  sketch: Sketch,
  first: Replacement,
  steps: [(Bool, Step); 4],
) {
  set_time_limit(120s)
  team = sketch.team()
  (tab, other) = (open_team(team), open_tab("/"))
  take_step(tab, :replace(first))

  // With this edit elsewhere, Undo can't bring the team back to be changed by a later step.
  other.click("Add person")
  for (is_here, step) in steps {
    take_step(if is_here { tab } else { other }, step)
  }

  choose(tab, "Bring back Person 0’s team of {team.people.size}")
  expect json.try_decode<Team>(tab.stored(:local, "team") else "") == team
}
