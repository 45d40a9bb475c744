import widgets/shortcuts
import widgets/toasts
import widgets/tooltips
import ./state/board
import ./state/gesture
import ./views/help { Help }
import ./views/journey { Journey }
import ./views/link_editor { LinkEditor }
import ./views/person_editor { PersonEditor }
import ./views/question { Question }
import ./views/stage { StagePanel }
import ./views/suggestions { Suggestions }
import ./views/toolbar { Toolbar }
import ./views/week { WeekPanel }

type Shortcut = undo | redo | close

const commands = [
  shortcuts.Command { id: Shortcut.undo, label: "Undo", keys: "mod+z" },
  shortcuts.Command { id: Shortcut.redo, label: "Redo", keys: "mod+shift+z" },
  shortcuts.Command { id: Shortcut.close, label: "Stop or close", keys: "escape" },
]

fn run(shortcut: Shortcut) {
  match shortcut {
    :undo => board.step_back()
    :redo => board.step_forward()
    :close => if gesture.current == :idle { board.select(:nothing) } else { gesture.cancel() }
  }
}

view Page() {
  var listener = shortcuts.Listener()

  <div
    class="app"
    on.keydown={if @listener.press(event, commands) is some(shortcut) { run(shortcut) }}
  >
    <header class="masthead">
      <h1>"News Across Time Zones"</h1>
      <Toolbar/>
    </header>
    <main>
      if board.is_unreadable {
        <p class="alert warning">"Your saved team couldn’t be read, so this is an example."</p>
      }
      <Question/>
      <StagePanel/>
      <aside class.editing={board.selection != :nothing}><SidePanel/></aside>
      <WeekPanel/>
      <Suggestions/>
    </main>
    <Help/>
    <toasts.ToastList/>
    <tooltips.Tooltips/>
  </div>
}

view SidePanel() {
  if board.selection is :person(at) and board.team.people.get(at) is some(person) {
    <PersonEditor key={at} at={at} person={person}/>
  } else if board.selection is :link(at) and board.team.links.get(at) is some(link) {
    <LinkEditor key={at} at={at} link={link}/>
  } else {
    <Journey/>
  }
}
