// The page's keyboard shortcuts.
import widgets/shortcuts
import ./board
import ./gesture

type Shortcut = undo | redo | close

const commands = [
  shortcuts.Command { id: Shortcut.undo, label: "Undo", keys: "mod+z" },
  shortcuts.Command { id: Shortcut.redo, label: "Redo", keys: "mod+shift+z" },
  shortcuts.Command { id: Shortcut.close, label: "Stop or close", keys: "escape" },
]

var listener = shortcuts.Listener()

pub fn press(event: KeyEvent) {
  shortcut = @listener.press(event, commands) else return
  match shortcut {
    :undo => board.step_back()
    :redo => board.step_forward()
    :close => if gesture.current == :idle { board.select(:nothing) } else { gesture.cancel() }
  }
}

// A field that's typed in is usually left its own Undo, but the browser's time field has none.
pub fn press_in_time_field(event: KeyEvent) {
  event.stop_propagation()
  press(KeyEvent { ..event, in_text_field: false })
}
