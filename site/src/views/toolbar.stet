// The buttons in the masthead.
import icons { Icon }
import widgets/menus
import ../samples { Sample }
import ../state/board
import ../state/edits

pub view Toolbar() {
  <div class="row">
    <button
      class="ghost icon"
      aria-label="Undo"
      data-tip="Undo"
      disabled={not board.can_undo}
      on.click={board.step_back()}
    >
      <Icon name={icons.undo_2}/>
    </button>
    <button
      class="ghost icon"
      aria-label="Redo"
      data-tip="Redo"
      disabled={not board.can_redo}
      on.click={board.step_forward()}
    >
      <Icon name={icons.redo_2}/>
    </button>
    <menus.Menu class="ghost">
      view label() { "Teams" <Icon name={icons.chevron_down}/> }
      <menus.MenuItem on.click={edits.start_new_team()}>"Start a new team"</menus.MenuItem>
      for sample in Sample.all {
        <menus.MenuItem on.click={edits.replace_team(sample.team())}>
          "Example: {sample.title}"
        </menus.MenuItem>
      }
    </menus.Menu>
  </div>
}
