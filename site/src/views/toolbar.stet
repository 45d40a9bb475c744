// The buttons in the masthead.
import icons { Icon }
import widgets/dialog
import widgets/menus
import ../samples { Sample }
import ../state/board
import ../state/replacing
import ./share_button { ShareButton }

pub view Toolbar() {
  <div class="toolbar">
    <button
      class="ghost icon"
      aria-label="Undo"
      data-tip="Undo"
      disabled={not board.can_undo}
      on.click={board.step_back()}
    >
      <Icon name={icons.undo_2}/>
    </button>
    <button
      class="ghost icon"
      aria-label="Redo"
      data-tip="Redo"
      disabled={not board.can_redo}
      on.click={board.step_forward()}
    >
      <Icon name={icons.redo_2}/>
    </button>
    <menus.Menu class="ghost">
      view label() { "Teams" <Icon name={icons.chevron_down}/> }
      <menus.MenuItem on.click={replacing.start_new_team()}>"Start a new team"</menus.MenuItem>
      for sample in Sample.all {
        <menus.MenuItem on.click={replacing.offer(sample.team())}>
          "Example: {sample.title}"
        </menus.MenuItem>
      }
      for at, team in replacing.kept key at {
        <menus.MenuItem on.click={replacing.offer(team)}>
          "Bring back {team.people[0].name}’s team of {team.people.size}"
        </menus.MenuItem>
      }
    </menus.Menu>
    <ShareButton/>
  </div>
  if replacing.offered is not none { <ReplaceQuestion/> }
}

// This isn't a `dialog.confirm`, because going to a shared team's address would dismiss that.
view ReplaceQuestion() {
  <dialog.AlertDialog
    class="confirm"
    aria-label="Replace your team?"
    on.close={replacing.answer(false)}
  >
    <h2>"Replace your team?"</h2>
    <p>
      "You can bring it back under Teams, which keeps the last {replacing.max_kept} that you replaced."
    </p>
    <div class="confirm-buttons">
      <button on.click={replacing.answer(false)}>"Cancel"</button>
      <button class="primary" on.click={replacing.answer(true)}>"Replace"</button>
    </div>
  </dialog.AlertDialog>
}
