// The changes that someone can make to the team. Each is one step for Undo.
import widgets/dialog
import ../rules/team { Team }
import ../samples { Sample }
import ./board

// Only one team is saved, and Undo doesn't outlast a reload, so this asks before work is replaced.
pub action replace_team(team: Team) {
  skip if running

  is_own_work = board.team != team and Sample.all.all(sample => sample.team() != board.team)
  if is_own_work {
    detail = "Undo can bring your team back, but only until you close or reload this page."
    if not await dialog.confirm("Replace your team?", detail: detail, accept: "Replace") { return }
  }

  board.change(team)
  board.select(:nothing)
  board.break_news(0, board.start)
}
