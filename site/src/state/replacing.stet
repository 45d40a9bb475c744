// Puts a new, example, shared or kept team in place of the one on the page.
//
// Nobody's work is lost by that. Unless the page's team is an example, or the same as its
// successor, its owner is asked first, and it's put on the shelf before it's replaced. If storage
// hasn't room for both the shelf and the successor, neither is saved.
import json
import storage
import widgets/toasts
import ../rules/schedule { Offset }
import ../rules/team { Person, Team }
import ../samples { Sample }
import ./board

pub const max_kept = 10

const shelf_key = "replaced_teams"

// At its first save, a slot also stores a line of its own, which has the site's address twice.
const spare = 180

// Undo is cleared by a reload or by another tab, so replaced teams are saved too, the latest first.
live shelf = storage.slot(shelf_key, List<Team>())

pub live kept = @shelf.value

// A team that's waiting for permission to replace the one on the page.
pub var offered: Team? = none

pub fn start_new_team() {
  offset = Offset.of(Window.utc_offset_minutes()) else 0
  offer(Team.of([Person { name: "Lead", offset }], []))
}

pub fn offer(successor: Team) {
  @offered = successor
  if not replaces_own_work(successor) { answer(true) }
}

pub fn answer(is_accepted: Bool) {
  successor = @offered.take() else return
  if is_accepted { replace_with(successor) }
}

fn replace_with(successor: Team) {
  if replaces_own_work(successor) {
    // Another tab may have kept a team that this one hasn't yet heard of.
    @shelf.read_again()
    teams = with_latest(@kept, board.team)

    // Storage that's full holds something, while a browser that blocks saving shows the page
    // nothing. There every save fails, so the team is replaced anyway, and kept until a reload.
    is_storage_in_use = not Storage.keys(:local).is_empty()
    if is_storage_in_use and not has_room_for(teams, successor) { return refuse() }

    // The save can still fail, as when the room has just gone. If an earlier one failed, `change`
    // also fails where `set` would save over what another tab has kept since.
    @shelf.change(saved => saved = copy teams)
    if is_storage_in_use and @shelf.has_failed { return refuse() }
  }

  board.change(successor)
  board.select(:nothing)
  board.break_news(0, board.start)
}

fn refuse() {
  toasts.show("There's no room to keep your team, so it wasn't replaced.", kind: :error)
}

fn replaces_own_work(successor: Team) -> Bool {
  board.team != successor and Sample.all.all(sample => sample.team() != board.team)
}

fn with_latest(teams: [Team], team: Team) -> List<Team> {
  others = teams.filter(other => other != team)
  [team] + others[..min(others.size, max_kept - 1)]
}

// The successor has to fit too, since it may be the very team that drops off the shelf. The two are
// tried in the order that they're saved.
fn has_room_for(teams: List<Team>, successor: Team) -> Bool {
  would_fit([
    (shelf_key, json.encode(teams)),
    board.as_stored(successor),
    ("spare", " ".repeat(spare)),
  ])
}

// Browsers count room in different ways, so this saves each text under its key, and then puts back
// what was there.
fn would_fit(saves: [(Text, Text)]) -> Bool {
  (key, text) = saves.first() else return true
  before = Storage.get(:local, key)
  if not Storage.set(:local, key, text) { return false }
  do_others_fit = would_fit(saves[1..])
  Storage.set(:local, key, before) and do_others_fit
}
