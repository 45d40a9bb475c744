// Copies an address that holds the whole team, and opens one that someone else has copied. The team
// is after the #, which a browser doesn't send to the server.
import browser { window }
import icons { Icon }
import router
import widgets/toasts
import ../share_code
import ../state/board
import ../state/replacing

pub view ShareButton() {
  live page_path = router.url.cut('#').0

  task open_shared_team {
    restart on router.fragment()

    fragment = router.fragment()
    code = fragment.strip_prefix("team=") else return
    if share_code.read(code) is some(team) {
      replacing.offer(team)
    } else {
      toasts.show(
        "That address doesn’t hold a team that this page can open. It may have been cut short.",
        kind: :error,
      )
    }

    // Otherwise a reload would offer the shared team again, in place of any edits to it.
    router.replace("#")
  }

  fn share() {
    code = share_code.write(board.team)
      else return toasts.show("This team is too large to share.", kind: :error)
    if await Clipboard.write("{window.origin}{@page_path}#team={code}") {
      toasts.show("Copied an address that opens this team.", kind: :success)
    } else {
      toasts.show("This browser wouldn’t copy the address.", kind: :error)
    }
  }

  <button class="ghost" on.click={await share()}><Icon name={icons.share_2}/>"Share"</button>
}
