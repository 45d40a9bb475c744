// Plays the news through, from when it breaks until the last person hears.
import ./board

// A whole replay takes this many milliseconds, however long the news does.
const replay_ms = 10_000.0

// The minutes since the news broke. It's none while the page shows how it all ends.
pub var elapsed: Int? = none
pub var is_playing = false

pub live now = @elapsed.map(minutes => board.news.start + minutes)

task play {
  run while @is_playing

  var minutes = F64(@elapsed else 0), last_frame = await Window.next_frame()
  while minutes < F64(board.wait) {
    @elapsed = minutes.to_int_clamped(0, board.wait)
    frame = await Window.next_frame()

    // A hidden tab gets no frames, so the gap between two is limited.
    minutes += F64(board.wait) * min(frame - last_frame, 250.0) / replay_ms
    last_frame = frame
  }

  stop()
}

task stop_when_news_changes {
  restart on board.news, board.team

  stop()
}

pub fn toggle() { @is_playing = not @is_playing }

pub fn seek(minutes: Int) {
  @is_playing = false
  @elapsed = if minutes < board.wait { minutes } else { none }
}

pub fn has_passed(time: Int) -> Bool { time <= (@now else time) }

fn stop() { seek(board.wait) }
