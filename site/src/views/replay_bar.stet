import icons { Icon }
import ../state/board
import ../state/replay
import ../words

pub view ReplayBar() {
  live elapsed = replay.elapsed else board.wait
  live knowing = 1 + board.spread.story.count(step => replay.has_passed(step.at))

  <div class="replay">
    <button class="small" disabled={board.wait == 0} on.click={replay.toggle()}>
      if replay.is_playing {
        <Icon name={icons.pause}/> "Pause"
      } else {
        <Icon name={icons.play}/> "Watch it spread"
      }
    </button>
    <input
      type="range"
      aria-label="Time since the news broke"
      aria-valuetext={words.length(@elapsed)}
      min="0"
      max={board.wait}
      disabled={board.wait == 0}
      value={@elapsed}
      on.input={replay.seek(value)}
    />
    <span class="progress">
      "{@knowing} of {board.team.people.size} after {words.length(@elapsed)}"
    </span>
  </div>
}
