// The buttons for the film that's on the stage.
import icons { Icon }
import ../game

pub view Playback(length: F64) {
  live is_over = game.seconds == length
  live verb = if game.is_playing { "Pause" } else if @is_over { "Watch again" } else { "Play" }

  <div class="playback" role="group" aria-label="Playback">
    <button class="icon ghost" aria-label={@verb} data-tip={@verb} on.click={game.play_or_pause()}>
      <Icon
        name={
          if game.is_playing {
            icons.pause
          } else if @is_over {
            icons.rotate_ccw
          } else {
            icons.play
          }
        }
      />
    </button>
    <input
      type="range"
      aria-label="Place in the encounter"
      min="0"
      max="1000"
      value={(game.seconds / length * 1000.0).round()}
      on.input={game.seek(value / 1000.0 * length)}
    />
    <button
      class="icon ghost"
      aria-label="Four times as fast"
      data-tip="Four times as fast"
      aria-pressed={game.is_fast}
      on.click={game.toggle_fast()}
    >
      "4×"
    </button>
    <button
      class="icon ghost"
      aria-label="Skip to the end"
      data-tip="Skip to the end"
      disabled={@is_over}
      on.click={game.skip_to_end()}
    >
      <Icon name={icons.skip_forward}/>
    </button>
    <button class="small again" on.click={game.aim_again()}>"Aim again"</button>
  </div>
}
