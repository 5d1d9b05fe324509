// The player's aim, and the encounter that's on the stage.
import ./rules/aim { Aim }
import ./rules/couple { Couple }
import ./rules/encounter { Encounter }
import ./rules/film { Film }

pub var couple = Couple.twins
pub var aim = Aim { angle: -13_000, speed: 3000 }

// This is none while the player is aiming.
pub var film: Frozen<Film>? = none
pub var seconds = 0.0
pub var is_playing = false
pub var is_fast = false

pub live has_verdict = @film is some(shown) and @seconds >= shown.verdict_seconds

pub fn set_aim(new_aim: Aim) {
  @aim = new_aim
  @film = none
  @is_playing = false
}

pub fn throw() { show(Encounter(@couple, @aim)) }

fn show(encounter: Encounter) {
  @film = Frozen.of(Film(encounter))
  @seconds = 0.0
  @is_playing = true
}

task play {
  run while @is_playing

  var last_frame = await Window.next_frame()
  loop {
    now = await Window.next_frame()

    // A hidden tab gets no frames, so a long gap counts as a short one.
    passed = min(now - last_frame, 250.0) / 1000.0
    seek(@seconds + passed * if @is_fast { 4.0 } else { 1.0 })
    last_frame = now
  }
}

pub fn seek(to: F64) {
  length = @film?.seconds() else return
  @seconds = to.clamp(0.0, length)
  if @seconds == length { @is_playing = false }
}

// At the end of a film, this plays it again.
pub fn play_or_pause() {
  length = @film?.seconds() else return
  if @seconds == length { @seconds = 0.0 }
  @is_playing = not @is_playing
}

pub fn skip_to_end() { seek(F64.max_value()) }

pub fn toggle_fast() { @is_fast = not @is_fast }

pub fn aim_again() { set_aim(@aim) }
