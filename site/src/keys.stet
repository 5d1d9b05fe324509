// The keyboard's shortcuts.
import widgets/shortcuts { Command }
import ./game
import ./sling
import ./surveyor

pub type Shortcut = throw | pause | skip | aim_again | survey

pub const commands: List<Command<Shortcut>> = [
  Command { id: :throw, label: "Throw", keys: "t" },
  Command { id: :pause, label: "Pause or play", keys: "p" },
  Command { id: :skip, label: "Skip to the end", keys: "e" },
  Command { id: :aim_again, label: "Aim again", keys: "a" },
  Command { id: :survey, label: "Survey", keys: "s" },
]

var listener = shortcuts.Listener()

pub fn press(event: KeyEvent) {
  if event.key == "Escape" { return sling.cancel() }
  if event.repeat { return }  // A key that's held down makes just one throw.

  shortcut = @listener.press(event, commands) else return
  match shortcut {
    :throw => game.throw_from_fields()
    :pause => game.play_or_pause()
    :skip => game.skip_to_end()
    :aim_again => game.aim_again()
    :survey => surveyor.survey()
  }
}
