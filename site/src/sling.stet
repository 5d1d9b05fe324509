// Aiming on the sky. A drag draws the arrow and throws when it's let go, and a tap only aims.
import ./game
import ./rules/aim { Aim }
import ./rules/arrow { aim_for }
import ./rules/camera { Camera, aiming_region }
import ./rules/vector { Vector }

// A press that moves fewer pixels than this is a tap.
const tap_slack = 6.0

data Grip { pointer: Int, start: Vector, aim_before: Aim, was_aiming: Bool, is_drag: Bool = false }

var grip: Grip? = none

pub live is_drawn = @grip is some(held) and held.is_drag

// A stray press doesn't cut a dance short.
pub live can_aim = game.film is none or game.has_verdict

fn pixel_of(event: PointerEvent) -> Vector { Vector { x: event.x, y: event.y } }

fn aim_toward(event: PointerEvent) {
  point = Camera.showing(aiming_region, event.width, event.height).point_at(pixel_of(event))
  game.set_aim(aim_for(point - game.couple.launch(game.aim).blue.position))
}

pub fn press(event: PointerEvent) {
  if event.button != 0 or not @can_aim { return }
  if @grip is not none { return cancel() }  // A second finger means that this isn't a throw.

  @grip = Grip {
    pointer: event.id,
    start: pixel_of(event),
    aim_before: game.aim,
    was_aiming: game.film is none,
  }

  game.aim_again()
}

// If a key has started an encounter during the drag, that was the throw, and the drag is over.
fn grip_of(event: PointerEvent) -> Grip? {
  if game.film is not none { @grip = none }
  held = try @grip
  if held.pointer == event.id { held } else { none }
}

pub fn move(event: PointerEvent) {
  held = grip_of(event) else return
  if not held.is_drag and (pixel_of(event) - held.start).length() < tap_slack { return }

  @grip = Grip { ..held, is_drag: true }
  aim_toward(event)
}

pub fn release(event: PointerEvent) {
  held = grip_of(event) else return
  @grip = none
  if held.is_drag { game.throw() } else if held.was_aiming { aim_toward(event) }
}

pub fn cancel() {
  held = @grip.take() else return
  if held.is_drag and game.film is none { game.set_aim(held.aim_before) }
}

// A button that's let go in another window is never reported.
task cancel_on_blur {
  loop {
    await Window.wait_for(["blur"])
    cancel()
  }
}
