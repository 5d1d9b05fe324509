// Scrolling the page for the player moves something else under their pointer, where the rest of a
// tap or a double click would press it. So an unseen shield is held over that place for a moment.
// If the page doesn't move there's no shield, and `mapping.lift` guards against a double tap.
import ./rules/vector { Vector }

// The longest pause in a double click, as most systems are set.
const double_click_pause = 500ms

// Where the latest press was in the window, unless a key has been pressed since.
var pointer: Vector? = none

// This is none while the shield is down.
var middle: Vector? = none

var is_pressed = false

// The whole page tells of these, since a key or a press anywhere else begins something new.
pub fn note_press(event: PointerEvent) {
  @pointer = Vector { x: event.client_x, y: event.client_y }
  lower()
}

pub fn note_key() {
  @pointer = none
  lower()
}

// It goes under the pointer, which has moved this far across the window since its press.
pub fn raise(shift: Vector) { @middle = @pointer.map(place => place + shift) }

// A tap's click comes after the finger lifts, so the shield outlasts any press on it.
fn press(event: PointerEvent) {
  event.stop_propagation()
  @is_pressed = true
}

fn release() { @is_pressed = false }

fn lower() {
  @middle = none
  @is_pressed = false
}

task lower_after_pause {
  run while @middle is not none and not @is_pressed

  await sleep(double_click_pause)
  lower()
}

pub view Shield() {
  if @middle is some(middle) {
    // Stet follows a press off the edge only if there's a handler for moves, even an empty one.
    // Without it, a press that's let go elsewhere would leave the shield up.
    <div
      class="shield"
      style.left="{middle.x}px"
      style.top="{middle.y}px"
      on.pointerdown={press(event)}
      on.pointermove={}
      on.pointerup={release()}
      on.pointercancel={lower()}
    ></div>
  }
}
