// Scrolling the page for the player. That moves something else under their pointer, where the rest
// of a tap or a double click would press it. So a shield is held over that place for a moment.
import browser
import ./rules/vector { Vector }

// The longest pause in a double click, as most systems are set.
const double_click_pause = 500ms

// Where the latest press was in the window, unless a key has been pressed since.
var pointer: Vector? = none

// The middle of the shield, while it's up.
pub var shield: Vector? = none

var is_shield_pressed = false

// The whole page tells of these, since a key or a press anywhere else begins something new.
pub fn note_press(event: PointerEvent) {
  @pointer = Vector { x: event.client_x, y: event.client_y }
  lower_shield()
}

pub fn note_key() {
  @pointer = none
  lower_shield()
}

pub fn bring_into_view(id: Str, block: ScrollLogicalPosition = :nearest) {
  before = (scroll_offset(), pinch_offset())
  document.get_element_by_id(id)?.scroll_into_view(block: block, inline: :nearest)
  if (scroll_offset(), pinch_offset()) != before {
    @shield = @pointer.map(place => place + pinch_offset() - before.1)
  }
}

fn scroll_offset() -> Vector { Vector { x: window.scroll_x, y: window.scroll_y } }

// A page that's been enlarged by a pinch also slides about within its window.
fn pinch_offset() -> Vector {
  in_view = window.visual_viewport else return Vector {}
  Vector { x: in_view.offset_left, y: in_view.offset_top }
}

// A tap's click comes after the finger lifts, so the shield outlasts any press on it.
pub fn press_shield(event: PointerEvent) {
  event.stop_propagation()
  @is_shield_pressed = true
}

pub fn release_shield() { @is_shield_pressed = false }

pub fn lower_shield() {
  @shield = none
  @is_shield_pressed = false
}

task lower_shield_after_pause {
  run while @shield is not none and not @is_shield_pressed

  await sleep(double_click_pause)
  lower_shield()
}
