// Scrolling the page for the player, with the shield raised if it moves.
import browser
import ./rules/vector { Vector }
import ./shield

pub fn bring_into_view(id: Str, block: ScrollLogicalPosition = :nearest) {
  before = (scroll_offset(), pinch_offset())
  document.get_element_by_id(id)?.scroll_into_view(block: block, inline: :nearest)
  if (scroll_offset(), pinch_offset()) != before { shield.raise(pinch_offset() - before.1) }
}

fn scroll_offset() -> Vector { Vector { x: window.scroll_x, y: window.scroll_y } }

// A page that's been enlarged by a pinch also slides about within its window.
fn pinch_offset() -> Vector {
  in_view = window.visual_viewport else return Vector {}
  Vector { x: in_view.offset_left, y: in_view.offset_top }
}
