// An unseen patch, which takes the rest of a tap or a double click once the page has moved.
import ../scrolling

pub view Shield() {
  if scrolling.shield is some(middle) {
    <div
      class="shield"
      style.left="{middle.x}px"
      style.top="{middle.y}px"
      on.pointerdown={scrolling.press_shield(event)}
      on.pointermove={}
      on.pointerup={scrolling.release_shield()}
      on.pointercancel={scrolling.lower_shield()}
    ></div>
  }
}
