// On an upright phone, Throw is below the screen or just where notices go. So when a link opens,
// Throw is scrolled into view and the link's notice is kept off it. phone.css has the styles.
import browser
import page
import widgets/toasts
import ./scrolling
import ./stylesheet

var is_uncovering = false

// How many pixels above their usual place the notices are held.
var lift = 0.0

// This lasts for as long as the first notice does. On any other screen it does nothing.
pub fn uncover_throw() {
  @is_uncovering = stylesheet.variable("--screen") == "upright-phone"
}

task keep_throw_uncovered {
  run while @is_uncovering

  _ = await Window.next_frame()  // By then, a reload has put the page back where it was.
  scrolling.bring_into_view("throw", block: :end)
  lift_notices()
  window.on_scroll(_ => lift_notices())

  // That's the oldest, so this waits for it to go.
  await Window.wait_for_match(".toast:last-child")
  @lift = 0.0
  @is_uncovering = false
}

// They're lifted only while they would lie over Throw.
fn lift_notices() {
  button = page.rect("#throw") else panic("Throw is always drawn")
  notices = page.rect(".toasts") else return
  is_covered = button.overlaps(page.Rect { ..notices, y: notices.y + @lift })
  @lift = if is_covered { F64(Window.size().1) - button.y } else { 0.0 }
}

pub view Notices() { <toasts.ToastList style.margin-bottom="{@lift}px"/> }
