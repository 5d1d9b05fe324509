// What the map is showing, and what the pointer does on it.
import extra/gestures { Motion }
import extra/zoomable/zoom { Zoom }
import ./game
import ./logbook
import ./rules/chart { aim_at, dot_near, is_in_frame, place_of, zoom_after }
import ./rules/dots { Dot }
import ./rules/vector { Vector }

pub var zoom = Zoom()
var pointers = gestures.Pointers.new()
var taps = gestures.Taps.new()

// Where a mouse is resting, and how near a dot has to be to count as under it.
data Probe { place: Vector, reach: F64 }

var probe: Probe? = none

// The dancing dot, as a list to search. It can be chosen, but its ending can't be read.
live dancing: List<Dot> = if logbook.dancing_dot is some(dot) { [dot] } else { [] }

pub live hovered_dot = readable_dot_under_mouse()

fn readable_dot_under_mouse() -> Dot? {
  dot = try dot_under(try @probe)
  if @dancing.has(dot) { none } else { dot }
}

fn probe_of(event: PointerEvent) -> Probe {
  Probe {
    place: Vector { x: event.x / event.width, y: event.y / event.height },
    reach: (if event.touch { 14.0 } else { 8.0 }) / event.width,
  }
}

// The dancing dot is drawn on top, and then the player's own dots, so they're tried first.
fn dot_under(at: Probe) -> Dot? {
  if dot_near(@dancing, at.place, at.reach, @zoom) is some(dot) { return dot }
  if dot_near(game.own_dots, at.place, at.reach, @zoom) is some(own) { return own }
  dot_near(game.dots, at.place, at.reach, @zoom)
}

pub fn press(event: PointerEvent) {
  if event.button == 0 { @pointers.press(event) }
}

pub fn move(event: PointerEvent) {
  @probe = if event.touch or @pointers.count() > 0 { none } else { probe_of(event) }
  if @pointers.move(event) is some(motion) { follow(motion, event.width) }
}

pub fn lift(event: PointerEvent) {
  if not @pointers.lift(event) { return }

  // The second half of a double tap may miss the dot whose film the first half started, and aim at
  // the gap. If that film scrolled the page, the shield takes it. This is for when it didn't.
  if not (@taps.is_double(event) and game.is_playing) { choose(probe_of(event)) }
}

pub fn cancel(event: PointerEvent) { @pointers.cancel(event) }

pub fn leave() { @probe = none }

// A dot is replayed, and an empty place is aimed at.
fn choose(at: Probe) {
  match dot_under(at) {
    some(dot) => game.replay(dot)
    none => game.set_aim(aim_at(at.place, @zoom))
  }
}

// A wheel that can't zoom out any further is left to scroll the page.
pub fn turn_wheel(event: PointerEvent) {
  motion = gestures.wheel(event, always_zooms: true)
  if @zoom.scale == 1.0 and motion.scale <= 1.0 and not event.ctrl { return }
  event.prevent_default()
  follow(motion, event.width)
}

// Keys and buttons don't know the map's size, and any will do.
const nominal_size = 100.0

pub fn press_key(event: KeyEvent) {
  if event.key == "Enter" {
    if dot_near(game.dots + @dancing, focus_place(), 2.0, @zoom) is some(dot) { game.replay(dot) }
  } else if gestures.key(event, nominal_size, nominal_size) is some(motion) {
    event.prevent_default()
    follow(motion, nominal_size)
  }
}

pub fn zoom_by(factor: F64) {
  pivot = focus_place() * nominal_size
  follow(Motion { x: pivot.x, y: pivot.y, scale: factor }, nominal_size)
}

pub fn show_whole_map() { @zoom = Zoom() }

// The crosshair, or the middle of the map if that's out of sight.
fn focus_place() -> Vector {
  place = place_of(game.aim, @zoom)
  if is_in_frame(place) { place } else { Vector { x: 0.5, y: 0.5 } }
}

fn follow(motion: Motion, size: F64) { @zoom = zoom_after(@zoom, motion, size) }
