// What the map is showing, and what the pointer does on it.
import extra/zoomable/zoom { Zoom }
import ./game
import ./rules/chart { aim_at, dot_near }
import ./rules/dots { Dot }
import ./rules/vector { Vector }

pub var zoom = Zoom()

// Where a mouse is resting, and how near a dot has to be to count as under it.
data Probe { place: Vector, reach: F64 }

var probe: Probe? = none

pub live hovered_dot = if @probe is some(at) { dot_under(at) } else { none }

fn probe_of(event: PointerEvent) -> Probe {
  Probe {
    place: Vector { x: event.x / event.width, y: event.y / event.height },
    reach: (if event.touch { 14.0 } else { 8.0 }) / event.width,
  }
}

// The player's own dots are drawn on top, so they're tried first.
fn dot_under(at: Probe) -> Dot? {
  if dot_near(game.own_dots, at.place, at.reach, @zoom) is some(own) { return own }
  dot_near(game.dots, at.place, at.reach, @zoom)
}

pub fn move(event: PointerEvent) {
  @probe = if event.touch { none } else { probe_of(event) }
}

pub fn leave() { @probe = none }

// A dot is replayed, and an empty place is aimed at.
pub fn choose(event: PointerEvent) {
  at = probe_of(event)
  match dot_under(at) {
    some(dot) => game.replay(dot)
    none => game.set_aim(aim_at(at.place, @zoom))
  }
}
