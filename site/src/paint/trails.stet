// An encounter's picture: each star's whole path so far, which glows where it's recent.
import browser
import ../rules/camera { Camera }
import ../rules/film { Film }
import ../rules/frames { Frame, index_at_second, index_in_year }
import ../rules/sky { Star }
import ../rules/vector { Vector }
import ./pen { Pen, line, pixel_ratio }
import ./stars { paint_backdrop, paint_hollow_star, paint_star, tint }

// The glow is drawn in this many layers, each of which starts this many frames after the last.
const glow_layers = 9
const frames_per_layer = 14

pub fn paint_film(pen: Pen, size: Vector, film: Film, seconds: F64, ghost: Frozen<Film>?) {
  camera = Camera.showing(film.camera_path.region_at(seconds), size.x, size.y)
  frames = film.frames[..index_at_second(film.frames, seconds) + 1]
  paint_backdrop(pen, camera)

  pen.save()
  pen.global_composite_operation = :lighter
  pen.line_join = :round
  for star in Star.all {
    paint_trail(pen, camera, frames, film.position_at_second(seconds, star), star)
  }

  pen.restore()

  sky = film.sky_at(seconds)
  for star in Star.all {
    paint_star(pen, camera, star, sky.body(star).mass, film.position_at_second(seconds, star))
  }

  // It goes on top, where no glow can wash its colors out.
  if ghost is some(other) { paint_ghost(pen, camera, other, film.exact_year_at(seconds)) }
}

// A ghost's stars go at their own verdict, and its trails stay as they were then.
fn paint_ghost(pen: Pen, camera: Camera, ghost: Film, year: F64) {
  reached = min(year, ghost.verdict_year)
  frames = ghost.frames[..index_in_year(ghost.frames, reached) + 1]

  // A sharp screen's pixel is so fine that a fainter line would be lost.
  opacity = if pixel_ratio() > 1.5 { 0.48 } else { 0.35 }
  for star in Star.all {
    now = ghost.position_in_year(reached, star)
    paint_hairline(pen, path(camera, frames, now, star), tint(star, opacity))
    if year < ghost.verdict_year {
      paint_hollow_star(pen, camera, star, frames[0].sky.body(star).mass, now)
    }
  }
}

// A line of one pixel is many times quicker to draw than a wider one, and a trail can be long.
fn paint_hairline(pen: Pen, points: [Vector], color: Str) {
  pen.line_width = 1.0 / pixel_ratio()
  pen.stroke_style = color
  line(pen, points)
}

fn paint_trail(pen: Pen, camera: Camera, frames: [Frame], now: Vector, star: Star) {
  paint_hairline(pen, path(camera, frames, now, star), tint(star, 0.6))

  for layer in 1..=glow_layers {
    recent = path(camera, frames[max(0, frames.size - layer * frames_per_layer)..], now, star)
    pen.line_width = 2.0
    pen.stroke_style = tint(star, 0.11)
    line(pen, recent)
    pen.line_width = 16.0 - 1.3 * F64(layer)
    pen.stroke_style = tint(star, 0.03)
    line(pen, recent)
  }
}

// A star's path on the screen, without the points that are too close together to see.
fn path(camera: Camera, frames: [Frame], now: Vector, star: Star) -> List<Vector> {
  var points = List<Vector>()
  for frame in frames {
    point = camera.pixel_of(frame.sky.body(star).position)
    if points.last() is some(last) and (point - last).length() < 2.0 { continue }
    points.push(point)
  }

  points.push(camera.pixel_of(now))
  points
}
