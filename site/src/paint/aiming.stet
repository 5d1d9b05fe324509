// The picture before a throw: the pair in its orbit, and the newcomer with its arrow.
import browser
import ../rules/aim { Aim }
import ../rules/arrow { arrow_for }
import ../rules/camera { Camera, aiming_region }
import ../rules/couple { Couple }
import ../rules/sky { Sky, Star }
import ../rules/vector { Vector }
import ./pen { Pen, circle, line }
import ./stars { paint_backdrop, paint_star, tint }

pub fn paint_aiming(pen: Pen, size: Vector, couple: Couple, aim: Aim) {
  camera = Camera.showing(aiming_region, size.x, size.y)
  sky = couple.launch(aim)
  paint_backdrop(pen, camera)
  for star in [Star.red, Star.gold] { paint_orbit(pen, camera, sky, star, couple.eccentricity) }
  paint_arrow(pen, camera, sky.blue.position, aim)
  for star in Star.all {
    paint_star(pen, camera, star, sky.body(star).mass, sky.body(star).position)
  }

  paint_name(pen, camera, sky, :blue, "You", 36.0)
  paint_name(pen, camera, sky, :red, "Red", -40.0)
  paint_name(pen, camera, sky, :gold, "Gold", 34.0)
}

// A star begins at the far end of its ellipse. The way that it came is drawn as a fading tail.
fn paint_orbit(pen: Pen, camera: Camera, sky: Sky, star: Star, eccentricity: F64) {
  focus = sky.red.joined(sky.gold).position
  long_axis = (sky.body(star).position - focus) / (1.0 + eccentricity)
  short_axis = Vector { x: long_axis.y, y: -long_axis.x } * (1.0 - eccentricity.powi(2)).sqrt()
  points = List.filled_by(73, i => {
    turn = Vector.at_degrees(F64(i) * 5.0)
    camera.pixel_of(focus + long_axis * (turn.x + eccentricity) + short_axis * turn.y)
  })

  pen.line_width = 1
  pen.stroke_style = tint(star, 0.25)
  line(pen, points)
  pen.line_width = 2.5
  pen.stroke_style = tint(star, 0.1)
  for length in 3..30 by 2 { line(pen, points[..length]) }
}

fn paint_arrow(pen: Pen, camera: Camera, from: Vector, aim: Aim) {
  heading = Vector.at_degrees(aim.degrees())
  (tail, tip) = (camera.pixel_of(from), camera.pixel_of(from + arrow_for(aim)))
  pen.save()
  pen.line_cap = :round
  pen.line_join = :round
  pen.line_width = 2.5
  pen.stroke_style = tint(:blue, 1.0)
  line(pen, [tail, tip])
  barbs = [-150.0, 150.0].map(turn => tip + Vector.at_degrees(turn - aim.degrees()) * 11.0)
  line(pen, [barbs[0], tip, barbs[1]])

  pen.line_width = 1.5
  pen.stroke_style = tint(:blue, 0.45)
  circle(pen, tip, 18.0)
  pen.stroke()
  pen.set_line_dash([1.0, 8.0])
  line(pen, [tip, camera.pixel_of(from + heading * 75.0)])
  pen.restore()
}

fn paint_name(pen: Pen, camera: Camera, sky: Sky, star: Star, name: Str, below: F64) {
  body = sky.body(star)
  at = camera.pixel_of(body.position)
  unit = if body.mass == 1.0 { "Sun" } else { "Suns" }
  pen.text_align = :center
  pen.font = "13px system-ui, sans-serif"
  pen.fill_style = tint(star, 1.0)
  pen.fill_text(name, at.x, at.y + below)
  pen.font = "11px system-ui, sans-serif"
  pen.fill_style = tint(star, 0.75)
  pen.fill_text("{body.mass} {unit}", at.x, at.y + below + 14.0)
}
