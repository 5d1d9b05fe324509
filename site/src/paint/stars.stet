// The three stars, and the space behind them.
import browser
import random
import ../rules/camera { Camera }
import ../rules/sky { Star }
import ../rules/vector { Vector }
import ./pen { Pen, circle }

table channels(star: Star) -> Str {
  :red  => "255 84 104"
  :gold => "255 200 87"
  :blue => "90 170 255"
}

pub fn tint(star: Star, opacity: F64) -> Text { "rgb({channels(star)} / {opacity})" }

pub fn paint_star(pen: Pen, camera: Camera, star: Star, mass: F64, position: Vector) {
  center = camera.pixel_of(position)
  radius = radius_of(mass, camera)
  paint_glow(pen, star, center, radius * 7.0)
  pen.fill_style = tint(star, 1.0)
  circle(pen, center, radius)
  pen.fill()
  pen.fill_style = "rgb(255 255 255 / 0.85)"
  circle(pen, center, radius * 0.5)
  pen.fill()
}

// It's wider than a star, so that it shows as a ring round one that it's keeping step with.
pub fn paint_hollow_star(pen: Pen, camera: Camera, star: Star, mass: F64, position: Vector) {
  pen.line_width = 1.5
  pen.stroke_style = tint(star, 0.9)
  circle(pen, camera.pixel_of(position), radius_of(mass, camera) + 4.0)
  pen.stroke()
}

// Stars shrink a little as the camera pulls back, so that a distant pair is still two stars.
fn radius_of(mass: F64, camera: Camera) -> F64 {
  mass.sqrt() * (2.2 * camera.pixels_per_au.sqrt()).clamp(3.5, 7.5)
}

fn paint_glow(pen: Pen, star: Star, center: Vector, radius: F64) {
  glow = pen.create_radial_gradient(center.x, center.y, 0, center.x, center.y, radius)
  for (stop, opacity) in [(0.0, 0.9), (0.2, 0.4), (0.5, 0.1), (1.0, 0.0)] {
    glow.add_color_stop(stop, tint(star, opacity))
  }

  pen.save()
  pen.global_composite_operation = :lighter
  pen.fill_style = glow
  circle(pen, center, radius)
  pen.fill()
  pen.restore()
}

pub fn paint_backdrop(pen: Pen, camera: Camera) {
  var rng = random.new(7)
  for _ in 0..(camera.width * camera.height / 3000.0).to_int_clamped(0, 600) {
    brightness = rng.float().powi(3)
    pen.fill_style = "rgb(205 215 255 / {0.12 + 0.5 * brightness})"
    pen.fill_rect(
      rng.float() * camera.width,
      rng.float() * camera.height,
      1.0 + brightness,
      1.0 + brightness,
    )
  }

  for radius in [20, 50, 100, 200, 500, 1000, 2000, 5000] { paint_ring(pen, camera, radius) }
}

// A ring round the center of mass gives the scale. It fades out as it gets too small to read.
fn paint_ring(pen: Pen, camera: Camera, au: Int) {
  radius = F64(au) * camera.pixels_per_au
  if radius < 50.0 or radius > camera.width + camera.height { return }

  opacity = min((radius - 50.0) / 60.0, 1.0)
  center = camera.pixel_of(Vector {})
  pen.line_width = 1
  pen.stroke_style = "rgb(150 170 255 / {0.09 * opacity})"
  circle(pen, center, radius)
  pen.stroke()

  label = center + Vector { y: -radius - 5.0 }
  pen.font = "11px system-ui, sans-serif"
  pen.text_align = :center
  pen.fill_style = "rgb(150 170 255 / {0.5 * opacity})"
  pen.fill_text("{au.with_commas()} AU", label.x, label.y)
}
