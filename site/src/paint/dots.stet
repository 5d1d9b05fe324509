// The map's picture, which is one dot for each throw.
import browser
import extra/zoomable/zoom { Zoom }
import ../rules/chart { is_in_frame, place_of, typical_spacing }
import ../rules/dots { Dot }
import ../rules/fate { Fate, fate_of }
import ../rules/vector { Vector }
import ../stylesheet
import ./pen { Pen, circle }

const own_radius = 5.0

data Mark { place: Vector, fate: Fate }

fn marks_in_frame(dots: [Dot], zoom: Zoom) -> List<Mark> {
  dots.filter_map(dot => {
    place = place_of(dot.aim, zoom)
    if is_in_frame(place) { some(Mark { place, fate: fate_of(dot.ending) }) } else { none }
  })
}

// The map is a square, `size` pixels each way. The player's own dots go on top, with a rim.
pub fn paint_dots(pen: Pen, size: F64, zoom: Zoom, dots: [Dot], own_dots: [Dot]) {
  marks = marks_in_frame(dots, zoom)
  radius = min(0.3 + 0.38 * size * typical_spacing(marks.map(mark => mark.place)), own_radius)
  for mark in marks { paint_dot(pen, mark.place * size, radius, mark.fate.color) }

  sky_color = stylesheet.variable("--sky")
  for mark in marks_in_frame(own_dots, zoom) {
    paint_dot(pen, mark.place * size, own_radius + 2.0, sky_color)
    paint_dot(pen, mark.place * size, own_radius + 1.0, "white")
    paint_dot(pen, mark.place * size, own_radius - 0.5, mark.fate.color)
  }
}

fn paint_dot(pen: Pen, center: Vector, radius: F64, color: Str) {
  pen.fill_style = color

  // At this size a square looks the same, and is much quicker.
  if radius < 1.6 {
    return pen.fill_rect(center.x - radius, center.y - radius, 2.0 * radius, 2.0 * radius)
  }

  circle(pen, center, radius)
  pen.fill()
}
