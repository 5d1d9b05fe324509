// What both canvases are drawn with.
import browser
import math { tau }
import ../rules/vector { Vector }

pub type Pen = CanvasRenderingContext2D

// How many of a canvas's pixels there are across a CSS pixel. More than two would be slow to fill.
pub fn pixel_ratio() -> F64 { min(window.device_pixel_ratio, 2.0) }

pub fn circle(pen: Pen, center: Vector, radius: F64) {
  pen.begin_path()
  pen.arc(center.x, center.y, radius, 0, tau)
}

pub fn line(pen: Pen, points: [Vector]) {
  pen.begin_path()
  for point in points { pen.line_to(point.x, point.y) }
  pen.stroke()
}
