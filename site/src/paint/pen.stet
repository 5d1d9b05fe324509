// What both canvases need.
import browser
import math { tau }
import ../rules/vector { Vector }

pub type Pen = CanvasRenderingContext2D

// A wiped canvas's pen, which draws in CSS pixels and is as sharp as the screen allows.
pub fn fresh_pen(canvas: HTMLCanvasElement, size: Vector) -> Pen? {
  ratio = min(window.device_pixel_ratio, 2.0)
  (width, height) =
    ((size.x * ratio).round().to_int_clamped(), (size.y * ratio).round().to_int_clamped())
  if canvas.width != width { canvas.width = width }
  if canvas.height != height { canvas.height = height }
  pen = try canvas.get_context("2d")
  pen.set_transform(ratio, 0, 0, ratio, 0, 0)
  pen.clear_rect(0, 0, size.x, size.y)
  pen
}

pub fn size_of(element: Element) -> Vector {
  box = element.get_bounding_client_rect()
  Vector { x: max(box.width, 1.0), y: max(box.height, 1.0) }
}

pub fn circle(pen: Pen, center: Vector, radius: F64) {
  pen.begin_path()
  pen.arc(center.x, center.y, radius, 0, tau)
}

pub fn line(pen: Pen, points: [Vector]) {
  pen.begin_path()
  for point in points { pen.line_to(point.x, point.y) }
  pen.stroke()
}
