// The size of each canvas, and how it's made ready for a new picture.
import browser
import ../rules/vector { Vector }
import ./pen { Pen, pixel_ratio }

pub type Canvas = sky | map

// In CSS pixels. A canvas has none until it has been laid out.
var sizes = Map<Canvas, Vector>()

pub fn size_of(canvas: Canvas) -> Vector? { @sizes.get(canvas) }

pub fn watch_size(canvas: Canvas) {
  element = element_of(canvas)
  ResizeObserver(_ => @sizes[canvas] = measure(element)).observe(element)
}

fn element_of(canvas: Canvas) -> HTMLCanvasElement {
  match canvas {
    :sky => document.element("canvas#sky")
    :map => document.element("canvas#map")
  }
}

fn measure(element: Element) -> Vector {
  box = element.get_bounding_client_rect()
  Vector { x: max(box.width, 1.0), y: max(box.height, 1.0) }
}

// Wipes a canvas once the page has been drawn, and gives its pen and its size. The pen draws in CSS
// pixels, and is as sharp as the screen allows.
pub fn fresh_pen(canvas: Canvas) -> (Pen, Vector)? {
  await next_draw()
  size = try size_of(canvas)
  (element, ratio) = (element_of(canvas), pixel_ratio())
  (width, height) =
    ((size.x * ratio).round().to_int_clamped(), (size.y * ratio).round().to_int_clamped())
  if element.width != width { element.width = width }
  if element.height != height { element.height = height }
  pen = try element.get_context("2d")
  pen.set_transform(ratio, 0, 0, ratio, 0, 0)
  pen.clear_rect(0, 0, size.x, size.y)
  (pen, size)
}
