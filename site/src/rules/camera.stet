// Which part of space is on the screen.
import ./sky { Sky }
import ./vector { Vector }

// A rectangle of space, from its bottom left corner to its top right.
pub data Region { low: Vector, high: Vector }

// It has room for the launch. The longest arrow reaches a little way into the margins.
pub const aiming_region = Region {
  low: Vector { x: -50.0, y: -22.0 },
  high: Vector { x: 30.0, y: 22.0 },
}

pub fn Region.around(center: Vector, radius: F64) -> Region {
  corner = Vector { x: radius, y: radius }
  Region { low: center - corner, high: center + corner }
}

// The same region, grown to hold a sky's stars.
pub fn Region.holding(self, sky: Sky) -> Region {
  @including(sky.red.position).including(sky.gold.position).including(sky.blue.position)
}

fn Region.including(self, point: Vector) -> Region {
  Region {
    low: Vector { x: min(@low.x, point.x), y: min(@low.y, point.y) },
    high: Vector { x: max(@high.x, point.x), y: max(@high.y, point.y) },
  }
}

// Whatever two regions both hold, every region on the way between them holds too.
pub fn Region.toward(self, other: Region, fraction: F64) -> Region {
  Region { low: @low.toward(other.low, fraction), high: @high.toward(other.high, fraction) }
}

// Pixels are counted from the screen's top left corner, with y pointing down.
pub data Camera { center: Vector, pixels_per_au: F64, width: F64, height: F64 }

// A region leaves room for the stars' glow at the sides, the clock above and the verdict below.
const filled_width = 0.88
const top_margin = 60.0
const bottom_margin = 110.0

pub fn Camera.showing(region: Region, width: F64, height: F64) -> Camera {
  size = region.high - region.low
  room = max(height - top_margin - bottom_margin, 1.0)
  pixels_per_au = min(width * filled_width / size.x, room / size.y)
  drop = Vector { y: (bottom_margin - top_margin) / 2.0 / pixels_per_au }
  Camera { center: region.low.toward(region.high, 0.5) - drop, pixels_per_au, width, height }
}

pub fn Camera.pixel_of(self, point: Vector) -> Vector {
  offset = (point - @center) * @pixels_per_au
  Vector { x: @width / 2.0 + offset.x, y: @height / 2.0 - offset.y }
}

pub fn Camera.point_at(self, pixel: Vector) -> Vector {
  @center + Vector { x: pixel.x - @width / 2.0, y: @height / 2.0 - pixel.y } / @pixels_per_au
}
