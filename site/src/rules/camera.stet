// Which part of space is on the screen, and how that moves through a film.
import ./encounter { clock_years }
import ./frames { Frame, index_at_second }
import ./sky { Sky }
import ./vector { Vector }

// A rectangle of space, from its bottom left corner to its top right.
pub data Region { low: Vector, high: Vector }

// It has room for the launch. The longest arrow reaches a little way into the margins.
pub const aiming_region = Region {
  low: Vector { x: -50.0, y: -22.0 },
  high: Vector { x: 30.0, y: 22.0 },
}

fn Region.around(center: Vector, radius: F64) -> Region {
  corner = Vector { x: radius, y: radius }
  Region { low: center - corner, high: center + corner }
}

// The same region, grown to hold a sky's stars.
fn Region.holding(self, sky: Sky) -> Region {
  @including(sky.red.position).including(sky.gold.position).including(sky.blue.position)
}

fn Region.including(self, point: Vector) -> Region {
  Region {
    low: Vector { x: min(@low.x, point.x), y: min(@low.y, point.y) },
    high: Vector { x: max(@high.x, point.x), y: max(@high.y, point.y) },
  }
}

// Whatever two regions both hold, every region on the way between them holds too.
fn Region.toward(self, other: Region, fraction: F64) -> Region {
  Region { low: @low.toward(other.low, fraction), high: @high.toward(other.high, fraction) }
}

// Pixels are counted from the screen's top left corner, with y pointing down.
pub data Camera { center: Vector, pixels_per_au: F64, width: F64, height: F64 }

// A region leaves room for the stars' glow at the sides, the clock above and the verdict below.
const filled_width = 0.88
const top_margin = 60.0
const bottom_margin = 110.0

pub fn Camera.showing(region: Region, width: F64, height: F64) -> Camera {
  size = region.high - region.low
  room = max(height - top_margin - bottom_margin, 1.0)
  pixels_per_au = min(width * filled_width / size.x, room / size.y)
  drop = Vector { y: (bottom_margin - top_margin) / 2.0 / pixels_per_au }
  Camera { center: region.low.toward(region.high, 0.5) - drop, pixels_per_au, width, height }
}

pub fn Camera.pixel_of(self, point: Vector) -> Vector {
  offset = (point - @center) * @pixels_per_au
  Vector { x: @width / 2.0 + offset.x, y: @height / 2.0 - offset.y }
}

pub fn Camera.point_at(self, pixel: Vector) -> Vector {
  @center + Vector { x: pixel.x - @width / 2.0, y: @height / 2.0 - pixel.y } / @pixels_per_au
}

// The camera takes a new shot this often, and at any time is gliding among this many in a row.
pub const shot_seconds = 0.6
const shots_in_glide = 3

// A shot holds at least this many AU on each side of the center of mass.
const closest_view = 16.0

// How many seconds it takes to leave the aiming view, and at most to pull back at the end.
const opening_seconds = 1.2
const longest_closing = 1.8

// The stars are meeting while they're all within this many AU of each other. The camera stays near
// for that, except in the clock's last years, which an undecided film needs for pulling back.
pub const meeting_spread = 30.0
const pull_back_years = 100.0
const last_close_year = clock_years - pull_back_years

// Where the camera looks all through one film.
pub type CameraPath {
  shots: List<Region>,
  whole_dance: Region,
  closing_seconds: F64,  // How long it takes to pull back to the whole dance.
  film_seconds: F64,
}

pub fn CameraPath.new(frames: [Frame]) -> CameraPath {
  film_seconds = frames[frames.size - 1].seconds

  // A shot holds the stars for all of the time that it has a part in the glide.
  shot_count = (film_seconds / shot_seconds).to_int_clamped(low: 0) + shots_in_glide
  shots = List.filled_by(shot_count, i => {
    region_between(frames, F64(i + 1 - shots_in_glide) * shot_seconds, F64(i + 1) * shot_seconds)
  })

  CameraPath {
    shots,
    whole_dance: region_between(frames, 0.0, film_seconds),
    closing_seconds: min(longest_closing, film_seconds - last_meeting_seconds(frames)),
    film_seconds,
  }
}

// At the end of this time the stars are on their way to the next frame, so it holds that one too.
fn region_between(frames: [Frame], from_seconds: F64, to_seconds: F64) -> Region {
  first = index_at_second(frames, from_seconds)
  last = min(index_at_second(frames, to_seconds) + 1, frames.size - 1)
  var region = Region.around(Vector {}, closest_view)
  for frame in frames[first..last + 1] { region = region.holding(frame.sky) }

  region
}

fn last_meeting_seconds(frames: [Frame]) -> F64 {
  meeting = frames.last_where(
    frame => frame.sky.years <= last_close_year and frame.sky.spread() <= meeting_spread
  )
  meeting?.seconds else 0.0
}

// It sets out from the aiming view, follows the stars, and at the end pulls back to show every
// trail.
pub fn CameraPath.region_at(self, seconds: F64) -> Region {
  index = (seconds / shot_seconds).to_int_clamped(0, @shots.size - shots_in_glide)
  fraction = seconds / shot_seconds - F64(index)
  following = glide(@shots[index], @shots[index + 1], @shots[index + 2], fraction)
  opened = ease(seconds / opening_seconds)
  closed = ease(1.0 - (@film_seconds - seconds) / @closing_seconds)
  aiming_region.toward(following, opened).toward(@whole_dance, closed)
}

// A curve from halfway between the first two shots to halfway between the last two. That's a
// quadratic B-spline, so each glide runs smoothly into the next.
fn glide(first: Region, middle: Region, last: Region, fraction: F64) -> Region {
  entering = first.toward(middle, 0.5 + fraction / 2.0)
  leaving = middle.toward(last, fraction / 2.0)
  entering.toward(leaving, fraction)
}

// Rises smoothly from 0 to 1.
fn ease(progress: F64) -> F64 {
  x = progress.clamp(0.0, 1.0)
  x * x * (3.0 - 2.0 * x)
}
