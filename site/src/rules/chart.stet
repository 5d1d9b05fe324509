// Where aims lie on the map. Angles run from left to right, and speeds from bottom to top. A place
// is a fraction of the map's frame each way, from its top left corner.
import extra/gestures { Motion }
import extra/zoomable/zoom { Extent, Zoom }
import ./aim { Aim, fastest, slowest, widest_angle }
import ./dots { Dot }
import ./vector { Vector }

// The whole map is a little larger than the range of aims, so that no dot is cut by its edge.
const margin = 1.04
pub const map_degrees = F64(2 * widest_angle) / 1000.0 * margin
pub const map_speeds = F64(fastest - slowest) / 1000.0 * margin
const middle_speed = F64(fastest + slowest) / 2000.0

// At this scale, neighboring speeds are about a pixel apart.
pub const deepest_zoom = 64.0

// What's in view after a gesture, on a map that's `size` pixels each way.
pub fn zoom_after(before: Zoom, motion: Motion, size: F64) -> Zoom {
  side = Extent(size, size)
  var zoom = before
  zoom.follow(motion, side, side, deepest_zoom)

  // A close view would fit in the margin, where there's nothing to survey. So its middle stays out.
  edge = (1.0 - 1.0 / margin) / 2.0
  Zoom(zoom.scale, zoom.x.clamp(edge, 1.0 - edge), zoom.y.clamp(edge, 1.0 - edge))
}

pub fn across_for(degrees: F64, zoom: Zoom) -> F64 {
  0.5 + (0.5 + degrees / map_degrees - zoom.x) * zoom.scale
}

pub fn down_for(km_per_second: F64, zoom: Zoom) -> F64 {
  0.5 + (0.5 - (km_per_second - middle_speed) / map_speeds - zoom.y) * zoom.scale
}

pub fn degrees_at(across: F64, zoom: Zoom) -> F64 {
  (zoom.x - 0.5 + (across - 0.5) / zoom.scale) * map_degrees
}

pub fn speed_at(down: F64, zoom: Zoom) -> F64 {
  middle_speed - (zoom.y - 0.5 + (down - 0.5) / zoom.scale) * map_speeds
}

pub fn place_of(aim: Aim, zoom: Zoom) -> Vector {
  Vector { x: across_for(aim.degrees(), zoom), y: down_for(aim.km_per_second(), zoom) }
}

pub fn aim_at(place: Vector, zoom: Zoom) -> Aim {
  Aim.near(degrees_at(place.x, zoom), speed_at(place.y, zoom))
}

pub fn is_in_frame(place: Vector) -> Bool { 0.0 <= place.x <= 1.0 and 0.0 <= place.y <= 1.0 }

spec fn distance_to(dot: Dot, place: Vector, zoom: Zoom) -> F64 {
  (place_of(dot.aim, zoom) - place).length()
}

// The nearest dot in the frame that's within reach of a place.
pub fn dot_near(dots: [Dot], place: Vector, reach: F64, zoom: Zoom) -> Dot? {
  claim if result is some(chosen) {
    (any dot in dots { identical(dot, chosen) })
      and is_in_frame(place_of(chosen.aim, zoom))
      and distance_to(chosen, place, zoom) <= reach
  }

  // No dot in the frame is nearer, and none that's within reach is missed.
  claim every dot in dots {
    if is_in_frame(place_of(dot.aim, zoom)) and distance_to(dot, place, zoom) <= reach {
      result is some(chosen) and distance_to(chosen, place, zoom) <= distance_to(dot, place, zoom)
    }
  }

  var nearest: Dot? = none, least = reach
  for at, dot in dots {
    invariant match nearest {
      some(chosen) => least == distance_to(chosen, place, zoom) and least <= reach
      none => identical(least, reach)
    }

    invariant every seen in dots[..at] {
      if is_in_frame(place_of(seen.aim, zoom)) and distance_to(seen, place, zoom) <= reach {
        nearest is not none and least <= distance_to(seen, place, zoom)
      }
    }

    its_place = place_of(dot.aim, zoom)
    distance = (its_place - place).length()
    if distance <= least and is_in_frame(its_place) { (nearest, least) = (some(dot), distance) }
  }

  nearest
}

// How far apart these places typically are. It's a median, so that one crowded patch doesn't make
// every dot on the map small.
pub fn typical_spacing(places: [Vector]) -> F64 {
  var counts = [0; 64]
  for place in places {
    counts[(place.y * 8.0).to_int_clamped(0, 7) * 8 + (place.x * 8.0).to_int_clamped(0, 7)] += 1
  }

  1.0 / (8.0 * F64(max(counts.sorted()[32], 1)).sqrt())
}

// The round numbers from low to high, of which there are two to five.
pub fn ticks(low: F64, high: F64) -> List<F64> {
  unit = (10.0).powi(((high - low) / 5.0).log10().floor().to_int_clamped())
  gap = unit * ([1.0, 2.0, 5.0].first_where(times => (high - low) / (unit * times) < 5.0) else 10.0)
  first = (low / gap).ceil().to_int_clamped()
  last = (high / gap).floor().to_int_clamped()
  List.filled_by(last - first + 1, i => (F64(first + i) * gap).round_to(3))
}
