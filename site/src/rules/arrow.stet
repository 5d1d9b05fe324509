// The arrow that stands for an aim. It starts at the newcomer, and is longer for a faster throw.
import ./aim { Aim }
import ./vector { Vector }

const least_length = 5.0
const length_per_km_per_second = 2.0

pub fn arrow_for(aim: Aim) -> Vector {
  Vector.at_degrees(aim.degrees()) * (least_length + aim.km_per_second() * length_per_km_per_second)
}

// The aim whose arrow is nearest to this one. An arrow that points backward is as short as can be.
pub fn aim_for(arrow: Vector) -> Aim {
  degrees = arrow.y.atan2(max(arrow.x, least_length)).to_degrees()
  length = if arrow.x > 0.0 { arrow.length() } else { 0.0 }
  Aim.near(degrees, (length - least_length) / length_per_km_per_second)
}
