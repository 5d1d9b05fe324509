// How the newcomer is thrown. An aim is two whole numbers, so that saving it, showing it or putting
// it in a link loses nothing. In a chaotic dance the smallest loss would change the ending.
import json { Json }

pub const widest_angle = 36_000
pub const slowest = 1000
pub const fastest = 19_000

// In thousandths of a degree from the pair's middle. Positive is up.
pub type Angle = Int where -widest_angle <= it <= widest_angle

// In meters a second. It's the speed that the newcomer has while it's still very far away.
pub type Speed = Int where slowest <= it <= fastest

pub data Aim { angle: Angle, speed: Speed }
pub Aim is Json

// The nearest aim that's allowed.
pub fn Aim.near(degrees: F64, km_per_second: F64) -> Aim {
  Aim {
    angle: (degrees * 1000.0).round().to_int_clamped(-widest_angle, widest_angle),
    speed: (km_per_second * 1000.0).round().to_int_clamped(slowest, fastest),
  }
}

pub fn Aim.degrees(self) -> F64 { F64(@angle) / 1000.0 }
pub fn Aim.km_per_second(self) -> F64 { F64(@speed) / 1000.0 }
