// A position or a velocity in the plane, with y pointing up.
pub data Vector { x: F64 = 0.0, y: F64 = 0.0 }
pub Vector is vector

// The vector of length 1 that points this far counterclockwise from the x axis.
pub fn Vector.at_degrees(degrees: F64) -> Vector {
  Vector { x: degrees.to_radians().cos(), y: degrees.to_radians().sin() }
}

pub fn Vector.dot(self, other: Vector) -> F64 { @x * other.x + @y * other.y }
pub fn Vector.length(self) -> F64 { @dot(self).sqrt() }

// It takes the smaller from the larger, so that the prover can see that it's the same both ways.
pub fn Vector.distance_to(self, other: Vector) -> F64 {
  Vector { x: max(@x, other.x) - min(@x, other.x), y: max(@y, other.y) - min(@y, other.y) }.length()
}

// The point that's this fraction of the way to another.
pub fn Vector.toward(self, other: Vector, fraction: F64) -> Vector {
  self + (other - self) * fraction
}
