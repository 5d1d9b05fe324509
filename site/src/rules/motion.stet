// Moves the stars on, by Mikkola and Tanikawa's leapfrog with a logarithmic Hamiltonian. Its steps
// shrink as stars close in, so even a near collision needs no softening of gravity. It uses only
// arithmetic and square roots, which every device rounds alike.
import ./sky { Body, Sky, gravity }
import ./vector { Vector }

// A step lasts about this many years divided by the sky's depth, which is 70 or so to an orbit.
const stride = 1.25

// Seven leapfrogs of these lengths make one step of the sixth order (Yoshida, 1990).
const weights = [
  0.78451361047756,
  0.235573213359357,
  -1.17767998417887,
  1.315186320683906,
  -1.17767998417887,
  0.235573213359357,
  0.78451361047756,
]

const tolerance = 1e-9
const most_halvings = 6

// The sky one step later. `energy` is what it began with, which it should always have.
pub fn step(sky: Sky, energy: F64) -> Sky { careful_step(sky, energy, stride, most_halvings) }

// A step that gains or loses energy is taken again as two halves.
fn careful_step(sky: Sky, energy: F64, length: F64, halvings: Size) -> Sky {
  next = plain_step(sky, energy, length)
  if halvings == 0 or balance(next, energy).is_near(balance(sky, energy), tolerance) { return next }

  halfway = careful_step(sky, energy, length / 2.0, halvings - 1)
  careful_step(halfway, energy, length / 2.0, halvings - 1)
}

// This is 1 while the sky has exactly the given energy.
fn balance(sky: Sky, energy: F64) -> F64 { (sky.kinetic_energy() - energy) / sky.depth() }

fn plain_step(sky: Sky, energy: F64, length: F64) -> Sky {
  var next = sky, last_weight = 0.0
  for weight in weights {
    drift(edit next, energy, length * (last_weight + weight) / 2.0)
    kick(edit next, length * weight)
    last_weight = weight
  }

  drift(edit next, energy, length * last_weight / 2.0)
  next
}

fn drift(edit sky: Sky, energy: F64, length: F64) {
  years = length / (sky.kinetic_energy() - energy)
  sky.red.position += sky.red.velocity * years
  sky.gold.position += sky.gold.velocity * years
  sky.blue.position += sky.blue.velocity * years
  sky.years += years
}

fn kick(edit sky: Sky, length: F64) {
  years = length / sky.depth()
  to_gold = pull(sky.red, sky.gold) * years
  to_blue = pull(sky.gold, sky.blue) * years
  to_red = pull(sky.blue, sky.red) * years
  sky.red.velocity += to_gold * sky.gold.mass - to_red * sky.blue.mass
  sky.gold.velocity += to_blue * sky.blue.mass - to_gold * sky.red.mass
  sky.blue.velocity += to_red * sky.red.mass - to_blue * sky.gold.mass
}

// How fast one body falls toward another, for each Sun of the other's mass.
fn pull(falling: Body, other: Body) -> Vector {
  gap = other.position - falling.position
  distance = gap.length()
  gap * (gravity / (distance * distance * distance))
}
