// The referee, who says when an encounter is over and who left with whom.
import json { Json }
import ./sky { Body, Sky, Star, gravity }

// Nobody has left until they're further away than this, in AU.
pub const far_away = 60.0

pub type Outcome =
  | pair(leaver: Star)  // The other two are the pair.
  | scattered
  | undecided

pub Outcome is Json

// The energy of two bodies' orbit round each other, for each unit of reduced mass.
fn orbit_energy(a: Body, b: Body) -> F64 {
  velocity = b.velocity - a.velocity
  velocity.dot(velocity) / 2.0 - gravity * (a.mass + b.mass) / distance(a, b)
}

fn distance(a: Body, b: Body) -> F64 { (b.position - a.position).length() }

// How fast the distance between two bodies is growing.
fn parting_speed(a: Body, b: Body) -> F64 {
  (b.position - a.position).dot(b.velocity - a.velocity) / distance(a, b)
}

// The speed that it takes to get away for good from this much mass.
fn escape_speed(mass: F64, from: F64) -> F64 { (2.0 * gravity * mass / from).sqrt() }

// The semi-major axis of the two stars other than `leaver`, which is how far apart they usually
// are. It has a meaning only while they're bound.
pub fn orbit_size(sky: Sky, leaver: Star) -> F64 {
  (a, b) = sky.others(leaver)
  -gravity * (a.mass + b.mass) / (2.0 * orbit_energy(a, b))
}

// Whether the two stars other than `leaver` are too slow to get away from each other.
pub fn is_pair_bound(sky: Sky, leaver: Star) -> Bool {
  (a, b) = sky.others(leaver)
  orbit_energy(a, b) < 0.0
}

// Whether the bound pair that `leaver` leaves is on the close, quick part of its orbit.
pub fn is_swinging_close(sky: Sky, leaver: Star) -> Bool {
  (a, b) = sky.others(leaver)
  distance(a, b) < orbit_size(sky, leaver) / 2.0
}

// Whether a star is far from a bound pair, and going so fast that it couldn't be pulled back even
// if all of the pair's mass sat at the nearest point that its orbit could ever reach.
pub fn is_clearly_escaping(sky: Sky, leaver: Star) -> Bool {
  (a, b) = sky.others(leaver)
  (pair, star) = (a.joined(b), sky.body(leaver))
  reach = 2.0 * orbit_size(sky, leaver)
  gap = distance(pair, star)
  gap > far_away
    and gap > 3.0 * reach
    and parting_speed(pair, star) > escape_speed(sky.mass(), gap - reach)
}

// Whether the two stars other than `third` are far apart, and parting too fast for the mass of all
// three to bring them back.
pub fn have_parted(sky: Sky, third: Star) -> Bool {
  (a, b) = sky.others(third)
  distance(a, b) > far_away and parting_speed(a, b) > escape_speed(sky.mass(), distance(a, b))
}

// What the referee can say of this moment, which is :undecided until an ending is plain.
pub fn judge(sky: Sky) -> Outcome {
  claim if result is :pair(leaver) {
    is_pair_bound(sky, leaver) and is_clearly_escaping(sky, leaver)
  }

  claim if result is :scattered {
    every third: Star { have_parted(sky, third) }
  }

  // No ending is overlooked.
  claim if result is :undecided {
    (every star: Star {
      not (is_pair_bound(sky, star) and is_clearly_escaping(sky, star))
    }) and (any third: Star { not have_parted(sky, third) })
  }

  if is_leaving_a_pair(sky, :red) { return :pair(:red) }
  if is_leaving_a_pair(sky, :gold) { return :pair(:gold) }
  if is_leaving_a_pair(sky, :blue) { return :pair(:blue) }
  if Star.all.all(third => have_parted(sky, third)) { :scattered } else { :undecided }
}

fn is_leaving_a_pair(sky: Sky, star: Star) -> Bool {
  is_pair_bound(sky, star) and is_clearly_escaping(sky, star)
}
