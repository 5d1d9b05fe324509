// The pairs that can be cut in on, and how the sky stands at the moment of a throw.
import json { Json }
import ./aim { Aim }
import ./sky { Body, Sky, gravity }
import ./vector { Vector }

// Every pair begins with an orbit of this size, and the newcomer this far to its left, in AU.
pub const first_orbit_size = 10.0
const launch_distance = 60.0

// One km/s, in AU a year.
const km_per_second = 0.210945

pub table Couple | title: Str | red_mass: F64 | gold_mass: F64 | blue_mass: F64
    | eccentricity: F64 {
  twins  | "Twins"      | 1.0 | 1.0 | 1.0 | 0.0
  uneven | "Odd couple" | 0.5 | 1.5 | 0.8 | 0.0
  oval   | "Long swing" | 1.0 | 1.0 | 0.6 | 0.6
}

pub Couple is Json

// The pair always starts at its widest, with red on top, turning counterclockwise. So an aim is all
// that it takes to repeat an encounter.
pub fn Couple.launch(self, aim: Aim) -> Sky {
  claim result.years == 0.0

  mass = @red_mass + @gold_mass
  gap = first_orbit_size * (1.0 + @eccentricity)
  speed = (gravity * mass * (1.0 - @eccentricity) / gap).sqrt()
  red = Body { mass: @red_mass, position: Vector { y: gap }, velocity: Vector { x: -speed } }
  gold = Body { mass: @gold_mass, position: Vector {}, velocity: Vector {} }
  pair = red.joined(gold)
  blue = Body {
    mass: @blue_mass,
    position: pair.position - Vector { x: launch_distance },
    velocity: pair.velocity + launch_velocity(aim, mass + @blue_mass),
  }

  centered(Sky { red, gold, blue })
}

// The newcomer has already been falling toward the pair, and has gained speed on the way.
fn launch_velocity(aim: Aim, mass: F64) -> Vector {
  from_afar = aim.km_per_second() * km_per_second
  speed = (from_afar * from_afar + 2.0 * gravity * mass / launch_distance).sqrt()
  Vector.at_degrees(aim.degrees()) * speed
}

// The same sky as seen from its center of mass, so that the dance stays in one place.
fn centered(sky: Sky) -> Sky {
  center = sky.red.joined(sky.gold).joined(sky.blue)
  Sky {
    red: sky.red.seen_from(center),
    gold: sky.gold.seen_from(center),
    blue: sky.blue.seen_from(center),
  }
}
