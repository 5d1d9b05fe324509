// Three stars under Newton's gravity. Lengths are in AU, times in years and masses in Suns.
import json { Json }
import math { pi }
import ./vector { Vector }

pub const gravity = 4.0 * pi * pi

// Red and gold begin as the pair, and blue is the newcomer.
pub type Star = red | gold | blue
pub Star is Json

pub data Body { mass: F64, position: Vector, velocity: Vector }

fn Body.kinetic_energy(self) -> F64 { 0.5 * @mass * @velocity.dot(@velocity) }

// Two bodies as they seem from far away, which is as one at their center of mass.
pub fn Body.joined(self, other: Body) -> Body {
  mass = @mass + other.mass
  Body {
    mass,
    position: @position.toward(other.position, other.mass / mass),
    velocity: @velocity.toward(other.velocity, other.mass / mass),
  }
}

pub fn Body.seen_from(self, other: Body) -> Body {
  Body { mass: @mass, position: @position - other.position, velocity: @velocity - other.velocity }
}

pub data Sky { red: Body, gold: Body, blue: Body, years: F64 = 0.0 }

pub fn Sky.body(self, star: Star) -> Body {
  match star {
    :red => @red
    :gold => @gold
    :blue => @blue
  }
}

pub fn Sky.others(self, star: Star) -> (Body, Body) {
  match star {
    :red => (@gold, @blue)
    :gold => (@red, @blue)
    :blue => (@red, @gold)
  }
}

pub fn Sky.mass(self) -> F64 { @red.mass + @gold.mass + @blue.mass }

// The distance between the two stars that are furthest apart.
pub fn Sky.spread(self) -> F64 {
  (red, gold, blue) = (@red.position, @gold.position, @blue.position)
  max((red - gold).length(), max((gold - blue).length(), (blue - red).length()))
}

pub fn Sky.kinetic_energy(self) -> F64 {
  @red.kinetic_energy() + @gold.kinetic_energy() + @blue.kinetic_energy()
}

// How deep the stars are in each other's gravity. It's their potential energy without its sign.
pub fn Sky.depth(self) -> F64 {
  depth_of(@red, @gold) + depth_of(@gold, @blue) + depth_of(@blue, @red)
}

fn depth_of(a: Body, b: Body) -> F64 {
  gravity * a.mass * b.mass / (b.position - a.position).length()
}

pub fn Sky.energy(self) -> F64 { @kinetic_energy() - @depth() }
