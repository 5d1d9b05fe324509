// The steps that lead to fairness.stet's claims about harm. Their odd factors leave room for
// rounding.
part of fairness

spec fn Parting.is_ordinary(self) -> Bool {
  is_in_range(@a)
    and is_in_range(@b)
    and is_in_range(@leaver)
    and @pair().gap() >= 1e-9
    and @a.mass + @b.mass + 0.4 <= @mass <= 6.1
}

proof fn ordinary_parting(sky: Sky, star: Star) {
  require is_ordinary(sky)
  claim parting(sky, star).is_ordinary() by { cases star }
}

proof fn is_well_outside(stars: Parting) {
  require stars.is_ordinary(), stars.is_final()
  claim stars.away().gap() > 2.9 * stars.pair().gap()
  claim stars.semi_major_axis() >= 0.0

  pair = stars.pair()
  prove pair.gap() <= 1e7 and stars.away().gap() <= 1e7
  reach_holds_the_pair(
    (pair.vx * pair.vx + pair.vy * pair.vy) / 2.0,
    stars.a.mass + stars.b.mass,
    pair.gap(),
    stars.away().gap(),
  )
}

// Two bound stars are never further apart than their reach.
proof fn reach_holds_the_pair(kinetic: F64, mass: F64, apart: F64, gap: F64) {
  require 0.0 <= kinetic <= 1e14, 1.0 <= mass <= 4.1, 1e-9 <= apart <= 1e7, gap <= 1e7

  energy = kinetic - g * mass / apart
  axis = -g * mass / (2.0 * energy)

  require energy < 0.0, gap > 3.0 * (2.0 * axis)

  claim gap > 2.9 * apart and axis >= 0.0

  if energy > -1e-9 {
    prove axis >= -g * mass / (2.0 * -1e-9)
    prove axis >= 1e8
  } else {
    prove -energy * apart <= 1.001 * g * mass
  }
}

proof fn outruns(stars: Parting) {
  require stars.is_ordinary(), stars.is_final(), stars.semi_major_axis() >= 0.0

  speed = stars.away().outward_speed()
  claim speed > 0.0 and speed * speed / 2.0 > 0.999 * g * stars.mass / stars.away().gap()

  away = stars.away()
  prove away.gap() <= 1e7 and (away.x * away.vx + away.y * away.vy).abs() <= 1e14
  prove speed.abs() <= 1e15
  nearer_is_harder(speed, stars.mass, away.gap(), 2.0 * stars.semi_major_axis())
}

// The escape speed from one reach nearer is more than from where the star is.
proof fn nearer_is_harder(speed: F64, mass: F64, gap: F64, reach: F64) {
  require speed.abs() <= 1e15,
    1.0 <= mass <= 6.1,
    60.0 < gap <= 1e7,
    0.0 <= reach,
    gap > 3.0 * reach
  require speed > (2.0 * g * mass / (gap - reach)).sqrt()
  claim speed > 0.0 and speed * speed / 2.0 > 0.999 * g * mass / gap
}

proof fn is_far_from_both(stars: Parting) {
  require stars.is_ordinary(),
    stars.away().gap() > 60.0,
    stars.away().gap() > 2.9 * stars.pair().gap()
  claim offset(stars.a, stars.leaver).gap() > 1.8 * stars.pair().gap()
  claim offset(stars.b, stars.leaver).gap() > 1.8 * stars.pair().gap()

  share = stars.b.mass / (stars.a.mass + stars.b.mass)
  prove 0.1 <= share <= 0.9
  triangle(stars.away(), stars.pair(), offset(stars.a, stars.leaver))
  triangle(stars.away(), stars.pair(), offset(stars.b, stars.leaver))
}

// One of the pair is no further from its center than from the other.
proof fn triangle(away: Offset, pair: Offset, direct: Offset) {
  require away.x.abs() <= 1e7, pair.x.abs() <= 1e7, direct.x.abs() <= 1e7
  require away.y.abs() <= 1e7, pair.y.abs() <= 1e7, direct.y.abs() <= 1e7
  require away.x.abs() <= direct.x.abs() + pair.x.abs() + 1e-6
  require away.y.abs() <= direct.y.abs() + pair.y.abs() + 1e-6
  require away.gap() > 60.0, away.gap() > 2.9 * pair.gap()
  claim direct.gap() > 1.8 * pair.gap()

  square_of_sum(away.x, direct.x, pair.x)
  square_of_sum(away.y, direct.y, pair.y)
  prove direct.x * direct.x + direct.y * direct.y > 3.3 * (pair.x * pair.x + pair.y * pair.y) + 1.0
}

proof fn square_of_sum(sum: F64, a: F64, b: F64) {
  require sum.abs() <= 1e7, a.abs() <= 1e7, b.abs() <= 1e7, sum.abs() <= a.abs() + b.abs() + 1e-6
  claim sum * sum <= 1.6 * (a * a) + 2.8 * (b * b) + 0.001

  (p, q) = (a.abs(), b.abs())
  most = p + q + 1e-6
  prove sum * sum <= 1.0001 * (most * most)
  prove most * most <= 1.001 * ((p + q) * (p + q)) + 1e-4
  prove 1.16 * (p * q) <= 0.338 * (p * p) + 1.005 * (q * q) + 1e-12 by {
    cases 0.58 * p - q >= 0.0
    prove (0.58 * p - q) * (0.58 * p - q)
      <= 0.338 * (p * p) + 1.005 * (q * q) - 1.16 * (p * q) + 1e-13
  }

  prove (p + q) * (p + q) <= 1.59 * (p * p) + 2.75 * (q * q) + 1e-9
}

proof fn is_unbound(stars: Parting) {
  require stars.is_ordinary(), stars.is_broken()
  claim stars.pair_energy() > 0.0 and stars.pair().outward_speed() > 0.0

  pair = stars.pair()
  outward_is_part_of_speed(pair)
}

// Cauchy and Schwarz's inequality.
proof fn outward_is_part_of_speed(pair: Offset) {
  require pair.x.abs() <= 1e7,
    pair.y.abs() <= 1e7,
    pair.vx.abs() <= 1e7,
    pair.vy.abs() <= 1e7,
    pair.gap() > 60.0
  claim pair.outward_speed() * pair.outward_speed()
    <= 1.002 * (pair.vx * pair.vx + pair.vy * pair.vy) + 1e-9

  dot = pair.x * pair.vx + pair.y * pair.vy
  prove dot * dot
    <= 1.001 * (pair.x * pair.x + pair.y * pair.y) * (pair.vx * pair.vx + pair.vy * pair.vy) + 1e-9
}
