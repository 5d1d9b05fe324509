// What the referee has to live up to. It's all worked out here from the stars' own numbers, with
// none of the referee's helpers or limits, so that a slip there can't change it too.
import ./sky { Body, Sky, Star }
import ./verdict { judge }

part fairness_steps

const g = 39.47841760435743  // 4π², in AU, years and Suns.

// How one body stands and moves, as seen from another.
data Offset { x: F64, y: F64, vx: F64, vy: F64 }

spec fn offset(from: Body, to: Body) -> Offset {
  Offset {
    x: to.position.x - from.position.x,
    y: to.position.y - from.position.y,
    vx: to.velocity.x - from.velocity.x,
    vy: to.velocity.y - from.velocity.y,
  }
}

spec fn Offset.gap(self) -> F64 { (@x * @x + @y * @y).sqrt() }
spec fn Offset.outward_speed(self) -> F64 { (@x * @vx + @y * @vy) / @gap() }

// This is negative for two things that are bound, and weigh this much together.
spec fn Offset.energy(self, mass: F64) -> F64 { (@vx * @vx + @vy * @vy) / 2.0 - g * mass / @gap() }

// The two stars that stay, and the one that goes.
data Parting { a: Body, b: Body, leaver: Body, mass: F64 }

spec fn parting(sky: Sky, leaver: Star) -> Parting {
  mass = sky.red.mass + sky.gold.mass + sky.blue.mass
  match leaver {
    :red => Parting { a: sky.gold, b: sky.blue, leaver: sky.red, mass }
    :gold => Parting { a: sky.red, b: sky.blue, leaver: sky.gold, mass }
    :blue => Parting { a: sky.red, b: sky.gold, leaver: sky.blue, mass }
  }
}

spec fn Parting.pair(self) -> Offset { offset(@a, @b) }
spec fn Parting.pair_energy(self) -> F64 { @pair().energy(@a.mass + @b.mass) }
spec fn Parting.semi_major_axis(self) -> F64 { -g * (@a.mass + @b.mass) / (2.0 * @pair_energy()) }

// The leaver, as seen from the pair's center of mass.
spec fn Parting.away(self) -> Offset {
  (start, pair, share) = (@a, @pair(), @b.mass / (@a.mass + @b.mass))
  Offset {
    x: @leaver.position.x - (start.position.x + pair.x * share),
    y: @leaver.position.y - (start.position.y + pair.y * share),
    vx: @leaver.velocity.x - (start.velocity.x + pair.vx * share),
    vy: @leaver.velocity.y - (start.velocity.y + pair.vy * share),
  }
}

// The pair is bound, and the leaver is over 60 AU away, over three reaches away, and receding
// faster than the escape speed from one reach nearer.
spec fn Parting.is_final(self) -> Bool {
  (gap, reach) = (@away().gap(), 2.0 * @semi_major_axis())
  @pair_energy() < 0.0
    and gap > 60.0
    and gap > 3.0 * reach
    and @away().outward_speed() > (2.0 * g * @mass / (gap - reach)).sqrt()
}

// Even the two that would stay are over 60 AU apart, and parting at more than the escape speed from
// all three.
spec fn Parting.is_broken(self) -> Bool {
  @pair().gap() > 60.0 and @pair().outward_speed() > (2.0 * g * @mass / @pair().gap()).sqrt()
}

pub proof fn the_referee_keeps_the_written_rules(sky: Sky, star: Star) {
  spec is_scattered = every third: Star { parting(sky, third).is_broken() }
  claim if judge(sky) == :pair(star) { parting(sky, star).is_final() }
  claim if judge(sky) is :scattered { is_scattered }
  claim if judge(sky) is :undecided { not parting(sky, star).is_final() } by { cases star }
  claim if judge(sky) is :undecided { not is_scattered }
}

// The harm is that a star which is falling back is said to have left.
pub proof fn whoever_leaves_is_receding(sky: Sky, leaver: Star) {
  require judge(sky) == :pair(leaver)
  claim parting(sky, leaver).away().outward_speed() > 0.0

  the_referee_keeps_the_written_rules(sky, leaver)
}

// The other claims about harm have to follow rounding, which takes limits on the numbers. Real
// encounters end far inside these.
pub fn is_ordinary(sky: Sky) -> Bool {
  is_in_range(sky.red)
    and is_in_range(sky.gold)
    and is_in_range(sky.blue)
    and are_apart(sky.red, sky.gold)
    and are_apart(sky.red, sky.blue)
    and are_apart(sky.gold, sky.blue)
}

fn is_in_range(body: Body) -> Bool {
  0.5 <= body.mass <= 2.0
    and body.position.x.abs() <= 1e6
    and body.position.y.abs() <= 1e6
    and body.velocity.x.abs() <= 1e6
    and body.velocity.y.abs() <= 1e6
}

fn are_apart(a: Body, b: Body) -> Bool { (b.position - a.position).length() >= 1e-9 }

// The harms are that a star is said to have left when it's receding too slowly to get away, or when
// it's hardly further from one of the pair than they are from each other.
pub proof fn whoever_leaves_is_really_gone(sky: Sky, leaver: Star) {
  require is_ordinary(sky), judge(sky) == :pair(leaver)

  stars = parting(sky, leaver)
  speed = stars.away().outward_speed()
  claim speed > 0.0 and speed * speed / 2.0 > 0.999 * g * stars.mass / stars.away().gap()
  claim offset(stars.a, stars.leaver).gap() > 1.8 * stars.pair().gap()
  claim offset(stars.b, stars.leaver).gap() > 1.8 * stars.pair().gap()

  the_referee_keeps_the_written_rules(sky, leaver)
  ordinary_parting(sky, leaver)
  is_well_outside(stars)
  outruns(stars)
  is_far_from_both(stars)
}

// The page says of scattered stars that they're all flying apart, and no two are bound.
pub proof fn scattered_stars_are_never_bound(sky: Sky, third: Star) {
  require is_ordinary(sky), judge(sky) is :scattered

  stars = parting(sky, third)
  claim stars.pair_energy() > 0.0
  claim stars.pair().outward_speed() > 0.0

  the_referee_keeps_the_written_rules(sky, third)
  ordinary_parting(sky, third)
  is_unbound(stars)
}
