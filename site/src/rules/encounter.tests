import ./fairness { is_ordinary }
import ./helpers { after }
import ./sky { Body, Star, gravity }
import ./vector { Vector }

// Aims that are spread evenly over the whole range, most of which a generated test would miss.
fn spread_of_aims() -> List<Aim> {
  List.filled_by(63, i => Aim { angle: (i % 9 - 4) * 6100, speed: 1500 + i / 9 * 2900 })
}

fn gap(a: Body, b: Body) -> F64 { (a.position - b.position).length() }

// This doesn't ask the referee. It waits, and looks at how far apart the stars have got.
fn is_still_true_much_later(encounter: Encounter) -> Bool {
  then = encounter.last
  later = after(then, then.years * 3.0 + 1000.0)
  match encounter.outcome {
    :pair(leaver) => {
      (a, b) = later.others(leaver)
      gap(a, b) < 2.2 * orbit_size(then, leaver)
        and gap(a, later.body(leaver)) > 2.0 * gap(then.others(leaver).0, then.body(leaver))
    }
    :scattered => Star.all.all(third => {
      (a, b) = later.others(third)
      (c, d) = then.others(third)
      gap(a, b) > 2.0 * gap(c, d)
    })
    :undecided => true
  }
}

test "a declared pair stays together, and whoever left keeps going" {
  set_time_limit(120s)
  couple = each(Couple.twins, Couple.uneven, Couple.oval)
  for aim in spread_of_aims() { expect is_still_true_much_later(Encounter(couple, aim)) }
}

// The pair's own energy is about 2, so this is a part in two thousand at worst.
test "any throw ends, keeps its energy and never runs backward" (couple: Couple, aim: Aim) {
  set_time_limit(120s)
  encounter = Encounter(couple, aim)
  skies = encounter.earlier
  expect encounter.last.energy().is_near(skies[0].energy(), 1e-3)
  for i in 1..skies.size { expect skies[i - 1].years < skies[i].years }
}

test "real encounters end within the limits that the claims about harm assume" {
  set_time_limit(120s)
  couple = each(Couple.twins, Couple.uneven, Couple.oval)
  for aim in spread_of_aims() { expect is_ordinary(Encounter(couple, aim).last) }
}

// A sweep of three million throws found these. Each has a step that lands in the middle of a near
// collision, where the pair once seemed tighter than it was: 2.1 AU in place of 10.2 for the first.
test "a verdict's orbit is the one that the pair goes on to keep, even after a near collision" {
  (couple, angle, speed) = each(
    (Couple.twins, 8742, 2818),
    (Couple.twins, 9189, 2418),
    (Couple.uneven, 4544, 7769),
    (Couple.uneven, -5394, 6577),
    (Couple.oval, -59, 4873),
  )
  encounter = Encounter(couple, Aim { angle, speed })
  :pair(leaver) = encounter.outcome else panic("each of these ends in a pair")
  later = after(encounter.earlier[0], encounter.last.years + 500.0)
  expect (encounter.ending().orbit_size else 0.0).is_near(orbit_size(later, leaver), 0.1)
  expect is_still_true_much_later(encounter)
}

// In each of these a near collision leaves the energy a little off for good. The aims to either
// side come through it well, and the map is calm there.
test "a throw that loses energy in a near collision still ends as its neighbors do" {
  (couple, angle, speed) = each((Couple.twins, -6544, 18_207), (Couple.uneven, -5489, 6778))
  encounter = Encounter(couple, Aim { angle, speed })
  ending = encounter.ending()
  neighbor = Encounter(couple, Aim { angle: angle + each(-1, 1), speed }).ending()
  expect ending.outcome == neighbor.outcome
  expect F64(ending.years).is_near(F64(neighbor.years), 0.1 * F64(neighbor.years))
  expect (ending.orbit_size else 0.0).is_near(neighbor.orbit_size else 0.0, 0.5)
  expect is_still_true_much_later(encounter)
}

// A plain model, which shares no code with the page's: Runge and Kutta's method, in tiny steps.
fn plain_rates(masses: [F64], state: [Vector]) -> List<Vector> {
  var rates: List<Vector> = [state[3], state[4], state[5], Vector {}, Vector {}, Vector {}]
  for i in 0..3 {
    for j in 0..3 {
      if i == j { continue }
      offset = state[j] - state[i]
      rates[3 + i] += offset * (gravity * masses[j] / offset.x.hypot(offset.y).powi(3))
    }
  }

  rates
}

fn moved(state: [Vector], rates: [Vector], years: F64) -> List<Vector> {
  List.filled_by(6, i => state[i] + rates[i] * years)
}

fn plain_positions(start: Sky, years: F64) -> List<Vector> {
  bodies = [start.red, start.gold, start.blue]
  masses = bodies.map(body => body.mass)
  var state = bodies.map(body => body.position) + bodies.map(body => body.velocity), now = 0.0
  while now < years {
    nearest = min((state[0] - state[1]).length(), (state[1] - state[2]).length())
    dt = min(years - now, 0.0005 * min(nearest, (state[2] - state[0]).length()).pow(1.5))
    k1 = plain_rates(masses, state)
    k2 = plain_rates(masses, moved(state, k1, dt / 2.0))
    k3 = plain_rates(masses, moved(state, k2, dt / 2.0))
    k4 = plain_rates(masses, moved(state, k3, dt))
    state = moved(state, List.filled_by(6, i => k1[i] + (k2[i] + k3[i]) * 2.0 + k4[i]), dt / 6.0)
    now += dt
  }

  state
}

test "short encounters leave the stars where a plain model does" {
  set_time_limit(120s)
  couple = each(Couple.twins, Couple.uneven, Couple.oval)
  var compared = 0
  for aim in spread_of_aims() {
    last = Encounter(couple, aim).last
    if last.years > 150.0 { continue }
    expected = plain_positions(couple.launch(aim), last.years)
    for i, star in Star.all {
      expect (last.body(star).position - expected[i]).length() < 0.01
    }

    compared += 1
  }

  expect compared >= 25
}
