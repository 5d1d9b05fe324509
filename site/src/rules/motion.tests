import math { tau }
import ./helpers { after, body }
import ./sky { Star }

test "two Suns that are 10 AU apart go round in the time that Kepler's third law gives" {
  period = (1000.0 / 2.0).sqrt()
  speed = tau * 5.0 / period
  start = Sky {
    red: body(1.0, 5.0, 0.0, vy: speed),
    gold: body(1.0, -5.0, 0.0, vy: -speed),
    blue: body(1e-9, 1e6, 0.0),
  }

  sky = after(start, 20.3 * period)
  angle = tau * sky.years / period
  expected = Vector { x: angle.cos(), y: angle.sin() } * 5.0
  expect (sky.red.position - expected).length() < 1e-5
}

// Szebehely and Peters solved this in 1967. It has several near collisions, and only an accurate
// method gets its ending. It's laid out large, since that gives it the
// fine steps that it needs: many more to an orbit than the page's stars get.
test "Burrau's three stars end as published, with the lightest thrown up and to the right" {
  size = 3000.0
  start = Sky {
    red: body(0.3, 1.0 * size, 3.0 * size),
    gold: body(0.4, -2.0 * size, -1.0 * size),
    blue: body(0.5, 1.0 * size, -1.0 * size),
  }

  time_unit = (size * size * size / 0.1).sqrt() / tau
  sky = after(start, 70.0 * time_unit)
  heading = sky.red.position.y.atan2(sky.red.position.x).to_degrees()
  expect 70.0 < heading < 73.0
  expect sky.red.position.length() > 15.0 * size
  expect (sky.gold.position - sky.blue.position).length() < 1.2 * size
  expect sky.energy().is_near(start.energy(), 1e-9)
}

test "a head-on fall passes through without gaining energy" {
  start = Sky { red: body(1.0, 5.0, 0.0), gold: body(1.0, -5.0, 0.0), blue: body(1.0, 0.0, 500.0) }
  sky = after(start, 100.0)
  expect sky.energy().is_near(start.energy(), 1e-5)
  expect Star.all.all(star => sky.body(star).position.length() < 501.0)
}
