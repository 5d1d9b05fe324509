import ./helpers { body }

// Red and gold are Suns that are 10 AU apart. They circle if each moves at 1.405 AU a year, and
// they part at 1.987.
fn pair_and(blue: Body, pair_speed: F64 = 1.405) -> Sky {
  Sky {
    red: body(1.0, 0.0, 5.0, vx: -pair_speed),
    gold: body(1.0, 0.0, -5.0, vx: pair_speed),
    blue,
  }
}

test "a circling pair's orbit is as large as the gap between them" {
  expect orbit_size(pair_and(body(1.0, 100.0, 0.0)), :blue).is_near(10.0, 0.01)
}

// From 100 AU the bare escape speed is 1.539, and from 20 AU nearer it's 1.721.
test "a star has left only when it has speed to spare" {
  expect judge(pair_and(body(1.0, 100.0, 0.0, vx: 1.73))) == :pair(:blue)
  expect judge(pair_and(body(1.0, 100.0, 0.0, vx: 1.71))) == :undecided
}

test "a fast star hasn't left if it's coming in, going sideways or still near" {
  expect judge(pair_and(body(1.0, 100.0, 0.0, vx: -9.0))) == :undecided
  expect judge(pair_and(body(1.0, 100.0, 0.0, vy: 9.0))) == :undecided
  expect judge(pair_and(body(1.0, 59.0, 0.0, vx: 9.0), pair_speed: 1.0)) == :undecided
  expect judge(pair_and(body(1.0, 61.0, 0.0, vx: 9.0), pair_speed: 1.0)) == :pair(:blue)
}

// At this speed the pair's orbit is 27.9 AU, so they may come to be 55.8 AU apart.
test "a star has to be further from a wide pair" {
  expect judge(pair_and(body(1.0, 165.0, 0.0, vx: 9.0), pair_speed: 1.8)) == :undecided
  expect judge(pair_and(body(1.0, 170.0, 0.0, vx: 9.0), pair_speed: 1.8)) == :pair(:blue)
}

test "two stars that are close but not bound are no pair" {
  expect judge(pair_and(body(1.0, 1e5, 0.0, vx: 9.0), pair_speed: 1.99)) == :undecided
  expect judge(pair_and(body(1.0, 1e5, 0.0, vx: 9.0), pair_speed: 1.98)) == :pair(:blue)
}

test "the star that's named is the one that leaves" {
  Sky { red: a, gold: b, blue: leaver, .. } = pair_and(body(1.0, 100.0, 0.0, vx: 3.0))
  expect judge(Sky { red: leaver, gold: a, blue: b }) == :pair(:red)
  expect judge(Sky { red: a, gold: leaver, blue: b }) == :pair(:gold)
}

test "the stars are scattered only when every two of them are parting" {
  red = body(1.0, -100.0, 0.0, vx: -3.0)
  gold = body(1.0, 100.0, 0.0, vx: 3.0)
  expect judge(Sky { red, gold, blue: body(1.0, 0.0, 100.0, vy: 3.0) }) == :scattered
  expect judge(Sky { red, gold, blue: body(1.0, 0.0, 100.0, vx: 3.0) }) == :undecided
}

test "a sky whose numbers have gone wrong is never decided" {
  expect judge(pair_and(body(1.0, F64.nan(), 0.0, vx: 9.0))) == :undecided
}
