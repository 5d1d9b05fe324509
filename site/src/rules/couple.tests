import ./verdict { orbit_size }

test "every launch has the pair in a 10 AU orbit, and the center of mass at rest" (
  couple: Couple,
  aim: Aim,
) {
  sky = couple.launch(aim)
  center = sky.red.joined(sky.gold).joined(sky.blue)
  expect orbit_size(sky, :blue).is_near(10.0, 1e-9)
  expect center.position.length() < 1e-9 and center.velocity.length() < 1e-9
}

// Falling from afar to 60 AU from three Suns gains 9.419 km/s, and energies add.
test "the newcomer heads where it's aimed, with the speed that it has gained by falling" {
  sky = Couple.twins.launch(Aim { angle: 30_000, speed: 5000 })
  blue = sky.blue.seen_from(sky.red.joined(sky.gold))
  expect (blue.position - Vector { x: -60.0 }).length() < 1e-9
  expect blue.velocity.y.atan2(blue.velocity.x).to_degrees().is_near(30.0, 1e-9)
  expect (blue.velocity.length() * 4.7406).is_near((5.0).hypot(9.419), 0.001)
}
