test "an aim's place leads back to that aim, at any zoom" (aim: Aim, scale: u8, x: u8, y: u8) {
  zoom = Zoom(1.0 + F64(scale), F64(x) / 255.0, F64(y) / 255.0)
  expect aim_at(place_of(aim, zoom), zoom) == aim
  expect is_in_frame(place_of(aim, Zoom()))
}

test "fast throws are at the top, and upward ones on the right" {
  place = place_of(Aim { angle: 36_000, speed: 19_000 }, Zoom())
  expect place.x.is_near(0.981, 0.001) and place.y.is_near(0.019, 0.001)
}

test "the nearest dot within reach is chosen" {
  dots = [0, 2000, 3000].map(angle => Dot.thrown(:twins, Aim { angle, speed: 10_000 }))
  expect dot_near(dots, Vector { x: 0.53, y: 0.5 }, 0.05, Zoom()) == dots[1]
  expect dot_near(dots, Vector { x: 0.53, y: 0.6 }, 0.05, Zoom()) is none
  expect dot_near([], Vector { x: 0.5, y: 0.5 }, 0.05, Zoom()) is none
}

test "a crowded patch leaves the typical spacing alone" {
  grid = List.filled_by(1024, i => Vector { x: F64(i % 32) / 32.0, y: F64(i / 32) / 32.0 })
  expect typical_spacing(grid) == 1.0 / 32.0
  expect typical_spacing(grid + List.filled(5000, Vector {})) == 1.0 / 32.0
}

expect ticks(-37.44, 37.44) == [-20.0, 0.0, 20.0]
expect ticks(0.64, 19.36) == [5.0, 10.0, 15.0]
expect ticks(3.07, 3.36) == [3.1, 3.2, 3.3]
