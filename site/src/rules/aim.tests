test "an aim survives being shown to three places and read back" (aim: Aim) {
  degrees = aim.degrees().to_fixed(3).to_float() else panic("a number")
  speed = aim.km_per_second().to_fixed(3).to_float() else panic("a number")
  expect Aim.near(degrees, speed) == aim
}

expect Aim.near(-12.3456, 7.0004) == Aim { angle: -12_346, speed: 7000 }
expect Aim.near(90.0, 0.0) == Aim { angle: 36_000, speed: 1000 }
expect Aim.near(-1e300, 1e300) == Aim { angle: -36_000, speed: 19_000 }
