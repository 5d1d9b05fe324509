test "taking hold of an arrow at its tip doesn't change its aim" (aim: Aim) {
  expect aim_for(arrow_for(aim)) == aim
}

expect aim_for(Vector { x: 20.0, y: -10.0 }) == Aim { angle: -26_565, speed: 8680 }
expect aim_for(Vector { x: -30.0 }) == Aim { angle: 0, speed: 1000 }
expect aim_for(Vector {}) == Aim { angle: 0, speed: 1000 }
