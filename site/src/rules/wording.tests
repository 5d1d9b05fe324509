import ./helpers { body }

fn with_red_at(x: F64, vx: F64) -> Sky {
  Sky {
    red: body(1.0, x, 0.0, vx: vx),
    gold: body(1.0, 0.0, 5.0, vx: -1.4),
    blue: body(1.0, 0.0, -5.0, vx: 1.4),
  }
}

expect commentary(with_red_at(80.0, 1.0)) == "Red is heading out, but isn't clearly escaping."
expect commentary(with_red_at(80.0, -1.0)) == "Red is falling toward the other two."
expect commentary(with_red_at(12.0, 1.0)) == "Anyone could leave with anyone."

expect story(Ending { outcome: :pair(:red), years: 1200, orbit_size: 8.0 })
  == "Red escapes after 1,200 years. You and gold share an orbit of 8.0 AU."

expect story(Ending { outcome: :pair(:blue), years: 30, orbit_size: 5.1 })
  == "You escape after 30 years. Red and gold, who began at 10 AU, share an orbit of 5.1 AU."
