import json

test "a dot that's saved and read back replays to the same ending" (couple: Couple, aim: Aim) {
  set_time_limit(120s)
  dot = Dot.thrown(couple, aim)
  read_back = json.decode<Dot>(json.encode(dot))
  expect read_back == dot
  expect read_back.replay().ending() == dot.ending
}

// These are long and chaotic, so any change to the arithmetic changes them. Saved dots and shared
// links would then replay differently. If that's meant, save dots under a new name.
test "the encounters that people have saved still end as they did" {
  expect Dot.thrown(:twins, Aim { angle: -30_000, speed: 2000 }).ending
    == Ending { outcome: :pair(:gold), years: 2478, orbit_size: 8.3 }
  expect Dot.thrown(:uneven, Aim { angle: 2000, speed: 2000 }).ending
    == Ending { outcome: :pair(:red), years: 2966, orbit_size: 11.4 }
  expect Dot.thrown(:oval, Aim { angle: -5000, speed: 2000 }).ending
    == Ending { outcome: :pair(:blue), years: 1606, orbit_size: 9.1 }
}
