fn kept(orbit_size: F64) -> Ending { Ending { outcome: :pair(:blue), years: 30, orbit_size } }

expect fate_of(kept(8.9)) == :tightened
expect fate_of(kept(9.0)) == :steady
expect fate_of(kept(11.0)) == :steady
expect fate_of(kept(11.1)) == :loosened
expect fate_of(Ending { outcome: :scattered, years: 30 }) == :scattered

test "every dot is counted once" (dots: List<Dot>) {
  expect Fate.all.sum(fate => count_of(fate, dots)) == dots.size
}
