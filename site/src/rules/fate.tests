import colors
import palette

fn kept(orbit_size: F64) -> Ending { Ending { outcome: :pair(:blue), years: 30, orbit_size } }

expect fate_of(kept(8.9)) == :tightened
expect fate_of(kept(9.0)) == :steady
expect fate_of(kept(11.0)) == :steady
expect fate_of(kept(11.1)) == :loosened
expect fate_of(Ending { outcome: :scattered, years: 30 }) == :scattered

test "every dot is counted once" (dots: List<Dot>) {
  expect Fate.all.sum(fate => count_of(fate, dots)) == dots.size
}

test "every color has a contrast of at least 3 to 1 on the map" {
  for fate in Fate.all {
    color = colors.parse("{fate.color}") else panic("a color")
    expect palette.contrast(color, colors.rgb(0x05, 0x06, 0x0f)) >= 3.0
  }
}
