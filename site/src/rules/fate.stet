// The kinds of ending that the map tells apart, as the newcomer sees them.
import ./dots { Dot }
import ./encounter { Ending }

pub table Fate | label: Str    | color: Literal {
  stole_red    | "Stole red"   | "#ff5468"
  stole_gold   | "Stole gold"  | "#ffc857"
  tightened    | "Tightened"   | "#6fe3ff"
  steady       | "Held steady" | "#3f7de0"
  loosened     | "Loosened"    | "#5cc94a"
  scattered    | "Scattered"   | "#d98cff"
  undecided    | "Undecided"   | "#666b7d"
}

// A couple that stays together has held steady if its 10 AU orbit changes by 1 AU or less.
pub fn fate_of(ending: Ending) -> Fate {
  claim (result is :undecided) == (ending.outcome is :undecided)
  claim (result is :stole_red) == (ending.outcome is :pair(:gold))
  claim (result is :stole_gold) == (ending.outcome is :pair(:red))
  claim (result is :scattered) == (ending.outcome is :scattered)

  match ending.outcome {
    :pair(:gold) => :stole_red
    :pair(:red) => :stole_gold
    :pair(:blue) => match ending.orbit_size {
      some(size) if size < 9.0 => :tightened
      some(size) if size > 11.0 => :loosened
      else => :steady
    }
    :scattered => :scattered
    :undecided => :undecided
  }
}

pub fn count_of(fate: Fate, dots: [Dot]) -> Int { dots.count(dot => fate_of(dot.ending) == fate) }
