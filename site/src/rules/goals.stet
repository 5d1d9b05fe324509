// What the player is trying to do. Goals aren't saved, but are read off the player's own dots.
import ./dots { Dot }
import ./encounter { Ending }

pub table Goal | title: Str            | task: Str {
  steal_red    | "Steal the red star"  | "Leave with red as your partner."
  steal_gold   | "Steal the gold star" | "Leave with gold as your partner."
  tighten      | "Matchmaker"          | "Tighten the couple to 5 AU or less."
  loosen       | "Long distance"       | "Widen the couple to 25 AU or more."
  scatter      | "Heartbreaker"        | "Send all three off alone."
  slow_burn    | "Slow burn"           | "Win a partner after 500 years or more."
  last_dance   | "Last dance"          | "Keep it undecided until the clock runs out."
  butterfly    | "Butterfly"           | "Nudge your own throw by 0.001 to change who leaves."
}

// The first of the player's throws that met a goal.
pub fn Goal.winner(self, throws: [Dot]) -> Dot? {
  // No goal but outlasting the clock is won by an encounter that was never decided.
  claim if result is some(dot) { (dot.ending.outcome is :undecided) == (self is :last_dance) }

  // The winner is the first throw that met the goal, and no win is overlooked.
  claim match result {
    some(dot) => any i in 0..throws.size {
      identical(dot, throws[i])
        and @is_met(dot, throws[..i])
        and every k in 0..i { not @is_met(throws[k], throws[..k]) }
    }
    none => every i in 0..throws.size { not @is_met(throws[i], throws[..i]) }
  }

  for i, dot in throws {
    if @is_met(dot, throws[..i]) { return dot }
  }

  none
}

fn Goal.is_met(self, dot: Dot, earlier: [Dot]) -> Bool {
  Ending { outcome, years, orbit_size } = dot.ending
  match self {
    :steal_red => outcome is :pair(:gold)
    :steal_gold => outcome is :pair(:red)
    :tighten => outcome is :pair(:blue) and orbit_size is some(size) and size <= 5.0
    :loosen => outcome is :pair(:blue) and orbit_size is some(size) and size >= 25.0
    :scatter => outcome is :scattered
    :slow_burn => outcome is :pair(leaver) and leaver != :blue and years >= 500
    :last_dance => outcome is :undecided
    :butterfly => outcome is :pair(_) and earlier.any(other => is_butterfly(dot, other))
  }
}

// Whether two aims differ only in their last digits, and yet different stars leave.
fn is_butterfly(dot: Dot, other: Dot) -> Bool {
  (dot.aim.angle - other.aim.angle).abs() <= 1
    and (dot.aim.speed - other.aim.speed).abs() <= 1
    and other.ending.outcome is :pair(_)
    and other.ending.outcome != dot.ending.outcome
}
