// How the page puts aims and endings into words.
import ./aim { Aim }
import ./duet { Standing }
import ./encounter { Ending }
import ./fate { Fate }
import ./sky { Sky, Star }
import ./verdict { is_pair_bound, orbit_size }

pub fn aim_text(aim: Aim) -> Text {
  "{aim.degrees().to_fixed(3)}° at {aim.km_per_second().to_fixed(3)} km/s"
}

pub fn years_text(years: Int) -> Text { "{years.with_commas()} years" }

pub fn figures_text(ending: Ending) -> Text {
  size = ending.orbit_size else return years_text(ending.years)
  "{years_text(ending.years)}, orbit of {size.to_fixed(1)} AU"
}

pub table headline(fate: Fate) -> Str {
  :stole_red  => "You leave with the red star"
  :stole_gold => "You leave with the gold star"
  :tightened  => "You drove them closer together"
  :steady     => "The couple holds steady"
  :loosened   => "You loosened their hold"
  :scattered  => "Everyone leaves alone"
  :undecided  => "Undecided"
}

pub fn story(ending: Ending) -> Text {
  years = years_text(ending.years)
  orbit = "an orbit of {(ending.orbit_size else 0.0).to_fixed(1)} AU"
  match ending.outcome {
    :pair(:gold) => "Gold escapes after {years}. You and red share {orbit}."
    :pair(:red) => "Red escapes after {years}. You and gold share {orbit}."
    :pair(:blue) => "You escape after {years}. Red and gold, who began at 10 AU, share {orbit}."
    :scattered => "After {years} all three are flying apart, and no two are bound."
    :undecided => "The clock ran out at {years}, and no ending was certain yet."
  }
}

pub fn standing_text(standing: Standing) -> Text {
  match standing {
    :with_ghost => "With the ghost"
    :parted(year) => "Parted in year {year.with_commas()}"
    :still_together(year) => "Still together in year {year.with_commas()}"
  }
}

table name_of(star: Star) -> Str {
  :red  => "Red"
  :gold => "Gold"
  :blue => "Your star"
}

// What's happening before the verdict. It promises nothing, since only the referee may.
pub fn commentary(sky: Sky) -> Text {
  for star in Star.all {
    (a, b) = sky.others(star)
    away = sky.body(star).seen_from(a.joined(b))
    if not is_pair_bound(sky, star) or away.position.length() < 3.5 * orbit_size(sky, star) {
      continue
    }

    if away.position.dot(away.velocity) < 0.0 {
      return "{name_of(star)} is falling toward the other two."
    }

    return "{name_of(star)} is heading out, but isn't clearly escaping."
  }

  "Anyone could leave with anyone."
}
