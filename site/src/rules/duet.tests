import ./aim { Aim }
import ./couple { Couple }
import ./encounter { Encounter }
import ./vector { Vector }

fn film_of(couple: Couple, aim: Aim) -> Frozen<Film> { Frozen.of(Film(Encounter(couple, aim))) }

// A plain model, which uses no film: the stars' places in each whole year up to the verdict.
fn places_by_year(encounter: Encounter) -> List<List<Vector>> {
  skies = encounter.earlier + [encounter.last]
  var places = List<List<Vector>>()
  for i in 1..skies.size {
    (before, after) = (skies[i - 1], skies[i])
    while F64(places.size) <= min(after.years, 3000.0) {
      part = (F64(places.size) - before.years) / (after.years - before.years)
      places.push(
        Star.all.map(
          star => before.body(star).position * (1.0 - part) + after.body(star).position * part
        )
      )
    }
  }

  places
}

fn plain_parting(one: Encounter, other: Encounter) -> Int? {
  (mine, its) = (places_by_year(one), places_by_year(other))
  for year in 0..min(mine.size, its.size) {
    for star in 0..3 {
      if (mine[year][star] - its[year][star]).length() > 5.0 { return year }
    }
  }

  none
}

test "two dances part when a plain model says, and it's told in order, by the verdict" (
  couple: Couple,
  aim: Aim,
  size: u8,
) {
  set_time_limit(120s)
  near = Aim.near(aim.degrees() - [0.0, 0.001, 0.01, 0.1, 1.0, 9.0][size % 6], aim.km_per_second())
  (one, other) = (film_of(couple, aim), film_of(couple, near))
  parting = plain_parting(Encounter(couple, aim), Encounter(couple, near))
  earlier = if one.verdict_year < other.verdict_year { one } else { other }
  last_word: Standing = match parting {
    some(year) => :parted(year)
    none => :still_together(earlier.ending.years)
  }

  for duet in [Duet(one, other), Duet(other, one)] {
    expect duet.standing_at(0.0) == :with_ghost
    expect duet.standing_at(duet.film.verdict_seconds) == last_word
    told_in = parting else earlier.ending.years
    for i in 0..=50 {
      seconds = duet.film.seconds() * F64(i) / 50.0
      clock = duet.film.years_at(seconds)
      if clock < told_in { expect duet.standing_at(seconds) == :with_ghost }
      if clock > told_in { expect duet.standing_at(seconds) == last_word }
    }
  }
}

test "an undecided dance is with its own ghost until the clock runs out" {
  film = film_of(:twins, Aim { angle: -24_000, speed: 2000 })
  duet = Duet(film, film)
  expect duet.standing_at(film.seconds() * 0.99) == :with_ghost
  expect duet.standing_at(film.seconds()) == :still_together(3000)
}
