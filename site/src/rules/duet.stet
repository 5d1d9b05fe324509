// A film and its ghost, and when their dances part.
import ./film { Film }
import ./sky { Star }

const parting_distance = 5.0

pub type Duet { pub readonly film: Frozen<Film>, pub readonly ghost: Frozen<Film>, parting: Int? }
  claim @parting == parting_year(@film, @ghost)

pub fn Duet.new(film: Frozen<Film>, ghost: Frozen<Film>) -> Duet {
  claim identical(result.film, film) and identical(result.ghost, ghost)

  Duet { film, ghost, parting: parting_year(film, ghost) }
}

// The rule, as it's written in README.md.
spec fn is_parted_in(year: Int, one: Film, other: Film) -> Bool {
  0 <= year <= one.verdict_year.floor().to_int_clamped()
    and year <= other.verdict_year.floor().to_int_clamped()
    and any star: Star {
      one.position_in_year(F64(year), star).distance_to(other.position_in_year(F64(year), star))
        > 5.0
    }
}

// The first whole year, up to the earlier verdict, in which some star is far from its ghost.
pub fn parting_year(one: Film, other: Film) -> Int? {
  claim never panics
  claim if result is some(first) { is_parted_in(first, one, other) }
  claim every year: Int {
    if is_parted_in(year, one, other) { result is some(first) and first <= year }
  }

  for year in 0..=min(last_whole_year(one), last_whole_year(other)) {
    if Star.all.any(star => gap(one, other, F64(year), star) > parting_distance) { return year }
  }

  none
}

fn last_whole_year(film: Film) -> Int { film.verdict_year.floor().to_int_clamped() }

fn gap(one: Film, other: Film, year: F64, star: Star) -> F64 {
  one.position_in_year(year, star).distance_to(other.position_in_year(year, star))
}

pub proof fn either_may_be_the_ghost(one: Film, other: Film) {
  claim parting_year(one, other) == parting_year(other, one)
}

pub type Standing = with_ghost | parted(year: Int) | still_together(year: Int)

// What may be told at this time in the film.
pub fn Duet.standing_at(self, seconds: F64) -> Standing {
  spec parting = parting_year(@film, @ghost)

  // A parting is told from when the clock reads its year, and that year is always the same.
  claim (result is :parted(_)) == (parting is some(year) and year <= @film.years_at(seconds))
  claim if result is :parted(year) { parting == year }

  // That there's none is told from the earlier verdict on.
  claim (result is :still_together(_))
    == (parting is none
      and (seconds >= @film.verdict_seconds or @film.exact_year_at(seconds) >= @ghost.verdict_year))
  claim if result is :still_together(year) { year == min(@film.ending.years, @ghost.ending.years) }

  is_over = seconds >= @film.verdict_seconds or @film.exact_year_at(seconds) >= @ghost.verdict_year
  match @parting {
    some(year) if year <= @film.years_at(seconds) => :parted(year)
    none if is_over => :still_together(min(@film.ending.years, @ghost.ending.years))
    else => :with_ghost
  }
}
