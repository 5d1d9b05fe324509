import ./aim { Aim }
import ./camera { Camera, aiming_region }
import ./couple { Couple }
import ./sky { Star }

test "a film runs from the launch to the verdict, and keeps the stars in sight" (
  couple: Couple,
  aim: Aim,
) {
  set_time_limit(120s)
  encounter = Encounter(couple, aim)
  film = Film(encounter)
  expect film.sky_at(0.0) == couple.launch(aim)
  expect film.sky_at(film.verdict_seconds) == encounter.last
  expect film.years_at(film.seconds()) == encounter.ending().years
  expect film.camera_path.region_at(0.0) == aiming_region
  expect 2.0 < film.seconds() < 90.0

  for i in 0..=200 {
    seconds = film.seconds() * F64(i) / 200.0
    camera = Camera.showing(film.camera_path.region_at(seconds), 800.0, 500.0)
    for star in Star.all {
      pixel = camera.pixel_of(film.position_at_second(seconds, star))
      expect 10.0 < pixel.x < 790.0 and 10.0 < pixel.y < 490.0
    }
  }
}

// The second is undecided, and the third has a step in the middle of a near collision.
test "each step is on show at its own moment, and between two steps the stars are midway" {
  set_time_limit(120s)
  (couple, angle, speed) = each(
    (Couple.uneven, 2000, 2000),
    (Couple.twins, -24_000, 2000),
    (Couple.twins, 8742, 2818),
    (Couple.oval, 36_000, 19_000),
  )
  film = Film(Encounter(couple, Aim { angle, speed }))
  for i in 1..film.frames.size {
    (before, after) = (film.frames[i - 1], film.frames[i])
    expect before.seconds < after.seconds
    expect index_at_second(film.frames, after.seconds) == i
      and film.sky_at(after.seconds) == after.sky

    midway = (before.seconds + after.seconds) / 2.0
    years = ((before.sky.years + after.sky.years) / 2.0).round().to_int_clamped()
    expect film.years_at(midway) == min(years, film.ending.years)
    for star in Star.all {
      middle = (before.sky.body(star).position + after.sky.body(star).position) / 2.0
      expect (film.position_at_second(midway, star) - middle).length() < 1e-6
      expect film.position_at_second(after.seconds, star) == after.sky.body(star).position
    }
  }
}

test "a star's place in a year is where its film draws it as the clock comes to that year" (
  couple: Couple,
  aim: Aim,
) {
  set_time_limit(120s)
  film = Film(Encounter(couple, aim))
  expect film.exact_year_at(0.0) == 0.0
  for seconds in [film.verdict_seconds, film.seconds()] {
    expect film.exact_year_at(seconds) == film.verdict_year
  }

  for i in 0..200 {
    seconds = film.verdict_seconds * F64(i) / 200.0
    year = film.exact_year_at(seconds)
    for star in Star.all {
      expect (film.position_in_year(year, star) - film.position_at_second(seconds, star)).length()
        < 1e-6
    }
  }
}
