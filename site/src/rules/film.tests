import ./aim { Aim }
import ./camera { Camera }
import ./couple { Couple }
import ./sky { Star }

test "a film runs from the launch to the verdict, and keeps the stars in sight" (
  couple: Couple,
  aim: Aim,
) {
  set_time_limit(120s)
  encounter = Encounter(couple, aim)
  film = Film(encounter)
  expect film.sky_at(0.0) == couple.launch(aim)
  expect film.sky_at(film.verdict_seconds) == encounter.last
  expect film.years_at(film.seconds()) == encounter.ending().years
  expect film.region_at(0.0) == aiming_region
  expect 2.0 < film.seconds() < 90.0

  for i in 0..=200 {
    seconds = film.seconds() * F64(i) / 200.0
    camera = Camera.showing(film.region_at(seconds), 800.0, 500.0)
    for star in Star.all {
      pixel = camera.pixel_of(film.sky_at(seconds).body(star).position)
      expect 10.0 < pixel.x < 790.0 and 10.0 < pixel.y < 490.0
    }
  }
}
