import ./aim { Aim }
import ./camera { Camera }
import ./couple { Couple }
import ./sky { Star }

test "a film runs from the launch to the verdict, and keeps the stars in sight" (
  couple: Couple,
  aim: Aim,
) {
  set_time_limit(120s)
  encounter = Encounter(couple, aim)
  film = Film(encounter)
  expect film.sky_at(0.0) == couple.launch(aim)
  expect film.sky_at(film.verdict_seconds) == encounter.last
  expect film.years_at(film.seconds()) == encounter.ending().years
  expect film.region_at(0.0) == aiming_region
  expect 2.0 < film.seconds() < 90.0

  for i in 0..=200 {
    seconds = film.seconds() * F64(i) / 200.0
    camera = Camera.showing(film.region_at(seconds), 800.0, 500.0)
    for star in Star.all {
      pixel = camera.pixel_of(film.position_at_second(seconds, star))
      expect 10.0 < pixel.x < 790.0 and 10.0 < pixel.y < 490.0
    }
  }
}

// The second is undecided, and the third has a step in the middle of a near collision.
test "each step is on show at its own moment, and between two steps the stars are midway" {
  set_time_limit(120s)
  (couple, angle, speed) = each(
    (Couple.uneven, 2000, 2000),
    (Couple.twins, -24_000, 2000),
    (Couple.twins, 8742, 2818),
    (Couple.oval, 36_000, 19_000),
  )
  film = Film(Encounter(couple, Aim { angle, speed }))
  for i in 1..film.frames.size {
    (before, after) = (film.frames[i - 1], film.frames[i])
    expect before.seconds < after.seconds
    expect index_at_second(film.frames, after.seconds) == i
      and film.sky_at(after.seconds) == after.sky

    midway = (before.seconds + after.seconds) / 2.0
    years = ((before.sky.years + after.sky.years) / 2.0).round().to_int_clamped()
    expect film.years_at(midway) == min(years, film.ending.years)
    for star in Star.all {
      middle = (before.sky.body(star).position + after.sky.body(star).position) / 2.0
      expect (film.position_at_second(midway, star) - middle).length() < 1e-6
      expect film.position_at_second(after.seconds, star) == after.sky.body(star).position
    }
  }
}

test "a star's place in a year is where its film draws it as the clock comes to that year" (
  couple: Couple,
  aim: Aim,
) {
  set_time_limit(120s)
  film = Film(Encounter(couple, aim))
  expect film.exact_year_at(0.0) == 0.0
  for seconds in [film.verdict_seconds, film.seconds()] {
    expect film.exact_year_at(seconds) == film.verdict_year
  }

  for i in 0..200 {
    seconds = film.verdict_seconds * F64(i) / 200.0
    year = film.exact_year_at(seconds)
    for star in Star.all {
      expect (film.position_in_year(year, star) - film.position_at_second(seconds, star)).length()
        < 1e-6
    }
  }
}

// In a window of 1,280 by 800 the sky is taller than this, even on a touch screen, which makes it
// fewer AU wide.
fn camera_at(seconds: F64, film: Film) -> Camera {
  Camera.showing(film.region_at(seconds), 754.0, 360.0)
}

fn sky_width_at(seconds: F64, film: Film) -> F64 { 754.0 / camera_at(seconds, film).pixels_per_au }

fn is_in_sight(point: Vector, camera: Camera) -> Bool {
  pixel = camera.pixel_of(point)
  10.0 < pixel.x < camera.width - 10.0 and 10.0 < pixel.y < camera.height - 10.0
}

// The time of each picture that a screen shows, at 60 a second.
fn moments(film: Film) -> List<F64> {
  List.filled_by((film.seconds() * 60.0).to_int_clamped() + 1, i => F64(i) / 60.0)
}

fn is_meeting(sky: Sky) -> Bool {
  Star.all.all(third => {
    (a, b) = sky.others(third)
    a.position.distance_to(b.position) <= 30.0
  })
}

fn widest_meeting(film: Film) -> F64 {
  meetings = film.frames.filter(
    frame => frame.sky.years <= min(film.verdict_year, 2900.0) and is_meeting(frame.sky)
  )
  meetings.map(frame => sky_width_at(frame.seconds, film)).max() else 0.0
}

test "stars that fly apart for the rest of the clock are seen to meet, and then to leave" {
  (couple, angle, speed) = each((Couple.uneven, 702, 16_486), (Couple.twins, 7000, 17_000))
  film = Film(Encounter(couple, Aim { angle, speed }))
  meeting = moments(film).filter(seconds => 10.0 <= film.exact_year_at(seconds) <= 16.0)
  expect meeting.size >= 10 and meeting.all(seconds => sky_width_at(seconds, film) <= 500.0)
  expect film.exact_year_at(film.verdict_seconds - 1.0) >= 30.0
  expect film.ending == Ending { outcome: :undecided, years: 3000 }
}

test "a meeting is seen from near by, though the verdict comes far away" {
  (couple, angle, speed, ending) = each(
    (Couple.uneven, -4097, 16_864, Ending { outcome: :pair(:red), years: 485, orbit_size: 262.1 }),
    (Couple.oval, 7557, 18_102, Ending { outcome: :pair(:blue), years: 1008, orbit_size: 423.5 }),
  )

  film = Film(Encounter(couple, Aim { angle, speed }))
  expect 0.0 < widest_meeting(film) <= 500.0 and film.ending == ending
}

fn expect_good_camera_work(film: Film) {
  expect widest_meeting(film) <= 500.0

  var last = camera_at(0.0, film)
  for seconds in moments(film) + [film.seconds()] {
    // From one picture to the next, the view grows, shrinks and slides only a little.
    camera = camera_at(seconds, film)
    expect 0.9 < camera.pixels_per_au / last.pixels_per_au < 1.1
    expect camera.center.distance_to(last.center) * camera.pixels_per_au < 15.0
    expect Star.all.all(star => is_in_sight(film.position_at_second(seconds, star), camera))
    last = camera
  }

  for frame in film.frames {
    expect Star.all.all(star => is_in_sight(frame.sky.body(star).position, last))
  }
}

test "the camera is near at every meeting, glides, and ends on every trail" (
  couple: Couple,
  aim: Aim,
) {
  set_time_limit(120s)
  expect_good_camera_work(Film(Encounter(couple, aim)))
}

// Few generated aims tangle for long, or only just part the stars.
test "the camera does as well for aims that are spread over the middle of the map" {
  set_time_limit(120s)
  couple = each(Couple.twins, Couple.uneven, Couple.oval)
  for i in 0..300 {
    aim = Aim { angle: i * 7549 % 30_000 - 15_000, speed: 19_000 - i * 60 }
    expect_good_camera_work(Film(Encounter(couple, aim)))
  }
}

test "an undecided film doesn't start to pull back during a meeting just before year 2,900" {
  film = Film(Encounter(:oval, Aim { angle: 14_091, speed: 1558 }))
  expect film.seconds() - film.last_meeting_seconds() < 1.5 and widest_meeting(film) < 350.0
  expect_good_camera_work(film)
}
