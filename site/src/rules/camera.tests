import ./aim { Aim }
import ./couple { Couple }
import ./encounter { Encounter, Ending }
import ./film { Film }
import ./sky { Star }

test "up in space is up on the screen, and a pixel leads back to its point" {
  camera = Camera.showing(Region.around(Vector { x: 10.0 }, 37.0), 800.0, 466.0)
  point = Vector { x: 20.0, y: 5.0 }
  expect (camera.pixel_of(point) - Vector { x: 440.0, y: 188.0 }).length() < 1e-9
  expect (camera.point_at(camera.pixel_of(point)) - point).length() < 1e-9
}

// In a window of 1,280 by 800 the sky is taller than this, even on a touch screen, which makes it
// fewer AU wide.
fn camera_at(seconds: F64, film: Film) -> Camera {
  Camera.showing(film.camera_path.region_at(seconds), 754.0, 360.0)
}

fn sky_width_at(seconds: F64, film: Film) -> F64 { 754.0 / camera_at(seconds, film).pixels_per_au }

fn is_in_sight(point: Vector, camera: Camera) -> Bool {
  pixel = camera.pixel_of(point)
  10.0 < pixel.x < camera.width - 10.0 and 10.0 < pixel.y < camera.height - 10.0
}

// The time of each picture that a screen shows, at 60 a second.
fn moments(film: Film) -> List<F64> {
  List.filled_by((film.seconds() * 60.0).to_int_clamped() + 1, i => F64(i) / 60.0)
}

fn is_meeting(sky: Sky) -> Bool {
  Star.all.all(third => {
    (a, b) = sky.others(third)
    a.position.distance_to(b.position) <= 30.0
  })
}

fn widest_meeting(film: Film) -> F64 {
  meetings = film.frames.filter(
    frame => frame.sky.years <= min(film.verdict_year, 2900.0) and is_meeting(frame.sky)
  )
  meetings.map(frame => sky_width_at(frame.seconds, film)).max() else 0.0
}

test "stars that fly apart for the rest of the clock are seen to meet, and then to leave" {
  (couple, angle, speed) = each((Couple.uneven, 702, 16_486), (Couple.twins, 7000, 17_000))
  film = Film(Encounter(couple, Aim { angle, speed }))
  meeting = moments(film).filter(seconds => 10.0 <= film.exact_year_at(seconds) <= 16.0)
  expect meeting.size >= 10 and meeting.all(seconds => sky_width_at(seconds, film) <= 500.0)
  expect film.exact_year_at(film.verdict_seconds - 1.0) >= 30.0
  expect film.ending == Ending { outcome: :undecided, years: 3000 }
}

test "a meeting is seen from near by, though the verdict comes far away" {
  (couple, angle, speed, ending) = each(
    (Couple.uneven, -4097, 16_864, Ending { outcome: :pair(:red), years: 485, orbit_size: 262.1 }),
    (Couple.oval, 7557, 18_102, Ending { outcome: :pair(:blue), years: 1008, orbit_size: 423.5 }),
  )

  film = Film(Encounter(couple, Aim { angle, speed }))
  expect 0.0 < widest_meeting(film) <= 500.0 and film.ending == ending
}

fn expect_good_camera_work(film: Film) {
  expect widest_meeting(film) <= 500.0

  var last = camera_at(0.0, film)
  for seconds in moments(film) + [film.seconds()] {
    // From one picture to the next, the view grows, shrinks and slides only a little.
    camera = camera_at(seconds, film)
    expect 0.9 < camera.pixels_per_au / last.pixels_per_au < 1.1
    expect camera.center.distance_to(last.center) * camera.pixels_per_au < 15.0
    expect Star.all.all(star => is_in_sight(film.position_at_second(seconds, star), camera))
    last = camera
  }

  for frame in film.frames {
    expect Star.all.all(star => is_in_sight(frame.sky.body(star).position, last))
  }
}

test "the camera is near at every meeting, glides, and ends on every trail" (
  couple: Couple,
  aim: Aim,
) {
  set_time_limit(120s)
  expect_good_camera_work(Film(Encounter(couple, aim)))
}

// Few generated aims tangle for long, or only just part the stars.
test "the camera does as well for aims that are spread over the middle of the map" {
  set_time_limit(120s)
  couple = each(Couple.twins, Couple.uneven, Couple.oval)
  for i in 0..300 {
    aim = Aim { angle: i * 7549 % 30_000 - 15_000, speed: 19_000 - i * 60 }
    expect_good_camera_work(Film(Encounter(couple, aim)))
  }
}

test "an undecided film doesn't start to pull back during a meeting just before year 2,900" {
  film = Film(Encounter(:oval, Aim { angle: 14_091, speed: 1558 }))
  expect film.seconds() - last_meeting_seconds(film.frames) < 1.5 and widest_meeting(film) < 350.0
  expect_good_camera_work(film)
}
