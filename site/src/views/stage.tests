import test_tabs { BrowserTab, TestColor, open_tab, wait }
import ../helpers {
  open_page, open_sized, throw_and_pin, throw_and_skip, throw_at, type_aim, verdict, year_on_clock,
}
import ../rules/aim { Aim }
import ../rules/camera { Camera }
import ../rules/couple { Couple }
import ../rules/encounter { Encounter }
import ../rules/film { Film }
import ../rules/sky { Star }
import ../rules/vector { Vector }

with test_tabs

// Which star's color this is, if any.
fn star_for(color: TestColor) -> Star? {
  if color.a < 60 { return none }
  if color.b > color.r + 30 { return :blue }
  if color.r <= color.b + 30 { return none }
  if color.g > color.b + 30 { :gold } else { :red }
}

// The color of the most opaque pixel around a point, since a trail is only one pixel wide.
fn color_near(tab: BrowserTab, point: Vector) -> TestColor {
  around = List.filled_by(
    9,
    i => tab.color_at(helpers.sky, point.x + F64(i % 3 - 1), point.y + F64(i / 3 - 1)),
  )
  around.max_by(color => color.a) else panic("there are nine")
}

// Where trails cross, their colors mix.
fn is_crossed(pixel: Vector, star: Star, film: Film, camera: Camera) -> Bool {
  film.frames.any(frame => {
    (a, b) = frame.sky.others(star)
    [a, b].any(other => (camera.pixel_of(other.position) - pixel).length() < 8.0)
  })
}

test "each star's trail follows its own path in its own color, and none is drawn ahead of time" {
  tab = open_page()
  throw_and_skip(tab, "-4", "5")
  film = Film(Encounter(:twins, Aim { angle: -4000, speed: 5000 }))
  box = tab.bounding_box(helpers.sky)
  at_end = Camera.showing(film.camera_path.region_at(film.seconds()), box.width, box.height)
  for star in Star.all {
    var checked = 0
    for i in 8..film.frames.size by 25 {
      pixel = at_end.pixel_of(film.frames[i].sky.body(star).position)
      if is_crossed(pixel, star, film, at_end) { continue }
      expect star_for(color_near(tab, pixel)) == star
      checked += 1
    }

    expect checked >= 2
  }

  tab.type("Place in the encounter", "0")
  at_start = Camera.showing(film.camera_path.region_at(0.0), box.width, box.height)
  expect star_for(color_near(tab, at_start.pixel_of(film.frames[30].sky.blue.position))) is none
}

fn twins_film(angle: Int, speed: Int) -> Film { Film(Encounter(:twins, Aim { angle, speed })) }

// Slides to the first place in this year or after it. Returns the film's time there.
fn slide_to(year: F64, tab: BrowserTab, film: Film) -> F64 {
  for place in 0..=1000 {
    seconds = F64(place) / 1000.0 * film.seconds()
    if film.exact_year_at(seconds) < year { continue }
    tab.type("Place in the encounter", "{place}")
    return seconds
  }

  panic("the film ends sooner")
}

fn camera_at(seconds: F64, tab: BrowserTab, film: Film) -> Camera {
  box = tab.bounding_box(helpers.sky)
  Camera.showing(film.camera_path.region_at(seconds), box.width, box.height)
}

// Whether there's a bright ring of this star's color round a point, and nothing as bright at it.
fn has_ring(tab: BrowserTab, camera: Camera, point: Vector, star: Star) -> Bool {
  center = camera.pixel_of(point)
  radius = (2.2 * camera.pixels_per_au.sqrt()).clamp(3.5, 7.5) + 4.0
  rim = [45.0, 135.0, 225.0, 315.0].map(
    degrees => color_near(tab, center + Vector.at_degrees(degrees) * radius)
  )
  rim.all(color => color.a > 170 and star_for(color) == star) and color_near(tab, center).a < 170
}

// Where a film drew a star in a year. It's found by the film's own time, as a viewer would.
fn drawn_in(year: F64, film: Film, star: Star) -> Vector {
  var early = 0.0, late = film.verdict_seconds
  for _ in 0..40 {
    middle = (early + late) / 2.0
    if film.exact_year_at(middle) < year { early = middle } else { late = middle }
  }

  film.position_at_second(late, star)
}

test "a ghost's hollow stars are where its film had them in that year, and go at its verdict" {
  set_time_limit(120s)
  (first, film) = (twins_film(-4000, 7000), twins_film(-14_000, 2500))
  tab = open_page()
  throw_and_pin(tab, "-4", "7")
  throw_at(tab, "-14", "2.5")
  tab.click("Pause")
  for year in [20.0, 100.0, 20.0] {
    seconds = slide_to(year, tab, film)
    camera = camera_at(seconds, tab, film)
    for star in Star.all {
      point = drawn_in(film.exact_year_at(seconds), first, star)
      expect has_ring(tab, camera, point, star) == (year == 20.0)
    }
  }

  // The trails stay, fainter than the film's own and no further than the verdict, until Unpin.
  camera = camera_at(slide_to(100.0, tab, film), tab, film)
  (on_trail, beyond) = (
    camera.pixel_of(drawn_in(32.0, first, :gold)),
    camera.pixel_of(first.position_at_second(first.seconds(), :gold)),
  )
  color = color_near(tab, on_trail)
  expect 40 < color.a < 100 and star_for(TestColor { ..color, a: 255 }) == :gold
  expect color_near(tab, beyond).a < 40
  tab.click("Unpin")
  expect color_near(tab, on_trail).a < 40
}

test "a ghost that outlasts the film stops with the clock" {
  (longer, film) = (twins_film(-14_000, 2500), twins_film(-4000, 7000))
  tab = open_page()
  throw_and_pin(tab, "-14", "2.5")
  throw_and_skip(tab, "-4", "7")
  camera = camera_at(film.seconds(), tab, film)
  for star in Star.all {
    expect has_ring(tab, camera, drawn_in(film.verdict_year, longer, star), star)
  }
}

test "a film keeps its pace and its camera with a ghost, and pinning or unpinning doesn't move it" {
  set_time_limit(120s)
  film = twins_film(-4000, 7000)
  (plain, haunted) = (open_page(), open_tab("/", browser: "other"))
  haunted.set_frame_rate(5)
  throw_and_pin(haunted, "-14", "2.5")
  wait(1s)
  for tab in [plain, haunted] { type_aim(tab, "-4", "7") }
  for tab in [plain, haunted] { tab.click("Throw") }
  for _ in 0..16 {
    wait(500ms)
    expect moment(haunted) == moment(plain)
  }

  expect verdict(haunted) != []
  for tab in [plain, haunted] { tab.type("Place in the encounter", "900") }
  seconds = 0.9 * film.seconds()
  for button in ["Pin as ghost", "Unpin"] {
    haunted.click(button)
    expect moment(haunted) == moment(plain)
    expect haunted.bounding_box(helpers.sky) == plain.bounding_box(helpers.sky)
    for star in Star.all {
      pixel = camera_at(seconds, plain, film).pixel_of(film.position_at_second(seconds, star))
      expect haunted.color_at(helpers.sky, pixel.x, pixel.y).a == 255
    }
  }
}

fn moment(tab: BrowserTab) -> (Int?, Text, List<Text>) {
  (year_on_clock(tab), tab.value("Place in the encounter"), verdict(tab))
}

test "in a fast throw, the stars are drawn apart as they meet, with their trails" {
  (couple, angle, speed) = each((Couple.uneven, 702, 16_486), (Couple.twins, 7000, 17_000))
  film = Film(Encounter(couple, Aim { angle, speed }))
  tab = open_page("/?throw={couple.name}_{angle}_{speed}")
  tab.click("Throw")
  tab.click("Pause")
  for year in [10.0, 13.0, 16.0] {
    seconds = slide_to(year, tab, film)
    camera = camera_at(seconds, tab, film)
    expect camera.width / camera.pixels_per_au <= 500.0
    for star in Star.all {
      pixel = camera.pixel_of(film.position_at_second(seconds, star))
      expect tab.color_at(helpers.sky, pixel.x, pixel.y).a == 255
    }

    expect star_for(color_near(tab, camera.pixel_of(film.position_in_year(2.0, :blue)))) == :blue
  }

  tab.click("Skip to the end")
  expect verdict(tab).first() == "Undecided" and year_on_clock(tab) == 3000
}

// The tests of the camera, in camera.tests, take this for granted.
test "in a window of 1,280 by 800, the sky is at most 754 pixels wide and at least 360 high" {
  box = open_sized(1280, each(false, true), height: 800).bounding_box(helpers.sky)
  expect box.width <= 754.0 and box.height >= 360.0
}
