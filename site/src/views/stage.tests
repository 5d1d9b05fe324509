import test_tabs { BrowserTab, TestColor }
import ../helpers { open_page, throw_and_skip }
import ../rules/aim { Aim }
import ../rules/camera { Camera }
import ../rules/encounter { Encounter }
import ../rules/film { Film }
import ../rules/sky { Star }

with test_tabs

// Which star's color this is, if any.
fn star_for(color: TestColor) -> Star? {
  if color.a < 60 { return none }
  if color.b > color.r + 30 { return :blue }
  if color.r <= color.b + 30 { return none }
  if color.g > color.b + 30 { :gold } else { :red }
}

// The color of the most opaque pixel around a point, since a trail is only one pixel wide.
fn color_near(tab: BrowserTab, point: Vector) -> TestColor {
  around = List.filled_by(
    9,
    i => tab.color_at(helpers.sky, point.x + F64(i % 3 - 1), point.y + F64(i / 3 - 1)),
  )
  around.max_by(color => color.a) else panic("there are nine")
}

// Where trails cross, their colors mix.
fn is_crossed(pixel: Vector, star: Star, film: Film, camera: Camera) -> Bool {
  film.frames.any(frame => {
    (a, b) = frame.sky.others(star)
    [a, b].any(other => (camera.pixel_of(other.position) - pixel).length() < 8.0)
  })
}

test "each star's trail follows its own path in its own color, and none is drawn ahead of time" {
  tab = open_page()
  throw_and_skip(tab, "-4", "5")
  film = Film(Encounter(:twins, Aim { angle: -4000, speed: 5000 }))
  box = tab.bounding_box(helpers.sky)
  at_end = Camera.showing(film.region_at(film.seconds()), box.width, box.height)
  for star in Star.all {
    var checked = 0
    for i in 8..film.frames.size by 25 {
      pixel = at_end.pixel_of(film.frames[i].sky.body(star).position)
      if is_crossed(pixel, star, film, at_end) { continue }
      expect star_for(color_near(tab, pixel)) == star
      checked += 1
    }

    expect checked >= 2
  }

  tab.type("Place in the encounter", "0")
  at_start = Camera.showing(film.region_at(0.0), box.width, box.height)
  expect star_for(color_near(tab, at_start.pixel_of(film.frames[30].sky.blue.position))) is none
}
