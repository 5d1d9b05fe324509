import test_tabs { BrowserTab, css, wait }
import ./helpers {
  click_and_skip, first_listed, ghost_line, goals_met, listed_throws, map, no_throws, number_in,
  on_map, open_sized, red_ghost, red_goal, shown_aim, sky, throw_and_pin, throw_and_skip,
  throw_count, verdict, year_on_clock,
}
import ./rules/vector { Vector }

with test_tabs

const whole_page = css(".page")

// A spot is counted from the top left corner of the page, so it doesn't change with scrolling.
fn spot_in(tab: BrowserTab, target: Str, pixel: (F64, F64)) -> Vector {
  (box, page) = (tab.bounding_box(target), tab.bounding_box(whole_page))
  Vector { x: box.x + pixel.0 - page.x, y: box.y + pixel.1 - page.y }
}

fn dot_spot(tab: BrowserTab, degrees: F64, speed: F64) -> Vector {
  spot_in(tab, map, on_map(tab, degrees, speed))
}

fn right_end(tab: BrowserTab, target: Str) -> Vector {
  box = tab.bounding_box(target)
  spot_in(tab, target, (box.width - 10.0, box.height / 2.0))
}

// Scrolls until a spot is this far from the top of the screen, or as near as it goes. Returns where
// it is on the screen. The wheel is turned over the title, since it would zoom the map.
fn scroll_until(tab: BrowserTab, spot: Vector, height: F64) -> Vector {
  tab.hover(css("h1"))
  tab.scroll_by(css("h1"), 0.0, spot.y + tab.bounding_box(whole_page).y - height)
  spot + Vector { y: tab.bounding_box(whole_page).y }
}

// These press whatever is at a place on the screen.
fn tap_at(tab: BrowserTab, place: Vector) {
  tab.finger_down(whole_page, place.x, place.y - tab.bounding_box(whole_page).y)
  tab.finger_up()
}

fn click_at(tab: BrowserTab, place: Vector) {
  tab.point_at(whole_page, place.x, place.y - tab.bounding_box(whole_page).y)
  tab.pointer_down()
  tab.pointer_up()
}

fn double_click_at(tab: BrowserTab, place: Vector) {
  tab.point_at(whole_page, place.x, place.y - tab.bounding_box(whole_page).y)
  tab.double_click(whole_page)
}

// The film is just starting, however far the last one had got, and the sky is in view.
fn expect_film_from_start(tab: BrowserTab, has_waited: Bool = false) {
  expect tab.is_visible("Pause") and verdict(tab) == [] and tab.bounding_box(sky).y > -1.0
  expect number_in(tab.value("Place in the encounter")) < 100
  expect has_waited or year_on_clock(tab) == 0
}

test "a tap on a survey's dot doesn't also press Throw" {
  set_time_limit(120s)
  tab = open_sized(390, true, height: 844)
  tab.click("Survey")
  wait(3s)
  tap_at(tab, scroll_until(tab, dot_spot(tab, -4.0, 7.0), 670.0))
  expect_film_from_start(tab)
  tab.tap("Skip to the end")
  expect throw_count(tab) == "2,000 throws" and goals_met(tab) == []
  expect listed_throws(tab) == [no_throws]
}

test "a tap on the ghost's dot doesn't also unpin it" {
  tab = open_sized(390, true, height: 844, address: "/?throw=twins_20000_15000&ghost=30000_3000")
  wait(each(0s, 7s))  // The link's notice goes after five.
  pinned = ghost_line(tab)
  tap_at(tab, scroll_until(tab, dot_spot(tab, 30.0, 3.0), 734.0))
  expect_film_from_start(tab)
  expect shown_aim(tab) == ("30.000", "3.000")
  tab.reload()
  expect ghost_line(tab) == pinned and pinned.ends_with(" 30.000° at 3.000 km/s")
}

test "a double click on a dot, a listed throw or a met goal plays its film" {
  chosen = each(map, first_listed, red_goal)
  (width, height) = if chosen == map { (1280, 560) } else { (940, 950) }
  tab = open_sized(width, false, height: height)
  throw_and_skip(tab, "-4", "7")
  double_click_at(
    tab,
    if chosen == map {
      scroll_until(tab, dot_spot(tab, -4.0, 7.0), 0.0)
    } else {
      scroll_until(tab, right_end(tab, chosen), 860.0)
    },
  )

  expect_film_from_start(tab)
  expect shown_aim(tab) == ("-4.000", "7.000") and throw_count(tab) == "1 throw"
}

type Gesture = tap | double_tap | double_click | slow_double_click

// A hand never comes back to quite the same place.
fn make(gesture: Gesture, tab: BrowserTab, place: Vector) {
  match gesture {
    :tap => tap_at(tab, place)
    :double_tap => {
      tap_at(tab, place)
      tap_at(tab, place + Vector { x: -14.0, y: -8.0 })
    }
    :double_click => double_click_at(tab, place)
    :slow_double_click => {
      click_at(tab, place)
      wait(450ms)
      click_at(tab, place + Vector { x: -2.0 })
    }
  }
}

// The heights on the screen that a spot can be scrolled to, this far apart.
fn heights_for(tab: BrowserTab, spot: Vector, screen_height: Int, step: Int) -> List<F64> {
  highest = max(scroll_until(tab, spot, 0.0).y, 20.0).ceil().to_int_clamped()
  lowest = min(spot.y.to_int_clamped(), screen_height - 5)
  expect highest <= lowest
  List.filled_by((lowest - highest) / step + 1, i => F64(lowest - i * step))
}

// All that a player has, and every setting that a stray press could change.
fn belongings(tab: BrowserTab) -> List<Text> {
  (degrees, speed) = shown_aim(tab)
  tab.texts(css("#throw-count, .throws li, .met strong, .pinned p, [aria-selected=true]"))
    + [degrees, speed, tab.value("Step"), "{tab.count(css("[aria-pressed=true], dialog"))}"]
}

fn expect_only_replays(tab: BrowserTab, spot: Vector, gesture: Gesture, heights: [F64]) {
  before = belongings(tab)
  for height in heights {
    make(gesture, tab, scroll_until(tab, spot, height))
    expect_film_from_start(tab, has_waited: gesture is :slow_double_click)
    tab.click("Skip to the end")
    expect (height, belongings(tab)) == (height, before)
  }
}

test "at any height on a touch screen, a tap on a dot replays it and does nothing else" {
  set_time_limit(180s)
  (width, height) = each((390, 844), (360, 640), (820, 1100))
  tab = open_sized(width, true, height: height)
  throw_and_pin(tab, "-4", "7")
  spot = dot_spot(tab, -4.0, 7.0)
  expect_only_replays(tab, spot, :tap, heights_for(tab, spot, height, 20))
  expect shown_aim(tab) == ("-4.000", "7.000") and throw_count(tab) == "1 throw"
  expect ghost_line(tab) == red_ghost
}

// On the tallest screen nothing has to scroll, so that tests the guard in `mapping.lift`.
test "however the page is scrolled, pressing a dot, a listed throw or a goal twice only replays it" {
  set_time_limit(180s)
  (width, height, gesture) = each(
    (390, 844, Gesture.double_tap),
    (820, 1800, Gesture.double_tap),
    (1280, 560, Gesture.double_click),
    (940, 950, Gesture.double_click),
    (600, 700, Gesture.slow_double_click),
  )

  tab = open_sized(width, gesture is :double_tap, height: height)
  throw_and_pin(tab, "-4", "7")
  for spot in [dot_spot(tab, -4.0, 7.0), right_end(tab, first_listed), right_end(tab, red_goal)] {
    expect_only_replays(tab, spot, gesture, heights_for(tab, spot, height, 45))
  }
}

test "a double click on Throw or a nudge presses nothing else as the sky comes into view" {
  set_time_limit(180s)
  (button, aim) = each(("Throw", ("-4.000", "7.000")), ("Faster", ("-4.000", "7.001")))
  tab = open_sized(390, false, height: 844)
  throw_and_pin(tab, "-4", "7")
  spot = right_end(tab, button)
  for height in heights_for(tab, spot, 844, 60) {
    double_click_at(tab, scroll_until(tab, spot, height))
    expect_film_from_start(tab)
    expect shown_aim(tab) == aim and ghost_line(tab) == red_ghost
    click_and_skip(tab, red_goal)
  }
}

test "what has come under the pointer can be pressed after half a second, or after another press" {
  tab = open_sized(390, true, height: 844)
  throw_and_skip(tab, "-4", "7")
  place = scroll_until(tab, dot_spot(tab, -4.0, 7.0), 670.0)
  tap_at(tab, place)
  match each("wait", "tap", "key") {
    "wait" => wait(510ms)
    "tap" => tab.tap("Pause")
    else => tab.press("p")
  }

  tap_at(tab, place)
  expect throw_count(tab) == "2 throws"
}

test "a press holds the shield up until it's let go, even if that's off its edge" {
  patch = css(".shield")
  tab = open_sized(390, false, height: 844)
  throw_and_skip(tab, "-4", "7")
  click_at(tab, scroll_until(tab, dot_spot(tab, -4.0, 7.0), 670.0))
  tab.pointer_down()
  tab.point_at(patch, 32.0, -100.0)
  wait(1s)
  expect tab.count(patch) == 1
  tab.pointer_up()
  wait(510ms)
  expect tab.count(patch) == 0
}
