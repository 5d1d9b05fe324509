import test_tabs { BoundingBox, BrowserTab, css, wait }
import ./helpers {
  open_sized, standing, survey_briefly, throw_and_skip, throw_at, tightened_link, type_aim, verdict,
  year_on_clock,
}
import ./rules/aim { Aim }
import ./rules/camera { Camera, aiming_region }
import ./rules/couple { Couple }
import ./rules/sky { Star }

with test_tabs

test "the page fits a phone, and the clock is clear of the playback buttons" {
  set_time_limit(120s)
  tab = open_sized(each(320, 360, 390), each(false, true))
  survey_briefly(tab)
  throw_at(tab, "-35.888", "18.888")
  for part in [
    css("html"), css("[role=tablist]"), css(".controls"), css(".map"), "Aim in °", "Speed in km/s",
  ] {
    expect not tab.overflows_horizontally(part)
  }

  for part in [css(".playback"), "Aim again"] {
    expect not tab.bounding_box(css(".clock")).overlaps(tab.bounding_box(part))
  }
}

test "on a phone, a finger can slide the film back" {
  tab = open_sized(each(320, 390), true)
  throw_and_skip(tab, "-4", "5")
  slider = tab.bounding_box("Place in the encounter")
  expect slider.width >= 100.0 and not slider.overlaps(tab.bounding_box(helpers.sky))
  tab.finger_down("Place in the encounter", slider.width - 8.0, slider.height / 2.0)
  tab.finger_move("Place in the encounter", 0.0, slider.height / 2.0)
  tab.finger_up()
  expect year_on_clock(tab) == 0 and verdict(tab) == []
}

// What's on the stage and under it. Each has to be inside the page, and clear of all the others.
const stage_parts = css(
  ".clock p, .verdict h2, .verdict p, .badge, .floor :is(button, input, select), .advice:not(:empty), .pinned > *"
)

fn expect_room_for_all(tab: BrowserTab, width: Int) {
  expect not tab.overflows_horizontally(css("html"))
  boxes = tab.bounding_boxes(stage_parts)
  expect boxes.size >= 20
  for i, box in boxes {
    expect 0.0 <= box.x and box.x + box.width <= F64(width)
    expect boxes[..i].filter(other => box.overlaps(other)).map(other => (box, other)) == []
  }
}

test "at any width, a nudge and its parting fit, the sky keeps its size, and the slider goes back" {
  set_time_limit(180s)
  (width, is_touch) = each((320, false), (320, true), (390, true), (580, true), (1280, false))
  tab = open_sized(width, is_touch)
  size = tab.bounding_box(helpers.sky)
  throw_and_skip(tab, "18.5", "2.4")
  for button in ["Pin as ghost", "Aim up", "Skip to the end"] {
    tab.click(button)
    wait(600ms)
    expect_room_for_all(tab, width)
    expect (tab.bounding_box(helpers.sky).width, tab.bounding_box(helpers.sky).height)
      == (size.width, size.height)
  }

  expect standing(tab) == "Parted in year 291"
  if is_touch { tab.tap("Place in the encounter") } else { tab.click("Place in the encounter") }
  expect standing(tab) == "With the ghost"
  type_aim(tab, "x", "y")
  expect_room_for_all(tab, width)
}

fn is_inside(part: BoundingBox, whole: BoundingBox) -> Bool {
  whole.x <= part.x
    and part.x + part.width <= whole.x + whole.width
    and whole.y <= part.y
    and part.y + part.height <= whole.y + whole.height
}

fn screen_of(width: Int, height: Int) -> BoundingBox {
  BoundingBox { x: 0.0, y: 0.0, width: F64(width), height: F64(height) }
}

const notice = css(".toast")

test "on a phone, one tap on Throw plays a link while its notice is on show" {
  set_time_limit(120s)
  (width, height) = each((320, 640), (360, 640), (390, 740), (390, 844), (430, 932))
  (link, parting) = each((tightened_link, "Parted in year 291"), ("/?throw=twins_18501_2400", ""))
  tab = open_sized(width, true, height: height, address: link)
  button = tab.bounding_box("Throw")
  expect is_inside(button, screen_of(width, height))
  expect not button.overlaps(tab.bounding_box(notice))
  tab.tap("Throw")
  tab.tap("Skip to the end")
  expect verdict(tab)[1] == "Gold escapes after 306 years. You and red share an orbit of 5.1 AU."
  expect standing(tab) == parting
}

// Each star, with the nearest part of its glow, as it stands before a throw.
fn star_boxes(tab: BrowserTab, couple: Couple) -> List<BoundingBox> {
  box = tab.bounding_box(helpers.sky)
  camera = Camera.showing(aiming_region, box.width, box.height)
  launch = couple.launch(Aim { angle: 0, speed: 5000 })
  Star.all.map(star => {
    pixel = camera.pixel_of(launch.body(star).position)
    expect tab.color_at(helpers.sky, pixel.x, pixel.y).a == 255
    BoundingBox { x: box.x + pixel.x - 15.0, y: box.y + pixel.y - 15.0, width: 30.0, height: 30.0 }
  })
}

test "on any upright phone, any link shows its stars, its notice and Throw, clear of each other" {
  set_time_limit(180s)
  (width, height) = (each(320, 375, 430), each(640, 740, 830, 932))
  tab = open_sized(width, true, height: height)
  for (couple, ending) in [
    (Couple.twins, ""),
    (Couple.uneven, "&ghost=30000_3000"),
    (Couple.oval, "&ghost=x"),
  ] {
    tab.visit("/?throw={couple.name}_0_5000{ending}")
    wait(1s)
    parts = [tab.bounding_box("Throw"), tab.bounding_box(notice)]
    for i, part in parts + star_boxes(tab, couple) {
      expect is_inside(part, screen_of(width, height))
      expect not parts[..min(i, 2)].any(other => other.overlaps(part))
    }
  }
}

fn is_at_foot(box: BoundingBox, height: Int) -> Bool { box.y + box.height == F64(height - 16) }

test "a link's notice stays clear of Throw until it goes, and later ones are back at the foot" {
  tab = open_sized(390, true, height: 844, address: tightened_link)
  wait(2s)
  tab.tap("Share this aim")
  wait(1s)
  expect tab.count(notice) == 2
  expect not tab.bounding_box(css(".toasts")).overlaps(tab.bounding_box("Throw"))
  wait(3s)
  expect is_at_foot(tab.bounding_box(notice), 844)
}

test "a link's notice keeps off Throw as the page is scrolled, and is lifted no more once it has gone" {
  tab = open_sized(390, true, height: 740, address: tightened_link)
  for distance in [-30.0, 60.0, 60.0, 300.0] {
    tab.scroll_by(css(".page"), 0.0, distance)
    wait(400ms)
    expect not tab.bounding_box(notice).overlaps(tab.bounding_box("Throw"))
  }

  expect is_at_foot(tab.bounding_box(notice), 740)
  wait(5s)
  tab.tap("Share this aim")
  tab.scroll_by(css(".page"), 0.0, 100.0)
  wait(1s)
  expect is_at_foot(tab.bounding_box(notice), 740)
}

test "a link doesn't scroll a window that isn't an upright phone's" {
  (width, height) = each((844, 390), (1280, 500))
  tab = open_sized(width, true, height: height, address: tightened_link)
  wait(1s)
  expect tab.bounding_box(css(".page")).y == 0.0
}

test "a phone's link shows Throw after a reload from far down the page, with storage full" {
  tab = open_sized(390, true, height: 640, address: "/?throw=twins_0_5000")
  tab.focus("Zoom in")
  tab.set_storage_full(true)
  if each(true, false) { tab.reload() } else { tab.visit(tightened_link) }
  wait(1s)
  (button, covers) = (tab.bounding_box("Throw"), tab.bounding_boxes(css(".toast, #notices p")))
  expect covers.all(cover => is_inside(cover, screen_of(390, 640)))
  for part in star_boxes(tab, :twins) + [button] {
    expect is_inside(part, screen_of(390, 640)) and not covers.any(cover => cover.overlaps(part))
  }
}
