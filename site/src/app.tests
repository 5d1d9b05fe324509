import test_tabs { BrowserTab, css, wait }
import ./helpers {
  goals_in_verdict, map, open_page, open_sized, shown_aim, sky, standing, survey_briefly,
  throw_and_skip, throw_at, type_aim, verdict, year_on_clock,
}

with test_tabs

test "a throw plays out, and only then is its ending told" {
  tab = open_page()
  throw_at(tab, "-4", "5")
  wait(1s)
  expect verdict(tab) == []
  wait(8s)
  expect verdict(tab) == [
    "You leave with the red star",
    "Gold escapes after 34 years. You and red share an orbit of 5.4 AU.",
  ]
  expect year_on_clock(tab) == 34
}

test "an encounter that outlasts the clock is undecided" {
  tab = open_page()
  throw_at(tab, "-24", "2")
  wait(12s)
  expect verdict(tab)
    == ["Undecided", "The clock ran out at 3,000 years, and no ending was certain yet."]
  expect year_on_clock(tab) == 3000
}

test "a verdict tells of scattered stars or a steady couple, with any goal that it won" {
  tab = open_page()
  throw_and_skip(tab, "-10", "17")
  expect verdict(tab)
    == ["Everyone leaves alone", "After 33 years all three are flying apart, and no two are bound."]
  expect goals_in_verdict(tab) == ["Goal: Heartbreaker"]
  throw_and_skip(tab, "30", "3")
  expect verdict(tab) == [
    "The couple holds steady",
    "You escape after 119 years. Red and gold, who began at 10 AU, share an orbit of 10.1 AU.",
  ]
  expect goals_in_verdict(tab) == []
}

test "the right button does nothing on any canvas, whatever is on the stage" {
  tab = open_page()
  throw_and_skip(tab, "0", "10")
  for button in ["Throw", "Skip to the end", "Aim again"] {
    tab.click(button)
    before = (tab.texts(css(".stage, .throws")), shown_aim(tab))
    for canvas in [sky, map] {
      // The middle of the map has a dot, and the other place is a gap.
      box = tab.bounding_box(canvas)
      for fraction in [0.5, 0.3] {
        tab.point_at(canvas, box.width * fraction, box.height * fraction)
        tab.right_click(canvas)
        expect (tab.texts(css(".stage, .throws")), shown_aim(tab)) == before
      }
    }
  }
}

test "the page fits a phone, and the clock is clear of the playback buttons" {
  set_time_limit(120s)
  tab = open_sized(each(320, 360, 390), each(false, true))
  survey_briefly(tab)
  throw_at(tab, "-35.888", "18.888")
  for part in [
    css("html"), css("[role=tablist]"), css(".controls"), css(".map"), "Aim in °", "Speed in km/s",
  ] {
    expect not tab.overflows_horizontally(part)
  }

  for part in [css(".playback"), "Aim again"] {
    expect not tab.bounding_box(css(".clock")).overlaps(tab.bounding_box(part))
  }
}

test "on a phone, a finger can slide the film back" {
  tab = open_sized(each(320, 390), true)
  throw_and_skip(tab, "-4", "5")
  slider = tab.bounding_box("Place in the encounter")
  expect slider.width >= 100.0 and not slider.overlaps(tab.bounding_box(sky))
  tab.finger_down("Place in the encounter", slider.width - 8.0, slider.height / 2.0)
  tab.finger_move("Place in the encounter", 0.0, slider.height / 2.0)
  tab.finger_up()
  expect year_on_clock(tab) == 0 and verdict(tab) == []
}

test "random use never breaks the page" {
  set_time_limit(180s)
  open_page().run_random_steps(40)
}

// What's on the stage and under it. Each has to be inside the page, and clear of all the others.
const parts = css(
  ".clock p, .verdict h2, .verdict p, .badge, .floor :is(button, input, select), .advice:not(:empty), .pinned > *"
)

fn expect_room_for_all(tab: BrowserTab, width: Int) {
  expect not tab.overflows_horizontally(css("html"))
  boxes = tab.bounding_boxes(parts)
  expect boxes.size >= 20
  for i, box in boxes {
    expect 0.0 <= box.x and box.x + box.width <= F64(width)
    expect boxes[..i].filter(other => box.overlaps(other)).map(other => (box, other)) == []
  }
}

test "at any width, a nudge and its parting fit, the sky keeps its size, and the slider goes back" {
  set_time_limit(180s)
  (width, is_touch) = each((320, false), (320, true), (390, true), (580, true), (1280, false))
  tab = open_sized(width, is_touch)
  size = tab.bounding_box(sky)
  throw_and_skip(tab, "18.5", "2.4")
  for button in ["Pin as ghost", "Aim up", "Skip to the end"] {
    tab.click(button)
    wait(600ms)
    expect_room_for_all(tab, width)
    expect (tab.bounding_box(sky).width, tab.bounding_box(sky).height) == (size.width, size.height)
  }

  expect standing(tab) == "Parted in year 291"
  if is_touch { tab.tap("Place in the encounter") } else { tab.click("Place in the encounter") }
  expect standing(tab) == "With the ghost"
  type_aim(tab, "x", "y")
  expect_room_for_all(tab, width)
}
