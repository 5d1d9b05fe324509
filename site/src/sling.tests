import test_tabs { BrowserTab, css, wait }
import ./helpers {
  is_aimed_near, on_sky, open_page, point_at_sky, shown_aim, sky, throw_count, verdict,
  year_on_clock,
}

with test_tabs

// The newcomer is at x = -40, so this is an arrow of 25 AU at 16.26 degrees.
fn draw_arrow(tab: BrowserTab) {
  point_at_sky(tab, -35.0, 0.0)
  tab.pointer_down()
  point_at_sky(tab, -16.0, 7.0)
}

test "the stars are drawn where they start, each in its color" {
  tab = open_page()
  wait(1s)
  (x, y) = on_sky(tab, 20.0, 5.0)
  red = tab.color_at(sky, x - 4.5, y - 1.0)
  expect red.r > 240 and red.g < 150
  gold = tab.color_at(sky, x + 4.5, on_sky(tab, 20.0, -5.0).1)
  expect gold.r > 240 and gold.g > 180 and gold.b < 170
  blue = tab.color_at(sky, on_sky(tab, -40.0, 0.0).0 - 4.5, on_sky(tab, -40.0, 0.0).1)
  expect blue.b > 240 and blue.r < 170
}

// The pair turns counterclockwise, so red has come from the right and gold from the left.
test "each of the pair has its tail behind it" {
  tab = open_page()
  wait(1s)
  (x, y) = on_sky(tab, 25.0, 0.0)
  right = tab.color_at(sky, x, y)
  left = tab.color_at(sky, on_sky(tab, 15.0, 0.0).0, y)
  expect right.a > 100 and left.a > 100 and left.g > right.g + 30
}

test "a drag aims, draws its arrow, and throws when it's let go" {
  tab = open_page()
  (x, y) = on_sky(tab, -28.0, 3.5)
  expect tab.color_at(sky, x, y).a < 50
  draw_arrow(tab)
  wait(400ms)
  expect is_aimed_near(tab, 16.26, 10.0) and year_on_clock(tab) is none
  expect tab.color_at(sky, x, y).a > 150
  tab.pointer_up()
  expect year_on_clock(tab) is not none and throw_count(tab) == "1 throw"
}

test "a key that throws during a drag makes the only throw" {
  tab = open_page()
  draw_arrow(tab)
  tab.press("t")
  point_at_sky(tab, -16.0, -7.0)
  tab.pointer_up()
  expect throw_count(tab) == "1 throw"
    and is_aimed_near(tab, 16.26, 10.0)
    and year_on_clock(tab) is not none
}

test "a tap aims without throwing" {
  tab = open_page()
  point_at_sky(tab, -16.0, -7.0)
  tab.pointer_down()
  tab.pointer_up()
  expect is_aimed_near(tab, -16.26, 10.0) and year_on_clock(tab) is none
}

test "Escape takes a drag back" {
  tab = open_page()
  before = shown_aim(tab)
  draw_arrow(tab)
  tab.press("escape")
  tab.pointer_up()
  expect shown_aim(tab) == before and year_on_clock(tab) is none
}

test "a drag is taken back when the window loses the focus" {
  tab = open_page()
  draw_arrow(tab)
  expect tab.texts(css(".caption")) == ["Let go to throw, or press Esc to think again."]
  tab.hide()
  tab.show()
  tab.pointer_up()
  expect throw_count(tab) == "0 throws" and shown_aim(tab) == ("-14.000", "2.500")
}

test "a touch that's interrupted, or joined by a second finger, throws nothing" {
  tab = open_page()
  before = shown_aim(tab)
  tab.finger_down(sky, 200.0, 200.0)
  tab.finger_move(sky, 400.0, 150.0)
  expect shown_aim(tab) != before
  if each(true, false) {
    tab.cancel_touch()
  } else {
    tab.finger_down(sky, 500.0, 200.0, finger: 2)
    tab.finger_up(2)
    tab.finger_up()
  }

  expect shown_aim(tab) == before and year_on_clock(tab) is none
}

test "a tap is ignored during the dance, and afterward goes back to the same aim" {
  tab = open_page()
  draw_arrow(tab)
  tab.pointer_up()
  thrown = shown_aim(tab)
  tab.click(sky)
  expect year_on_clock(tab) is not none
  wait(10s)
  expect verdict(tab) != []
  tab.click(sky)
  expect shown_aim(tab) == thrown and year_on_clock(tab) is none
}
