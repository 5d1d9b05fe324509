import test_tabs { css, wait }
import ./helpers {
  click_map, is_aimed_near, listed_throws, map, map_color, on_map, open_page, shown_aim,
  throw_and_skip, throw_at, throw_count, type_aim, verdict, year_on_clock,
}

with test_tabs

test "each throw's dot is at its aim, in its ending's color, and is counted in the legend" {
  tab = open_page()
  expect throw_count(tab) == "0 throws" and tab.count(css(".welcome")) == 1
  throws = [
    (-4.0, 5.0, "#ff5468"),
    (-14.0, 5.0, "#ff5468"),
    (-4.0, 12.0, "#ffc857"),
    (-14.0, 12.0, "#6fe3ff"),
    (30.0, 12.0, "#3f7de0"),
    (10.0, 17.0, "#5cc94a"),
    (-10.0, 17.0, "#d98cff"),
    (-24.0, 2.0, "#666b7d"),
  ]
  for (degrees, speed, _) in throws { throw_and_skip(tab, "{degrees}", "{speed}") }

  for (degrees, speed, color) in throws {
    expect map_color(tab, on_map(tab, degrees, speed)) == color
  }

  expect map_color(tab, on_map(tab, 14.0, 5.0)) == "clear"
  expect throw_count(tab) == "8 throws" and tab.count(css(".welcome")) == 0
  expect tab.texts(css(".legend li")) == [
    "Stole red 2", "Stole gold 1", "Tightened 1", "Held steady 1", "Loosened 1", "Scattered 1",
    "Undecided 1",
  ]
}

test "a dot of mine has a white rim, and then one in the sky's color" {
  tab = open_page()
  tab.resize(1280, 800, pixel_ratio: 2.0)
  throw_and_skip(tab, "0", "10")
  (x, y) = on_map(tab, 0.0, 10.0)
  expect map_color(tab, (x + 5.25, y)) == "#ffffff" and map_color(tab, (x + 6.5, y)) == "#05060f"
}

test "a dancing dot is drawn as a blank ring, until its verdict" {
  tab = open_page()
  throw_at(tab, "-4", "5")
  wait(1s)
  expect throw_count(tab) == "1 throw" and tab.count(css(".dancing")) == 1
  expect map_color(tab, on_map(tab, -4.0, 5.0)) == "clear"
  wait(8s)
  expect throw_count(tab) == "1 throw" and tab.count(css(".dancing")) == 0
  expect map_color(tab, on_map(tab, -4.0, 5.0)) == "#ff5468"
}

test "a click near a dot replays exactly that throw, and adds nothing" {
  tab = open_page()
  throw_and_skip(tab, "-10.003", "2.007")
  first_time = verdict(tab)
  throw_and_skip(tab, "-4", "12")
  (x, y) = on_map(tab, -10.0, 2.0)
  click_map(tab, (x + 4.0, y - 3.0))
  expect tab.texts(css(".readout p:first-child")) == [listed_throws(tab)[1]]
  expect tab.texts(css(".readout p"))[0].ends_with(" -10.003° at 2.007 km/s")
  tab.click("Skip to the end")
  expect verdict(tab) == first_time and shown_aim(tab) == ("-10.003", "2.007")
  expect throw_count(tab) == "2 throws"
}

test "pointing at a dot gives its years, and its orbit if it has a pair" {
  tab = open_page()
  for (degrees, speed, title, figures) in [
    (18.5, 2.4, "Tightened 18.500° at 2.400 km/s", "301 years, orbit of 2.6 AU"),
    (-30.0, 2.0, "Stole red -30.000° at 2.000 km/s", "2,478 years, orbit of 8.3 AU"),
    (-24.0, 2.0, "Undecided -24.000° at 2.000 km/s", "3,000 years"),
  ] {
    throw_and_skip(tab, "{degrees}", "{speed}")
    (x, y) = on_map(tab, degrees, speed)
    tab.point_at(map, x, y)
    expect tab.texts(css(".readout p")) == [title, figures]
  }
}

test "choosing the dancing dot starts its dance again, and keeps its ending quiet" {
  tab = open_page()
  throw_and_skip(tab, "20", "12")
  throw_at(tab, "-30.003", "2.001")
  wait(1s)
  if each(true, false) {
    click_map(tab, on_map(tab, -30.0, 2.0))
  } else {
    tab.press_in(map, "enter")
  }

  expect shown_aim(tab) == ("-30.003", "2.001") and throw_count(tab) == "2 throws"
  expect year_on_clock(tab) == 0
  expect listed_throws(tab)[0] == "Dancing… -30.003° at 2.001 km/s"
  expect tab.count(css(".readout")) == 0
}

test "a click on an empty place aims there, and moves the crosshair" {
  tab = open_page()
  (x, y) = on_map(tab, 20.0, 15.0)
  click_map(tab, (x, y))
  expect is_aimed_near(tab, 20.0, 15.0) and throw_count(tab) == "0 throws"
  (frame, crosshair) = (tab.bounding_box(map), tab.bounding_box(css(".crosshair")))
  expect (crosshair.x + crosshair.width / 2.0 - frame.x).is_near(x, 1.5)
  expect (crosshair.y + crosshair.height / 2.0 - frame.y).is_near(y, 1.5)
}

test "a right click on the map, as when saving its picture, leaves the dance alone" {
  tab = open_page()
  tab.click("Throw")
  tab.right_click(map)
  expect shown_aim(tab) == ("-14.000", "2.500")
  expect listed_throws(tab) == ["Dancing… -14.000° at 2.500 km/s"]
}

test "zooming keeps the crosshair's dot in place, and relabels the axes" {
  tab = open_page()
  throw_and_skip(tab, "-4", "5")
  throw_and_skip(tab, "-4", "12")
  expect tab.texts(css(".angles span")) == ["-20°", "0°", "20°"]
  tab.click("Zoom in")
  tab.click("Zoom in")
  expect map_color(tab, on_map(tab, -4.0, 12.0)) == "#ffc857"
  expect map_color(tab, on_map(tab, -4.0, 5.0)) == "clear"
  expect tab.texts(css(".angles span")) == ["-10°", "-5°", "0°", "5°"]
  expect tab.texts(css(".speeds span")) == ["10", "11", "12", "13"]

  // A place that was 20 degrees to the right is now 5.
  click_map(tab, on_map(tab, 16.0, 12.0))
  expect is_aimed_near(tab, 1.0, 12.0)
}

test "a drag pans the map, and chooses nothing" {
  tab = open_page()
  throw_and_skip(tab, "-4", "12")
  tab.click("Zoom in")
  (x, y) = on_map(tab, -4.0, 12.0)
  tab.point_at(map, x, y)
  tab.pointer_down()
  tab.point_at(map, x + 40.0, y + 30.0)
  tab.pointer_up()
  expect map_color(tab, (x + 40.0, y + 30.0)) == "#ffc857" and map_color(tab, (x, y)) == "clear"
  expect verdict(tab) != [] and shown_aim(tab) == ("-4.000", "12.000")
}

test "the wheel and the keys zoom, and Enter replays the dot nearest to the aim" {
  tab = open_page()
  throw_and_skip(tab, "-4", "5")
  throw_and_skip(tab, "-4", "12")
  expect tab.is_disabled("Zoom out")
  tab.scroll_by(map, 0.0, -200.0)
  expect tab.is_enabled("Zoom out")
  tab.press_in(map, "0")
  expect tab.is_disabled("Zoom out")
  type_aim(tab, "0", "6")
  tab.press_in(map, "enter")
  expect shown_aim(tab) == ("-4.000", "5.000") and throw_count(tab) == "2 throws"
}

test "the axes' labels are level with the aims that they name" {
  tab = open_page()
  frame = tab.bounding_box(map)
  (x, y) = on_map(tab, 20.0, 15.0)
  (angle, speed) = (
    tab.bounding_box(css(".angles span", text: "20°")),
    tab.bounding_box(css(".speeds span", text: "15")),
  )
  expect (angle.x + angle.width / 2.0 - frame.x).is_near(x, 1.5)
  expect (speed.y + speed.height / 2.0 - frame.y).is_near(y, 1.5)
}
