import test_tabs { css, role, wait }
import ./helpers {
  choose_couple, listed_throws, map_color, on_map, open_page, shown_aim, throw_and_skip, throw_at,
  throw_count, verdict, year_on_clock,
}

with test_tabs

test "each couple has its own map, its own goals and its own endings" {
  tab = open_page()
  throw_at(tab, "-4", "5")
  choose_couple(tab, "Long swing")
  expect throw_count(tab) == "0 throws" and year_on_clock(tab) is none
  expect map_color(tab, on_map(tab, -4.0, 5.0)) == "clear"
  throw_and_skip(tab, "-5", "2")
  expect verdict(tab).last()
    == "You escape after 1,606 years. Red and gold, who began at 10 AU, share an orbit of 9.1 AU."
  expect tab.texts(role(:tab)) == ["Twins 1/8", "Odd couple 0/8", "Long swing 0/8"]
  choose_couple(tab, "Twins")
  expect listed_throws(tab) == ["Stole red -4.000° at 5.000 km/s"]
}

test "leaving a couple stops its survey, and none of it lands on the next map" {
  tab = open_page()
  tab.click("Survey")
  wait(100ms)
  choose_couple(tab, "Odd couple")
  wait(2s)
  expect throw_count(tab) == "0 throws" and tab.is_visible("Survey")
}

test "another couple keeps the aim and shows its whole map, and the same one changes nothing" {
  angles = css(".angles span")
  whole_map: List<Text> = ["-20°", "0°", "20°"]
  tab = open_page()
  throw_and_skip(tab, "-4", "7")
  for _ in 0..2 { tab.click("Zoom in") }
  for _ in 0..2 {
    expect tab.texts(angles) == ["-10°", "-5°", "0°", "5°"]
    expect verdict(tab).first() == "You leave with the red star"
    choose_couple(tab, "Twins")
  }

  choose_couple(tab, "Odd couple")
  expect tab.texts(angles) == whole_map and year_on_clock(tab) is none
  expect shown_aim(tab) == ("-4.000", "7.000")
  choose_couple(tab, "Twins")
  expect tab.texts(angles) == whole_map and tab.is_disabled("Zoom out")
  expect throw_count(tab) == "1 throw" and map_color(tab, on_map(tab, -4.0, 7.0)) == "#ff5468"
}
