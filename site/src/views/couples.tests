import test_tabs { role, wait }
import ../helpers {
  choose_couple, listed_throws, map_color, on_map, open_page, throw_and_skip, throw_at, throw_count,
  verdict, year_on_clock,
}

with test_tabs

test "each couple has its own map, its own goals and its own endings" {
  tab = open_page()
  throw_at(tab, "-4", "5")
  choose_couple(tab, "Long swing")
  expect throw_count(tab) == "0 throws" and year_on_clock(tab) is none
  expect map_color(tab, on_map(tab, -4.0, 5.0)) == "clear"
  throw_and_skip(tab, "-5", "2")
  expect verdict(tab).last()
    == "You escape after 1,606 years. Red and gold, who began at 10 AU, share an orbit of 9.1 AU."
  expect tab.texts(role(:tab)) == ["Twins 1/8", "Odd couple 0/8", "Long swing 0/8"]
  choose_couple(tab, "Twins")
  expect listed_throws(tab) == ["Stole red -4.000° at 5.000 km/s"]
}

test "leaving a couple stops its survey, and none of it lands on the next map" {
  tab = open_page()
  tab.click("Survey")
  wait(100ms)
  choose_couple(tab, "Odd couple")
  wait(2s)
  expect throw_count(tab) == "0 throws" and tab.is_visible("Survey")
}
