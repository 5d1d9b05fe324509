import test_tabs
import ../helpers {
  click_and_skip, goals_met, listed_throws, open_page, red_goal, throw_and_skip, throw_count,
  type_aim, verdict,
}

with test_tabs

test "only the latest 30 throws are listed, and an older one keeps its goal" {
  set_time_limit(120s)
  tab = open_page()
  throw_and_skip(tab, "-4", "7")
  type_aim(tab, "36", "19")
  for _ in 0..30 { click_and_skip(tab, "Throw") }
  expect listed_throws(tab) == List.filled(30, "Held steady 36.000° at 19.000 km/s")
  expect throw_count(tab) == "31 throws" and goals_met(tab) == ["Steal the red star"]
  click_and_skip(tab, red_goal)
  expect verdict(tab)[1] == "Gold escapes after 33 years. You and red share an orbit of 6.3 AU."
  expect throw_count(tab) == "31 throws"
}
