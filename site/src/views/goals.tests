import test_tabs { css }
import ../helpers {
  click_and_skip, click_map, goals_in_verdict, goals_met, on_map, open_page, red_goal, shown_aim,
  survey_briefly, throw_and_skip, throw_at, throw_count,
}

with test_tabs

test "a goal is met at the verdict and not before, and replays the throw that first met it" {
  tab = open_page()
  throw_at(tab, "-4", "5")
  expect goals_met(tab) == []
  tab.click("Skip to the end")
  expect goals_met(tab) == ["Steal the red star"]
  expect goals_in_verdict(tab) == ["Goal: Steal the red star"]

  throw_and_skip(tab, "-14", "5")
  expect goals_in_verdict(tab) == []
  throw_and_skip(tab, "-10", "12")
  tab.reload()
  expect goals_met(tab) == ["Steal the red star", "Matchmaker"]
  tab.click(red_goal)
  expect shown_aim(tab) == ("-4.000", "5.000") and throw_count(tab) == "3 throws"
}

test "a survey meets no goals" {
  tab = open_page()
  survey_briefly(tab)
  expect throw_count(tab) != "0 throws" and goals_met(tab) == []
}

test "Butterfly asks for a nudge of your own throw, and that's what wins it" {
  tab = open_page("/?throw=twins_0_15000&ghost=18500_2400")
  expect tab.texts(css(".goal small")).last()
    == "Nudge your own throw by 0.001 to change who leaves."
  click_map(tab, on_map(tab, 18.5, 2.4))
  tab.click("Skip to the end")
  click_and_skip(tab, "Aim up")
  expect goals_met(tab) == ["Steal the red star"]
  click_and_skip(tab, "Aim down")
  expect goals_met(tab) == ["Steal the red star", "Matchmaker", "Butterfly"]
}
