import test_tabs { BrowserTab, css }
import ./helpers {
  clear, click_and_skip, click_map, ghost_line, goals_met, gold_ghost, listed_throws, no_ghost,
  on_map, open_page, open_with_saved, shown_aim, standing, throw_and_skip, throw_at, throw_count,
  tightened_ghost, verdict, year_on_clock,
}
import ./rules/dots { Dot, Volley }

with test_tabs

fn enabled_nudges(tab: BrowserTab) -> List<Text> {
  buttons: List<Text> = ["Aim up", "Aim down", "Faster", "Slower"]
  buttons.filter(button => tab.is_enabled(button))
}

test "a nudge pins the film and throws a thousandth away, and the parting isn't told early" {
  set_time_limit(120s)
  tab = open_page()
  throw_at(tab, "18.5", "2.4")
  expect enabled_nudges(tab) == [] and tab.is_disabled("Pin as ghost")
  tab.click("Skip to the end")
  expect verdict(tab)[1]
    == "You escape after 301 years. Red and gold, who began at 10 AU, share an orbit of 2.6 AU."

  tab.click("Aim up")
  expect ghost_line(tab) == tightened_ghost
  expect shown_aim(tab) == ("18.501", "2.400") and throw_count(tab) == "2 throws"
  expect listed_throws(tab)[0] == "Dancing… 18.501° at 2.400 km/s" and enabled_nudges(tab) == []

  tab.click("Pause")
  var place = 700, last_year: Int? = none
  while standing(tab) == "With the ghost" {
    expect not tab.has_text(css("body"), "291")
    last_year = year_on_clock(tab)
    place += 1
    tab.type("Place in the encounter", "{place}")
  }

  expect last_year == 290 and year_on_clock(tab) == 291
  tab.click("Skip to the end")
  expect verdict(tab)[1] == "Gold escapes after 306 years. You and red share an orbit of 5.1 AU."
  expect standing(tab) == "Parted in year 291" and goals_met(tab).has("Butterfly")
  tab.type("Place in the encounter", "0")
  expect standing(tab) == "With the ghost" and not tab.has_text(css("body"), "291")
}

test "a nudge goes by the film's aim and the chosen step, whatever the fields hold" {
  tab = open_page()
  throw_and_skip(tab, "-14", "2.5")
  click_and_skip(tab, "Faster")
  expect verdict(tab)[1] == "Red escapes after 281 years. You and gold share an orbit of 6.0 AU."
  expect standing(tab) == "Still together in year 280"
  expect tab.has_text(css(".caption[role=status]"), "Still together in year 280")

  click_and_skip(tab, "Stole gold -14.000° at 2.500 km/s")
  tab.type("Step", "0.1")
  tab.type("Speed in km/s", "x")
  click_and_skip(tab, "Aim up")
  expect shown_aim(tab) == ("-13.900", "2.500") and tab.count(css("[aria-invalid=true]")) == 0
  expect verdict(tab)[1] == "Red escapes after 282 years. You and gold share an orbit of 7.5 AU."
  expect standing(tab) == "Parted in year 272" and throw_count(tab) == "3 throws"

  tab.type("Step", "1")
  tab.click("Slower")
  expect shown_aim(tab) == ("-13.900", "1.500")
  expect ghost_line(tab) == "Ghost: Stole gold -13.900° at 2.500 km/s"
}

test "a nudge that would pass a limit is disabled" {
  tab = open_page()
  throw_and_skip(tab, "36", "19")
  expect enabled_nudges(tab) == ["Aim down", "Slower"]
  click_and_skip(tab, "Aim down")
  expect listed_throws(tab)[0] == "Held steady 35.999° at 19.000 km/s"
  expect verdict(tab)[1].starts_with("You escape after 23 years.")
  expect standing(tab) == "Still together in year 23" and tab.is_enabled("Aim up")
  tab.type("Step", "0.01")
  expect tab.is_disabled("Aim up")
  throw_and_skip(tab, "-36", "1")
  expect enabled_nudges(tab) == ["Aim up", "Faster"]
}

test "a survey's dot that's nudged from stays the survey's, and takes its ghost when it's cleared" {
  dots: List<Dot> = [Dot.thrown(:twins, Aim { angle: 18_500, speed: 2400 })]
  tab = open_with_saved([Volley { thrower: :survey, number: 1, dots }])
  click_map(tab, on_map(tab, 18.5, 2.4))
  expect tab.texts(css(".readout p"))
    == ["Tightened 18.500° at 2.400 km/s", "301 years, orbit of 2.6 AU"]
  tab.click("Skip to the end")
  click_and_skip(tab, "Aim up")
  expect throw_count(tab) == "2 throws" and goals_met(tab) == ["Steal the red star"]
  expect listed_throws(tab) == ["Stole red 18.501° at 2.400 km/s"]
  expect ghost_line(tab) == tightened_ghost

  clear(tab, "Clear the surveys")
  expect ghost_line(tab) == no_ghost
  throw_and_skip(tab, "18.5", "2.4")
  for _ in 0..2 {
    expect goals_met(tab) == ["Steal the red star", "Matchmaker", "Butterfly"]
    expect ghost_line(tab) == no_ghost
    tab.reload()
  }
}

test "the keyboard alone can pin, choose a step, nudge again and again, and unpin" {
  tab = open_page()
  tab.press("t")
  tab.press("e")
  tab.focus("Aim again")
  for key in ["tab", "enter"] { tab.press(key) }
  expect ghost_line(tab) == gold_ghost
  for key in ["tab", "down", "tab"] { tab.press(key) }
  for degrees in ["-13.990", "-13.980"] {
    // The second press comes before the verdict.
    for key in ["enter", "enter", "e"] { tab.press(key) }
    expect shown_aim(tab) == (degrees, "2.500") and tab.is_focused("Aim up")
  }

  expect throw_count(tab) == "3 throws"
  tab.press_in("Unpin", "enter")
  expect ghost_line(tab) == no_ghost and tab.is_focused(css(".pinned"))
}
