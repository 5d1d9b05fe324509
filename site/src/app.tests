import test_tabs { becomes_true, css, wait }
import ./helpers {
  click_and_skip, goals_in_verdict, goals_met, map, open_page, shown_aim, sky, standing,
  throw_and_skip, throw_at, throw_count, verdict, year_on_clock,
}

with test_tabs

test "the example in README.md runs as it's shown" {
  set_time_limit(120s)
  tab = open_page()
  tab.click("Throw")
  wait(12s)
  expect verdict(tab)[1] == "Red escapes after 280 years. You and gold share an orbit of 5.9 AU."
  expect goals_met(tab) == ["Steal the gold star"]
  tab.type("Step", "0.1")
  click_and_skip(tab, "Aim up")
  expect shown_aim(tab) == ("-13.900", "2.500") and standing(tab) == "Parted in year 272"
  tab.click("Survey")
  expect becomes_true(10s, () => throw_count(tab) == "2,002 throws")
}

test "a throw plays out, and only then is its ending told" {
  tab = open_page()
  throw_at(tab, "-4", "5")
  wait(1s)
  expect verdict(tab) == []
  wait(8s)
  expect verdict(tab) == [
    "You leave with the red star",
    "Gold escapes after 34 years. You and red share an orbit of 5.4 AU.",
  ]
  expect year_on_clock(tab) == 34
}

test "an encounter that outlasts the clock is undecided" {
  tab = open_page()
  throw_at(tab, "-24", "2")
  wait(12s)
  expect verdict(tab)
    == ["Undecided", "The clock ran out at 3,000 years, and no ending was certain yet."]
  expect year_on_clock(tab) == 3000
}

test "a verdict tells of scattered stars or a steady couple, with any goal that it won" {
  tab = open_page()
  throw_and_skip(tab, "-10", "17")
  expect verdict(tab)
    == ["Everyone leaves alone", "After 33 years all three are flying apart, and no two are bound."]
  expect goals_in_verdict(tab) == ["Goal: Heartbreaker"]
  throw_and_skip(tab, "30", "3")
  expect verdict(tab) == [
    "The couple holds steady",
    "You escape after 119 years. Red and gold, who began at 10 AU, share an orbit of 10.1 AU.",
  ]
  expect goals_in_verdict(tab) == []
}

test "the right button does nothing on any canvas, whatever is on the stage" {
  tab = open_page()
  throw_and_skip(tab, "0", "10")
  for button in ["Throw", "Skip to the end", "Aim again"] {
    tab.click(button)
    before = (tab.texts(css(".stage, .throws")), shown_aim(tab))
    for canvas in [sky, map] {
      // The middle of the map has a dot, and the other place is a gap.
      box = tab.bounding_box(canvas)
      for fraction in [0.5, 0.3] {
        tab.point_at(canvas, box.width * fraction, box.height * fraction)
        tab.right_click(canvas)
        expect (tab.texts(css(".stage, .throws")), shown_aim(tab)) == before
      }
    }
  }
}

test "random use never breaks the page" {
  set_time_limit(180s)
  open_page().run_random_steps(40)
}
