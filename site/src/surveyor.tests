import test_tabs { BrowserTab, becomes_true, css, wait }
import extra/zoomable/zoom { Zoom }
import ./helpers {
  choose_couple, clear, click_and_skip, click_map, correction_notice, legend_total, listed_throws,
  map, map_color, on_map, on_map_of_size, open_page, shown_aim, survey_briefly, throw_and_skip,
  throw_count, type_aim, verdict, year_on_clock,
}
import ./rules/couple { Couple }
import ./rules/dots { Dot }
import ./rules/fate { Fate, count_of, fate_of }
import ./rules/wording { headline, story }

with test_tabs

test "a survey adds 2,000 dots, and a throw that's made during it adds one more" {
  set_time_limit(120s)
  tab = open_page()
  type_aim(tab, "-4", "5")
  tab.click("Survey")
  wait(200ms)
  click_and_skip(tab, "Throw")
  expect becomes_true(10s, () => tab.is_visible("Survey"))
  expect throw_count(tab) == "2,001 throws" and legend_total(tab) == 2001
  tab.reload()
  expect throw_count(tab) == "2,001 throws"
  expect listed_throws(tab) == ["Stole red -4.000° at 5.000 km/s"]
}

// The first aim of a survey is 0.7549 of the way across the range, and 0.5698 of the way down.
test "a survey's dot is a real throw, which replays to the ending that its color shows" {
  tab = open_page()
  survey_briefly(tab)
  count = throw_count(tab)
  expect map_color(tab, on_map(tab, 18.351, 8.743)) == "#5cc94a"
  click_map(tab, on_map(tab, 18.351, 8.743))
  tab.click("Skip to the end")
  expect shown_aim(tab) == ("18.351", "8.743")
  expect verdict(tab).first() == "You loosened their hold"
  wait(1s)
  expect throw_count(tab) == count and legend_total(tab) < 2000
}

// Enter replays the nearest dot that's in view, however far off it is.
test "a survey at the very bottom of the map leaves its dots in view" {
  tab = open_page()
  type_aim(tab, "0", "1")
  for _ in 0..6 { tab.click("Zoom in") }
  for _ in 0..15 { tab.press_in(map, "down") }
  survey_briefly(tab)
  tab.press_in(map, "enter")
  expect year_on_clock(tab) is not none
}

fn survey_in_full(tab: BrowserTab) {
  tab.click("Survey")
  expect becomes_true(10s, () => tab.is_visible("Survey"))
}

test "surveys stop at 30,000 dots until they're cleared, and my own throws don't" {
  set_time_limit(300s)
  tab = open_page()
  throw_and_skip(tab, "-4", "7")
  tab.press("s")
  expect becomes_true(10s, () => tab.is_visible("Survey")) and throw_count(tab) == "2,001 throws"
  expect tab.texts(css(".legend li")) == [
    "Stole red 332", "Stole gold 382", "Tightened 252", "Held steady 658", "Loosened 147",
    "Scattered 42", "Undecided 188",
  ]

  for _ in 0..13 { survey_in_full(tab) }
  tab.click("Survey")
  expect becomes_true(10s, () => tab.is_visible("Map full"))
  expect throw_count(tab) == "30,000 throws" and tab.is_disabled("Map full")
  throw_and_skip(tab, "30", "3")
  expect throw_count(tab) == "30,001 throws"
  clear(tab, "Clear the surveys")
  expect throw_count(tab) == "2 throws" and tab.is_enabled("Survey")
}

// A survey runs as Wasm, a replay as JavaScript and this test as native code. Hundreds of these
// throws are chaotic, so they'd end differently if any of the three rounded one number differently.
test "a survey finds the same ending for each aim as a single throw does, and as its replay does" {
  set_time_limit(300s)
  couple = each(Couple.twins, Couple.uneven, Couple.oval)
  tab = open_page()
  choose_couple(tab, couple.title)
  survey_in_full(tab)
  singles = plan_survey([], [], Zoom()).map(aim => Dot.thrown(couple, aim))
  expect tab.texts(css(".legend .muted"))
    == Fate.all.map(fate => count_of(fate, singles).with_commas())

  size = tab.bounding_box(map).width
  for dot in singles {
    pixel = on_map_of_size(size, dot.aim.degrees(), dot.aim.km_per_second())
    expect (dot.aim, map_color(tab, pixel)) == (dot.aim, "{fate_of(dot.ending).color}")
  }

  decided = singles.filter(dot => dot.ending.outcome is not :undecided)
  for dot in decided.sorted_by(dot => -dot.ending.years)[..10] {
    click_map(tab, on_map(tab, dot.aim.degrees(), dot.aim.km_per_second()))
    tab.click("Skip to the end")
    expect verdict(tab) == [headline(fate_of(dot.ending)), story(dot.ending)]
    expect not tab.has_text(css("body"), correction_notice)
  }
}

test "two tabs that survey at the same time, while one throws, keep every dot" {
  set_time_limit(120s)
  (one, other) = (open_page(), open_page())
  one.click("Survey")
  other.click("Survey")
  wait(200ms)
  throw_and_skip(other, "-4", "5")
  expect becomes_true(10s, () => one.is_visible("Survey") and other.is_visible("Survey"))
  wait(1s)
  expect throw_count(one) == "4,001 throws" and throw_count(other) == "4,001 throws"
  one.reload()
  expect throw_count(one) == "4,001 throws"
}
