import test_tabs { BrowserTab, becomes_true, css, wait }
import extra/zoomable/zoom { Zoom }
import ./helpers {
  click_map, listed_throws, map_color, on_map, open_page, shown_aim, survey_briefly, throw_and_skip,
  throw_count, type_aim, verdict,
}
import ./rules/dots { Dot }
import ./rules/fate { Fate, count_of }

with test_tabs

fn legend_total(tab: BrowserTab) -> Int {
  tab.texts(css(".legend .muted"))
    .sum(count => count.replace(",", "").to_int() else panic("a count"))
}

test "a survey adds 2,000 dots, and a throw that's made during it adds one more" {
  set_time_limit(120s)
  tab = open_page()
  type_aim(tab, "-4", "5")
  tab.click("Survey")
  wait(200ms)
  tab.click("Throw")
  tab.click("Skip to the end")
  expect becomes_true(10s, () => tab.is_visible("Survey"))
  expect throw_count(tab) == "2,001 throws" and legend_total(tab) == 2001
  tab.reload()
  expect throw_count(tab) == "2,001 throws"
  expect listed_throws(tab) == ["Stole red -4.000° at 5.000 km/s"]
}

// The first aim of a survey is 0.7549 of the way across the range, and 0.5698 of the way down.
test "a survey's dot is a real throw, which replays to the ending that its color shows" {
  tab = open_page()
  survey_briefly(tab)
  count = throw_count(tab)
  expect map_color(tab, on_map(tab, 18.351, 8.743)) == "#3a3fa8"
  click_map(tab, on_map(tab, 18.351, 8.743))
  tab.click("Skip to the end")
  expect shown_aim(tab) == ("18.351", "8.743")
  expect verdict(tab).first() == "You loosened their hold"
  wait(1s)
  expect throw_count(tab) == count and legend_total(tab) < 2000
}

test "clearing asks first, and keeps the player's own throws" {
  tab = open_page()
  throw_and_skip(tab, "-4", "5")
  survey_briefly(tab)
  tab.click("Clear the surveys")
  tab.click("Cancel")
  expect legend_total(tab) > 100
  tab.click("Survey")
  tab.click("Clear the surveys")
  tab.click("Clear")
  wait(1s)
  expect throw_count(tab) == "1 throw"
  expect map_color(tab, on_map(tab, 18.351, 8.743)) == "clear"
}

// A survey runs as Wasm, and a replay doesn't. Hundreds of these throws are chaotic, so the totals
// would differ if the two rounded a single number differently.
test "a survey finds the same endings as single throws do" {
  set_time_limit(180s)
  tab = open_page()
  tab.click("Survey")
  expect becomes_true(10s, () => tab.is_visible("Survey"))
  singles = plan_survey([], [], Zoom()).map(aim => Dot.thrown(:twins, aim))
  expect tab.texts(css(".legend .muted"))
    == Fate.all.map(fate => count_of(fate, singles).with_commas())
}
