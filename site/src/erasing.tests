import test_tabs { role, wait }
import ./helpers {
  choose_couple, clear, legend_total, map_color, on_map, open_page, survey_briefly, throw_and_skip,
  throw_count,
}

with test_tabs

test "clearing asks first, and keeps the player's own throws" {
  tab = open_page()
  throw_and_skip(tab, "-4", "5")
  survey_briefly(tab)
  tab.click("Clear the surveys")
  tab.click("Cancel")
  expect legend_total(tab) > 100
  tab.click("Survey")
  clear(tab, "Clear the surveys")
  wait(1s)
  expect throw_count(tab) == "1 throw"
  expect map_color(tab, on_map(tab, 18.351, 8.743)) == "clear"
}

test "clearing one couple's surveys leaves another's" {
  tab = open_page()
  survey_briefly(tab)
  twins_count = throw_count(tab)
  choose_couple(tab, "Odd couple")
  survey_briefly(tab)
  clear(tab, "Clear the surveys")
  tab.reload()
  expect throw_count(tab) == twins_count and twins_count != "0 throws"
  choose_couple(tab, "Odd couple")
  expect throw_count(tab) == "0 throws"
}

test "starting over clears only that couple, even in the middle of a throw" {
  tab = open_page()
  throw_and_skip(tab, "-4", "5")
  choose_couple(tab, "Odd couple")
  throw_and_skip(tab, "-4", "5")
  tab.click("Throw")
  tab.click("Start over")
  tab.click("Cancel")
  expect throw_count(tab) == "2 throws"
  clear(tab, "Start over")
  expect throw_count(tab) == "0 throws"
  tab.reload()
  expect tab.texts(role(:tab)) == ["Twins 1/8", "Odd couple 0/8", "Long swing 0/8"]
}
