import test_tabs
import ./helpers { open_page, red_goal, sky, throw_and_skip }

with test_tabs

test "on a phone, choosing a throw far down the page brings the sky into view" {
  tab = open_page()
  tab.resize(360, 600)
  throw_and_skip(tab, "-4", "5")
  tab.focus(red_goal)
  expect tab.bounding_box(sky).y < -100.0
  tab.press("enter")
  expect tab.bounding_box(sky).y > -1.0
}
