import test_tabs
import ./helpers { open_page, shown_aim, throw_count, verdict }

with test_tabs

test "the keys throw, skip and go back to aiming, and a held key throws once" {
  tab = open_page()
  tab.key_down("t")
  tab.key_repeat("t")
  tab.key_up("t")
  tab.press("p")
  expect throw_count(tab) == "1 throw" and tab.is_visible("Play")
  tab.press("e")
  expect verdict(tab).first() == "You leave with the gold star"
  tab.press("a")
  expect verdict(tab) == []
}

test "keys do nothing in a field or behind the help, and Enter in a field throws" {
  tab = open_page()
  tab.press_in("Aim in °", "t")
  tab.click("How it works")
  tab.press("t")
  expect tab.is_visible("May I cut in?") and throw_count(tab) == "0 throws"
  tab.click("Back to the stars")
  expect tab.value("Aim in °").contains("t")
  tab.type("Aim in °", "-14")
  tab.type("Speed in km/s", "50")
  tab.press("enter")
  expect throw_count(tab) == "1 throw" and shown_aim(tab) == ("-14.000", "19.000")
}
