import test_tabs { css, open_tab }
import ./helpers { open_page, shown_aim, throw_and_skip, throw_count, verdict }

with test_tabs

test "a friend who follows a link gets the same aim, and then the same chaotic ending" {
  tab = open_page()
  tab.click(css("[role=tab]", showing: "Odd couple"))
  throw_and_skip(tab, "2", "2")
  tab.click("Share this aim")
  link = tab.copied() else panic("nothing was copied")
  expect link.ends_with("/?throw=uneven_2000_2000")

  friend = open_tab("/?throw=uneven_2000_2000", browser: "friend")
  expect shown_aim(friend) == ("2.000", "2.000") and throw_count(friend) == "0 throws"
  friend.click("Throw")
  friend.click("Skip to the end")
  expect verdict(friend) == verdict(tab)
  expect verdict(friend)[1].starts_with("Red escapes after 2,966 years.")
}

test "a damaged link says so, and leaves the usual aim" {
  tab = open_page("/?throw=twins_99999_5")
  expect tab.is_visible("That link doesn't describe a throw.")
  expect shown_aim(tab) == ("-14.000", "2.500")
}
