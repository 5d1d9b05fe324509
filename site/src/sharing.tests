import test_tabs { BrowserTab, css, open_tab }
import ./helpers {
  choose_couple, open_page, shown_aim, throw_and_pin, type_aim, throw_and_skip, throw_count,
  verdict,
}

with test_tabs

test "a friend who follows a link gets the same aim, and then the same chaotic ending" {
  tab = open_page()
  tab.click(css("[role=tab]", showing: "Odd couple"))
  throw_and_skip(tab, "2", "2")
  tab.click("Share this aim")
  link = tab.copied() else panic("nothing was copied")
  expect link.ends_with("/?throw=uneven_2000_2000")

  friend = open_tab("/?throw=uneven_2000_2000", browser: "friend")
  expect shown_aim(friend) == ("2.000", "2.000") and throw_count(friend) == "0 throws"
  friend.click("Throw")
  friend.click("Skip to the end")
  expect verdict(friend) == verdict(tab)
  expect verdict(friend)[1].starts_with("Red escapes after 2,966 years.")
}

test "a damaged link says so, and leaves the usual aim" {
  tab = open_page("/?throw=twins_99999_5")
  expect tab.is_visible("That link doesn't describe a throw.")
  expect shown_aim(tab) == ("-14.000", "2.500")
}

// The newest comes first. Each ends with the × that dismisses it.
fn notices(tab: BrowserTab) -> List<Text> {
  tab.texts(css("[data-kind]")).map(text => text.replace(" ×", ""))
}

// Returns the link from its path on.
fn share(tab: BrowserTab) -> Text {
  tab.click("Share this aim")
  link = tab.copied() else panic("nothing was copied")
  link.cut_last('/').1.map(query => "/{query}") else panic("it has no path")
}

test "a link has the ghost's aim for as long as it's pinned" {
  tab = open_page()
  throw_and_skip(tab, "18.5", "2.4")
  tab.click("Aim up")
  tab.click("Skip to the end")
  expect share(tab) == "/?throw=twins_18501_2400&ghost=18500_2400"
  expect notices(tab) == ["Copied a link to this aim and its ghost."]
  tab.click("Unpin")
  expect share(tab) == "/?throw=twins_18501_2400"
  expect notices(tab).first() == "Copied a link to this aim."
}

test "a link leaves out a ghost at its own aim, and another couple's" {
  tab = open_page()
  throw_and_pin(tab, "-14", "2.5")
  expect share(tab) == "/?throw=twins_-14000_2500"
  expect notices(tab) == ["Copied a link to this aim."]
  tab.type("Aim in °", "-13.9")
  expect share(tab) == "/?throw=twins_-13900_2500&ghost=-14000_2500"
  choose_couple(tab, "Odd couple")
  expect share(tab) == "/?throw=uneven_-13900_2500"
}

test "a saved pin that has no dot isn't shared" {
  tab = open_page()
  tab.store_file("ghosts-1/twins", `{"angle":-4000,"speed":7000}`.bytes)
  expect share(tab) == "/?throw=twins_-14000_2500"
  throw_and_skip(tab, "-4", "7")
  type_aim(tab, "-14", "2.5")
  expect share(tab) == "/?throw=twins_-14000_2500&ghost=-4000_7000"
}
