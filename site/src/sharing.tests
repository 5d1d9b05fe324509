import test_tabs { BrowserTab, css, open_tab, wait }
import ./helpers {
  choose_couple, clear, click_and_skip, click_map, ghost_line, goals_met, gold_ghost, listed_throws,
  no_ghost, no_throws, notices, on_map, open_page, open_with_saved, red_ghost, shown_aim, standing,
  throw_and_pin, throw_and_skip, throw_count, tightened_ghost, tightened_link, type_aim, verdict,
  year_on_clock,
}
import ./rules/aim { Aim }
import ./rules/dots { Dot, Volley }

with test_tabs

test "a friend who follows a link gets the same aim, and then the same chaotic ending" {
  tab = open_page()
  choose_couple(tab, "Odd couple")
  throw_and_skip(tab, "2", "2")
  tab.click("Share this aim")
  link = tab.copied() else panic("nothing was copied")
  expect link.ends_with("/?throw=uneven_2000_2000")

  friend = open_tab("/?throw=uneven_2000_2000", browser: "friend")
  expect shown_aim(friend) == ("2.000", "2.000") and throw_count(friend) == "0 throws"
  click_and_skip(friend, "Throw")
  expect verdict(friend) == verdict(tab)
  expect verdict(friend)[1].starts_with("Red escapes after 2,966 years.")
}

test "a damaged link says so, and leaves the usual aim" {
  tab = open_page("/?throw=twins_99999_5")
  expect tab.is_visible("That link doesn't describe a throw.")
  expect shown_aim(tab) == ("-14.000", "2.500")
}

// Returns the link from its path on.
fn share(tab: BrowserTab) -> Text {
  tab.click("Share this aim")
  link = tab.copied() else panic("nothing was copied")
  link.cut_last('/').1.map(query => "/{query}") else panic("it has no path")
}

test "a link has the ghost's aim for as long as it's pinned" {
  tab = open_page()
  throw_and_skip(tab, "18.5", "2.4")
  click_and_skip(tab, "Aim up")
  expect share(tab) == "/?throw=twins_18501_2400&ghost=18500_2400"
  expect notices(tab) == ["Copied a link to this aim and its ghost."]
  tab.click("Unpin")
  expect share(tab) == "/?throw=twins_18501_2400"
  expect notices(tab).first() == "Copied a link to this aim."
}

test "a link leaves out a ghost at its own aim, and another couple's" {
  tab = open_page()
  throw_and_pin(tab, "-14", "2.5")
  expect share(tab) == "/?throw=twins_-14000_2500"
  expect notices(tab) == ["Copied a link to this aim."]
  tab.type("Aim in °", "-13.9")
  expect share(tab) == "/?throw=twins_-13900_2500&ghost=-14000_2500"
  choose_couple(tab, "Odd couple")
  expect share(tab) == "/?throw=uneven_-13900_2500"
}

test "a link carries my ghost, and opening one that has none keeps mine" {
  tab = open_page()
  throw_and_pin(tab, "-4", "7")
  type_aim(tab, "2", "2")
  tab.click("Share this aim")
  expect (tab.copied() else "").ends_with("/?throw=twins_2000_2000&ghost=-4000_7000")
  tab.visit("/?throw=twins_3000_3000")
  expect shown_aim(tab) == ("3.000", "3.000") and ghost_line(tab) == red_ghost
}

test "a saved pin that has no dot isn't shared" {
  tab = open_page()
  tab.store_file("ghosts-1/twins", `{"angle":-4000,"speed":7000}`.bytes)
  expect share(tab) == "/?throw=twins_-14000_2500"
  throw_and_skip(tab, "-4", "7")
  type_aim(tab, "-14", "2.5")
  expect share(tab) == "/?throw=twins_-14000_2500&ghost=-4000_7000"
}

const ghost_notice =
  "Someone has lined up this throw and its ghost for you. Press Throw to see them."

// Its map has two dots, and the red one is the ghost.
fn open_with_red_ghost() -> BrowserTab {
  tab = open_page()
  throw_and_skip(tab, "-14", "2.5")
  throw_and_pin(tab, "-4", "7")
  tab
}

test "a link pins its ghost in place of mine, and starts no film" {
  tab = open_with_red_ghost()
  tab.visit("/?throw=twins_-13900_2500&ghost=-14000_2500")
  expect shown_aim(tab) == ("-13.900", "2.500") and year_on_clock(tab) is none
  expect notices(tab) == [ghost_notice] and throw_count(tab) == "2 throws"
  expect ghost_line(tab) == gold_ghost and tab.count(css(".ghost-mark")) == 1
  click_and_skip(tab, "Throw")
  expect verdict(tab)[1] == "Red escapes after 282 years. You and gold share an orbit of 7.5 AU."
  expect standing(tab) == "Parted in year 272" and year_on_clock(tab) is not none
  tab.visit("/")
  expect ghost_line(tab) == gold_ghost and throw_count(tab) == "3 throws"
}

test "a link's ghost is its own couple's, and the others keep theirs" {
  tab = open_page()
  throw_and_pin(tab, "-14", "2.5")
  choose_couple(tab, "Odd couple")
  throw_and_skip(tab, "-4", "7")
  tab.visit("/?throw=uneven_-4000_8000&ghost=-4000_7000")
  expect tab.has_text(css("[role=tab][aria-selected=true]"), "Odd couple")
  expect ghost_line(tab) == red_ghost
  click_and_skip(tab, "Throw")
  expect verdict(tab)[1] == "Gold escapes after 38 years. You and red share an orbit of 6.8 AU."
  expect standing(tab) == "Parted in year 26"
  choose_couple(tab, "Twins")
  expect ghost_line(tab) == gold_ghost
}

test "a link's ghost may be a survey's dot, which stays the survey's" {
  dots: List<Dot> = [Dot.thrown(:twins, Aim { angle: 18_500, speed: 2400 })]
  tab = open_with_saved([Volley { thrower: :survey, number: 1, dots }])
  tab.visit("/?throw=twins_18501_2400&ghost=18500_2400")
  expect ghost_line(tab) == tightened_ghost and throw_count(tab) == "1 throw"
  expect listed_throws(tab) == [no_throws] and goals_met(tab) == []
  click_and_skip(tab, "Throw")
  expect verdict(tab)[1] == "Gold escapes after 306 years. You and red share an orbit of 5.1 AU."
  expect standing(tab) == "Parted in year 291" and goals_met(tab) == ["Steal the red star"]
}

test "a link with no ghost, or with one at its own aim, keeps mine" {
  tab = open_with_red_ghost()
  for ending in ["", "&ghost=-14000_2500"] {
    tab.visit("/?throw=twins_-14000_2500{ending}")
    expect notices(tab) == ["Someone has lined up this throw for you. Press Throw to see it."]
    expect ghost_line(tab) == red_ghost
  }

  click_and_skip(tab, "Throw")
  expect standing(tab) == "Parted in year 13"
}

test "a link whose ghost can't be read still sets the aim, and keeps mine" {
  set_time_limit(120s)
  tab = open_with_red_ghost()
  for code in ["36001_2500", "-14000_999", "-14000", "-14000_2500_1", "x", "", "%"] {
    tab.visit("/?throw=twins_3000_3000&ghost={code}")
    expect shown_aim(tab) == ("3.000", "3.000") and ghost_line(tab) == red_ghost
    expect notices(tab) == ["That link's ghost couldn't be read."]
    expect tab.count(css("[data-kind=warning]")) == 1 and throw_count(tab) == "2 throws"
  }
}

test "a ghost is ignored in a link that has no throw" {
  tab = open_with_red_ghost()
  for code in ["-14000_2500", "x"] {
    tab.visit("/?throw=nobody_3000_3000&ghost={code}")
    expect notices(tab) == ["That link doesn't describe a throw."] and ghost_line(tab) == red_ghost
    tab.visit("/?ghost={code}")
    expect notices(tab) == [] and ghost_line(tab) == red_ghost
  }
}

test "a friend with nothing saved sees the same two dances, parting in the same year" {
  set_time_limit(120s)
  (couple, degrees, speed, nudge) = each(
    ("Twins", "18.5", "2.4", "Aim up"),
    ("Odd couple", "2", "2", "Slower"),
    ("Long swing", "-36", "19", "Aim up"),
  )

  tab = open_page()
  choose_couple(tab, couple)
  throw_and_skip(tab, degrees, speed)
  click_and_skip(tab, nudge)
  friend = open_tab(share(tab), browser: "friend")
  expect notices(friend) == [ghost_notice] and ghost_line(friend) == ghost_line(tab)
  expect listed_throws(friend) == [no_throws] and goals_met(friend) == []
  click_and_skip(friend, "Throw")
  expect verdict(friend) == verdict(tab) and standing(friend) == standing(tab)
  expect standing(friend) != "" and share(friend) == share(tab)
}

test "a link adds its ghost's dot just once, which replays but is never mine" {
  tab = open_page()
  for _ in 0..2 {
    tab.visit(tightened_link)
    expect ghost_line(tab) == tightened_ghost and throw_count(tab) == "1 throw"
  }

  click_map(tab, on_map(tab, 18.5, 2.4))
  tab.click("Skip to the end")
  expect verdict(tab)[1].starts_with("You escape after 301 years.")
  expect listed_throws(tab) == [no_throws] and goals_met(tab) == []
  click_and_skip(tab, "Aim up")
  expect goals_met(tab) == ["Steal the red star"] and throw_count(tab) == "2 throws"
  clear(tab, "Clear the surveys")
  expect ghost_line(tab) == no_ghost and throw_count(tab) == "1 throw"
}

test "a link's ghost leaves the address, and its dot outlasts Unpin but not the surveys" {
  tab = open_page(tightened_link)
  expect tab.address() == "/?throw=twins_18501_2400"
  tab.click("Unpin")
  expect throw_count(tab) == "1 throw"
  tab.click("Clear the surveys")
  expect tab.is_visible("Clear the surveys from this map?")
  expect tab.is_visible("Your own throws and goals stay.")
  tab.click("Clear")
  expect throw_count(tab) == "0 throws"
}

test "another couple's dot at the same aim doesn't stand in for a link's ghost" {
  tab = open_with_red_ghost()
  tab.visit("/?throw=uneven_-4000_8000&ghost=-4000_7000")
  expect ghost_line(tab) == red_ghost and throw_count(tab) == "1 throw"
  choose_couple(tab, "Twins")
  expect throw_count(tab) == "2 throws"
}

test "a link brings its ghost when nothing can be saved" {
  tab = open_page()
  tab.set_storage_full(true)
  tab.visit(tightened_link)
  wait(1s)
  click_and_skip(tab, "Throw")
  expect ghost_line(tab) == tightened_ghost and standing(tab) == "Parted in year 291"
}

test "two tabs that open links for different couples both get both ghosts" {
  tabs = [open_page(tightened_link), open_page("/?throw=uneven_-4000_8000&ghost=-4000_7000")]
  for tab in tabs {
    choose_couple(tab, "Twins")
    expect ghost_line(tab) == tightened_ghost and throw_count(tab) == "1 throw"
    choose_couple(tab, "Odd couple")
    expect ghost_line(tab) == red_ghost and throw_count(tab) == "1 throw"
  }
}

test "a reload doesn't undo what I've done with a link's ghost" {
  tab = open_page(tightened_link)
  click_and_skip(tab, "Throw")
  match each("keep", "unpin", "pin", "start over") {
    "unpin" => tab.click("Unpin")
    "pin" => tab.click("Pin as ghost")
    "start over" => clear(tab, "Start over")
    else => expect ghost_line(tab) == tightened_ghost
  }

  before = (ghost_line(tab), throw_count(tab))
  tab.reload()
  expect (ghost_line(tab), throw_count(tab)) == before and shown_aim(tab) == ("18.501", "2.400")
}
