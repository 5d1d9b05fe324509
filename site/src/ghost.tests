import json
import test_tabs { BrowserTab, css, wait }
import ./helpers {
  choose_couple, clear, click_and_skip, click_map, ghost_line, gold_ghost, map, no_ghost, on_map,
  open_page, red_ghost, standing, survey_briefly, throw_and_pin, throw_and_skip, throw_count,
  type_aim, verdict, year_on_clock,
}

with test_tabs

const mark = css(".ghost-mark")

test "a film can be pinned only while its verdict is on show" {
  tab = open_page()
  expect tab.is_disabled("Pin as ghost")
  tab.click("Throw")
  expect tab.is_disabled("Pin as ghost")
  tab.click("Skip to the end")
  expect tab.is_enabled("Pin as ghost")
  tab.type("Place in the encounter", "500")
  expect tab.is_disabled("Pin as ghost") and ghost_line(tab) == no_ghost
}

test "a ghost is marked on the map, takes the place of any other, and adds no dot" {
  tab = open_page()
  throw_and_pin(tab, "-14", "2.5")
  expect ghost_line(tab) == gold_ghost and throw_count(tab) == "1 throw"
  throw_and_pin(tab, "-4", "7")
  expect ghost_line(tab) == red_ghost and tab.count(mark) == 1
  (frame, box, (x, y)) = (tab.bounding_box(map), tab.bounding_box(mark), on_map(tab, -4.0, 7.0))
  expect (box.x + box.width / 2.0 - frame.x).is_near(x, 1.5)
  expect (box.y + box.height / 2.0 - frame.y).is_near(y, 1.5)
  tab.click("Unpin")
  for _ in 0..2 {
    expect ghost_line(tab) == no_ghost and tab.count(mark) == 0 and throw_count(tab) == "2 throws"
    tab.reload()
  }
}

test "each couple has its own ghost, which a reload keeps and starting over ends" {
  tab = open_page()
  throw_and_pin(tab, "-14", "2.5")
  choose_couple(tab, "Odd couple")
  expect ghost_line(tab) == no_ghost and tab.count(mark) == 0
  throw_and_pin(tab, "-4", "7")
  expect tab.has_text(css(".verdict"), "Gold escapes after 52 years.")
  tab.reload()
  expect ghost_line(tab) == gold_ghost and throw_count(tab) == "1 throw"
  choose_couple(tab, "Odd couple")
  expect ghost_line(tab) == red_ghost and throw_count(tab) == "1 throw"
  click_and_skip(tab, "Stole red -4.000° at 7.000 km/s")
  expect standing(tab) == "Still together in year 52"
  clear(tab, "Start over")
  expect ghost_line(tab) == no_ghost
  throw_and_skip(tab, "-4", "7")
  expect ghost_line(tab) == no_ghost
  choose_couple(tab, "Twins")
  expect ghost_line(tab) == gold_ghost
}

test "a survey's ghost outlasts the surveys only if one of my throws has its aim" {
  is_mine_too = each(false, true)
  tab = open_page()
  survey_briefly(tab)
  click_map(tab, on_map(tab, 18.351, 8.743))
  tab.click("Skip to the end")
  tab.click("Pin as ghost")
  pinned = "Ghost: Loosened 18.351° at 8.743 km/s"
  expect ghost_line(tab) == pinned
  if is_mine_too { tab.click("Throw") }
  clear(tab, "Clear the surveys")
  expect ghost_line(tab) == if is_mine_too { pinned } else { no_ghost }
  survey_briefly(tab)
  tab.reload()
  expect ghost_line(tab) == if is_mine_too { pinned } else { no_ghost }
}

test "two tabs that pin at once for different couples keep both ghosts" {
  (one, other) = (open_page(), open_page())
  choose_couple(other, "Odd couple")
  throw_and_skip(one, "-14", "2.5")
  throw_and_skip(other, "-4", "7")
  for tab in [one, other] { tab.click("Pin as ghost") }
  choose_couple(one, "Odd couple")
  choose_couple(other, "Twins")
  expect ghost_line(one) == red_ghost and ghost_line(other) == gold_ghost
}

test "once another tab has erased a film's dot, it's no ghost and can't be pinned" {
  (tab, other) = (open_page(), open_page())
  throw_and_pin(tab, "-4", "7")
  clear(other, "Start over")
  expect ghost_line(tab) == no_ghost and tab.is_disabled("Pin as ghost")
  throw_and_skip(tab, "-4", "7")
  expect ghost_line(tab) == no_ghost and tab.is_enabled("Pin as ghost")
}

test "a saved pin is no ghost if it can't be read, or has no dot on its own couple's map" {
  tab = open_page()
  throw_and_skip(tab, "-4", "7")
  aim = json.encode(Aim { angle: -4000, speed: 7000 })
  tab.store_file("ghosts-1/uneven", aim.bytes)
  tab.store_file("ghosts-1/twins", "nonsense".bytes)
  tab.reload()
  for title in ["Odd couple", "Twins"] {
    choose_couple(tab, title)
    expect ghost_line(tab) == no_ghost
  }

  tab.store_file("ghosts-1/twins", aim.bytes)
  expect ghost_line(tab) == red_ghost
}

// Plays the film through. The parting is told just from when the clock reads its year.
fn expect_parting_in(year: Int, tab: BrowserTab) {
  while verdict(tab) == [] {
    now = year_on_clock(tab) else panic("there's no film")
    expect standing(tab) == if now < year { "With the ghost" } else { "Parted in year {year}" }
    expect not tab.has_text(css(".caption"), "Parted")
    wait(200ms)
  }

  expect standing(tab) == "Parted in year {year}"
  expect tab.has_text(css(".caption[role=status]"), "Parted in year {year}")
}

test "two dances part in the same year whichever is the ghost, and at either pace" {
  set_time_limit(120s)
  tab = open_page()
  throw_and_pin(tab, "-4", "7")
  expect standing(tab) == "Still together in year 33" and throw_count(tab) == "1 throw"
  type_aim(tab, "-14", "2.5")
  expect standing(tab) == ""
  tab.click("Throw")
  tab.click("Four times as fast")
  expect_parting_in(13, tab)
  expect verdict(tab)[1] == "Red escapes after 280 years. You and gold share an orbit of 5.9 AU."

  tab.click("Pin as ghost")
  tab.click("Four times as fast")
  tab.click("Stole red -4.000° at 7.000 km/s")
  expect_parting_in(13, tab)
  expect verdict(tab)[1] == "Gold escapes after 33 years. You and red share an orbit of 6.3 AU."

  tab.click("Unpin")
  expect standing(tab) == "" and not tab.has_text(css(".stage"), "Parted")
  expect throw_count(tab) == "2 throws"
}

test "a ghost is in none of another couple's films" {
  tab = open_page()
  throw_and_pin(tab, "-4", "7")
  choose_couple(tab, "Odd couple")
  throw_and_skip(tab, "-4", "7")
  expect standing(tab) == ""
}
