import test_tabs { BrowserTab, css, wait }
import ../helpers {
  choose_couple, listed_throws, open_page, throw_and_skip, throw_at, verdict, year_on_clock,
}
import ../rules/aim { Aim }
import ../rules/encounter { Encounter }
import ../rules/film { Film }

with test_tabs

// The rules' own tests, which run outside the browser, give this chaotic throw the same ending.
const long_story = "Gold escapes after 2,478 years. You and red share an orbit of 8.3 AU."

fn start_long_dance() -> BrowserTab {
  tab = open_page()
  throw_at(tab, "-30", "2")
  tab
}

test "pausing stops the clock, and playing starts it again" {
  tab = start_long_dance()
  wait(1s)
  tab.click("Pause")
  paused_at = year_on_clock(tab)
  wait(2s)
  expect year_on_clock(tab) == paused_at and paused_at != 0
  tab.click("Play")
  wait(1s)
  expect year_on_clock(tab) != paused_at
}

test "the ending is the same whether it's hurried to, skipped to or slid to" {
  set_time_limit(120s)
  tab = start_long_dance()
  match each("hurry", "skip", "slide") {
    "hurry" => {
      tab.click("Four times as fast")
      wait(13s)
    }
    "skip" => tab.click("Skip to the end")
    else => tab.type("Place in the encounter", "1000")
  }

  expect verdict(tab).last() == long_story
  expect year_on_clock(tab) == 2478
}

test "the ending is told as the referee's step is reached, and not a moment before" {
  film = Film(Encounter(:twins, Aim { angle: -30_000, speed: 2000 }))
  just_before = (film.verdict_seconds / film.seconds() * 1000.0).floor().to_int_clamped()
  tab = start_long_dance()
  tab.click("Pause")
  tab.type("Place in the encounter", "{just_before}")
  expect verdict(tab) == [] and listed_throws(tab) == ["Dancing… -30.000° at 2.000 km/s"]
  tab.type("Place in the encounter", "{just_before + 1}")
  expect verdict(tab).last() == long_story and year_on_clock(tab) == 2478
  expect listed_throws(tab) == ["Stole red -30.000° at 2.000 km/s"]
}

test "watching again starts from the launch, with no verdict yet" {
  tab = start_long_dance()
  tab.click("Skip to the end")
  tab.click("Watch again")
  expect year_on_clock(tab) == 0 and verdict(tab) == []
  expect tab.texts(css(".caption")) == ["Your star is falling toward the other two."]
  tab.click("Aim again")
  expect year_on_clock(tab) is none
}

// The couple first swings close in years 11 and 12, while the newcomer is still on its way in.
test "the caption holds still while a distant pair swings close" {
  tab = open_page()
  choose_couple(tab, "Long swing")
  throw_at(tab, "-14.162", "2.226")
  tab.click("Pause")
  var years = List<Int?>()
  for place in 31..41 {
    tab.type("Place in the encounter", "{place}")
    expect tab.texts(css(".caption")) == ["Your star is falling toward the other two."]
    years.push(year_on_clock(tab))
  }

  expect years[0] == 10 and years[years.size - 1] == 12
}

fn year_at_place(place: Int, tab: BrowserTab) -> Int? {
  tab.type("Place in the encounter", "{place}")
  year_on_clock(tab)
}

test "a film keeps its pace, so each place on the slider has its year" {
  tab = open_page()
  throw_at(tab, "-14", "2.5")
  tab.click("Pause")
  expect year_at_place(250, tab) == 28 and year_at_place(500, tab) == 167
  expect tab.texts(css(".caption")) == ["Gold is falling toward the other two."]
  expect year_at_place(750, tab) == 264

  choose_couple(tab, "Odd couple")
  throw_at(tab, "0.702", "16.486")
  tab.click("Pause")
  expect year_at_place(250, tab) == 14 and year_at_place(500, tab) == 43
  expect year_at_place(750, tab) == 347
}

test "4× and the nudges' step outlast a change of couple, but not a reload" {
  tab = open_page()
  throw_and_skip(tab, "-4", "7")
  tab.click("Four times as fast")
  tab.type("Step", "0.1")
  choose_couple(tab, "Long swing")
  tab.click("Throw")
  expect tab.attribute("Four times as fast", "aria-pressed") == "true"
  expect tab.texts(css("option:checked")) == ["0.1"]
  tab.reload()
  tab.click("Throw")
  expect tab.attribute("Four times as fast", "aria-pressed") == "false"
  expect tab.texts(css("option:checked")) == ["0.001"]
}
