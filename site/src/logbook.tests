import test_tabs { wait }
import ./helpers { type_aim, listed_throws, open_page, shown_aim, throw_and_skip, verdict }

with test_tabs

const stolen_red = "Stole red -4.000° at 5.000 km/s"
const stolen_gold = "Stole gold -4.000° at 12.000 km/s"

test "a throw is listed at once, and its ending is kept quiet until the verdict" {
  tab = open_page()
  expect listed_throws(tab) == ["None yet. Each one will be here to watch again."]
  type_aim(tab, "-4", "5")
  tab.click("Throw")
  wait(1s)
  expect listed_throws(tab) == ["Dancing… -4.000° at 5.000 km/s"]
  wait(8s)
  expect listed_throws(tab) == [stolen_red]
}

test "a throw that's cut short is still kept once, with its real ending" {
  tab = open_page()
  type_aim(tab, "-4", "5")
  tab.click("Throw")
  wait(400ms)
  match each("aim again", "slider", "reload") {
    "aim again" => tab.click("Aim again")
    "slider" => tab.type("Speed", "9")
    else => tab.reload()
  }

  wait(1s)
  expect listed_throws(tab) == [stolen_red]
}

test "the same aim twice is two throws" {
  tab = open_page()
  type_aim(tab, "-4", "5")
  tab.click("Throw")
  tab.click("Throw")
  tab.click("Skip to the end")
  expect listed_throws(tab) == [stolen_red, stolen_red]
}

test "a throw replays as it first went, even after a reload, and a replay isn't a throw" {
  tab = open_page()
  throw_and_skip(tab, "-10", "2")
  first_time = verdict(tab)
  throw_and_skip(tab, "-4", "12")
  tab.reload()
  tab.click("Stole red -10.000° at 2.000 km/s")
  expect verdict(tab) == [] and shown_aim(tab) == ("-10.000", "2.000")
  tab.click("Skip to the end")
  expect verdict(tab) == first_time
  tab.click("Watch again")
  expect listed_throws(tab) == [stolen_gold, "Stole red -10.000° at 2.000 km/s"]
}

test "two tabs that throw at the same time keep both throws" {
  (one, other) = (open_page(), open_page())
  type_aim(one, "-4", "5")
  type_aim(other, "-4", "12")
  one.click("Throw")
  other.click("Throw")
  wait(9s)
  for tab in [one, other] {
    expect listed_throws(tab).sorted() == [stolen_gold, stolen_red]
  }
}

test "the game goes on when nothing can be saved" {
  tab = open_page()
  tab.set_storage_full(true)
  throw_and_skip(tab, "-4", "5")
  wait(1s)
  expect listed_throws(tab) == [stolen_red]
}
