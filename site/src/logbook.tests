import json
import random
import test_tabs { BrowserTab, becomes_true, css, wait }
import ./helpers {
  choose_couple, clear, click_and_skip, correction_notice, first_listed, goals_in_verdict,
  goals_met, listed_throws, map_color, no_throws, notices, on_map, open_page, open_with_saved,
  shown_aim, throw_and_skip, throw_at, throw_count, type_aim, verdict,
}
import ./rules/aim { Aim }
import ./rules/encounter { Ending }
import ./rules/helpers as rule_helpers { saved_dot }
import ./rules/wording { aim_text }

with test_tabs

const stolen_red = "Stole red -4.000° at 5.000 km/s"
const stolen_gold = "Stole gold -4.000° at 12.000 km/s"

test "a throw is listed at once, and its ending is kept quiet until the verdict" {
  tab = open_page()
  expect listed_throws(tab) == [no_throws]
  throw_at(tab, "-4", "5")
  wait(1s)
  expect listed_throws(tab) == ["Dancing… -4.000° at 5.000 km/s"]
  wait(8s)
  expect listed_throws(tab) == [stolen_red]
}

test "a throw that's cut short is still kept once, with its real ending" {
  tab = open_page()
  throw_at(tab, "-4", "5")
  wait(400ms)
  match each("aim again", "slider", "reload") {
    "aim again" => tab.click("Aim again")
    "slider" => tab.type("Speed", "9")
    else => tab.reload()
  }

  wait(1s)
  expect listed_throws(tab) == [stolen_red]
}

test "the same aim twice is two throws" {
  tab = open_page()
  throw_at(tab, "-4", "5")
  click_and_skip(tab, "Throw")
  expect listed_throws(tab) == [stolen_red, stolen_red]
}

test "a throw replays as it first went, even after a reload, and a replay isn't a throw" {
  tab = open_page()
  throw_and_skip(tab, "-10", "2")
  first_time = verdict(tab)
  throw_and_skip(tab, "-4", "12")
  tab.reload()
  tab.click("Stole red -10.000° at 2.000 km/s")
  expect verdict(tab) == [] and shown_aim(tab) == ("-10.000", "2.000")
  tab.click("Skip to the end")
  expect verdict(tab) == first_time
  tab.click("Watch again")
  expect listed_throws(tab) == [stolen_gold, "Stole red -10.000° at 2.000 km/s"]
}

test "two tabs that throw at the same time keep both throws" {
  (one, other) = (open_page(), open_page())
  type_aim(one, "-4", "5")
  type_aim(other, "-4", "12")
  one.click("Throw")
  other.click("Throw")
  wait(9s)
  for tab in [one, other] {
    expect listed_throws(tab).sorted() == [stolen_gold, stolen_red]
  }
}

test "the game goes on when nothing can be saved" {
  tab = open_page()
  tab.set_storage_full(true)
  throw_and_skip(tab, "-4", "5")
  wait(1s)
  expect listed_throws(tab) == [stolen_red]
}

const undecided = Ending { outcome: :undecided, years: 3000 }

// An earlier referee left this undecided, though it steals gold.
const misjudged = Aim { angle: -6544, speed: 18_207 }

fn stored_volley(tab: BrowserTab, i: Int) -> Volley {
  json.decode<Volley>((tab.stored_file("volleys-1/{i}") else panic("it has gone")).text())
}

fn mine(number: Int, dot: Dot) -> Volley { Volley { thrower: :player, number, dots: [dot] } }

// The map's counts, apart from those that are 0.
fn counts(tab: BrowserTab) -> List<Text> {
  tab.texts(css(".legend li")).filter(line => not line.ends_with(" 0"))
}

test "a replay corrects its dot at the verdict, says so once, and a reload keeps it" {
  tab = open_with_saved([
    mine(1, saved_dot(:twins, misjudged, undecided)),
    mine(2, Dot.thrown(:twins, Aim { angle: -4000, speed: 5000 })),
  ])

  tab.click("Undecided -6.544° at 18.207 km/s")
  wait(400ms)
  tab.click("Aim again")
  expect counts(tab) == ["Stole red 1", "Undecided 1"] and notices(tab) == []
  expect goals_met(tab) == ["Steal the red star", "Last dance"]

  tab.click("Undecided -6.544° at 18.207 km/s")
  if each(true, false) { tab.click("Skip to the end") }
  expect becomes_true(10s, () => verdict(tab) != []) and notices(tab) == [correction_notice]
  expect verdict(tab)[1] == "Red escapes after 26 years. You and gold share an orbit of 11.7 AU."
  expect goals_in_verdict(tab) == ["Goal: Steal the gold star"]
  wait(3s)
  expect notices(tab) == [correction_notice]
  for _ in 0..2 {
    expect throw_count(tab) == "2 throws" and counts(tab) == ["Stole red 1", "Stole gold 1"]
    expect listed_throws(tab) == [stolen_red, "Stole gold -6.544° at 18.207 km/s"]
    expect goals_met(tab) == ["Steal the red star", "Steal the gold star"]
    expect map_color(tab, on_map(tab, -6.544, 18.207)) == "#ffc857"
    tab.reload()
  }

  click_and_skip(tab, "Stole gold -6.544° at 18.207 km/s")
  expect notices(tab) == []
}

test "a survey's dot at the same aim is corrected too, and is still the survey's" {
  aim = Aim { angle: -59, speed: 4873 }
  stale = saved_dot(:oval, aim, Ending { outcome: :pair(:blue), years: 2210, orbit_size: 6.2 })
  fresh = saved_dot(:oval, aim, Ending { outcome: :pair(:blue), years: 2531, orbit_size: 11.5 })
  dots = List.filled_by(100, i => {
    if i == 40 { stale } else { Dot.thrown(:oval, Aim { angle: 300 * i, speed: 15_000 }) }
  })

  var survey = Volley { thrower: :survey, number: 2, dots }
  tab = open_with_saved([mine(1, stale), survey])
  choose_couple(tab, "Long swing")
  click_and_skip(tab, "Tightened -0.059° at 4.873 km/s")
  survey.dots[40] = fresh
  expect stored_volley(tab, 0) == mine(1, fresh) and stored_volley(tab, 1) == survey
  expect throw_count(tab) == "101 throws" and notices(tab) == [correction_notice]
  clear(tab, "Clear the surveys")
  expect counts(tab) == ["Loosened 1"] and listed_throws(tab) == ["Loosened -0.059° at 4.873 km/s"]
}

test "a dot whose color is right still takes the film's figures, and may win a goal by them" {
  ending = Ending { outcome: :pair(:gold), years: 373, orbit_size: 2.7 }
  tab = open_with_saved([mine(1, saved_dot(:uneven, Aim { angle: -5394, speed: 6577 }, ending))])
  choose_couple(tab, "Odd couple")
  tab.click("Stole red -5.394° at 6.577 km/s")
  expect goals_met(tab) == ["Steal the red star"]
  tab.click("Skip to the end")
  expect goals_met(tab) == ["Steal the red star", "Slow burn"] and counts(tab) == ["Stole red 1"]
  expect stored_volley(tab, 0).dots[0].ending == Ending { ..ending, years: 695, orbit_size: 8.5 }
}

test "a new throw corrects a survey's dot, but not before its verdict" {
  dots: List<Dot> = [saved_dot(:twins, misjudged, undecided)]
  tab = open_with_saved([Volley { thrower: :survey, number: 1, dots }])
  throw_at(tab, "-6.544", "18.207")
  wait(400ms)
  expect counts(tab) == ["Undecided 1"]
  expect becomes_true(10s, () => verdict(tab) != [])
  expect counts(tab) == ["Stole gold 2"] and notices(tab) == [correction_notice]
  expect listed_throws(tab) == ["Stole gold -6.544° at 18.207 km/s"]
}

test "a throw that contradicts no dot tells of no correction" {
  tab = open_page()
  throw_and_skip(tab, "-6,544", "18,207")
  expect counts(tab) == ["Stole gold 1"] and notices(tab) == []
}

// Each differs from the first by a thousandth, so a correction that spread would be seen.
const close_aims = [
  misjudged,
  Aim { ..misjudged, angle: -6545 },
  Aim { ..misjudged, speed: 18_208 },
]

const couples = [Couple.twins, Couple.uneven]

// Its ending may be right, or wrong in any one of its parts.
fn random_dot(couple: Couple, pick: Int) -> Dot {
  aim = close_aims[pick % 3]
  ending = Dot.thrown(couple, aim).ending
  saved_dot(couple, aim, match pick % 4 {
    0 => ending
    1 => Ending { ..ending, outcome: :undecided }
    2 => Ending { ..ending, years: ending.years + 1 }
    else => Ending { ..ending, orbit_size: 1.5 }
  })
}

test "whatever was saved, a verdict gives every dot of its throw that ending, and changes no more" {
  set_time_limit(180s)
  var chance = random.new(each(u64(1), 2, 3)), model = List<Volley>()
  for i in 0..12 {
    // Two tabs can give their volleys the same number.
    (couple, number) = (couples[i % 2], chance.below(3))
    dots = List.filled_by(4, _ => random_dot(couple, chance.below(12)))
    model.push(
      if i % 3 == 0 { Volley { thrower: :survey, number, dots } } else { mine(number, dots[0]) }
    )
  }

  (tab, onlooker) = (open_with_saved(model), open_page())
  for _ in 0..8 {
    chosen = copy model[chance.below(model.size)].dots[0]
    for each_tab in [tab, onlooker] { choose_couple(each_tab, chosen.couple.title) }
    order = [aim_text(chosen.aim)] + tab.texts(css(".throws small"))
    throw_at(tab, "{chosen.aim.degrees()}", "{chosen.aim.km_per_second()}")
    before = copy model
    if finish_or_leave_film(chance.below(6), tab) {
      right = Dot.thrown(chosen.couple, chosen.aim)
      for edit volley in model {
        for edit dot in volley.dots {
          if dot.couple == right.couple and dot.aim == right.aim { dot = right }
        }
      }
    }

    expect notices(tab) == if model == before { [] } else { [correction_notice] }
    tab.hover(css("h1"))  // A notice stays for as long as the pointer is on it.
    wait(6s)
    for i, volley in model { expect stored_volley(tab, i) == volley }
    expect tab.texts(css(".throws small")) == order
    expect listed_throws(onlooker) == listed_throws(tab) and counts(onlooker) == counts(tab)
  }

  onlooker.reload()
  for couple in couples {
    for each_tab in [tab, onlooker] { choose_couple(each_tab, couple.title) }
    expect listed_throws(onlooker) == listed_throws(tab) and counts(onlooker) == counts(tab)
  }
}

// Returns whether a film of the latest throw reached its verdict.
fn finish_or_leave_film(way: Int, tab: BrowserTab) -> Bool {
  match way {
    0 => tab.click("Skip to the end")
    1 => tab.type("Place in the encounter", "999")
    2 => expect becomes_true(20s, () => verdict(tab) != [])
    3 => {
      tab.click("Aim again")
      tab.click(first_listed)
      tab.press("e")
    }
    4 => tab.click("Aim again")
    else => tab.type("Speed", "9")
  }

  way < 4
}

test "two tabs whose films end at the same time both correct their dots of one survey" {
  dots = close_aims.map(aim => saved_dot(:twins, aim, undecided))
  tabs = [open_with_saved([Volley { thrower: :survey, number: 1, dots }]), open_page()]
  type_aim(tabs[0], "-6.544", "18.207")
  type_aim(tabs[1], "-6.545", "18.207")
  for tab in tabs { tab.click("Throw") }
  wait(9s)
  expect stored_volley(tabs[0], 0).dots
    == [Dot.thrown(:twins, close_aims[0]), Dot.thrown(:twins, close_aims[1]), dots[2]]
  for tab in tabs { expect counts(tab) == ["Stole gold 4", "Undecided 1"] }
}
