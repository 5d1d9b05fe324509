import random
import test_tabs { BrowserTab, css }
import ./helpers {
  choose_couple, clear, click_and_skip, click_map, ghost_line, listed_throws, map, no_ghost,
  no_throws, number_in, on_map, open_page, survey_briefly, throw_at, throw_count, verdict,
  year_on_clock,
}
import ./rules/fate { fate_of }
import ./rules/wording { aim_text, story }

with test_tabs

type Move =
  | throw
  | finish
  | replay
  | choose_on_map
  | switch_couple
  | survey
  | clear_surveys
  | start_over
  | reload
  | pin
  | unpin
  | nudge
  | open_link

// Throws come up most, so that the other moves have something to act on.
const moves: List<Move> =
  Move.all + [Move.throw, :throw, :throw, :replay, :choose_on_map, :pin, :nudge, :open_link]

// With so few, the same aim is often thrown twice.
const aims = [
  Aim { angle: -4000, speed: 5000 },
  Aim { angle: -4000, speed: 12_000 },
  Aim { angle: -10_000, speed: 17_000 },
]

// A plain model of the page, which knows nothing of volleys or keys.
data Model {
  couple: Couple = :twins,
  first_couple: Couple = :twins,  // The one that the page's address opens on.
  throws: List<Dot> = [],
  surveyed: List<Int> = [0, 0, 0],
  linked: List<Dot> = [],    // The dots that links added, which are counted as surveyed.
  is_dancing: Bool = false,  // The last throw's ending is still kept quiet.
  ghosts: List<Dot?> = [none, none, none],
}

fn Model.throws_here(self) -> List<Dot> { @throws.filter(dot => dot.couple == @couple) }

fn Model.count(self) -> Int { @throws_here().size + @surveyed[Int(@couple)] }

fn Model.list(self) -> List<Text> {
  newest_first = @throws_here().reversed()
  if newest_first.is_empty() { return [no_throws] }
  List.filled_by(newest_first.size, i => {
    label = if i == 0 and @is_dancing { "Dancing…" } else { fate_of(newest_first[i].ending).label }
    "{label} {aim_text(newest_first[i].aim)}"
  })
}

fn Model.ghost_line(self) -> Text {
  dot = @ghosts[Int(@couple)] else return no_ghost
  "Ghost: {fate_of(dot.ending).label} {aim_text(dot.aim)}"
}

fn shown_count(tab: BrowserTab) -> Int { number_in(throw_count(tab).cut(' ').0) }

// Makes a move on the page and in the model, if the page offers it. `pick` makes any choice.
fn make_move(move: Move, pick: Int, tab: BrowserTab, edit model: Model) {
  here = model.throws_here()
  listed = if model.is_dancing { here.size - 1 } else { here.size }
  match move {
    :throw => {
      chosen = aims[pick % aims.size]
      throw_at(tab, "{chosen.degrees()}", "{chosen.km_per_second()}")
      tab.click("Pause")
      model.throws.push(Dot.thrown(model.couple, chosen))
      model.is_dancing = true
      return
    }
    :finish => {
      if not model.is_dancing { return }
      tab.click("Skip to the end")
      expect verdict(tab).last() == story(here[here.size - 1].ending)
    }
    :replay => {
      if listed == 0 { return }
      click_and_skip(tab, css(".throws li:nth-child({here.size - pick % listed}) button"))
      expect verdict(tab).last() == story(here[pick % listed].ending)
    }
    :choose_on_map => {
      // Every throw that's been made has a dot to choose, whatever the page is doing.
      if here.is_empty() { return }
      chosen = here[here.size - 1 - pick % min(here.size, 2)]
      click_map(tab, on_map(tab, chosen.aim.degrees(), chosen.aim.km_per_second()))
      if pick % 3 == 0 { tab.press_in(map, "enter") }
      expect year_on_clock(tab) == 0
      tab.click("Skip to the end")
      expect verdict(tab).last() == story(chosen.ending)
    }
    :switch_couple => {
      model.couple = Couple.all[(Int(model.couple) + 1 + pick % 2) % 3]
      choose_couple(tab, model.couple.title)
    }
    :survey => {
      // How far it gets before it's stopped is up to the page, but it only adds whole volleys.
      survey_briefly(tab)
      added = shown_count(tab) - model.count()
      expect added > 0 and added % 100 == 0
      model.surveyed[Int(model.couple)] += added
      return
    }
    :clear_surveys => {
      if model.surveyed[Int(model.couple)] == 0 { return }
      clear(tab, "Clear the surveys")
      cleared = model.couple
      model.surveyed[Int(cleared)] = 0
      model.linked.retain(dot => dot.couple != cleared)
      if model.ghosts[Int(cleared)] is some(pinned) and not here.has(pinned) {
        model.ghosts[Int(cleared)] = none
      }
    }
    :start_over => {
      if listed == 0 { return }
      clear(tab, "Start over")
      erased = model.couple
      model.throws.retain(dot => dot.couple != erased)
      model.surveyed[Int(erased)] = 0
      model.linked.retain(dot => dot.couple != erased)
      model.ghosts[Int(erased)] = none
    }
    :reload => {
      tab.reload()
      model.couple = model.first_couple
    }
    :open_link => {
      (chosen, own, other) = (Couple.all[pick % 2], aims[pick / 2 % 3], aims[pick / 6 % 3])
      tab.visit("/?throw={chosen.name}_{own.angle}_{own.speed}&ghost={other.angle}_{other.speed}")
      model.couple = chosen
      model.first_couple = chosen
      if other != own {
        dot = Dot.thrown(chosen, other)
        model.ghosts[Int(chosen)] = dot
        if not model.throws.has(dot) and not model.linked.has(dot) {
          model.linked.push(dot)
          model.surveyed[Int(chosen)] += 1
        }
      }
    }
    :pin => {
      if listed == 0 { return }
      make_move(:replay, pick, tab, edit model)
      tab.click("Pin as ghost")
      model.ghosts[Int(model.couple)] = here[pick % listed]
    }
    :unpin => {
      if model.ghosts[Int(model.couple)].take() is not none { tab.click("Unpin") }
      return
    }
    :nudge => {
      if listed == 0 { return }
      make_move(:replay, pick, tab, edit model)
      from = here[pick % listed]
      tab.type("Step", "1")
      if from.aim.speed == 19_000 {
        expect tab.is_disabled("Faster")
        return
      }

      tab.click("Faster")  // This keeps the dots too far apart for a click to mistake them.
      tab.click("Pause")
      model.ghosts[Int(model.couple)] = from
      model.throws.push(Dot.thrown(model.couple, Aim { ..from.aim, speed: from.aim.speed + 1000 }))
      model.is_dancing = true
      return
    }
  }

  model.is_dancing = false
}

// The proofs stop at the calls to storage, so this is what checks that it keeps what it's given.
test "through any mix of moves, the page agrees with a plain list of throws" {
  set_time_limit(180s)
  var chance = random.new(each(u64(1), 2, 3)), model = Model {}
  tab = open_page()
  for _ in 0..55 {
    make_move(moves[chance.below(moves.size)], chance.below(1000), tab, edit model)
    expect listed_throws(tab) == model.list() and shown_count(tab) == model.count()
    expect ghost_line(tab) == model.ghost_line()
  }

  // A second tab has only what was saved to go by.
  other = open_page()
  for couple in Couple.all {
    choose_couple(other, couple.title)
    saved = Model { ..model, couple, is_dancing: false }
    expect listed_throws(other) == saved.list() and shown_count(other) == saved.count()
    expect ghost_line(other) == saved.ghost_line()
  }
}
