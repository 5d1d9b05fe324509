// The tabs that choose a couple. Each has its own map and its own goals.
import widgets/tabs
import ../game
import ../logbook
import ../mapping
import ../rules/couple { Couple }
import ../rules/goals { Goal }
import ../surveyor

fn choose(couple: Couple) {
  if couple == game.couple { return }
  surveyor.survey.stop()
  game.set_couple(couple)
  mapping.zoom_by(0.0)
}

fn goals_met(couple: Couple) -> Int {
  throws = logbook.own_dots(couple)
  Goal.all.count(goal => goal.winner(throws) is not none)
}

pub view CoupleTabs() {
  <tabs.Tabs
    id="couples"
    aria-label="Couples"
    items={Couple.all}
    selected={game.couple}
    on.select={choose(value)}
  >
    view label(couple) {
      "{couple.title} "
      <small class="muted">"{goals_met(couple)}/{Goal.all.size}"</small>
    }
  </tabs.Tabs>
}
