// The tabs that choose a couple. Each has its own map and its own goals.
import widgets/tabs
import ../game
import ../logbook
import ../rules/couple { Couple }
import ../rules/goals { Goal }
import ../switching

fn count_goals_met(couple: Couple) -> Int {
  throws = logbook.own_dots(couple)
  Goal.all.count(goal => goal.winner(throws) is not none)
}

pub view CoupleTabs() {
  <tabs.Tabs
    id="couples"
    aria-label="Couples"
    items={Couple.all}
    selected={game.couple}
    on.select={switching.switch_to(value)}
  >
    view label(couple) {
      "{couple.title} "
      <small class="muted">"{count_goals_met(couple)}/{Goal.all.size}"</small>
    }
  </tabs.Tabs>
}
