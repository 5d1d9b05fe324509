// The goals. One that has been met replays the throw that met it.
import icons { Icon }
import ../game
import ../rules/goals { Goal }

pub view Goals() {
  <h2 class="sr-only">"Goals"</h2>
  <ul class="goals" aria-label="Goals">
    for goal in Goal.all {
      <li>
        if game.winners[goal] is some(dot) {
          <button
            class="plain goal met"
            aria-label="{goal.title}: met. Watch it again"
            on.click={game.replay(dot)}
          >
            <Icon name={icons.star}/>
            <strong>{goal.title}</strong>
            <small>{goal.task}</small>
          </button>
        } else {
          <div class="goal">
            <Icon name={icons.star}/>
            <strong>{goal.title}</strong>
            <small>{goal.task}</small>
          </div>
        }
      </li>
    }
  </ul>
}
