// The player's latest throws, each of which can be watched again.
import ../erasing
import ../game
import ../logbook
import ../rules/dots { Dot }
import ../rules/fate { fate_of }
import ../rules/wording { aim_text }

const most_shown = 30

pub view Throws() {
  live latest = game.own_dots[max(0, game.own_dots.size - most_shown)..].reversed()

  <section class="throws" aria-label="Your latest throws">
    <div class="heading">
      <h2>"Your latest throws"</h2>
      if not @latest.is_empty() {
        <button class="small ghost end" on.click={erasing.start_over()}>"Start over"</button>
      }
    </div>
    <ol>
      if logbook.dancing_dot is some(dot) {
        <li class="line muted">
          <span class="swatch"></span><span>"Dancing…"</span>" "<small>{aim_text(dot.aim)}</small>
        </li>
      } else if @latest.is_empty() {
        <li class="line muted">"None yet. Each one will be here to watch again."</li>
      }
      for i, dot in @latest key game.own_dots.size - i { <li><Throw dot={dot}/></li> }
    </ol>
  </section>
}

view Throw(dot: Dot) {
  live fate = fate_of(dot.ending)

  <button class="plain line" on.click={game.replay(dot)}>
    <span class="swatch" style.background-color={@fate.color}></span>
    <span>{@fate.label}</span>
    " "
    <small>{aim_text(dot.aim)}</small>
  </button>
}
