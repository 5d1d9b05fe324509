// Which dot is the ghost. It takes the same room when there's none, so pinning moves nothing.
import ../ghost
import ../rules/fate { fate_of }
import ../rules/wording { aim_text }

pub view Pinned() {
  <section class="pinned" aria-label="Ghost" tabindex="-1">
    if ghost.dot is some(dot) {
      <span class="diamond" style.color={fate_of(dot.ending).color}></span>
      <p>
        <strong>"Ghost: {fate_of(dot.ending).label}"</strong>
        " "
        <small>{aim_text(dot.aim)}</small>
      </p>
      <button class="small ghost" on.click={ghost.unpin()}>"Unpin"</button>
    } else {
      <span class="diamond muted"></span>
      <p class="muted">"No ghost. Pin a dance at its verdict."</p>
    }
  </section>
}
