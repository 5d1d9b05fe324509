// What can be done with a film at its verdict. It's always there, so the sky keeps its size.
import icons { Icon }
import ../ghost

pub view Nudges() {
  <div class="nudges" role="group" aria-label="At the verdict">
    <button class="small" disabled={not ghost.can_pin} on.click={ghost.pin()}>
      <Icon name={icons.ghost}/>
      "Pin as ghost"
    </button>
  </div>
}
