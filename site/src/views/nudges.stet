// What can be done with a film at its verdict. It's always there, so the sky keeps its size.
import icons { Icon }
import ../ghost
import ../nudging
import ../rules/nudge { Nudge, Step }

pub view Nudges() {
  <div class="nudges" role="group" aria-label="At the verdict">
    <button class="small pin" disabled={not ghost.can_pin} on.click={ghost.pin()}>
      <Icon name={icons.ghost}/>
      "Pin as ghost"
    </button>
    <label>
      "Step"
      <select value={nudging.step} on.change={nudging.set_step(value)}>
        for step in Step.all { <option value={step.name}>{step.label}</option> }
      </select>
    </label>
    <div class="ways">
      for way in Nudge.all { <NudgeButton way={way}/> }
    </div>
  </div>
}

// A disabled button would lose the focus. So the one that has it only says that it's disabled, and
// is still under the keyboard at the next verdict.
view NudgeButton(way: Nudge) {
  var has_focus = false
  live is_off = nudging.target_of(way) is none

  <button
    class="small"
    disabled={@is_off and not @has_focus}
    aria-disabled={@is_off}
    on.focus={@has_focus = true}
    on.blur={@has_focus = false}
    on.click={nudging.nudge(way)}
  >
    {way.label}
  </button>
}
