// The button that explains the page, and its dialog.
import icons { Icon }
import widgets/dialog
import widgets/shortcuts
import ../keys

pub view Help() {
  var is_open = false

  <button class="ghost" on.click={@is_open = true}>
    <Icon name={icons.book_open}/>
    <span>"How it works"</span>
  </button>
  if @is_open {
    <dialog.Dialog class="help" aria-label="How it works" on.close={@is_open = false}>
      <h2 tabindex="-1" autofocus>"May I cut in?"</h2>
      <Explanation/>
      <h3>"Keys"</h3>
      <shortcuts.Sheet commands={keys.commands}/>
      <footer>
        <button class="primary" on.click={@is_open = false}>"Back to the stars"</button>
      </footer>
    </dialog.Dialog>
  }
}

view Explanation() {
  <p>
    "Two stars can circle each other forever, but three seldom can. You're the blue star. Choose "
    "your aim and your speed, and from then on there's nothing but Newton's gravity."
  </p>
  <h3>"Who leaves with whom"</h3>
  <p>
    "A pair is declared only when its two stars are bound, and the third is far off and too fast "
    "to be pulled back. If nothing is certain after 3,000 years, the encounter is undecided."
  </p>
  <h3>"The map"</h3>
  <p>
    "Every throw adds one dot, with its aim across and its speed upward. Choose a dot to watch it "
    "again, or a gap to aim there. Slow throws tangle longest, so zoom in low down and survey. In "
    "the speckled parts, a thousandth of a degree changes everything. Only the throws that you make "
    "yourself count toward goals."
  </p>
  <h3>"Ghosts and nudges"</h3>
  <p>
    "Once a dance has its verdict, Pin as ghost keeps it beside every dance of that couple. Its stars "
    "are hollow, and are where they were in the same year, until their own verdict. A diamond marks "
    "its dot on the map, and it stays until you unpin it, pin another or clear that dot."
  </p>
  <p>
    "Aim up, Aim down, Faster and Slower pin the dance on show, and throw one step from its aim, in "
    "degrees or km/s. Two dances part in the first whole year that some star is over 5 AU from its "
    "ghost. You're told by the clock, and can slide back to watch it happen."
  </p>
  <p>
    "A link from Share this aim brings its ghost, unless that's at the very aim you're sharing. "
    "Opening it pins that ghost in place of any other. If the map has no dot there, it gets one, "
    "which counts as a survey's."
  </p>
  <h3>"Small print"</h3>
  <p>
    "An AU is the distance from the Earth to the Sun, and an orbit's size is its semi-major axis. "
    "Your speed is the one that you had while still far away. The stars are points in a plane, and "
    "never collide. The couple always starts from the same place, so an aim always ends the same way."
  </p>
}
