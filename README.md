# Cutting In on Stars

Throw a third star at an orbiting pair, and try to leave with the partner you wanted.

- **Throw.** You're the blue star. Drag across the sky and let go, or set the aim and speed and press Throw. You can pause, hurry, skip or rewind the dance.
- **Read the map.** Each throw leaves a dot, colored by how it ended. Choose a dot to watch it again, or a gap to aim there. Survey makes 2,000 real throws across the part that's in view, so zoom in on a border and survey again.
- **Meet the goals.** There are eight, for each of three couples. Only your own throws count.

Dots are saved in the browser, and "Share this aim" copies a link. "How it works" lists the keys.

It's written in Stet, whose pages are experimental. It has been tried only in Chromium.

    stet run --watch    # serves it at http://127.0.0.1:8080
    stet test           # needs Node 22.15 or later, and Chromium
    stet prove
    stet release        # writes the site to site/dist

## The rules that it keeps

**A pair is declared only when its two stars are bound and the third is clearly escaping.** Bound means that their orbit's energy is negative. Call twice its semi-major axis the pair's reach. The third star has to be over 60 AU away, over three reaches away, and receding faster than the escape speed from one reach nearer.

- Proved: every encounter that ends in a pair passes both checks at its last step, and no earlier step had an ending that was missed. Separately, a star that's near or falling back is never said to have left.
- Only tested: that those formulas are the right physics. Tests try each threshold from both sides, and run encounters on long after their verdicts to see that the pair holds and the leaver keeps going.

**An encounter that outlasts the clock is undecided.** The clock runs for 3,000 years.

- Proved: an encounter is undecided if its last step isn't within the clock, and only then. Its dot gets the undecided color just when it is.
- Only tested: that time moves forward, so that every encounter does end.

**Every throw adds exactly one dot.** That includes a throw that's interrupted, a repeat of an earlier aim, and each throw of a survey.

- Proved: a throw hands the logbook one dot and a replay hands it none. A list of volleys with one more throw in it gives that couple's map just that one more dot, and leaves the other maps alone. A survey's volley has one dot for each aim.
- Only tested: that a gesture or a key throws once, and the logbook itself, through reloads, two tabs at once and full storage. Dots are erased only after a question is answered.

**A dot replays the same encounter.** An aim is two whole numbers, and an encounter is worked out in full before it's shown.

- Proved: a new dot's replay is identical to its throw, step for step, and ends as the dot says.
- Only tested: that saving a dot or linking to it loses nothing, that a click finds the right dot, and that surveys, which run as Wasm, agree with replays, which don't. A saved dot's ending is trusted when it's read back.

Gravity is only tested: against Kepler's third law, a plain Runge-Kutta model, the conservation of energy, and Burrau's problem, which is given finer steps than the page uses. A long tangle magnifies rounding, so it's repeatable but isn't the exact path that real stars would take. The drawings, the figures and the goals are tested by reading the page back.

## Choices that the brief left open

- A fast throw can leave no pair at all. That's "scattered", and is declared when every two stars are over 60 AU apart and parting at more than the escape speed from all three.
- The stars are points in a plane, and never collide. The couple starts from the same place each time.
- A dot is saved at the throw, and shows as a blank ring until its verdict or until you move on.
- Surveys stop when a map has 30,000 dots. Your own throws are never refused.
- Any change to the arithmetic in motion.stet, or to the launch or the referee, changes what saved dots replay. A test pins three long encounters. If you mean to change them, rename `volleys-1` in logbook.stet.

## The code

In site/src, rules/ has the physics, the referee and all else that's plain functions. The files at the top hold the page's state, paint/ draws the two canvases, and views/ has the markup.

It uses Stet's look, icons, tabs, dialogs, toasts, tooltips and shortcuts, with extra/gestures and the rules and buttons of extra/zoomable. It leaves out the `Zoomable` view, which enlarges a finished picture, because the map has to be redrawn with small dots at each scale. It leaves out extra/data_table because the latest throws are a short list of buttons, with nothing to sort or filter.
