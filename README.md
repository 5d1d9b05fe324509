# Cutting In on Stars

This is a game about what happens when a lone star meets an orbiting pair. The three may tangle for centuries before one is flung away. You throw the newcomer, and try to leave with the partner you wanted. Each throw leaves a dot on a map of aims, which comes to show where the ending is easy to foresee, and where a thousandth of a degree changes it.

## Run it and play

The page is written in Stet, and needs Node 22.15 or later. Run this, and open http://127.0.0.1:8080.

    stet run --watch

1. Press **Throw**. You're the blue star, and the first aim is -14° at 2.5 km/s. After about 12 seconds the page says, "Red escapes after 280 years. You and gold share an orbit of 5.9 AU." That meets one of this couple's eight goals. An AU is the distance from the Earth to the Sun.
2. Set **Step** to 0.1, and press **Aim up**. This *nudge* throws again from -13.9°, while your first dance plays beside it as a *ghost* of hollow stars. The clock tells you that the two part in year 272.
3. Press **Survey**, which makes 2,000 real throws across the part of the map that's in view. Choose a dot to watch it, or a gap to aim there. Zoom in on a border, and survey again.

You can also throw by dragging across the sky, and can pause, hurry, skip or rewind any dance. There are three couples, each with its own map and goals. Your dots and ghosts are saved in the browser, "Share this aim" copies a link, and "How it works" lists the keys.

## What's proved, in short

It's proved that a pair is declared only when its stars are bound and the third is clearly escaping, and that an encounter is undecided just when it outlasts the clock. It's also proved that a throw saves exactly one dot, and that a dot replays the same encounter.

Gravity itself is only tested. So are the camera, all that's drawn or worded, and which action a click, tap or key sets off.

The proofs assume that Stet's experimental model of a page is right, and none says that a call returns. They also assume that the browser's storage does just what it's asked, that nothing else changes it, and that a random key is new. Storage is only tested, through reloads, links, two tabs, a full disk, and moves made as the page opens.

## The rules

A *film* is an encounter as it's played on the page, and its *verdict* is the moment when the ending is declared. Whatever isn't marked as proved is only tested. The files in brackets, under site/src, hold the claims that each mark rests on.

### Encounters

**The stars are points in a plane under Newton's gravity, and never collide.** A couple starts from the same place each time. Gravity is tested against Kepler's third law, a plain Runge-Kutta model, the conservation of energy, and Burrau's problem, which is given finer steps than the page uses.

**A pair is declared only when its two stars are bound and the third is clearly escaping.** Bound means that their orbit's energy is negative. The pair's *reach* is twice its orbit's size (the semi-major axis). The third star has to be over 60 AU away, over three reaches away, and receding faster than the escape speed from one reach nearer. The stars are *scattered* instead when every two are over 60 AU apart, and parting at more than the escape speed from all three.

The numbers are briefly wrong in a near collision. So in a *close pass*, when the pair is nearer than half its orbit's size, the verdict waits unless the energy is within 0.001 of the launch's. A couple's own orbit has an energy of about 2.

- Proved: every declared ending keeps these rules, and none is put off for any other reason. (rules/fairness.stet, which spells them out with none of the referee's code, and rules/encounter.stet)
- Proved: the star that leaves is fast enough to escape all three stars' mass, to a part in a thousand, and is over 1.8 times as far from each of the pair as they are from each other. Scattered stars are all parting, and no two are bound. This holds for stars of 0.5 to 2 Suns that are over 150 meters apart, with coordinates and speeds within a million. (rules/fairness.stet)
- Only tested: that real encounters end within those limits, that the energy is added up rightly, that a close pass is soon over, and that a verdict is still true long afterward.

**An encounter that outlasts the clock's 3,000 years is undecided.**

- Proved: it's undecided just then. Only an undecided dot gets that color, and it wins no goal but Last dance. (rules/encounter.stet, rules/fate.stet, rules/goals.stet)
- Only tested: that time moves forward, so that every encounter does end.

### Throws and dots

**A throw from the fields is at the numbers that they hold, or isn't made.** A comma is a decimal point. A number is rounded to the thousandth, and one that's out of range goes to the nearest limit. Any other text, or none, stops Enter, Throw and the T key. It stays in its field, which is marked as wrong once you leave it or try to throw. That lasts until you correct it, or set the aim by a slider, the sky, the map, a replay or a nudge. Aim again and changing couple set no aim. Meanwhile the field's slider, the arrow and "Share this aim" go by its last number.

- Proved: the fields make one throw, at the aim that was read, if both read as numbers, and otherwise none. Reading them is only tested. Only letting go of the sky, or a nudge, throws without reading them. (game.stet, app.stet)

**Every throw adds exactly one dot,** even if it's interrupted, repeats an aim or is one of a survey's. Your dot is saved at once, but is *dancing* until its verdict or until you move on. A dancing dot is drawn as a blank ring, which keeps its ending quiet even if you choose it. "Your latest throws" lists your last 30.

- Proved: a throw saves one dot, for the couple and aim on show, and plays that dot's film. Nothing adds a dot but a throw, a survey or a link's ghost. (game.stet, app.stet)
- Proved: saving adds just the new dots. A map lists each of its couple's dots as often as it was saved, apart from the dancing one, and your own list has none of a survey's. (rules/shelf.stet, rules/dots.stet, logbook.stet)
- Only tested: that a gesture or a key throws once, and that a dot stops dancing at its verdict.

**A survey fills a map no further than 30,000 dots,** going by those that it has when the survey starts. Your own throws and a link's ghost are never refused. Changing couple stops a survey, and shows the whole of the next map.

- Proved: a survey sends each planned aim to another core once, in order, until it ends, is stopped or can't reach that core. It saves what comes back once. (surveyor.stet)
- Only tested: that it waits for the saved dots, plans different aims that are all in view, and gets a dot back for each.

**Clearing asks first, and touches one couple's map.** "Start over" empties it, and "Clear the surveys" leaves all of your own dots and no others.

- Proved: those are the dots that are left, and other maps lose nothing, unless saved data has been edited by hand to mix couples. That each button clears what it says is only tested. (rules/shelf.stet, logbook.stet)

**A goal goes to the first throw of yours that met it.**

- Proved: that's so for any list of throws, and no win is overlooked. (rules/goals.stet)
- Only tested: what meets each goal, and that the list has just your own throws, oldest first.

### Replays

**A dot replays the same encounter.** An aim is two whole numbers, and an encounter is worked out in full before it's shown. The clock stops at the verdict, while the stars of a decided film fly on for two seconds.

- Proved: an encounter goes a step at a time from its launch. Its film has all of those steps in order, has the same ending, and gives the verdict at the last of them. (rules/encounter.stet, rules/film.stet)
- Proved: a film depends only on its couple and aim, and is never on show beside any others. A new dot's film ends as the dot says. A replay starts from the beginning, and adds no throw. (rules/scene.stet, rules/dots.stet, game.stet)
- Only tested: that a film runs forward and glides rightly between steps, and that a dot is read back as it was saved. Also that surveys, which run as Wasm, agree with replays. For each couple, a whole survey's colors are compared, and the figures of its ten longest decided dances.

**The camera is near whenever the stars meet.** Until the verdict or year 2,900, while all three are within 30 AU of each other, the sky is at most 500 AU wide in a window of 1,280 by 800. The stars stay in sight, the view glides, and a film ends by showing every trail. For that, the stars take at least 0.6 seconds to get twice as far apart, or twice as near, beyond 30 AU.

**A click on the map chooses a dot that's near it.** The dancing dot comes first, then your own, and then a survey's, even if that's nearer.

- Proved: a search among some dots finds the nearest one that's in view and near enough. (rules/chart.stet)
- Only tested: that a click searches at the right place, and replays what it finds.

**Choosing a dot replays it, and presses nothing else.** That goes for a tap, a click or a double click on a dot, a listed throw or a met goal, however the page is scrolled. It never changes the ghost or wins a goal, except by the correction below.

A replay, a throw or a nudge brings the sky into view at once. If that moves the page, presses within 32 pixels of the pointer do nothing for half a second, or until you press a key or somewhere else.

**A verdict corrects outdated dots.** A dot that an earlier version saved may have another ending. It keeps that until a replay or a new throw at its aim reaches the verdict. Then it takes the film's, which the page tells you once, and a goal may be lost or won by that.

- Proved: a correction starts just when a film is moved on to its verdict, and waits for the saved dots. It gives that ending to every dot of the film's couple and aim, and changes no other. It adds and loses none, and each keeps its aim, its thrower and its place in the saved order. (game.stet, logbook.stet, rules/dots.stet)
- Only tested: that it goes on after that wait, and that the map, its counts, the list and the goals follow and keep their order, in another tab and after a reload too.

### Ghosts and nudges

The buttons for pinning and nudging are always there, so that the sky keeps its size, and are disabled until a verdict. A nudge past a limit is disabled too.

**A ghost is a dot on its own couple's map.** Pinning a film replaces that couple's ghost, and a reload keeps it. When clearing leaves no dot at its aim, it goes for good. If another tab has erased a film's dot, that film can't be pinned, and a nudge only throws.

- Proved: the ghost is the saved dot at the pinned aim, or none if no dot is there. Pinning saves the couple and aim on show, and only a link can pin anything else. A pin is removed only by Unpin, or by a check that finds no dot under it. (ghost.stet, app.stet)
- Only tested: that clearing makes that check.

**A ghost changes nothing, and shows its own encounter at the year on the clock.** So it stops when the clock does. Its stars go at their own verdict, and their trails stay. Pinning wins no goal.

- Proved: pinning and unpinning never replace, move or pause the film, and never save or erase a dot. (ghost.stet)
- Only tested: that the ghost's dance is its dot's, and that the sky has the same pace and camera with it as without.

**Two dances part in the first whole year in which some star is over 5 AU from its ghost,** up to the earlier verdict. The page says so once the clock reads that year. If there's none, it says from the earlier verdict on that they're still together. The clock rounds, so a verdict at 279.6 years reads 280, though the last year in which it can part is 279.

- Proved: that's the year that is found, whichever film is the ghost and however it's watched, and each of the two messages comes just when this rule says. (rules/duet.stet)
- Only tested: a star's place between two steps, its distance from its ghost, what the clock reads, that the right two films are compared, and that one message has come by the verdict.

**A nudge pins the film on show, and is a throw of yours one step from that film's aim.** It ignores what the fields hold, and sets them as a replay does. The step goes back to 0.001 on a reload.

- Proved: at a verdict a nudge throws once, exactly one step away, unless that would pass a limit. Otherwise it neither throws nor pins. It pins before it moves the aim. (nudging.stet, rules/nudge.stet)
- Only tested: the sizes of the steps, and that the couple stays the same.

### Links

**Whoever opens a link with a ghost, and throws, sees the same two dances as its sender, with the same parting.** A link has a couple, an aim and that couple's ghost. Opening it sets the couple and aim, pins the ghost in place of yours, and wins no goal. Your own ghost stays, though it may not be the sender's, if the link has none, has one at its own aim, or has a ghost or a throw that can't be read.

If your map has no dot at the ghost's aim, the link adds one, as a survey of one throw. So that dot is counted, isn't yours, stays after Unpin, and goes with "Clear the surveys". Every link's ghost is taken out of the address once it's pinned, so that a reload can't undo what you do next. To pass the link on, use "Share this aim".

- Proved: what's written into a link is read back exactly. A ghost is left out just when it's at the link's own aim, and none is ever read at that aim or from a link that has none. (rules/link.stet)
- Proved: opening pins the ghost that was read, for the link's couple, and touches no other pin. It starts no film, erases no dot, and saves none as yours. It waits for the saved dots, and adds the ghost's dot just if that's missing. (sharing.stet, ghost.stet)
- Only tested: that "Share this aim" writes what's on show, and all the rest of the way from the sender's page to a friend's.

**On an upright phone, a link opens with the stars, its notice and all of Throw in view.** The page scrolls as far as that takes, after a reload too. Nothing covers Throw: the link's notice is held above it where needed, and a notice that nothing could be saved goes at the top. This is tested from 320 by 640 to 430 by 932.

**If the browser won't copy a link, a notice shows all of it until its × is pressed.** That fits any width from 320 pixels.

## Known limits

- The page has been tried only in Chromium.
- A long tangle magnifies rounding, so it's repeatable but isn't the exact path that real stars would take.
- A rare near collision leaves the energy off for good. The worst that's known is Odd couple at -5.489° and 6.778 km/s, whose orbit reads 8.1 AU between neighbors of 8.3. About one aim in a million does this, and the generated test of energy would fail if it drew one.
- While two tabs both survey, one can miss some of the other's dots until it's reloaded. None is lost.
- Two tabs' surveys can repeat aims, even when they don't start at once, and together can take a map past 30,000 dots.
- If two tabs change the same ghost, throw or batch of 100 surveyed dots in the same instant, the later save wins. So a correction could undo another tab's until the next replay, or bring back dots that it was just erasing. Two tabs that open one link at once may each add its ghost's dot.
- If the browser won't read the saved dots, the map is empty with no notice.
- With storage blocked, a reload loses a link's ghost.
- A ghost's outdated dot is corrected only by its own film.
- A click can't tell apart dots that are 0.001° apart.
- At a verdict, a swipe on the sky throws, and a double click on Aim again moves the aim.
- Each refused copy of a link adds another notice.
- High contrast hides the legend's swatches and the crosshair, and a full legend can make a tablet scroll sideways.

## Working on the code

    stet test       # needs Chromium, and with --scripts Python too
    stet prove
    stet release    # writes the site to site/dist

In site/src, rules/ has the physics, the referee and all else that's plain functions. Its fairness.stet and fairness_steps.stet are only for proofs and tests. The files at the top hold the page's state, paint/ draws the two canvases, and views/ has most of the markup. A rule's tests are in the .tests file beside its code, and the helpers.tests files have what they share. The scripts in test/ do what a page test can't: they use the page before storage has been read, and in a browser that refuses to copy.

Saved dots and shared links have to replay the same paths, and a test pins three long encounters. So leave the arithmetic in rules/motion.stet, the launch and the referee as they are, or else rename `volleys-1` in logbook.stet. A fix to the referee that changes no path, and only a few verdicts in a million, can keep that name.

The page uses Stet's look, icons, tabs, dialogs, toasts, tooltips and shortcuts, with extra/gestures and the rules and buttons of extra/zoomable. It leaves out the `Zoomable` view, which enlarges a finished picture, because the map has to be redrawn with small dots at each scale. It leaves out extra/data_table because the latest throws are a short list of buttons, with nothing to sort or filter.
