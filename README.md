# Cutting In on Stars

Throw a third star at an orbiting pair, and try to leave with the partner you wanted.

- **Throw.** You're the blue star. Drag across the sky and let go, or set the aim and speed and press Throw. You can pause, hurry, skip or rewind the dance.
- **Read the map.** Each throw leaves a dot, colored by how it ended. Choose a dot to watch it again, or a gap to aim there. Survey makes 2,000 real throws across the part that's in view, so zoom in on a border and survey again.
- **Watch two dances part.** At a verdict, pin the film as a ghost, or nudge its aim, which pins it and throws one step away. The ghost's hollow stars dance beside yours, and the clock tells when they part.
- **Meet the goals.** There are eight, for each of three couples. Only your own throws count.

Dots and ghosts are saved in the browser, and "Share this aim" copies a link, which brings your ghost along. "How it works" lists the keys.

It's written in Stet, whose pages are experimental. It has been tried only in Chromium.

    stet run --watch    # serves it at http://127.0.0.1:8080
    stet test           # needs Node 22.15 or later, and Chromium. --scripts needs Python too
    stet prove
    stet release        # writes the site to site/dist

## Known limits

- **A rare near collision leaves the energy off for good.** The worst that's known is Odd couple at -5.489° and 6.778 km/s, whose orbit reads 8.1 AU between neighbors of 8.3. The arithmetic stays, since saved dots and shared links have to replay the same paths. The generated test of energy would fail if it drew such an aim, as about one in a million is.
- While two tabs both survey, one can miss some of the other's dots until it's reloaded. None is lost.
- Two tabs' surveys can repeat aims, even when they don't start at once, and together can take a map past 30,000 dots.
- **If two tabs change one saved volley in the same instant, the later save wins.** A volley is one throw of yours, or 100 of a survey's. So a correction could undo another tab's, which the next replay makes again, or bring back a volley that the other tab was just erasing. The same goes for a couple's ghost, and two tabs that open one link in the same instant may each add its ghost's dot.
- If the browser won't read the saved dots, the map is empty with no notice.
- With storage blocked, a reload loses a link's ghost.
- A ghost's outdated dot is corrected only by its own film.
- A click can't tell apart dots that are 0.001° apart.
- At a verdict, a swipe on the sky throws, and a double click on Aim again moves the aim.
- Each refused copy of a link adds another notice.
- High contrast hides the legend's swatches and the crosshair, and a full legend can make a tablet scroll sideways.

## The rules that it keeps

Below, a *film* is an encounter as it's played on the page, and its *verdict* is the moment when the ending is declared.

All of the proofs have these limits:

- They assume that Stet's experimental model of a page is right. None says that a call returns, or what's drawn or worded.
- None says which action a click, tap or key sets off. That's only tested.
- They stop where the browser's storage is asked to save or remove a dot or a ghost. They assume that it does just that, that nothing else changes it, and that a random key is new. Storage is only tested, through reloads, links, two tabs, a full disk, and moves made as the page opens.

**A pair is declared only when its two stars are bound and the third is clearly escaping.** Bound means that their orbit's energy is negative. The pair's *reach* is twice its orbit's size (the semi-major axis). The third star has to be over 60 AU away, over three reaches away, and receding faster than the escape speed from one reach nearer.

The numbers are briefly wrong in the middle of a near collision. So in a *close pass*, when the pair is nearer than half its orbit's size, there's no verdict unless the energy is within 0.001 of the launch's. A couple's own orbit has an energy of about 2.

- Proved: every pair keeps this rule when it's declared, and scattered stars keep theirs, which is under "Choices". An ending is put off only in a close pass, with the energy off. fairness.stet spells out "bound", "escaping" and "scattered" with none of the referee's code.
- Proved, too: the star that leaves is fast enough to escape all three stars' mass, to a part in a thousand. It's over 1.8 times as far from each of the pair as they are from each other. Scattered stars are all parting, and no two are bound. These hold for stars of 0.5 to 2 Suns that are over 150 meters apart, with coordinates and speeds within a million.
- Only tested: that real encounters end within those limits, that the energy is added up rightly, and that a verdict is still true long afterward.

**An encounter that outlasts the clock is undecided.** The clock runs for 3,000 years.

- Proved: an encounter is undecided just when it outlasts the clock. An error in its energy can't keep it undecided, except in a close pass. Only an undecided dot gets that color, and it wins no goal but Last dance.
- Only tested: that time moves forward, so that every encounter does end, and that a close pass is soon over.

**Every throw adds exactly one dot.** That includes a throw that's interrupted, a repeat of an earlier aim, and each throw of a survey. A link's ghost is thrown too, once, if its map has no dot at that aim.

- Proved, of throwing: a throw saves one dot, for the couple and aim on show, and plays that dot's film. Replaying adds none. Nothing adds a dot but a throw, a survey or a link's ghost.
- Proved, of a survey: it sends each planned aim to another core once, in order, until it ends, is stopped or can't reach that core. It saves what comes back once.
- Proved, of the map: it lists each of its couple's dots as often as it was saved, apart from the one that's still dancing. Your own list has none of a survey's. Saving new dots adds just those.
- Proved, of clearing: it empties one couple's map, or leaves all of your own dots and no others. Other maps lose nothing, unless saved data has been edited by hand to mix couples.
- Only tested: that a gesture or a key throws once, and that an ending is told at its verdict. That Survey waits for the saved dots, plans different aims that are all in view, and gets a dot back for each. That clearing asks first, and clears what it said.

**A throw from the fields is at the numbers that they hold, or isn't made.** A comma is a decimal point. A number is rounded to the thousandth, and one that's out of range goes to the nearest limit. Any other text, or none, stops Enter, Throw and the T key. It stays in its field, which is marked as wrong once you leave it or try to throw. That lasts until you correct it, or set the aim by a slider, the sky, the map, a replay or a nudge.

- Proved: throwing from the fields makes one throw, at the aim that was read, if both read as numbers. Otherwise it makes none. Only letting go of the sky, or a nudge, throws without reading them.
- Only tested: how the text is read and rounded, that the page keeps and shows what you typed, and when a field is marked and cleared.

**A dot replays the same encounter.** An aim is two whole numbers, and an encounter is worked out in full before it's shown.

- Proved: an encounter starts at its launch and goes on a step at a time. Its film has all of those steps in order, has the same ending, and gives the verdict at the last of them. A replay starts from the beginning, and a film is never on show beside any couple or aim but its own. A new dot's film ends as the dot says.
- Only tested: that a film runs forward and glides rightly between steps, and that a dot is read back just as it was saved.
- Only tested: that surveys, which run as Wasm, agree with replays, which don't. For each couple, every color in a whole survey is compared with a single throw's. The ten longest that were decided are also replayed on the page, and their figures compared.

**The camera is near whenever the stars meet.** Until the verdict or year 2,900, while all three are within 30 AU of each other, the sky is at most 500 AU wide in a window of 1,280 by 800. The stars stay in sight, the view glides, and a film ends by showing every trail. For that, the stars take at least 0.6 seconds to get twice as far apart, or twice as near, beyond 30 AU.

- Only tested, on generated aims. The pace and the camera can't change a path or an ending, since a film is proved to show its encounter's steps.

**A click on the map chooses a dot that's near it.** The blank ring of a throw that's still dancing comes first, then your own dots, and then a survey's. So one of yours can be chosen though a survey's is nearer.

- Proved: a search among some dots finds the nearest one that's in view and near enough.
- Only tested: that a click searches at the right place and replays what it finds, including the blank ring.

**Choosing a dot to watch replays it, and does nothing else.** That goes for a tap, a click or a double click on a dot, a listed throw or a met goal, however the page is scrolled. It never adds a throw, wins a goal or changes the ghost, though a film that's watched to its verdict still corrects an outdated dot, as below.

The sky comes into view at once. If that moves the page, presses within 32 pixels of the pointer do nothing for half a second, or until you press a key or somewhere else. Throw and the nudges do the same.

- Proved: replaying adds no throw of yours.
- Only tested: that the rest of a tap or a double click presses nothing, at heights all the way down several screens.

**A goal goes to the first throw of yours that met it.**

- Proved: in a list of throws, the first that meets a goal wins it, and no win is overlooked.
- Only tested: what meets each goal, and that the list has just your own throws, oldest first.

**Once a film has reached its verdict, no dot of its couple and aim says otherwise.** A dot that was saved by an earlier version may have another ending. It keeps that until a replay or a new throw at its aim reaches the verdict, and then takes the film's, which the page tells you once. A goal may be lost or won by that. Correcting never adds, loses, moves or reorders a dot.

- Proved: a correction starts just when a film is moved on to its verdict, and waits for the saved dots to be read back. It gives that film's ending to every dot of its couple and aim, and changes no other. Each dot keeps its aim, its thrower and its place in the saved order.
- Only tested: that it goes on after that wait, and what the page says. That the map, its counts, the list and the goals follow, in another tab and after a reload too, and that the list keeps its order.

**A ghost is a dot on its own couple's map.** A film can be pinned from its verdict on, in place of that couple's ghost. A link can pin one too. A reload keeps it. When clearing leaves no dot at its aim, it goes for good.

- Proved: the ghost is a saved dot of its couple, at the aim that was pinned, and there's none if no dot is there. Pinning saves the couple and aim on show, and only a link can pin anything else. A pin is removed only by Unpin, or by a check that finds no dot under it.
- Only tested: when pinning is offered, and that clearing makes that check.

**A ghost changes nothing, and shows its own encounter at the year on the clock.** Every film has the same paths, ending, pace and camera with it as without. Pinning adds no dot and wins no goal. The ghost's stars go at their own verdict, and their trails stay.

- Proved: a film depends only on its couple and aim. Pinning and unpinning never replace, move or pause the film, and never save or erase a dot.
- Only tested: that the ghost's dance is its dot's, where its stars and trails are drawn and when they go, and that the sky keeps its size, pace and camera.

**Two dances part in the same year whichever is the ghost, and however they're watched.** That's the first whole year, up to the earlier verdict, in which some star is over 5 AU from its ghost. The page says so once the clock reads that year. If there's none, it says that they're still together, from the earlier verdict on.

- Proved: the year is the first such one, none is missed, and it's the same with the two films swapped. A parting is told just when the clock has reached that year, and "still together" just from the earlier verdict, with its years.
- Only tested: a star's place between two steps, its distance from its ghost, what the clock reads, and that the right two films are compared. Also that by the verdict, the page has always said one or the other.

**A nudge pins the film on show, and is a throw of yours one step from that film's aim.** It's offered only from the verdict on, and never past a limit. It ignores what the fields hold, and sets them as a replay does.

- Proved: at a verdict a nudge throws once, exactly one step from the film's aim, unless that would pass a limit. Otherwise it neither throws nor pins. It pins before it moves the aim.
- Only tested: the sizes of the steps, that the couple stays the same, the fields, and which buttons are disabled.

**Whoever opens a link with a ghost, and throws, sees the same two dances as its sender, parting in the same year.** A link has the aim of its couple's ghost, unless that's the aim being shared. Opening it sets the couple and aim, and pins that ghost in place of any other. It starts no film, wins no goal, adds nothing to "Your latest throws", and changes no other couple's ghost.

If the link has no ghost, has one at its own aim, or has a ghost or a throw that can't be read, your own ghost stays. So every older link opens as it did, and the ghost that you see may not be the sender's.

- Proved, of a link's text: a couple, an aim and a ghost that are written into it are read back exactly. A ghost is left out just when there's none or it's at the link's own aim, and neither is ever read as one to pin.
- Proved, of opening: it pins the ghost that was read, for the link's couple, and saves or removes no other pin. It starts no film, erases no dot, and saves none as yours. Once the saved dots have been read back, it adds the ghost's dot if the map has none at that aim, and otherwise nothing.
- Only tested: that "Share this aim" writes the couple, aim and ghost on show, that opening sets that couple and aim, which ghosts can't be read, the notices and the address. Also the rule as a whole: a friend with nothing saved gets the same ghost, verdict and parting, and no goal before they throw.

**On an upright phone, a link opens with the stars, its notice and all of Throw in view, and nothing over Throw.** The page scrolls as far as that takes, after a reload too, and the notice is held above Throw wherever it would cover it. A notice that nothing could be saved goes at the top. This is only tested, from 320 by 640 to 430 by 932.

**If the browser won't copy a link, a notice shows all of it until its × is pressed.** It fits any width from 320 pixels, which is only tested.

**Gravity is only tested:** against Kepler's third law, a plain Runge-Kutta model, the conservation of energy, and Burrau's problem, which is given finer steps than the page uses. A long tangle magnifies rounding, so it's repeatable but isn't the exact path that real stars would take. The drawings and the figures are only tested too.

## Choices that the brief left open

- A fast throw can leave no pair at all. That's "scattered", and is declared when every two stars are over 60 AU apart and parting at more than the escape speed from all three.
- The stars are points in a plane, and never collide. The couple starts from the same place each time.
- A dot is saved at the throw, and shows as a blank ring until its verdict or until you move on. Choosing the ring starts its dance again.
- Aim again and choosing another couple set no aim, so they leave a wrong field as it is. Meanwhile its slider, the arrow and "Share this aim" go by the last number that it held.
- The clock stops at a film's verdict, while its stars fly on for two seconds. A ghost that's still dancing stops with the clock.
- The clock rounds, so it reads a parting's year from half a year before. A verdict at 279.6 years reads 280, but the last whole year in which it can part is 279.
- The buttons for pinning and nudging are always there, and are disabled before a verdict, so that the sky never changes size. The step goes back to 0.001 on a reload.
- If another tab has erased the dot of the film on show, it can't be pinned, and a nudge only throws.
- A ghost has to be a dot, and whoever opens a link seldom has one at its ghost's aim. The link then adds that dot, as a survey of one throw. So it counts among the map's throws, isn't yours, stays when it's unpinned, and goes with "Clear the surveys".
- Once a link's ghost is pinned, it's taken out of the address. Otherwise a reload would undo whatever you'd pinned, unpinned or cleared since. To pass the link on, use "Share this aim".
- A survey fills a map no further than 30,000 dots, going by those that it has when the survey starts. Your own throws are never refused, and neither is a link's ghost.
- Any change to the arithmetic in motion.stet, or to the launch or the referee, changes what saved dots replay. A test pins three long encounters. If you mean to change them, rename `volleys-1` in logbook.stet. It's been kept through fixes to the referee that changed no path, and only a few verdicts in a million.

## The code

In site/src, rules/ has the physics, the referee and all else that's plain functions. Its fairness.stet and fairness_steps.stet are only for proofs and tests. The files at the top hold the page's state, paint/ draws the two canvases, and views/ has the markup. The scripts in test/ do what a page test can't: they use the page before storage has been read, and in a browser that refuses to copy.

It uses Stet's look, icons, tabs, dialogs, toasts, tooltips and shortcuts, with extra/gestures and the rules and buttons of extra/zoomable. It leaves out the `Zoomable` view, which enlarges a finished picture, because the map has to be redrawn with small dots at each scale. It leaves out extra/data_table because the latest throws are a short list of buttons, with nothing to sort or filter.
