# Cutting In on Stars

Throw a third star at an orbiting pair, and try to leave with the partner you wanted.

- **Throw.** You're the blue star. Drag across the sky and let go, or set the aim and speed and press Throw. You can pause, hurry, skip or rewind the dance.
- **Read the map.** Each throw leaves a dot, colored by how it ended. Choose a dot to watch it again, or a gap to aim there. Survey makes 2,000 real throws across the part that's in view, so zoom in on a border and survey again.
- **Watch two dances part.** At a verdict, pin the film as a ghost, or nudge its aim, which pins it and throws one step away. The ghost's hollow stars dance beside yours, and the clock tells when they part.
- **Meet the goals.** There are eight, for each of three couples. Only your own throws count.

Dots and ghosts are saved in the browser, and "Share this aim" copies a link, which brings your ghost along. "How it works" lists the keys.

It's written in Stet, whose pages are experimental. It has been tried only in Chromium.

    stet run --watch    # serves it at http://127.0.0.1:8080
    stet test           # needs Node 22.15 or later, and Chromium. --scripts needs Python too
    stet prove
    stet release        # writes the site to site/dist

## Known limits

- **A rare near collision leaves the energy off for good.** The worst that's known is Odd couple at -5.489° and 6.778 km/s, whose orbit reads 8.1 AU between neighbors of 8.3. The arithmetic stays, since saved dots and shared links have to replay the same paths. The generated test of energy would fail if it drew such an aim, as about one in a million is.
- **Two tabs don't share a survey.** Two that start at once on the same view throw the same aims, and together can take a map past 30,000 dots.
- **If two tabs change one saved volley in the same instant, the later save wins.** A volley is one throw of yours, or 100 of a survey's. So a correction could undo another tab's, which the next replay makes again, or bring back a volley that the other tab was just erasing. The same goes for a couple's ghost, and two tabs that open one link in the same instant may each add its ghost's dot.

## The rules that it keeps

The proofs about the page's state assume that Stet's experimental model of a page is right. None says that a call returns, or what's drawn.

**A pair is declared only when its two stars are bound and the third is clearly escaping.** Bound means that their orbit's energy is negative. Call twice its semi-major axis the pair's reach. The third star has to be over 60 AU away, over three reaches away, and receding faster than the escape speed from one reach nearer. The numbers are briefly wrong in the middle of a near collision. So while the pair is nearer than half its semi-major axis, the referee rules only on a step whose energy is within 0.001 of the launch's. A couple's own orbit has an energy of about 2.

- Proved: every encounter that ends in a pair, or scattered, keeps the rule as it's written here at its last step, and an earlier ending was passed over only in such a close pass, with the energy off. fairness.stet spells the rules out with none of the referee's code.
- Proved, about harm: the leaver is receding fast enough to escape all three stars' mass, to within a part in a thousand, and is over 1.8 times as far from each of the pair as they are from each other. Scattered stars are all parting, and no two are bound. These hold for stars of 0.5 to 2 Suns, whose coordinates and speeds are within a million, and which are over 150 meters apart.
- Only tested: that real encounters end within those limits, that the sky's energy is added up rightly, and that a verdict stays true. Tests run encounters on long afterward, to see that the pair keeps its orbit and the leaver keeps going.

**An encounter that outlasts the clock is undecided.** The clock runs for 3,000 years.

- Proved: an encounter is undecided if its last step isn't within the clock, and only then. It isn't kept undecided by an error in its energy, except while the pair is in a close pass. Its dot gets the undecided color just when it is, and it wins no goal but Last dance.
- Only tested: that time moves forward, so that every encounter does end, and that a close pass is soon over.

**Every throw adds exactly one dot.** That includes a throw that's interrupted, a repeat of an earlier aim, and each throw of a survey. A link's ghost is thrown too, once, if its map has no dot at that aim.

- Proved, of throwing: a throw saves one dot, which is the one for the couple and aim on show, and plays that dot's film. A replay hands the logbook no throw. A survey goes through its planned aims in order, each once, until it ends, is stopped or can't reach the other core. It saves each volley that comes back once. Nothing else in the page asks the logbook to add a dot, apart from a link's ghost, which is covered below.
- Proved, of the map: a couple's list of dots has each of its saved dots as often as it was saved, apart from the one whose ending is still secret. The player's own list has none of a survey's. One more saved volley adds just its own dots.
- Proved, of erasing: it empties that couple's map, or leaves just the player's own dots, and all of those. Other maps lose nothing, unless a saved volley has been edited by hand to mix couples.
- Those proofs stop at `save` and `forget` in logbook.stet, and at the other core. They take it that storage adds, replaces or removes the one record that it's asked to, that nothing else in that file changes it, and that a random key is new.
- Only tested: storage itself, against a plain list of throws, and through reloads, two tabs at once and a full disk. Also that a gesture or a key throws once, that Survey waits for the saved dots and plans different aims that are all in view, that an ending is told at its verdict, and that dots are erased only after a question is answered, and as it said.

**A throw from the fields is at the numbers that they hold, or isn't made.** A comma is a decimal point. A number is rounded to the thousandth, and one that's out of range goes to the nearest limit. Any other text, or none, stops Enter, Throw and the T key. It stays in its field, which is marked as wrong once you leave it or try to throw. That lasts until you correct it, or set the aim by a slider, the sky, the map, a replay or a nudge.

- Proved: throwing from the fields makes one throw if both read as numbers, and otherwise none. Its dot is at the aim that was read. Only letting go of the sky, or a nudge, throws without reading them. Typing in a field changes just its own text, and leaving one keeps any text that doesn't read as a number.
- Only tested: how the text is read and rounded to an aim, that the fields show that text, and when they're marked and cleared.

**A dot replays the same encounter.** An aim is two whole numbers, and an encounter is worked out in full before it's shown.

- Proved: an encounter starts at its launch and goes on a step at a time. Its film has every one of those steps in order, has its ending, and times the verdict at the last of them. Any sky that it gives out is one of its steps. Replaying a dot starts its film from the beginning, and a film is never on stage beside any couple or aim but its own. A new dot's film ends as the dot says.
- Proved, too: a link loses nothing, and the search for a dot gives the nearest one in the frame that's within reach. A goal goes to the first throw in the player's list that met it.
- Only tested: that a film's frames come at rising times and are blended rightly, that saving a dot loses nothing, that the player's list is oldest first, even with a throw made as the page opens, and that a click searches at the right place and replays what it finds, including the blank ring.
- Only tested: that surveys, which run as Wasm, agree with replays, which don't. For each couple, the color of every dot of a whole survey is compared with a single throw's. The ten longest that were decided are also replayed on the page, and their figures compared.

**Once a film has reached its verdict, no dot of its couple and aim says otherwise.** A dot that was saved under an earlier referee may have another ending. It keeps that until a replay or a new throw reaches its verdict, and then takes the film's, which the page tells you once. A goal may be lost or won by that. Correcting never adds, loses, moves or reorders a dot.

- Proved: a correction is started when a film is moved on to its verdict, and only then, with that film's couple, aim and ending. It waits for the saved dots to be read back. Every volley with a dot that says otherwise is saved again under its own key, and no other is saved or removed.
- Proved, of such a volley: each dot of that couple and aim has the ending, and the rest are unchanged. It keeps its thrower, its number, and its dots' aims in their order. These proofs also stop at `save`.
- Only tested: that the correction goes on after that wait, that the map, its counts, the list and the goals follow, in another tab and after a reload too, that the list keeps its order, and what the page says.

**A ghost is a dot on its own couple's map.** A film can be pinned from its verdict on, in place of that couple's ghost. A link can pin one too. A reload keeps it. When clearing leaves no dot at its aim, it goes for good.

- Proved: the ghost is a saved dot of its couple, at the aim that was pinned, and there's none if no dot is there. Pinning saves the couple and aim on show, and nothing else but opening a link saves a pin. Only Unpin, or a check that finds no ghost for that couple, removes one. These proofs stop at `save_pin` and `forget_pin` in ghost.stet.
- Only tested: when pinning is offered, that clearing makes that check, and storage, through reloads, links, two tabs and a pin made as the page opens.

**A ghost changes nothing, and shows its own encounter at the year on the clock.** Every film has the same paths, ending, pace and camera with it as without. Pinning adds no dot and wins no goal. The ghost's stars go at their own verdict, and their trails stay.

- Proved: a film depends only on its couple and aim, as above. Pinning and unpinning never change the scene, seek, pause, or save or erase a dot.
- Only tested: where the ghost's stars and trails are drawn and when they go, and that the sky keeps its size, pace and camera.

**Two dances part in the same year whichever is the ghost, and however they're watched.** That's the first whole year, up to the earlier verdict, in which some star is over 5 AU from its ghost. The page says so once the clock reads that year. If there's none, it says that they're still together, from the earlier verdict on.

- Proved: the year is the first such one, none is missed, and it's the same with the two films swapped. A parting is told just when the clock has reached that year, and "still together" just from the earlier verdict, with its years.
- Only tested, against a plain model: a star's place between two steps, the distance to its ghost, and that one of the two is always told by the verdict. Also what the clock reads, that the page compares the right two films, and its words.

**A nudge pins the film on show, and is a throw of yours one step from that film's aim.** It's offered only from the verdict on, and never past a limit. It ignores what the fields hold, and sets them as a replay does.

- Proved: at a verdict a nudge throws once, exactly one step from the film's aim, unless that would pass a limit. Otherwise it neither throws nor pins. It pins before it moves the aim.
- Only tested: the sizes of the steps, that the couple stays the same, the fields, and which buttons are disabled.

**Whoever opens a link and throws sees the same two dances as its sender, parting in the same year.** A link has the aim of its couple's ghost, unless that's the aim being shared. Opening it sets the couple and aim, and pins that ghost in place of any other. It starts no film, wins no goal, adds nothing to "Your latest throws", and changes no other couple's ghost. Your own ghost stays if the link has none, has one at its own aim, or has a ghost or a throw that can't be read. So every older link opens as it did.

- Proved, of a link's words: the ghost is left out just when there's none or it's at the link's own aim, and any other is read back exactly. A missing ghost, or one at the link's own aim, is never read as one to pin.
- Proved, of opening: it pins the ghost that was read, for the link's couple, and saves or removes no other pin. It starts no film, erases no dot, and saves none as yours. Once the saved dots have been read back, it adds the one dot of the ghost's throw if the map has none at that aim, and otherwise nothing. These proofs stop at `save` and `save_pin` too.
- Only tested: that the link has the couple, aim and ghost on show, that opening it sets that couple and aim, which ghosts can't be read, the notices, the address and reloads. Also the whole journey: a friend with nothing saved gets the same ghost, verdict and parting, and no goal before they throw.

Gravity is only tested: against Kepler's third law, a plain Runge-Kutta model, the conservation of energy, and Burrau's problem, which is given finer steps than the page uses. A long tangle magnifies rounding, so it's repeatable but isn't the exact path that real stars would take. The drawings, the figures and what meets each goal are only tested.

## Choices that the brief left open

- A fast throw can leave no pair at all. That's "scattered", and is declared when every two stars are over 60 AU apart and parting at more than the escape speed from all three.
- The stars are points in a plane, and never collide. The couple starts from the same place each time.
- A dot is saved at the throw, and shows as a blank ring until its verdict or until you move on. Choosing the ring starts its dance again.
- Aim again and choosing another couple set no aim, so they leave a wrong field as it is. Meanwhile its slider, the arrow and "Share this aim" go by the last number that it held.
- The clock stops at a film's verdict, while its stars fly on for two seconds. A ghost that's still dancing stops with the clock.
- The clock rounds, so it reads a parting's year from half a year before. A verdict at 279.6 years reads 280, but the last whole year in which it can part is 279.
- The buttons for pinning and nudging are always there, and are disabled before a verdict, so that the sky never changes size. The step goes back to 0.001 on a reload.
- If another tab has erased the dot of the film on show, it can't be pinned, and a nudge only throws.
- A ghost has to be a dot, and whoever opens a link seldom has one at its ghost's aim. The link then adds that dot, as a survey of one throw. So it counts among the map's throws, isn't yours, stays when it's unpinned, and goes with "Clear the surveys".
- Once a link's ghost is pinned, it's taken out of the address. Otherwise a reload would undo whatever you'd pinned, unpinned or cleared since. To pass the link on, use "Share this aim".
- A survey fills a map no further than 30,000 dots, going by those that it has when the survey starts. Your own throws are never refused, and neither is a link's ghost.
- Any change to the arithmetic in motion.stet, or to the launch or the referee, changes what saved dots replay. A test pins three long encounters. If you mean to change them, rename `volleys-1` in logbook.stet. It's been kept through fixes to the referee that changed no path, and only a few verdicts in a million.

## The code

In site/src, rules/ has the physics, the referee and all else that's plain functions. Its fairness.stet and fairness_steps.stet are only for proofs and tests. The files at the top hold the page's state, paint/ draws the two canvases, and views/ has the markup. The script in test/ uses the page before storage has been read, which a page test can't.

It uses Stet's look, icons, tabs, dialogs, toasts, tooltips and shortcuts, with extra/gestures and the rules and buttons of extra/zoomable. It leaves out the `Zoomable` view, which enlarges a finished picture, because the map has to be redrawn with small dots at each scale. It leaves out extra/data_table because the latest throws are a short list of buttons, with nothing to sort or filter.
