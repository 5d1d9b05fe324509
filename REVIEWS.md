# Reviews

## 2027-01-09, at e6f6ea4

I used the released site in Chromium, served from a subfolder, by mouse, keyboard and emulated touch. I had no real phone.

- **Links:** odd, damaged and repeated ones, the limits, Back and Forward, reloading or leaving just after opening, blocked storage, and a full map of 30,000 dots.
- **Saved work:** 900 random moves in two tabs, against a plain model of the dots and ghosts. On 15 of them a friend opened the shared link, and got the same ghost, verdict and parting.
- **Input:** odd numbers in the fields, held keys, keys under a dialog, double clicks, swipes, a pinch, and taps on a dot at each height of the screen.
- **Near collisions:** about 1.5 million aims at or beside one, in a throwaway C copy of the physics that gives the page's figures. None hung, and none lost more energy than the known worst.

### Bug: on a phone, tapping a dot can also throw a star, unpin the ghost or spoil the replay

**Input.** Use a touch screen of 390 by 844, with nothing saved. Press Survey, and let it finish. Scroll until the dots at -4° and 7 km/s are 670 pixels from the top of the screen, which is 484 down the page. Tap one, once, and skip to the end.

**Right answer.** That dot replays, and nothing else happens. There are still 2,000 throws, none is mine, and no goal is met. SPEC.md says that a dot replays its encounter when chosen, and README.md that a replay adds no dot and only your own throws count.

**What it did.** There are 2,001 throws, "Your latest throws" has "Stole red -4.047° at 6.891 km/s", and Steal the red star is met. I never pressed Throw. Such a throw is saved, and only Start over removes it.

What happens depends on where the dot is on the screen. Each of these is one tap, too:

| Screen | The dot | Pixels from the top | What it did |
|-|-|-|-|
| 390 by 844 | The ghost of `?throw=twins_20000_15000&ghost=30000_3000` | 734 | Replayed it and **unpinned the ghost**, which was still gone on the next visit |
| 390 by 844 | My throw of -4° at 7 km/s | 664 or 684 | Added another throw of mine, each time |
| 390 by 844 | The same | 424 | Jumped to the verdict, in year 33 |
| 360 by 640 | The same | 600 | Played no film, and set the speed to 1.600 |
| 820 by 1,100 | The same | 820 | Played no film, and set the speed to 4.000 |

At most heights the tap only replays, and a mouse click always did. This prints "2 throws", where "1 throw" is right:

    stet eval site/src/app.stet <<'END'
    tab = open_blank_tab(); tab.add_touch_screen(); tab.visit("/?throw=twins_20000_15000&ghost=0_10000"); tab.resize(390, 844); wait(7s); tab.tap(css("#map")); tab.texts(css("#throw-count"))
    END

### For the owner to decide

I saw each of these. They may be as you want them.

1. **Should a link's ghost be as easy to replay as one that I threw?** Open `?throw=twins_18501_2400&ghost=18500_2400`, and throw. Even at the deepest zoom, clicking the ghost's diamond replays my 18.501°, and no click reaches 18.500°. My dot wins over a survey's within 8 pixels, or 14 by touch, even when the other is in plain sight and tapped dead center. Typing 18.5 and pressing Enter on the map does reach it. Among seven throws of mine that were 0.001° apart, the mouse could pick only four.
2. **Should "Clear the surveys" take a link's ghost?** It does, though the ticket calls that "a ghost like any that I pinned", and the visitor may never have surveyed. The question doesn't mention the ghost, and by then it has left the address too.
3. **Should the address lose its ghost when nothing could be saved?** With storage blocked, the page says that it couldn't save, and a reload then opens the throw with no ghost.
4. **Should the opening notice cover Throw?** At 390 by 844 it says "Press Throw" while lying over nearly all of that button, so a tap there does nothing until it goes.
5. **Should a friend's own ghost stay when mine was left out?** Pin -14° at 2.5 km/s, throw it again and share. I see "Still together in year 280", and a friend who has the ghost from item 1 sees "Parted in year 7". The ticket asks both for this and for the same two dances.
6. **Should a ghost's verdict correct its dot?** With -6.544° at 18.207 km/s saved as undecided, open `?throw=twins_-6543_18207&ghost=-6544_18207`, throw and skip. The page says "Still together in year 26" beside "Ghost: Undecided", and Last dance stays met.
7. **Should a slip of the hand lose the aim?** At a verdict, a swipe up the sky to scroll a phone throws a star. A double click on Aim again moved 18.500° at 2.400 km/s to 19.217° at 19.000.
8. **Is the known limit about two tabs still fine?** Two that loaded one link together each added its ghost's dot, six times out of six.

## 2027-01-09, a second look, at a4f1089

I used the built site in Chromium, by mouse, keyboard and emulated touch, and had no real phone. The code is the same as in the review above, so its bug is still open.

- **Verdicts:** 600,000 random aims in a throwaway C copy of the physics, each decided one followed well past its verdict. None proved false, and no orbit moved by over 1.5%.
- **Replays:** every dot of one survey for each couple, 6,000 in all, ended on the page with its saved years and orbit. I also measured how large the camera shows each of those dances.
- **Size:** three full maps opened in under a second and played at 60 frames a second. A throw took 40 ms after 2,000 of my own.
- **Failures:** a survey on a slow or dropped connection, a save that fails and then recovers, a refused read, a refused clipboard, site data cleared while open, and a frozen tab. Also Back, with and without the browser's cached page.
- **Screens:** a phone on its side, a small phone, a tablet, short and narrow windows, and high contrast.

### Bug: in a few fast throws, the three stars shrink to one dot just as they meet

**Input.** Open `?throw=uneven_702_16486`, which is one of Odd couple's first survey, and press Throw. This saves a picture of year 16:

    stet eval site/src/app.stet <<'END'
    tab = open_tab("/?throw=uneven_702_16486"); tab.click("Throw"); tab.click("Pause"); tab.type("Place in the encounter", "700"); tab.screenshot("meeting")
    END

**Right answer.** I can watch the three stars meet and part, as in other throws. SPEC.md says that the encounter plays out with glowing trails.

**What it did.** The view pulls back just before they meet in year 13, until it shows the ring of 5,000 AU. For half of the film there's one motionless dot and no trail. Then the stars jump to thousands of AU apart, and it's Undecided. Pausing and rewinding show the same, and the slider's last notch goes from year 321 to 3,000.

Twins at 7° and 17 km/s does it too, just after they meet. In 4 of the 6,000 surveyed throws, all three stars stay within 7 pixels for a second or more, in a window of 1,400 by 900.

### Bug: on a phone, the notice that a link couldn't be copied can't be closed, and covers Throw

**Input.** Use a touch screen of 390 by 844, in a browser that refuses to copy. I denied `clipboard-write` with DevTools' `Browser.setPermission`. Throw 18.5° at 2.4 km/s, skip, press Aim up, skip, and press "Share this aim".

**Right answer.** The notice shows the whole link, and its × closes it, as it does when there's no ghost.

**What it did.** The link spills out of the notice, and the × is off the screen, at 394 to 420 pixels. The notice never times out, and no tap or swipe moves it. It lies over Throw, so a tap there does nothing until the page is scrolled. Each press of Share adds another, and five cover half of the screen until a reload.

The × is also out of reach at widths of 360 and 430, and with the phone on its side. At 360, the end of a longer link is cut off too.

### For the owner to decide

I saw each of these. They may be as you want them.

1. **Should the page say when it couldn't read the saved dots?** I made the browser's database refuse to open as the page loaded. It showed 0 throws, no goals and no ghost, with no notice. It still lacked them after the database was back and had saved a new throw. A reload brought everything back.
2. **Should a nudge from a survey's dot win Butterfly?** Its words are "Change who leaves with a nudge of 0.001." Replay a survey's dot at 18.5° and 2.4 km/s, skip, and press Aim up. Gold now leaves in place of you, but the goal isn't met, and nothing says that both throws have to be yours.
3. **Should a double click on a dot replay it?** If the sky is partly scrolled away, the first click scrolls the page and the second lands elsewhere. At 1,280 by 560, scrolled to the bottom, my dot at -4° and 7 km/s played no film, and the speed became 11.387. The list and the goals can do the same at 940 by 950. This is by mouse, so mending the tap bug above may leave it.
4. **Should the map work in high contrast?** With forced colors, the dots keep theirs, but the legend loses all of its swatches and the crosshair disappears.
5. **Should a tablet scroll sideways?** On a touch screen of 1,024 by 768, four surveys of Odd couple widen the legend and the map past the screen's edge. It's 11 pixels on a full map.
6. **Is the known limit about two surveys still fine?** They needn't start at once. With the second tab 0.8 seconds behind, 1,200 of the 4,000 dots repeated an aim.
