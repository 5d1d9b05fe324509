# Reviews

## 2027-01-09, at e6f6ea4

I used the released site in Chromium, served from a subfolder, by mouse, keyboard and emulated touch. I had no real phone.

- **Links:** odd, damaged and repeated ones, the limits, Back and Forward, reloading or leaving just after opening, blocked storage, and a full map of 30,000 dots.
- **Saved work:** 900 random moves in two tabs, against a plain model of the dots and ghosts. On 15 of them a friend opened the shared link, and got the same ghost, verdict and parting.
- **Input:** odd numbers in the fields, held keys, keys under a dialog, double clicks, swipes, a pinch, and taps on a dot at each height of the screen.
- **Near collisions:** about 1.5 million aims at or beside one, in a throwaway C copy of the physics that gives the page's figures. None hung, and none lost more energy than the known worst.

### Bug: on a phone, tapping a dot can also throw a star, unpin the ghost or spoil the replay

**Input.** Use a touch screen of 390 by 844, with nothing saved. Press Survey, and let it finish. Scroll until the dots at -4° and 7 km/s are 670 pixels from the top of the screen, which is 484 down the page. Tap one, once, and skip to the end.

**Right answer.** That dot replays, and nothing else happens. There are still 2,000 throws, none is mine, and no goal is met. SPEC.md says that a dot replays its encounter when chosen, and README.md that a replay adds no dot and only your own throws count.

**What it did.** There are 2,001 throws, "Your latest throws" has "Stole red -4.047° at 6.891 km/s", and Steal the red star is met. I never pressed Throw. Such a throw is saved, and only Start over removes it.

What happens depends on where the dot is on the screen. Each of these is one tap, too:

| Screen | The dot | Pixels from the top | What it did |
|-|-|-|-|
| 390 by 844 | The ghost of `?throw=twins_20000_15000&ghost=30000_3000` | 734 | Replayed it and **unpinned the ghost**, which was still gone on the next visit |
| 390 by 844 | My throw of -4° at 7 km/s | 664 or 684 | Added another throw of mine, each time |
| 390 by 844 | The same | 424 | Jumped to the verdict, in year 33 |
| 360 by 640 | The same | 600 | Played no film, and set the speed to 1.600 |
| 820 by 1,100 | The same | 820 | Played no film, and set the speed to 4.000 |

At most heights the tap only replays, and a mouse click always did. This prints "2 throws", where "1 throw" is right:

    stet eval site/src/app.stet <<'END'
    tab = open_blank_tab(); tab.add_touch_screen(); tab.visit("/?throw=twins_20000_15000&ghost=0_10000"); tab.resize(390, 844); wait(7s); tab.tap(css("#map")); tab.texts(css("#throw-count"))
    END

### For the owner to decide

I saw each of these. They may be as you want them.

1. **Should a link's ghost be as easy to replay as one that I threw?** Open `?throw=twins_18501_2400&ghost=18500_2400`, and throw. Even at the deepest zoom, clicking the ghost's diamond replays my 18.501°, and no click reaches 18.500°. My dot wins over a survey's within 8 pixels, or 14 by touch, even when the other is in plain sight and tapped dead center. Typing 18.5 and pressing Enter on the map does reach it. Among seven throws of mine that were 0.001° apart, the mouse could pick only four.
2. **Should "Clear the surveys" take a link's ghost?** It does, though the ticket calls that "a ghost like any that I pinned", and the visitor may never have surveyed. The question doesn't mention the ghost, and by then it has left the address too.
3. **Should the address lose its ghost when nothing could be saved?** With storage blocked, the page says that it couldn't save, and a reload then opens the throw with no ghost.
4. **Should the opening notice cover Throw?** At 390 by 844 it says "Press Throw" while lying over nearly all of that button, so a tap there does nothing until it goes.
5. **Should a friend's own ghost stay when mine was left out?** Pin -14° at 2.5 km/s, throw it again and share. I see "Still together in year 280", and a friend who has the ghost from item 1 sees "Parted in year 7". The ticket asks both for this and for the same two dances.
6. **Should a ghost's verdict correct its dot?** With -6.544° at 18.207 km/s saved as undecided, open `?throw=twins_-6543_18207&ghost=-6544_18207`, throw and skip. The page says "Still together in year 26" beside "Ghost: Undecided", and Last dance stays met.
7. **Should a slip of the hand lose the aim?** At a verdict, a swipe up the sky to scroll a phone throws a star. A double click on Aim again moved 18.500° at 2.400 km/s to 19.217° at 19.000.
8. **Is the known limit about two tabs still fine?** Two that loaded one link together each added its ghost's dot, six times out of six.
