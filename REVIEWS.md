# Reviews

## 2027-01-09, at 3ad2e54

I drove the built page in Chromium, by mouse, keyboard and simulated touch, in windows from 320 to 1366 wide. No real phone was tried. I found three bugs, and none is in the race's rules or in Flip.

These were right:

- The stewards' counts on 14 random courses of up to 16 pieces, before and after a flip, and the endings and distances of 28 races on them. They were compared with a copy of the rules in C.
- Flipping twice, flipping during an inspection and then leaving for an event, and Undo after a flip or in the middle of a drag.
- Odd titles through a link and a reload, damaged links, and figures that are blank, fractional or huge.
- Two tabs, the Back button, full storage, a saved course that breaks a limit, and calling the stewards while offline.

### Bugs, worst first

**1. On a touch screen, a typed figure goes to the wrong piece, or is lost.**

- Input: in a new Workshop at 390 by 844, tap the fence, tap Height, and type 150. Without pressing Enter, tap the haystack in the picture.
- Right answer: the fence is 150 high, and the haystack is still 110, since the figure was typed for the fence. That's what the same steps give with a mouse.
- What it did: the fence stayed 110, and the **haystack** became 150 high. That was saved, with no warning.
- Those two pieces start at the same height. Where the two differ, the figure is dropped: type 1000 in the bump's Place and tap the haystack, and the bump stays at 1100. With a mouse it moves to 1000.

**2. An event's dials are lost when another of the page's addresses is opened in the same tab.**

- Input: choose event 3, set 17 clicks and 1° left, and run the race. In that tab, open a friend's link, `/?event=5&clicks=18&heading=-1&grip=11`. Choose event 3 again.
- Right answer: 17 clicks, 1° left, grip 6. README.md says that each event's dials are kept "for as long as the tab is open".
- What it did: 20 clicks, straight, grip 6.
- The plain address loses them too. Set event 1 to 17 clicks, choose event 2, and open `/` in that tab. Event 1 is at 20 clicks, and is still at 20 after leaving it and coming back.

**3. Turning a phone with a finger on the chosen piece panics, and the picture then ignores every touch.**

- Input: in a new Workshop at 390 by 844, rest a finger on the bump, which is the chosen piece. Turn the window to 844 by 390, and lift the finger without moving it.
- Right answer: the course is unchanged, and the picture goes on working.
- What it did: it showed "Something went wrong." After that, even with the phone turned back, a tap in the picture neither chose a piece nor steered, in the Workshop or in event 2. The buttons still worked. A reload cured it, but that costs the steps to undo and the finding.

### For the owner to decide

- **"Copy to my workshop" can cost a maker their own course.** It replaces the only saved course without asking. README.md says that the steps to undo last until a reload, and that another tab's change clears them. So lay out a course, open a friend's link in a second tab, and copy it there. Undo in the first tab does nothing, and once the second is reloaded the old course is gone for good. Should it ask first, or keep the course that it replaces?
- **Typing into a full title drops its end.** With `The Great Duck Pond Steeplechase of 2027`, which has 40 characters, type `Not ` at the start, and `2027` goes. The limit is kept, but should the extra letters be refused instead?
