# Reviews

## 2027-01-09, at 3ad2e54

I drove the built page in Chromium, by mouse, keyboard and simulated touch, in windows from 320 to 1366 wide. No real phone was tried. I found three bugs, and none is in the race's rules or in Flip.

These were right:

- The stewards' counts on 14 random courses of up to 16 pieces, before and after a flip, and the endings and distances of 28 races on them. They were compared with a copy of the rules in C.
- Flipping twice, flipping during an inspection and then leaving for an event, and Undo after a flip or in the middle of a drag.
- Odd titles through a link and a reload, damaged links, and figures that are blank, fractional or huge.
- Two tabs, the Back button, full storage, a saved course that breaks a limit, and calling the stewards while offline.

### Bugs, worst first

**1. On a touch screen, a typed figure goes to the wrong piece, or is lost.**

- Input: in a new Workshop at 390 by 844, tap the fence, tap Height, and type 150. Without pressing Enter, tap the haystack in the picture.
- Right answer: the fence is 150 high, and the haystack is still 110, since the figure was typed for the fence. That's what the same steps give with a mouse.
- What it did: the fence stayed 110, and the **haystack** became 150 high. That was saved, with no warning.
- Those two pieces start at the same height. Where the two differ, the figure is dropped: type 1000 in the bump's Place and tap the haystack, and the bump stays at 1100. With a mouse it moves to 1000.

**2. An event's dials are lost when another of the page's addresses is opened in the same tab.**

- Input: choose event 3, set 17 clicks and 1° left, and run the race. In that tab, open a friend's link, `/?event=5&clicks=18&heading=-1&grip=11`. Choose event 3 again.
- Right answer: 17 clicks, 1° left, grip 6. README.md says that each event's dials are kept "for as long as the tab is open".
- What it did: 20 clicks, straight, grip 6.
- The plain address loses them too. Set event 1 to 17 clicks, choose event 2, and open `/` in that tab. Event 1 is at 20 clicks, and is still at 20 after leaving it and coming back.

**3. Turning a phone with a finger on the chosen piece panics, and the picture then ignores every touch.**

- Input: in a new Workshop at 390 by 844, rest a finger on the bump, which is the chosen piece. Turn the window to 844 by 390, and lift the finger without moving it.
- Right answer: the course is unchanged, and the picture goes on working.
- What it did: it showed "Something went wrong." After that, even with the phone turned back, a tap in the picture neither chose a piece nor steered, in the Workshop or in event 2. The buttons still worked. A reload cured it, but that costs the steps to undo and the finding.

### For the owner to decide

- **"Copy to my workshop" can cost a maker their own course.** It replaces the only saved course without asking. README.md says that the steps to undo last until a reload, and that another tab's change clears them. So lay out a course, open a friend's link in a second tab, and copy it there. Undo in the first tab does nothing, and once the second is reloaded the old course is gone for good. Should it ask first, or keep the course that it replaces?
- **Typing into a full title drops its end.** With `The Great Duck Pond Steeplechase of 2027`, which has 40 characters, type `Not ` at the start, and `2027` goes. The limit is kept, but should the extra letters be refused instead?

## 2027-01-09, a second look, at e8c4089

I drove the built page in Chromium, by mouse, keyboard and simulated touch, and looked where the review above didn't. No real phone was tried. I found two more bugs, both small and both in the Workshop's controls. The three above are still open.

These were right:

- About 15,000 random presses, drags, keys and button clicks, mixed together. None panicked.
- Leaving the page during a race or an inspection and coming back, and coming back to a tab that had been frozen while another changed the course or won a rosette.
- Blocked storage, which gives a notice, and a damaged list of rosettes.
- The keys with no focus, in a menu or a list, and behind "How to play". A title typed through an input method, a drag that ends off the picture or has a right click in it, and a figure typed just before a mouse drag, Flip or Undo.
- The results in windows from 961 to 1366 wide, a link with a tracking tag added, and a course of 16 pieces with the processor slowed four times.

### Bugs, worst first

**4. Ctrl+Z in a figure's box seems to undo the change, and doesn't.**

- Input: in a new Workshop, type 800 in the bump's Place, press Enter, and press Ctrl+Z.
- Right answer: the bump is back at 1100, since "How to play" gives that key for Undo. At the least, the box and the course should agree.
- What it did: the box read 1100, but the bump stayed at 800 in the list and in the saved course. After a reload it was still at 800.
- Leaving the box makes the 1100 a new change. So Ctrl+Z and then a click on Undo leaves the bump at **800**, the change that both were meant to take back.
- After stepping a figure with the arrow keys in its box, Ctrl+Z does nothing at all.

**5. Tapping a heap can pass over one of its pieces every time.**

- Input: in a new Workshop at 390 by 844, add a puddle and give it Place 730, which is under the haystack. Add a haystack and give it Place 600. Then keep tapping the middle of the track at 710, which is on both the first haystack and the puddle. That's 177 across and 354 down in the window.
- Right answer: the puddle gets its turn. "How to play" says "Tap a heap of pieces to choose each in turn", and README.md says that a tap chooses the next.
- What it did: seven taps went back and forth between the two haystacks, though the second isn't under the finger, and never chose the puddle. The same happens at 700 and 720. At 690 and 730 the puddle is reached, and the list of pieces always reaches it.
- A mouse does it too, in a smaller patch: at 499 across and 374 down, in a window of 1366 by 768.

Bug 2 also gives one guest event another's dials. Open a friend's course, set 18 clicks, and choose event 2. In that tab open a second course, set 21 clicks, open `/`, and choose Guest. The second course is at 18 clicks.

### For the owner to decide

- **A fence stops him where no fence is drawn.** Run event 7 at 20 clicks, 15° left, grip 6. He passes 99 mm beyond the second fence's far post, stops dead, and hangs in the open air. The report says "He flew into a fence." In 497 of the events' races he's stopped more than 25 mm beyond a fence's end. It keeps the rule that he can only go over a fence, but a player sees him hit nothing. Should the fences be drawn wider, or the report say that he can't go round?
- **On a phone held sideways, an event's race is run out of sight.** At 844 by 390, scroll down to Release in event 1 and tap it. Over half of the picture is then above the window, and his flight with it. README.md promises a fit only at 390 by 844 and 1366 by 768. Should Release bring the picture into view, as it does in the Workshop?
- **A jockey who falls far from the track ends up in the sky, or out of the picture.** README.md names this gap, in the camera for a lost race. Run event 1 at 24 clicks, 15° left, grip 1, and he comes to rest above the hills. At 15° right he comes to rest below the picture. The photograph and the report show the miss as usual.
