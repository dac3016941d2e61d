# Ostrich and Jockey Finish Separately

A puzzle about a tin toy. The windup ostrich can run under fences that its jockey can only fly over, so have him thrown at a bump, and have the bird there to catch him before the finish. A photo finish shows how close it was.

Wind the **spring**, pick a **heading** (or point at the track), set his **grip**, and release. The chalk shows where he'll fly, but not where the bird will be by then. Hay and puddles slow the bird, and awnings bounce the jockey. Each of the eight events has three rosettes: for a race that counts, for a last landing within 3 mm, and for grabbing the brass ring. The stable lad has a tip if you're stuck, "How to play" lists the keys, and "Copy link" sets up the same race for a friend. Rosettes are kept in your browser.

    stet run --watch    # serves it at http://127.0.0.1:8080
    stet test           # needs Node 22.15 or later, and Chromium
    stet prove
    stet release        # writes the site to site/dist

It's written in Stet, whose pages are experimental. It has been tried only in Chromium.

## The rules

These are proved for any course and any plan. A proof says nothing about a call that panics, as one would if a number overflowed.

- The spring starts with a whole number of clicks, and at no time has more than it had earlier.
- The jockey comes off when a jolt exceeds his grip, and at no other time. He holds on in a tie. Every bump that he rides over gives a jolt, and nothing else does.
- He leaves from the saddle with the speed over the ground that he had, and keeps it for as long as he flies.
- He remounts only by falling from above the saddle to within 18 mm of its center.
- A race counts just when the bird carries him over the line after he has remounted. One that doesn't count earns no rosette.
- He never gets past a fence except over its top.
- While the spring drives it, the bird takes a faster stride without him than it would with him.
- A fair landing is never refused unless an obstacle is found in the way. Finding haystacks and awnings is only tested.
- The photo finish's figure is the distance between the two places that the race recorded, rounded up to a millimeter. That those are the right places is only tested.

The rest is only tested: how strong a jolt is and how high it throws him, what hay, puddles, rails and awnings do, that the bird runs under fences, that races end, and that every rosette can be won. So is all that the page shows, including the locked dials during a race and the saved rosettes. Tests read back the reports, the forecast and a few pixels of each canvas. Most of their distances and times came from a separate model of the rules, which was written to lay out the courses and isn't kept here. Nothing checks the camera's movement or how the sounds sound.

## What the brief left open

- "The speed he had" is his speed over the ground. The jolt adds an upward toss, which a tighter grip lessens. A blue awning changes his direction, but not that speed.
- A bump that he can hold doesn't throw him, so the first bump needn't be the one.
- A fence or a haystack that he meets in the saddle stops them both, and doesn't unseat him.
- He may be thrown more than once. The photo finish is of the last time that he came down to the saddle's height, with the distance. But if a fence, a haystack or an awning stops him, in the air or in the saddle, it's of that, with no distance, even after a good landing. What he hits after he has missed the saddle doesn't count. If he's neither thrown nor stopped, it's of where the bird ran down.

## The code

It's all in site/src. The rules use whole numbers, so a plan gives the same race everywhere.

| | |
|-|-|
| The rules | `race` has the main claims. It builds on `bird`, `flight`, `course`, `plan` and `space`, and `film` records a whole race |
| Reading a film | `verdict`, `report`, `forecast`, `rosettes`, `cues` and `playback` |
| The events | `card` |
| State | `game`, `address` and `sound` |
| Views | `app`, `stage`, `controls`, `results`, `prizes` and `help` |
| Drawing | `art/`, starting from `scene` and `photo` |

The page uses Stet's look, icons, tabs, dialog and shortcuts. It leaves out these parts:

- The dialog, for the results, since it's modal and the dials should stay usable beside them.
- Toasts, since the one notice, "Copied", fits on its own button.
- extra/gestures, since aiming needs only the pointer's place, and nothing is panned or zoomed by hand.
