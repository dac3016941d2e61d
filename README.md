# Ostrich and Jockey Finish Separately

This is a puzzle about a tin toy, played in a browser. The windup ostrich can run under fences that its jockey can only fly over. Your job is to have him thrown at a bump, and to have the bird there to catch him before the finish. There are eight events to win, and a Workshop where you can make a course for a friend.

## Win a first race

The game is written in Stet, whose pages are experimental, and it has been tried only in Chromium. With Stet and Node 22.15 or later, run this in the project's folder:

    stet run --watch

1. Open http://127.0.0.1:8080. Event 1 has its three dials set: the **spring** is at 20 clicks, the **heading** is straight, and the jockey's **grip** is 6. The chalk shows where he'll fly, but not where the bird will be by then.
2. Click "Release!". He just misses, and the report beside the photo finish says:

   > He came down 29 mm behind the saddle's center, and can reach only 18 mm. The bird got away. Try fewer clicks, or more hay or water in its path.

3. Click "Try again". A faint ghost of the pair marks where he came down. Click the spring's minus button twice, for 18 clicks, and release again. This time the race counts:

   > He landed 8 mm ahead of the saddle's center, with 417 mm to go. They crossed the line in 3.79 s.

That wins Reunion, the first of each event's three rosettes. Bullseye is for a last landing within 3 mm, and Brass ring is for grabbing the ring on the way. Hay and puddles slow the bird, and awnings bounce the jockey. The stable lad has a tip if you're stuck, "How to play" lists the keys, and "Copy link" sets up the same race for a friend.

## Make a course and send it

1. Choose "Workshop", which begins as a copy of event 1. You can add pieces, drag them in the picture, move them with the arrow keys, or type their figures. A piece's place is its distance from the finish, which is marked on the rule along the track's edge.
2. Click the haystack, type 700 in its Place box, and press Enter.
3. Click "Call the stewards", who find out whether the course can be won. After about two seconds, their finding is:

   > Plans that win: Reunion 372, Bullseye 76, Brass ring 39.

4. Type a title, and click "Send this course". That copies a link, which opens the course as a guest event for anyone who can reach the page.

To put the page where a friend can reach it, run `stet release`, and serve site/dist at the top of a site.

## The rules

SPEC.md is the brief, and these rules fill in what it leaves open.

### What must always hold

- The page never sends a course that can't be won, or opens one from a link.
- The stewards' finding is exact, and is always of the course on the screen.
- The eight events keep every ending, photograph figure and rosette, whatever is done on a made course.
- Saved courses and links that have been sent go on working, with the same races.
- Each event keeps its own dials for as long as the tab is open.
- A typed figure changes only the piece that it was typed for.
- Flipping twice gives back the same course and dials, figure for figure.

### The race

- A bump throws the jockey only if its jolt exceeds his grip, so the first bump needn't be the one. He may be thrown more than once.
- He keeps the speed that he had over the ground. The jolt adds an upward toss, which a tighter grip lessens.
- Awnings bounce him. Where they overlap he bounces off the highest, or the blue one if they're level.
- A blue awning also turns him back toward the track, at the same speed. At the track's exact middle it turns him left, and sent links rest on that.
- A fence or a haystack that he meets in the saddle stops them both, and doesn't unseat him.
- He can't land on a saddle that's buried in hay, or on the other side of a fence.
- A race counts only if he drops back into the saddle before the finish, and the saddle's center decides that. A pair who cross the line without ever parting don't count.
- An event's rosettes are kept in the browser from the moment that the pair cross the line. A made course's show in the results, but aren't kept.

### The photograph and the report

- The photograph is of the last time that he came down to the saddle's height, with the distance. If a fence, a haystack or an awning stops him, in the air or in the saddle, it's of that, with no distance, even after a good landing. What he hits after he has missed the saddle doesn't count. If he's neither thrown nor stopped, it's of where the race ended.
- The report's advice is a rule of thumb from this race alone, and never asks for something that the player can't do. If no remedy is left, the advice is another heading.
- A remedy is left out if it would take a dial past its end, and a faster bird counts as more clicks. Less hay or water is offered only if the bird had met some before he came down, and more only if some begins nearer the start than the saddle was then.
- If something kept him from a saddle that was within reach, the report says what it was.
- If he's in the saddle at a fence, and they've met no bump since the start, the report says so, and doesn't ask for a jolt that beats his grip.
- If he misses with both him and the saddle at or past the line, the report says how far past it he was, rounded up to a millimeter. It advises only a shorter flight, by fewer clicks or a tighter grip.
- A pair who never part have a report of their own. It advises another heading if they met no bump, and otherwise a looser grip or a faster bird.

### The picture

These hold on made courses as they do in the events.

- Only the first flight is chalked, so event 5's ring stays dark, as its caption says.
- There's no end wall. The track runs 1,900 mm past the line, which is further than a whole spring can take the bird. While the player plans, it runs out of the picture.
- The camera follows the pair so that both can be seen at the moment of the photograph, and draws back if they're far apart or the bird cranes out of hay. After a race that overruns, it settles on a view that keeps the bird. With reduced motion it doesn't move.
- Hay or an awning that would hide the bird at that moment, even its ducking head, fades for a little while.
- He may leave the picture at the top of the highest flights, though in the eight events none of those races counts. The ring's balloon may be cut by the top too, so long as the ring shows.
- Hay and puddles at the track's side are cut off at the rule along its edge. Even a fence 70 high is drawn at its height.
- In any window 320 wide or more, the jolts' tags and the rule's numbers are set in type of at least 10 CSS pixels. No tag covers a tag or a number, or is cut off. One that has had to grow, or would cover a number, flies from a pole. On a phone the rule has a number every 200 mm.
- The course, the dials and Release fit in 390 by 844, though the Workshop may scroll. Starting any race brings the whole picture into view, and the page doesn't move if it's in view already.

### Dials and addresses

- Each event, the Workshop and the guest event start at 20 clicks, straight, grip 6, and then keep the dials that this tab last set there.
- The address holds the event and its dials, and follows them 0.3 s after they come to rest. The Workshop's address holds no course.
- Opening an address, as Back and a reload also do, sets its dials for its own event alone. Without three whole dials in range, it opens an event or the Workshop as this tab left it. If it names no event that exists, it opens event 1.
- A course's link opens as a guest event. Without dials it goes back to 20 clicks, straight, grip 6, even if it was opened before. The last guest stays on the card for as long as the tab is open, with the dials last set on that course, and never another's.
- A link that can't be read, breaks a limit, or has a tip that doesn't count is refused whole, with a notice. Event 1 then opens as this tab left it.

### Presses on the picture

- A press on open track steers, and stops steering if the event changes. Only the first finger or the main button counts.
- In the Workshop a press on a piece takes hold of it, and a finger on the picture never scrolls the page. Where pieces overlap, a drag takes the chosen one, and a tap chooses the next. Undo, or entering a figure's box, ends a drag.
- A press is called off if the touch is interrupted or the window's width changes, and the heading or the piece goes back. A change of height alone calls off nothing.

### Making a course

A course has one ring, and up to three of each other piece, which may overlap. Lengths go in steps of 5 mm. Places are read off the rule, from 1200 to 100, and lie within 150 of the track's middle. A change stops at its limit.

| Piece | Limits |
|-|-|
| Bump | Size 1 to 6, with its ends at least 20 apart |
| Fence | 70 to 200 high |
| Haystack | Radius 40 to 100, and 70 to 150 high |
| Puddle | Radius 40 to 120 |
| Awning | Plain or blue, 50 to 250 each way, and 100 to 200 high. Both ends stay between 1200 and 100, and its sides may reach 200 from the middle |
| Ring | 80 to 300 high |

- The Workshop begins as a copy of event 1, and can be restarted from any event or a bare track. Its course outlasts closing the browser.
- Nothing can be changed during a race. A change to the pieces clears the results and the last try's ghost.
- Undo takes back each change in turn, until a reload. A whole drag, a restart, a flip or a spell of typing in the title is one change.
- A typed figure takes effect at Enter, or however its box is left, by finger as by mouse.
- In a figure's box, Ctrl+Z discards any typing that hasn't taken effect. If the box already reads as its piece's figure, it does what Undo does. Either way the box then shows the true figure. The browser's own Undo does the same if it reaches a box, as it can from the title.
- The title has up to 40 Unicode code points. It's saved with the course, and a restart clears it. It isn't a piece, so changing it keeps the results and the finding.
- Flip, which only the Workshop has, mirrors the course about the track's middle, so the two sides of a bump or an awning change over. Every other figure stays, as do the colors, the title and which piece is chosen. The heading flips too, and the spring and grip stay. Undo leaves the dials alone.
- A flip that moves no piece is only a turn of the heading dial. It puts the results away, keeps the ghost and the finding, and leaves nothing to undo. Two like pieces that change places have moved.
- Every tab shares the one course. A change in another tab clears this one's steps to undo, discards typing that hasn't taken effect, and calls off a race in its Workshop. It leaves this tab's dials alone.

### Inspecting and sending

- The stewards try all 14,880 plans, and say how many win each rosette. They work on while the player is at another event.
- The stable lad's tip is the plan that wins the most rosettes. Ties go to fewest clicks, then loosest grip, then furthest left. Until one is found, he has no tip.
- A finding, even one under way, is discarded by a reload and by any change to a piece, whether that's made here, by Undo or in another tab. Any other change in another tab discards it too, and Undo never brings one back.
- If the stewards had reported, or were at work, they start again by themselves after a flip in this tab. A course that had no inspection still needs one. A finding can't just be mirrored, since ties and blue awnings favor the left.
- A course can be sent once the stewards have found a plan that counts. The link holds the course, the tip and the title, which is "A friend's course" if it was blank. "Copy link" adds the dials.
- A guest event leaves the reader's course alone. "Copy to my workshop" restarts the Workshop with the guest's course and title.

### Limits

- "Copy to my workshop" replaces the reader's course without asking. Only Undo in that tab, before a reload, brings it back.
- Tapping a heap may pass over a piece. The list reaches them all.
- Typing into a full title drops its end.
- A fence stops him however far to the side he is, even beyond its posts.
- After a far miss he may come to rest above the hills, or out of the picture.
- A reload within 0.3 s of turning a dial brings back the dials that the address held.
- In a window that's shorter than the picture, such as 640 by 320, a race shows only as much of it as fits.

## What is proved, and what is only tested

`stet prove` checks the proofs, and `stet test` runs the tests, for which it needs Chromium.

### Proved

These hold for any course and any plan, with two gaps that they share:

- They're about the rules, and not the controls or the screen. That the page races the plan on the dials, changes the piece that you meant, and shows and saves the right answers is only tested.
- A proof says nothing about a call that panics or never ends, as one would if a number overflowed. The tests below rule that out for the races in the eight events.

In a race:

- It starts with the planned clicks and grip, and every tick, a hundredth of a second, follows the rules here. Turning the heading into a direction is only tested.
- The spring starts with a whole number of clicks, and never regains any.
- The jockey comes off when a jolt exceeds his grip, and at no other time. He holds on in a tie. A jolt is the size of the bump that he rides over times the bird's speed, and nothing else gives one.
- He leaves the saddle with the speed over the ground that he had, and keeps it for as long as he flies. Only coming down on an awning can break his free fall. How high he's tossed, and that an awning does bounce him, are only tested.
- The bird carries his weight just when he's in the saddle. While the spring drives it, each stride without him is faster than it would have been with him.
- He remounts only by falling from above the saddle to within 18 mm of its center. Such a landing seats him unless an obstacle is found in the way. Finding haystacks and awnings in his way is only tested.
- He never gets past a fence, in either direction, except over its top.
- A race counts just when the bird carries him over the line after he has remounted.
- A race that doesn't count earns no rosette. One that counts earns Reunion, with Bullseye just if his last landing was within 3 mm, and Brass ring just if he came within 20 mm of the ring at some tick.
- The photo finish is of the moment described under "The photograph and the report". Its distance is from him to the saddle's center at that moment, as seen from above, rounded up to a millimeter.
- The photograph is given that moment's time, its distance if it has one, and no other number. Spelling them as "2.34 s" and "29 mm", and painting them, are only tested. This proof rests on Stet's experimental model of a page.

On a made course:

- No course has a piece beyond its limits, a fourth of a kind, or other than one ring. A link or a saved course is checked for that as it's read.
- Giving a piece's figure a setting within its limits sets it exactly, and changes none of that piece's other figures. That any other setting goes to the nearest step or limit is only tested.
- A flip changes over each piece's two sides, and keeps its other figures, its color and its position in the list. The flipped course is within the limits, and flipping it again gives back the first. The heading, the title, Undo and the fresh inspection are only tested.
- The stewards try each of the 14,880 plans once. Each count is the number of plans that win that rosette, and the tip is the plan that wins the most, with ties broken as above. There's no tip just when no plan wins anything. Turning the pieces into a course to race on, and discarding a finding when the course changes, are only tested.
- A course that's ready to be sent, or is opened as a guest event, has a tip that counts. That's checked on every call, by running the tip. Writing the link and reading it back are only tested.

### Tested on every race

There are 119,040 races: eight events, with 14,880 plans each. The tests run them all, and compare them with a plain model that shares no function or number with the game except the courses. The model was written from the game's rules, so it catches a change to them, and can't say that they're good ones.

- Every race matches the model tick for tick. That covers what isn't proved: the heading, the bird's pace, how high a jolt throws him, what hay, puddles, rails, fences and awnings do, and when a race is over.
- Every race ends within ten seconds, and nobody finishes without flying.
- The report, the photograph's figures, the rosettes and the forecast agree with the model, and every report offers just the remedies that suit its ending. Winding as advised, or shortening a flight as advised, helps more often than not.
- The bird always has track under it. Both are in plain sight at the moment of the photograph, and in the picture throughout a race that counts.
- At ten widths of the picture, every tag is large enough and clear of everything else. That goes by the layout and a wide font's measurements, and not by the pixels.

The model also works out the distances and times for other tests:

    stet eval site/src/model.tests 'figures(entry(1, 18, 0, 6))'    # event, clicks, heading, grip

### Tested on made courses

There are too many to try them all, so the tests run 100,000 races on 4,000 random courses, which lean toward the limits. The races and their reports match the model, and the rules for the camera, the scenery and the tags hold. On 20 of the courses, the stewards' finding is the model's.

### Tested by example

- Page tests play races, and lay out, flip, inspect, send and open courses, by mouse, simulated finger and keyboard, in windows from a phone's to a laptop's. They follow the two examples above, and open links and a saved course from earlier versions.
- Random walks match plain models of two things: the dials through events, addresses and reloads, and a figure's box through typing and Undo. The browser's cache for Back is only imitated.
- Three things are checked after every event in every page test. A race that's seen to count in an event has its rosettes in the cabinet. Any inspection is of the course that's laid out. The address agrees with the guest on show, and with the dials once they've come to rest.
- Tests read back the reports and a few pixels of each canvas. They see that the photograph's lettering changes with the race, but can't read it.

Nothing checks the camera through the rest of a race that's lost, most of the drawing, the wording of the instructions, or the sounds.

## The code

It's all in site/src, with each module's tests beside it. The rules use whole numbers, so a plan gives the same race everywhere.

| Subject | Where it is |
|-|-|
| The race | `race` has the main claims, and builds on `bird`, `flight`, `course`, `plan` and `space`. `film` records a whole race, and `card` has the eight events. |
| Reading a film | `verdict` says how it ended, and `report` puts that in words. `shot`, `forecast`, `rosettes`, `cues` and `playback` find the photograph, the chalk, the prizes, the flourishes and the pace. |
| Made courses | `piece` and `layout` have the limits, `inspection` is the stewards' search, and `invitation` is the link. |
| State | `game` has the `venue` that the player is at, and `address` reads and writes it. `dials`, `guest`, `cabinet` and `workshop` each keep one thing in the browser's storage. `projector` plays the film, and `sound` makes its noises. |
| The stage | `stage` is the canvas. `picture` paints it, `viewport` fits it to the window, and `press` and `piece_keys` take its pointer and its keys. |
| Other views | `app` is the page, with `controls`, `results`, `prizes`, `help` and `shield`. The Workshop adds `bench`, `stewards` and `sending`. |
| Drawing | `art/` starts from `scene` and `photo`. Its `camera` has the picture's two sizes. |
| Test helpers | `model.tests` is the plain model, `every_race.tests` lists the races, `made.tests` makes courses, and `player.tests` has what a player does and sees. `flip.tests` and `typing.tests` cover two subjects that span modules. |

Some likenesses are checks, so don't merge them with what they check. They are the tests' plain models, `player.pixel`, the spec functions, `Piece.is_allowed` beside `Piece.range`, and the numbers that claims write out.

The page uses Stet's look, icons, tabs, dialog, menus, toasts, shortcuts and undo. It leaves out these parts:

- The results aren't in a dialog, since that's modal and the dials should stay usable beside them.
- "Copied" and the reason that a course can't be sent aren't toasts, since those belong at their button.
- extra/gestures isn't used, since aiming and dragging need only the pointer's place, and nothing is panned or zoomed by hand.
