# Reviews

## 2027-01-07, at c7eb3de
I read the code and its claims, and called the library from throwaway programs. Unless it says otherwise, the options are the defaults, drawing is straight with a sample every 4 pixels and 8 ms, a pause is 400 ms, and the menu is that of TICKET.md.

These found nothing:
- 90,000 clean strokes at README.md's limits, with pauses and without, and with the reach 5 pixels to either side of the last leg. 7,200 were also rounded to whole pixels.
- 30,000 random strokes and drags with a reach, ticked on every frame, at `next_tick` and never. All three agreed, and matched the view.
- An empty menu, a ring of 100,000 items, coordinates of 1e15, and the shortest and longest pause.
- 40,000 pixels of circling in an open ring. The slowest sample took 7 ms, on five levels.

One bug turned up, once in 26,850 clean strokes that were drawn after going back or as drags.

### Bug: after going back to a submenu, a clean zigzag that pauses twice runs another command
The menu is Tools south, holding Edit east, which holds Cut northwest and Find north.
1. Press at (400, 220), pause, draw to (400, 300) and pause. Tools opens.
2. Draw to (330, 300) and back to (400, 300), and pause. That goes back to Tools.
3. Draw to (475, 300), pause, draw to (500, 300) and (488, 288), pause, draw to (470, 270) and release.

**The right answer is Cut.** Step 3 is a clean zigzag: 100 pixels due east, and 42 due northwest. README.md says that after going back, "a clean zigzag from there chooses its command", and that a stroke which pauses on a ring that opened partway along a leg "keeps its command". By rule 9, the trip in step 2 shouldn't count.

**It returned `:chosen("find")`.** It returns Cut without step 2, with either pause of step 3 left out, or if the trip goes back to the top ring instead.

### Gaps for the owner to decide
1. **Dragging off can still run a command, if it passes over a submenu and doesn't end straight.** This is the second open question in NOTES.md, and it takes very little. With a reach of 200, press at (400, 300), pause, draw to (700, 300), hook 21 pixels north and release. Copy runs, 300 pixels from the only ring that showed before the hook. So it does with a pause at (700, 300) and a hook of 25. One smooth arc is enough too: 300 pixels at 105 degrees, bowing 21 to the left, runs Clear, with a ring or without. That's a curve of 7%, where README.md warns of "about a tenth". About 4% of such arcs, over all headings, ran a command, and none did at 6%.
2. **A fast, clean zigzag can run another command if its samples miss the corners.** README.md's limits for a clean stroke don't mention this, and the tests of those limits put a sample on every corner. Go 39 pixels east, 30 south and 33 southeast from (400, 300), with a sample every 16: (416, 300), (432, 300), (439, 309), (439, 325), (447, 338), (458, 349), (462, 353). Clear runs, and not Styled. Of 7,200 strokes at the limits sampled that way, 5% were refused, 0.5% were misread, and 2% ended differently with a ring. None failed with a sample every 4 pixels. I don't count it as a bug, since the path through those samples isn't clean.
3. **A double click on a command runs it and then opens the menu again.** With `stays_open`, click at (400, 300), and a second later click twice at (400, 220), 100 ms apart. Save is chosen, and a new ring stays open there. A double click outside the ring reopens it too. The ticket only asked an open menu to ignore the second click.
4. **An expert loses a command by overshooting.** With a reach of 200, a quick stroke of 201 pixels north is canceled, though no ring showed the limit. This is the first open question in NOTES.md.

## 2027-01-07, at 2761b80
This one looks where the first didn't: beginners who hesitate, deep menus, warps, clicks and keys. The options, the drawing and the menu are as above. The code hasn't changed, and the bug above is still there.

These found nothing:
- 170,000 clean strokes of 3 to 16 straight legs, including loops, with pauses and without.
- 40,000 random strokes, each also rotated, mirrored, scaled, warped and run with the items in reverse order. They ended alike, and each pause did what the view before it implied.
- 19,000 clean drags that began off the center, in menus that were opened anywhere on the screen.
- 300,000 calls in any order, with changing screens, disabled items and times that go backward. With rings showing, only a highlighted, enabled command ran.
- README.md's two examples, from another project by `stet add`, and the demo.

### Bug: a pause beside a submenu opens it as the pointer leaves, and another command runs
1. Press at (400, 300), and pause.
2. Draw to (437, 317), and pause. There's one ring, and Quit is highlighted.
3. Draw straight to Save's label at (400, 220), and release.

**The right answer is Save.** The pause was on Quit, and step 3 only passes over Edit, with no pause or corner. README.md says that "the rings stay as a pause left them while the pointer keeps still or draws a straight stretch, until the next pause", and lists that as proved. By rule 8, a straight line doesn't make two choices. NOTES.md's 4 pixels of tremor could be read to allow it, but in both of the like cases that it names, drifting in "takes another pause".

**It returned `:chosen("copy")`.** Edit's ring opened 4 pixels into step 3. Without the pause in step 2, it returns Save. A pause on the center does it too: one at (417, 310) and then a line to Print's label at (457, 243) runs Copy.

I paused on every other pixel of the top ring that opens no submenu, and drew straight to each other command's label. Of 68,043 such strokes, 445 ran the wrong command and 187 chose nothing, all in this way. Most had paused in the strip between two wedges. With a sample every pixel, 658 ran the wrong command.

### Gaps for the owner to decide
1. **A beginner can open a submenu, go straight to one of its labels, and get a command of the ring before.** Press at (400, 300), pause, draw to (426, 309) and pause, which opens Edit. Draw to (482, 365), on Clear's label, and release. Edit's ring has closed on the way, and Quit runs. README.md allows it, since the whole stroke passes for a clean line, though it isn't one by the limits given there. When each pause was anywhere in its wedge, 0.25% of such strokes ran the wrong command, and 0.8% with a `dead_zone` of 40, as for a finger. None did when each was at least 60 pixels out.
2. **A short `pause` turns off the guard against double clicks.** With `stays_open` and a pause of 100 ms, click twice at (740, 60), 100 ms apart. The ring slides under the pointer, and Print runs. With a pause of 0, for rings that show at once, there's no guard at all. That's the rule as written, but README.md doesn't warn someone who only wants rings sooner.
3. **One deep branch slows strokes that never enter it.** Add a chain of submenus to the top ring, press, pause and circle at a radius of 100 for 10 seconds, with 1,000 samples a second and a view after every 16. That took 0.3 seconds with 6 levels, 2 with 12, and 16 with 25, which falls behind the hand. With 100 it hadn't finished in a minute. It could matter for a menu that's made from folders.

## Since then
Both bugs are fixed, and so are the gaps about a slip out of reach, a double click that reopens the menu and a submenu that closes on the way to its item. The owner chose to keep the reach of quick strokes, and the limits on curved drags, short pauses and deep branches, which README.md gives.
