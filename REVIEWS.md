# Reviews

## 2027-01-07, at c7eb3de
I read the code and its claims, and called the library from throwaway programs. Unless it says otherwise, the options are the defaults, drawing is straight with a sample every 4 pixels and 8 ms, a pause is 400 ms, and the menu is that of TICKET.md.

These found nothing:
- 90,000 clean strokes at README.md's limits, with pauses and without, and with the reach 5 pixels to either side of the last leg. 7,200 were also rounded to whole pixels.
- 30,000 random strokes and drags with a reach, ticked on every frame, at `next_tick` and never. All three agreed, and matched the view.
- An empty menu, a ring of 100,000 items, coordinates of 1e15, and the shortest and longest pause.
- 40,000 pixels of circling in an open ring. The slowest sample took 7 ms, on five levels.

One bug turned up, once in 26,850 clean strokes that were drawn after going back or as drags.

### Bug: after going back to a submenu, a clean zigzag that pauses twice runs another command
The menu is Tools south, holding Edit east, which holds Cut northwest and Find north.
1. Press at (400, 220), pause, draw to (400, 300) and pause. Tools opens.
2. Draw to (330, 300) and back to (400, 300), and pause. That goes back to Tools.
3. Draw to (475, 300), pause, draw to (500, 300) and (488, 288), pause, draw to (470, 270) and release.

**The right answer is Cut.** Step 3 is a clean zigzag: 100 pixels due east, and 42 due northwest. README.md says that after going back, "a clean zigzag from there chooses its command", and that a stroke which pauses on a ring that opened partway along a leg "keeps its command". By rule 9, the trip in step 2 shouldn't count.

**It returned `:chosen("find")`.** It returns Cut without step 2, with either pause of step 3 left out, or if the trip goes back to the top ring instead.

### Gaps for the owner to decide
1. **Dragging off can still run a command, if it passes over a submenu and doesn't end straight.** This is the second open question in NOTES.md, and it takes very little. With a reach of 200, press at (400, 300), pause, draw to (700, 300), hook 21 pixels north and release. Copy runs, 300 pixels from the only ring that showed before the hook. So it does with a pause at (700, 300) and a hook of 25. One smooth arc is enough too: 300 pixels at 105 degrees, bowing 21 to the left, runs Clear, with a ring or without. That's a curve of 7%, where README.md warns of "about a tenth". About 4% of such arcs, over all headings, ran a command, and none did at 6%.
2. **A fast, clean zigzag can run another command if its samples miss the corners.** README.md's limits for a clean stroke don't mention this, and the tests of those limits put a sample on every corner. Go 39 pixels east, 30 south and 33 southeast from (400, 300), with a sample every 16: (416, 300), (432, 300), (439, 309), (439, 325), (447, 338), (458, 349), (462, 353). Clear runs, and not Styled. Of 7,200 strokes at the limits sampled that way, 5% were refused, 0.5% were misread, and 2% ended differently with a ring. None failed with a sample every 4 pixels. I don't count it as a bug, since the path through those samples isn't clean.
3. **A double click on a command runs it and then opens the menu again.** With `stays_open`, click at (400, 300), and a second later click twice at (400, 220), 100 ms apart. Save is chosen, and a new ring stays open there. A double click outside the ring reopens it too. The ticket only asked an open menu to ignore the second click.
4. **An expert loses a command by overshooting.** With a reach of 200, a quick stroke of 201 pixels north is canceled, though no ring showed the limit. This is the first open question in NOTES.md.
