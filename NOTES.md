# Notes

## Rules that must always hold
README.md says what's clean, and gives the margin. That margin is small enough, and every rule here allows it.

1. A clean stroke chooses the same command whether or not the rings appear, wherever I pause, and also after going back to any ring. A stroke that returns to the press or an earlier corner and pauses there isn't clean. After going back, or for a drag in an open menu, the centers of that ring and the earlier ones count as corners. If any of its legs is longer than the reach, it's canceled whether or not the rings appear, and nothing is highlighted.
2. Disabling an item never changes another's direction, and never hands its strokes to a neighbor. A disabled command is never chosen, and nor is anything in a disabled submenu.
3. Releasing at the center chooses nothing. For a stroke, that's any open ring's center. A drag from a center is a stroke, so it cancels on any of them, even one that lies under a label. For a click, it's the last ring's, which covers the others.
4. A stroke that fits two commands equally well is refused. An open ring refuses just two kinds of tie: a heading between two wedges, and a zigzag that has turned toward both items since the last pause. The rest go to the highlighted wedge. A tie that's out of reach is canceled, and a turn at a corner that's out of reach makes no tie in an open ring.
5. While rings are showing, I only ever get the command that's highlighted, whether by a stroke, a click or a key. Opening a ring or going back never chooses one.
6. The ring that I'm choosing from is all on the screen, if the screen can hold it.
7. A straight line, even one that wavers by a pixel, never makes two choices unless I pause on it. That holds at every depth, with rings or without. The waver is 0.075 dead zones to each side, which is under a pixel if `dead_zone` is below 14. A line that wavers more than that may be a clean zigzag, and rule 1 then wins.
8. What a pause shows is what I choose from. It opens no submenu as the pointer leaves or drifts, since that takes another pause, a later corner or a clean stroke. Taking the drawn pointer straight to an enabled command's label in the last ring chooses it, unless I end on a center or a clean stroke overrules it. Within the margin, two pauses that are nearly in line, the second at the very edge of a submenu's wedge, can pass for one leg of such a stroke.
9. Once I've gone back to a ring and paused on its center, nothing that I drew while away affects what I choose. Rules 1 and 8 win over this one, which matters if that ring opened partway along a leg, so that its center is no corner. While the whole stroke is clean for a command, its rings show and that command wins. When it stops being clean, the ring that I went back to shows again. But if I pause while it's clean, its rings stay, as if I'd never gone back.
10. When I end a stroke out of reach, no command runs and no ring stays open. A pause or a corner that's out of reach opens no submenu. With no reach set, no stroke is out of reach, however long it is.
11. In a menu that stays open, a single click on a label in the last ring means that item, wherever on the screen the menu opened. Keys alone can reach every item.
12. The `stays_open` option never changes which command a stroke on a closed menu chooses.
13. A double click never reopens the menu that its first click closed.

## Other rules

### Trees
- A tree that asks for an item straight ahead or straight back in a submenu is refused. Straight ahead has no corner to read, and straight back ends at the center.
- A submenu may be empty.
- A disabled submenu still opens, and all its items show as disabled. A disabled wedge can be highlighted.
- A wedge spreads at most 45 degrees to each side of its item. The thin strip between two wedges is a tie.

### Strokes
- In an open ring, the pointer's position decides. So a stroke that isn't clean, or that would have been refused, may choose something else once rings are showing.
- A zigzag that ties in an open ring highlights nothing, until another pause leaves it to the pointer's position.
- A stroke that ties between a command and a submenu or a disabled item is refused too.
- A reading whose legs are all straight or evenly curved beats a rougher one, so a faint corner between such legs counts. Two readings that are equally well drawn go to the better fit, or are refused as a tie.
- A corner opens its submenu even for a beginner who's only sweeping around a ring, since rule 1 needs it. That ring's center may be a few pixels short of the corner. It closes again if the corner turns out to be a jog in a fairly straight leg, unless I've paused since.
- A zigzag that ends on the press, as a triangle does, chooses nothing. A longer or shorter last leg gets its command.
- A quick stroke that goes back through the center that it just left isn't read as having a corner there.
- A stroke that wanders for over four times its greatest distance from the press, or from where it started afresh, for each level of the menu, is a scribble, and has no corners. Trembling in place doesn't count toward that.

### Pauses
- A pause counts from the last sample that strayed from where the pointer stopped. A long gap between two samples counts as a pause, even if there was no tick.
- A time may go backward, and that step counts toward no pause. If the pointer moved, the next pause is timed from there, so a stale sample among fresh ones can open a ring.
- After a pause, the next one is timed from when the pointer last drifted onto a submenu, onto a center or back within reach. So a hand that keeps trembling across such an edge opens nothing.
- A pause partway through a quick stroke opens the rings that it has passed through, up to any corner that's out of reach.
- If a straight move from a pause makes the stroke clean for just a moment, that pause's rings come back.

### Going back
- A pause that's on two rings' centers at once is on the later ring's.
- After going back, the ring stays where it was showing, though a corner drawn while away may have moved it. A zigzag is read from where the pointer paused, and a line from the ring's center.
- Going back starts afresh once. A second pause on that center changes nothing unless the pointer has left it again.

### The screen's edges
- During a stroke, a finger has to press again further in to get an item that points off the screen.
- A ring is centered on a screen that's too small for it. During a stroke, earlier rings may be partly off the screen.

### The reach
- A ring that opened off a clean stroke's corner moves to that corner if the pointer is within reach of just one of the two.
- A quick stroke that ties has the legs of its better reading. One that fits nothing is cut at every corner, and is also canceled if it ends out of the press's reach.
- After going back, or in a drag, the first leg is measured from the ring's center.
- While a clean stroke is canceled for a long leg, a pause opens no submenu, even within reach of the last ring.
- A zigzag that ends on a submenu isn't clean. So with rings showing, a long leg doesn't cancel it if it ends within reach of the last one.
- A pause on an earlier ring's center goes back, even if that's out of the last ring's reach.

### A menu that stays open
- After going back to a ring, a release on its center cancels. So does a drag from a center that ends there, even if it never left.
- Without `stays_open`, a drag from the last ring's center that ends on a submenu closes the menu, even if the caller opened it.
- Until a press leaves its dead zone, it shows no trail and its pauses do nothing. A drag's trail begins at its press.
- A drag that didn't begin on the last ring's center highlights what's under the pointer, though it chooses nothing.
- Every release counts toward a double click, including one that was ignored and one from before the caller opened the menu. Enter isn't a release. A press that's timed before the last release is under one pause later.
- The second press of a double click highlights a wedge, and can begin a drag.
- If the caller opens the menu while the button is down, that press chooses nothing, and keys wait for its release. A release with nothing pressed chooses nothing either.
- A spot is new if it isn't that of the last sample, even one from before the menu opened. If there's been none, the pointer is taken to be where the caller opened the menu.
- A warp highlights as a move does. If it moves a pointer that's pressed, that press chooses nothing.
- If a press brings another screen, the rings slide onto that one. If that moves the last ring, the press chooses nothing, since it was aimed at the ring's old place.
- Opening the menu at a point drops any stroke, and any rings that were open.
