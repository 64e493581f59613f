# Notes

## Open questions
- **May a submenu have an item straight ahead, or straight back?** It may not. A straight line has no corner to read, so "east, then east" drawn quickly is the same path as opening the east submenu and letting go at its center, and one of SPEC.md's rules would have to give. "East, then west" ends at the center where it began. The package never chooses those directions, and refuses a tree that asks for them.
- **What should a finger do at the very edge of the screen?** The ring slides into view, but a choice is still the direction in which the hand moves, or a stroke would mean something else once its rings appeared. A mouse can be warped to make room. A finger can't, so it has to press again further in to reach an item that points off the screen.

## Rules that must always hold
1. A clean stroke chooses the same command whether or not the rings appear, wherever I pause.
2. Disabling an item never changes another's direction, and never hands its strokes to a neighbor.
3. Releasing at the center chooses nothing.
4. A stroke that fits two commands equally well is refused.
5. A disabled command is never chosen, and nor is anything in a disabled submenu.
6. While rings are showing, I only ever get the command that's highlighted.
7. The ring that I'm choosing from is all on the screen, if the screen can hold it.

## Other rules
- A pause is staying within 4 pixels of one spot, by default. A long gap between two samples counts as one, even if there was no tick.
- A pause on a submenu opens it under the pointer. A pause on the center of an earlier ring goes back to that ring.
- A pause partway through a quick stroke opens the rings that it has passed through.
- Turning a corner on a submenu opens it without a pause. That can catch a beginner who sweeps around a ring, but rule 1 needs it.
- In an open ring, the pointer's position decides. So a stroke that isn't clean, or that would have been refused, may choose something else once rings are showing. It's always what's highlighted.
- A wedge reaches at most 45 degrees to each side of its item, and any distance outward. The thin strip between two wedges is a tie.
- A stroke that ties between a command and a submenu or a disabled item is refused too.
- A zigzag that ends on the press, as a triangle does, chooses nothing. A longer or shorter last leg reaches its command.
- A quick stroke that goes back through the center that it just left isn't read as having a corner there.
- Releasing on a submenu chooses nothing, and no ring stays open after a release.
- A disabled submenu still opens, and all its items show as disabled. A disabled wedge can be highlighted.
- A ring is centered on a screen that's too small for it. Earlier rings may be partly off the screen.
- Ids are unique across the whole tree, and a submenu may be empty.
- A coordinate that isn't a number between -1e15 and 1e15 is refused. A time may go backward, and then counts toward no pause.
