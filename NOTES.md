# Notes

## Open questions
- **May a submenu have an item straight ahead, or straight back?** It may not. A straight line has no corner to read, so "east, then east" drawn quickly is the same path as opening the east submenu and letting go at its center, and one of SPEC.md's rules would have to give. "East, then west" ends at the center where it began. The package never chooses those directions, and refuses a tree that asks for them.
- **What should a finger do at the very edge of the screen?** The ring slides into view, but a choice is still the direction in which the hand moves, or a stroke would mean something else once its rings appeared. A mouse can be warped to make room. A finger can't, so it has to press again further in to reach an item that points off the screen.

## Rules that must always hold
1. A clean stroke chooses the same command whether or not the rings appear, wherever I pause.
2. Disabling an item never changes another's direction, and never hands its strokes to a neighbor.
3. Releasing at the center chooses nothing.
4. A stroke that fits two commands equally well is refused.
5. A disabled command is never chosen, and nor is anything in a disabled submenu.
6. While rings are showing, I only ever get the command that's highlighted.
7. The ring that I'm choosing from is all on the screen, if the screen can hold it.
