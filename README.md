# markingmenu
Radial marking menus for Stet programs. A beginner presses and waits, and rings of commands open around the pointer. An expert draws the same path as a quick zigzag, and no ring appears. You supply a tree of commands, the screen's bounds and timed pointer samples, and get back what to draw and what was chosen. The package uses no clock and does no drawing.

Add it with `stet add PATH/TO/THIS/FOLDER ui/markingmenu`.

```stet
import ui/markingmenu { Menu, Sample, Screen, command, submenu }

fn main() {
  var menu = Menu([
    command("save", "Save", :north),
    submenu("edit", "Edit", [command("copy", "Copy", :north), command("paste", "Paste")], :east),
  ])
  screen = Screen(0.0, 0.0, 800.0, 600.0)

  // An expert goes right and then up.
  menu.press(Sample(400.0, 300.0, 0ms), screen)
  menu.move_to(Sample(480.0, 300.0, 60ms))
  if menu.release(Sample(480.0, 220.0, 120ms)) is :chosen(id) { Console.print(id) }  // copy

  // A beginner waits, and gets a ring.
  menu.press(Sample(400.0, 300.0, 5s), screen)
  menu.tick(6s)
  menu.move_to(Sample(400.0, 240.0, 6s))
  if menu.view() is some(view) { Console.print(view.highlighted?.label else "nothing") }  // Save
}
```

demo/main.stet shows how to draw a view. `stet run demo/main.stet > storyboard.svg` makes a picture of six gestures.

| Call | When to make it |
|-|-|
| `press(sample, screen)` | The button goes down. |
| `move_to(sample)` | The pointer moves. Keep sending samples if it leaves the window. |
| `tick(now)` | On each frame, or at the time that `next_tick()` gives. A still pointer sends no samples, so rings would otherwise open late. |
| `view()` | To draw. It has the `rings`, the `highlighted` wedge, the `trail` and the `pointer`. |
| `release(sample)` | The button comes up. It returns `:chosen(id)`, or why nothing was: `:canceled`, `:disabled(id)`, `:unfinished(id)`, `:ambiguous(a, b)` or `:missed`. |
| `cancel()` | On Escape, or when the pointer is lost. |
| `set_enabled(id, is_enabled)` | At any time. |
| `direction(id)` | To show an item's stroke in your help. |
| `warp_to(sample)` | After your program has moved the mouse itself. |

- **Units.** Positions are pixels, with y growing downward. Angles are degrees clockwise from straight up. The second argument of `Menu` sets the defaults here: `Options { dead_zone: 20.0, radius: 120.0, pause: 300ms }`.
- **Limits.** `dead_zone` has to be more than 0 and less than `radius`, which is at most 1e15, and `pause` can't be negative. A coordinate has to be between -1e15 and 1e15, and a screen's size can't be negative. `Menu`, `Sample` and `Screen` fail with `BadInput` on anything else, including a NaN.
- **Directions.** An item may ask for a compass direction. The rest go north, east, south and west, then on the diagonals, and then in the gaps, so adding such an item at the end moves no other. A submenu's items go to the right and left of the way in, and never straight ahead or back, so that every choice is a corner. A ring takes any number of items, but hands do best with up to eight, or six in a submenu.
- **Clean strokes.** A stroke is clean for a command if it has a leg for each choice on the way there, each at least 30 pixels long and within 11¼ degrees of its item. A leg under 60 pixels has to be straight, and a longer one may bow by up to 4 pixels, in one even curve. Corners aren't found exactly, so it also needs some room. Each turns by at least 36 degrees, and each leg is 4 degrees inside its wedge, which only matters in a ring that's fuller than advised. The stroke ends 25 pixels from the press and from every corner, and no leg comes back that near to where the one before it began. It isn't clean if it goes back, by returning to the press or an earlier corner and pausing within 20 pixels of it. Around a corner, a pause needs 25 to be safe. Those distances scale with `dead_zone`. Most strokes that are a little rougher, or bow by up to 8 pixels, are read as clean too, but that's no promise. A clean reading of a stroke beats any that isn't clean.
- **Going back.** When the pointer has left an open ring's center, comes back and pauses on it, the gesture starts afresh from that ring. That includes the press, before any ring shows. What was drawn in between no longer counts, and leaves the trail. A clean zigzag from there chooses its command, and a straight move chooses by its position in that ring. Passing over a center without pausing changes nothing. A ring that opened partway along a leg has a center that's no corner, so a stroke that pauses there may still be clean, and then it keeps its command.
- **Corners.** A corner is a turn of at least 15 degrees, or proportionally more beside a leg that's under 40 pixels (two dead zones): 20 degrees at 30 pixels, and 30 at 20. Anything less is a straight stretch, which is one choice unless the pointer pauses on it. So a line can waver by 1½ pixels to each side, a distance that scales with `dead_zone`.
- **Curves.** A move through an open ring that curves by over about a tenth of its length may read as a corner, and open a submenu.
- **Ties.** A quick stroke that fits two items equally well is refused. An open ring refuses a heading between two wedges, and a zigzag that has turned toward both items since the last pause. Any other tie goes to the highlighted wedge, as one does after a pause at the end.
- **Fingers and shaky hands.** Raise `dead_zone` for them, since both the tremor that a pause allows and the waver that a line forgives scale with it. A pause has to stay within 4 pixels of where the pointer stopped, by default, so shaking by 2 pixels each way can delay one. With a `dead_zone` below 14, a line that wavers by a whole pixel may make two choices.
- **Edges.** A ring slides onto the screen, and the whole view slides with it, so draw `view.pointer`. The hand's direction decides, and not where the ring is drawn. So after a press 5 pixels from the right edge, a finger that slides onto the north item's label gets the northwest one. If the mouse can't leave the screen, move it there and call `warp_to`.

## What's proved
The rules are claims in markingmenu.stet, laws.stet, release_laws.stet and src/. They cover any tree, and any gesture of moves, ticks, warps and changes to what's enabled. Where there's a warp, the stroke is what the hand did, without the jump.

- **A clean stroke chooses its command however it's timed,** and so whether or not rings appear, unless it's disabled or a pause went back. After going back to a submenu, that still holds if its legs are even and no such pause was on one of its corners. That's by the legs' shape and the items' directions, whatever the readings score. It takes as given that the search for corners offers those legs, measures them as clean, and offers no others that are as clean. That search is only tested, so it's tests that tie this to the limits above.
- **After going back, a clean stroke from that ring aims at its command,** unless the whole stroke is still clean. A pause leaves the stroke alone or starts it afresh at the pointer, on the last ring's center, and starting afresh keeps nothing of the path that it cuts. Which pauses go back, where the path is cut, and that two trips then leave no difference are only tested.
- **A quick stroke chooses only a command that it points to.** It can be cut, from its start to its tip, into one leg for each choice, and each leg is in that item's wedge or in the strip beside it.
- **A release refuses a tie.** A quick stroke names an item only if its legs lead to no other, and every other item's reading scores over a fifth worse, counting only the cleanest readings. If there are readings and none is that far ahead, it's `:ambiguous`. The scores themselves are only tested. In an open ring, a heading picks an item only if every other is over a fifth further from it, and one that two items share is `:ambiguous`. That a zigzag which ties is refused through an open ring too is only tested.
- **Disabling an item changes no direction.** A gesture ends as it would have, or else reports that the same item is disabled, and then it's that item or is inside it.
- **A disabled command is never chosen,** and nor is anything that your tree has in a disabled submenu, at any depth.
- **Releasing at the center chooses nothing,** whether that's where the press was or the center of any ring that's open after the release's own sample. No other release is `:canceled` during a gesture.
- **A straight stretch is never cut into two legs,** at any depth, and no corner is under 15 degrees. Without a pause, rings only move to such corners, so a line from the press opens no submenu and can only name an item of the top ring. Straight means that every piece over 20 pixels long heads within 7.4 degrees of the line, or proportionally more under 40 pixels. That a line which wavers by 1½ pixels meets this is only tested.
- **The rings stay as a pause left them while the pointer keeps still or draws a straight stretch,** until the next pause. The exception is a move that completes a clean stroke for a command. After going back to a submenu, that stroke's rings are drawn in their place for only as long as it's clean. That a release on the spot of a pause is never such a move is only tested.
- **While rings are showing, a command is chosen exactly when it's highlighted and enabled,** in the view as of the release's own sample.
- **A wedge is drawn where it's hit.** Its `from` and `to` enclose just the headings that pick it, give or take the edges themselves. That the drawn pointer has that heading from the drawn center is only tested.
- **The last ring is on the screen,** along each axis that has room for it.
- **A warp doesn't move the stroke** by more than 1e-8 pixels, for coordinates up to a million. That it leaves the rings where they were drawn is only tested.
- **A menu holds your tree.** Each item has its id, its label and any direction that it asked for. No two share an id, or a direction in one ring, and a submenu's items turn 45 to 135 degrees from the way in. Which directions the others get, and that a valid tree is accepted, are only tested.
- **No index, range or sum panics,** apart from one count of directions that's checked as it runs. The code that you call has one `panic`, for a heading that isn't a number. Samples are finite, but it's only tested that nothing reaches it, and that every call ends. The other proofs cover calls that return.

The proofs take the heading and the distance between two points, and a point's distance from a line, as given. Those are tested against plain trigonometry. The timing of pauses, and which ring a pause opens, are only tested.

The tests draw with simulated hands, not recorded ones. Clean strokes of up to four legs, each up to 1,080 pixels long, are drawn right up to each limit above. Their curves are arcs or sine waves, and their samples are 1 to 16 pixels apart. They get their command, with pauses or without. Perfect zigzags get theirs too when the hand trembles by up to 4 pixels at each corner and end. On a crowded three-level menu, a careful hand always gets its command. A hurried one, which rounds its corners and is up to 14 degrees off, is refused under 4% of the time and misread under 0.2%.
