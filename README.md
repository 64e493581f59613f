# markingmenu
Radial marking menus for Stet programs. A beginner presses and waits, and rings of commands open around the pointer. An expert draws the same path as a quick zigzag, and no ring appears. You supply a tree of commands, the screen's bounds and timed pointer samples, and get back what to draw and what was chosen. The package uses no clock and does no drawing.

Add it with `stet add PATH/TO/THIS/FOLDER ui/markingmenu`.

```stet
import ui/markingmenu { Menu, Sample, Screen, command, submenu }

fn main() {
  var menu = Menu([
    command("save", "Save", :north),
    submenu("edit", "Edit", [command("copy", "Copy", :north), command("paste", "Paste")], :east),
  ])
  screen = Screen(0.0, 0.0, 800.0, 600.0)

  // An expert goes right and then up.
  menu.press(Sample(400.0, 300.0, 0ms), screen)
  menu.move_to(Sample(480.0, 300.0, 60ms))
  if menu.release(Sample(480.0, 220.0, 120ms)) is :chosen(id) { Console.print(id) }  // copy

  // A beginner waits, and gets a ring.
  menu.press(Sample(400.0, 300.0, 5s), screen)
  menu.tick(6s)
  menu.move_to(Sample(400.0, 240.0, 6s))
  if menu.view() is some(view) { Console.print(view.highlighted?.label else "nothing") }  // Save
}
```

demo/main.stet shows how to draw a view. `stet run demo/main.stet > storyboard.svg` makes a picture of six gestures.

| Call | When to make it |
|-|-|
| `press(sample, screen)` | The button goes down. |
| `move_to(sample)` | The pointer moves. Keep sending samples if it leaves the window. |
| `tick(now)` | On each frame, or at the time that `next_tick()` gives. A still pointer sends no samples, so rings would otherwise open late. |
| `view()` | To draw. It has the `rings`, the `highlighted` wedge, the `trail` and the `pointer`. |
| `release(sample)` | The button comes up. It returns `:chosen(id)`, or why nothing was: `:canceled`, `:disabled(id)`, `:unfinished(id)`, `:ambiguous(a, b)` or `:missed`. |
| `cancel()` | On Escape, or when the pointer is lost. |
| `set_enabled(id, is_enabled)` | At any time. |
| `direction(id)` | To show an item's stroke in your help. |
| `warp_to(sample)` | After your program has moved the mouse itself. |

- **Units.** Positions are pixels, with y growing downward. Angles are degrees clockwise from straight up. The second argument of `Menu` sets the defaults here: `Options { dead_zone: 20.0, radius: 120.0, pause: 300ms }`.
- **Limits.** `dead_zone` has to be more than 0 and less than `radius`, which is at most 1e15, and `pause` can't be negative. A coordinate has to be between -1e15 and 1e15, and a screen's size can't be negative. `Menu`, `Sample` and `Screen` fail with `BadInput` on anything else, including a NaN.
- **Directions.** An item may ask for a compass direction. The rest go north, east, south and west, then on the diagonals, and then in the gaps, so adding such an item at the end moves no other. A submenu's items go to the right and left of the way in, and never straight ahead or back, so that every choice is a corner. A ring takes any number of items, but hands do best with up to eight, or six in a submenu.
- **Corners.** A corner is a turn of at least 15 degrees, or proportionally more beside a leg that's under 40 pixels (two dead zones): 20 degrees at 30 pixels, and 30 at 20. Anything less is a straight stretch, which is one choice unless the pointer pauses on it. So a line can waver by 1½ pixels to each side, a distance that scales with `dead_zone`.
- **Edges.** A ring slides onto the screen, and the whole view slides with it, so draw `view.pointer`. If the mouse can't leave the screen, move it there and call `warp_to`.

## What's proved
The proofs cover calls that return, and the first two leave out gestures with a warp. That no call panics is only tested, on random trees and gestures.
- **A clean stroke chooses the same command however it's timed,** and so whether or not rings appear. Clean means that the reader finds one best command, and that each leg is at least 30 pixels long, within 8 pixels of straight and within 11¼ degrees of its item, and the stroke ends in that item's wedge and on no ring's center. Those distances scale with `dead_zone`. That a carefully drawn stroke is clean, and is read as the command that was meant, is only tested.
- **Disabling an item changes no direction.** A gesture ends as it would have, or else reports that the same item is disabled.
- **A command that you've disabled is never chosen.** That disabling a submenu reaches all that's in it is only tested.
- **Releasing at the center chooses nothing,** whether that's where the press was or the center of any open ring.
- **A stroke is never read as having a corner of under 15 degrees.** Measuring each leg's heading, and the sharper turn that a short leg needs, are only tested. So it's only tested that a wavering line makes one choice, with rings or without, and that the flattest clean corner still counts.
- **Ties are refused.** A heading picks one wedge only if every other item is over a fifth further from it, and a stroke is read as one item only if every other item's reading fits over a fifth worse. Finding the corners, and listing and scoring the readings, are only tested. So is the release that reports the tie.
- **While rings are showing, a command is chosen exactly when it's highlighted and enabled,** in the view as of the release's own sample. That the wedges are drawn where they're hit is only tested.
- **The last ring is on the screen,** along each axis that has room for it.

Laying out the tree, the timing of pauses and warping are only tested. The tests draw with simulated hands, not recorded ones. On a crowded three-level menu, a careful one always gets its command. A hurried one, which rounds its corners and is up to 14 degrees off, is refused under 4% of the time and misread under 0.2%.
