# markingmenu
This package gives a Stet program radial marking menus. A marking menu arranges commands around the pointer, so that each one becomes a direction to remember. A beginner presses and waits, and rings of commands open. An expert draws the same path as a quick zigzag, and no ring appears. A menu can also stay open, for clicks, taps and keys.

You supply a tree of commands, the screen's bounds, timed pointer samples and keys. You get back what to draw and what was chosen. The package uses no clock and does no drawing.

## How a gesture goes
Say that a menu has Save to the north and Edit to the east, and that Edit holds Copy to the north.

1. A beginner presses and keeps still. After this *pause*, the top *ring* opens around the pointer, with a *wedge* for each item.
2. They move east, and Edit is highlighted. They pause again, and Edit's ring opens under the pointer.
3. They move north and release, which chooses Copy.

An expert draws east and then north without stopping, and gets Copy too. The path is a *stroke*, and each straight part of it is a *leg*. It's a *quick* stroke if no ring has appeared. During a stroke, a submenu opens only at a pause, or at a *corner* between two legs. A stroke that's drawn well enough is *clean*, and chooses the same command whether or not the rings appear.

To go back, they pause on the center of an earlier ring. To choose nothing, they release on any open ring's center. A release on a submenu chooses nothing either, and a stroke that fits two items equally well is refused.

## A first program
In your project's folder, run `stet add PATH/TO/THIS/FOLDER ui/markingmenu`. Then save this as first.stet, and run it with `stet run first.stet`. It prints `copy` and then `Save`.

```stet
import ui/markingmenu { Menu, Sample, Screen, command, submenu }

fn main() {
  var menu = Menu([
    command("save", "Save", :north),
    submenu("edit", "Edit", [command("copy", "Copy", :north), command("paste", "Paste")], :east),
  ])
  screen = Screen(0.0, 0.0, 800.0, 600.0)

  // An expert goes right and then up.
  menu.press(Sample(400.0, 300.0, 0ms), screen)
  menu.move_to(Sample(480.0, 300.0, 60ms))
  if menu.release(Sample(480.0, 220.0, 120ms)) is :chosen(id) { Console.print(id) }  // copy

  // A beginner waits, and gets a ring.
  menu.press(Sample(400.0, 300.0, 5s), screen)
  menu.tick(6s)
  menu.move_to(Sample(400.0, 240.0, 6s))
  if menu.view() is some(view) { Console.print(view.highlighted?.label else "nothing") }  // Save
}
```

demo/main.stet shows how to draw a view. In this folder, `stet run demo/main.stet > storyboard.svg` makes a picture of six gestures, and of three scenes with clicks and keys.

## Using a menu
Build a tree with `command` and `submenu`, and give each item an id that's unique in the whole tree. An item may ask for a compass direction, and otherwise it's given one. A ring takes any number of items, but hands do best with up to eight, or six in a submenu. Positions are pixels, with y growing downward, and angles are degrees clockwise from straight up.

| Call | When to make it |
|-|-|
| `press(sample, screen)` | Call it when the button goes down. |
| `move_to(sample)` | Call it when the pointer moves, pressed or not. Keep sending samples if it leaves the window. |
| `tick(now)` | Call it on each frame, or at the time that `next_tick()` gives. A still pointer sends no samples, so rings would otherwise open late. |
| `view()` | Call it to draw. It has the `rings`, the `highlighted` wedge, the `trail`, the `pointer` and `is_staying_open`. It's none while the menu is closed. |
| `release(sample)` | Call it when the button comes up. It returns an outcome. |
| `cancel()` | Call it on Escape, or when the pointer is lost. It closes every ring. |
| `set_enabled(id, is_enabled)` | Call it at any time. |
| `direction(id)` | Call it to show an item's stroke in your help. |
| `is_open()` | Call it to see whether a gesture is under way or rings are staying open, as after a refusal. |
| `open_at(x, y, screen)` | Call it to open a menu that stays open, as for the Menu key. |
| `press_key(key)` | Call it when a key goes down. It returns an outcome. |
| `warp_to(sample)` | Call it after your program has moved the mouse itself, which is called a warp. |

| Outcome | What it means |
|-|-|
| `:chosen(id)` | Run this command. No other outcome runs one. |
| `:canceled` | The user backed out, or the menu was already closed. |
| `:disabled(id)` | They meant an item that's disabled, or that's in a disabled submenu. |
| `:unfinished(id)` | They stopped on a submenu. |
| `:ambiguous(a, b)` | They could have meant either item. |
| `:missed` | They pointed at no item. |
| `:pending` | The menu is still open, and nothing was chosen or refused. |

`:chosen` and `:canceled` always leave the menu closed. `:disabled`, `:unfinished`, `:ambiguous` and `:missed` are refusals. A refusal closes the menu after a stroke, and leaves it open after a click or a key.

The second argument of `Menu` sets its options, as in `Menu(items, Options { reach: 200.0 })`.

| Option | Default | What it does |
|-|-|-|
| `dead_zone` | `20.0` | This is the radius of a ring's center. Raise it for fingers and shaky hands, since the tremor and the waver that are forgiven grow with it. |
| `radius` | `120.0` | This is the outer radius of a ring. |
| `pause` | `300ms` | The pointer has to rest this long before a ring opens. |
| `stays_open` | `false` | With this on, a click or a release on a submenu leaves the menu open. |
| `reach` | `none` | With a reach, people can dismiss the menu by dragging well clear of it. Without one, a wedge goes outward forever. |

## Clicks and keys
With `stays_open`, a click opens the menu and later clicks choose from it. `open_at` opens it for clicks and keys, with the option or without. This program prints `copy` and then `save`.

```stet
import ui/markingmenu { Menu, Options, Outcome, Sample, Screen, command, submenu }

fn click(edit menu: Menu, sample: Sample, screen: Screen) -> Outcome {
  menu.press(sample, screen)
  menu.release(sample)
}

fn main() {
  edits = submenu("edit", "Edit", [command("copy", "Copy", :north)], :east)
  var menu = Menu([command("save", "Save", :north), edits], Options { stays_open: true })
  screen = Screen(0.0, 0.0, 800.0, 600.0)

  // A newcomer clicks, clicks on Edit, and clicks on Copy.
  for sample in [Sample(400.0, 300.0, 0s), Sample(480.0, 300.0, 1s), Sample(480.0, 220.0, 2s)] {
    if click(edit menu, sample, screen) is :chosen(id) { Console.print(id) }  // copy
  }

  // Someone presses the Menu key, the up arrow and Enter.
  menu.open_at(400.0, 300.0, screen)
  _ = menu.press_key(:toward(:north))
  if menu.press_key(:enter) is :chosen(id) { Console.print(id) }  // save
}
```

| A click that's released | What it does |
|-|-|
| On a command | It chooses the command, and closes the menu. |
| On a submenu | It opens the submenu's ring there. |
| On the last ring's center | It closes that ring, or cancels at the top. |
| On a disabled command, a tie or a gap | It's refused as `:disabled`, `:ambiguous` or `:missed`. |
| Outside the last ring | It goes back to the latest ring that it's in, or else cancels. |

Keys work only in a menu that's staying open, while nothing is pressed. You decide which real key is which `MenuKey`.

| Key | What it does |
|-|-|
| `:toward(compass)` | It highlights the item whose wedge holds that direction. A gap or a tie changes nothing. |
| `:next`, `:previous` | They step clockwise or counterclockwise, through disabled items too, and wrap around. With nothing highlighted, they take the first and the last item clockwise from north. |
| `:enter` | It acts as a click on the highlighted item's label. |
| `:back` | It closes the last ring and highlights the submenu that it left, or cancels at the top. |

## The fine print
Distances here are for the default options. NOTES.md has the rules that must always hold, and some smaller ones.

### What's accepted
`dead_zone` has to be more than 0 and less than `radius`, which is at most 1e15, and `pause` can't be negative. A `reach` has to be at least `radius`, and at most 1e15. A coordinate has to be between -1e15 and 1e15, and a screen's size can't be negative. `Menu`, `Sample`, `Screen` and `open_at` fail with `BadInput` on anything else, including a NaN.

### Directions
Items that ask for no direction go north, east, south and west, then on the diagonals, and then in the gaps, so adding such an item at the end moves no other. A submenu's items go to the right and left of the way in, and never straight ahead or back, so that every choice is a corner.

### The screen's edges
During a stroke, a ring slides onto the screen, and the whole view slides with it, so draw `view.pointer`. The hand's direction decides, and not where the ring is drawn. So after a press 5 pixels from the right edge, a finger that slides onto the north item's label gets the northwest one. If the mouse can't leave the screen, move it there and call `warp_to`. On a small touch screen, turn on `stays_open`, since a tap goes by where the label is drawn.

### Pauses
A pause has to stay within 4 pixels of where the pointer stopped, which is a fifth of `dead_zone`. So shaking by 2 pixels each way can delay one.

The rings stay as a pause left them while the pointer goes straight to an item, whatever was drawn before. Only a clean stroke overrules them, and not a rougher one.

### Going back
When the pointer has left an open ring's center, comes back and pauses on it, the gesture starts afresh from that ring. That includes the press, before any ring shows. What was drawn in between no longer counts, and leaves the trail. A clean zigzag from there chooses its command wherever it pauses, unless it goes back again, and a straight move chooses by its position in that ring. Passing over a center without pausing changes nothing. A ring that opened partway along a leg has a center that's no corner, so a stroke that pauses there may still be clean, and then it keeps its command.

### Corners and curves
A corner is a turn of at least 15 degrees, or proportionally more beside a leg that's under 40 pixels (two dead zones): 20 degrees at 30 pixels, and 30 at 20. Anything less is a straight stretch, which is one choice unless the pointer pauses on it. So a line can waver by 1½ pixels to each side, a distance that scales with `dead_zone`. With a `dead_zone` below 14, a line that wavers by a whole pixel may make two choices.

A move through an open ring that curves by over about a tenth of its length may read as a corner, and open a submenu. On a long drag, about 7% can be enough. If that corner is within reach, a drag that was meant to dismiss the menu can still run a command.

### Ties
A quick stroke that fits two items equally well is refused. An open ring refuses a heading between two wedges, and a zigzag that has turned toward both items since the last pause. Any other tie goes to the highlighted wedge, as one does after a pause at the end.

### The reach
The pointer is out of reach when it's further than `reach` from the last ring's center, as the view draws the two. The rings then keep showing, nothing is highlighted, and neither a pause nor a corner opens a submenu. A release is `:canceled` and closes the menu, whatever lies that way, and even with `stays_open`. Coming back highlights as usual. In a menu that stays open, a drag from the last ring's center has the same reach, and clicks, keys and other drags ignore it.

A quick stroke is canceled if any of its legs is longer than the reach. So leave room for an expert's longest leg, and 5 pixels more, since a corner isn't found exactly. A clean stroke with such a leg is canceled with rings too, wherever it pauses, and nothing is highlighted, even if it ends within reach of an open ring.

### Clean strokes
A stroke is clean for a command if it has a leg for each choice on the way there, and keeps to these limits. The distances scale with `dead_zone`.

- Each leg is at least 30 pixels long, and within 11¼ degrees of its item.
- A leg under 60 pixels is straight, and a longer one may bow by up to 4 pixels, in one even curve.
- It leaves some room, since corners aren't found exactly. Each corner turns by at least 36 degrees, and each leg is 4 degrees inside its wedge, which only matters in a ring that's fuller than advised. The stroke ends 25 pixels from the press and from every corner, and no leg comes back that near to where the one before it began.
- It doesn't go back, by returning to the press or an earlier corner and pausing within 20 pixels of it. Around a corner, a pause needs 25 to be safe.

Samples aren't exact, so those limits have a small *margin*, within which a stroke can still overrule the rings that a pause left. A leg may be 25 pixels long, and its middle 15 degrees off. It may bow by a twelfth of its length up to 5 pixels, or by 6 counting the samples at its corners, and bend by 20 degrees in place of an even curve. It needn't have the extra room.

Most strokes that are a little rougher than the limits, or that bow by up to 8 pixels, get their command too, but that's no promise. When a stroke can be read in several ways, a reading that's clean or only that rough beats any that's rougher.

### Menus that stay open
With `stays_open`, two releases leave rings open. One is on the last ring's center, if the pointer hasn't left it since that ring opened, as in a plain click. The other is on a submenu, even a disabled one, whose ring opens there. Without the option, no ring stays open after a stroke.

Each ring slides onto the screen by itself, and stays put. Draw the last one over the others, centers included. There's no trail, and pauses do nothing. Nothing is highlighted when the rings change. A press, or a move to a new spot, highlights the wedge that's under the real pointer, out to the ring's radius.

The second click of a double click is ignored. That's one that's pressed within a dead zone of the last release, and under one pause later. On a closed menu it's `:canceled`, and opens nothing, but a second press that's held until its ring shows, or that leaves its dead zone, is an ordinary stroke. A short `pause` shortens this guard too, and 0 removes it, so a double click could then run a command that has slid under the pointer.

A press that leaves its dead zone is a drag. From the last ring's center it's a stroke from that ring, as after going back to it, and ends as any stroke does. So it cancels on any open ring's center, even one that lies under a label, where a click would choose the item. A drag from anywhere else chooses nothing, and leaves the rings alone.

### Deep trees
A branch that's dozens of levels deep slows every stroke, even one that never enters it. With 25 levels, someone who circles in a ring at 1,000 samples a second can get ahead of the menu.

## What's proved and what's only tested
The compiler proves each rule that's in bold under the next three headings, for any tree. The rules are claims in markingmenu.stet, laws/ and src/. Those about strokes cover any moves, ticks, warps and changes to what's enabled, after a press on a closed menu. A warp's jump is no part of the stroke.

Several rules rest on four things that are only tested.
- The proofs take it that the search for corners finds a clean stroke's legs, measures them as clean, and finds no other legs that are as well drawn. So only tests tie "clean" to the limits in the fine print, and to their margin.
- Only tests check when a pause happens, which ring it opens, and whether it goes back.
- Headings and distances are tested against plain trigonometry.
- The proofs go by the hand's heading and distance from a ring's center. Tests check that the view draws the pointer there.

### Strokes
- **A clean stroke chooses its command however it's timed,** with rings or without, unless the command is disabled or a pause went back. If any leg is longer than the reach, it's canceled instead. A pause on a submenu's center that isn't one of its corners does no harm.
- **After going back to any ring, a clean stroke from there means its command wherever it pauses,** just as one from the press does, unless a pause goes back that far again, or the stroke from an earlier ring is clean too, at a pause or at the end. Apart from that, tests check that the trip away makes no difference.
- **A quick stroke chooses only a command that it points to.** It has one leg for each choice, and each leg is in that item's wedge or in the strip beside it. No leg is longer than the reach.
- **A tie is refused as `:ambiguous`,** or canceled if it's out of reach. Among a quick stroke's best-drawn readings, one item wins only if every other scores over a fifth worse. In an open ring, one wins only if every other is over a fifth further from the pointer's heading. The scores are only tested, and so is refusing a tied zigzag through an open ring.
- **A stroke that ends at a center chooses nothing,** whether that's the press or the center of a ring that's open at the release. No other stroke is `:canceled`, unless it's out of reach or has a leg that's too long, and with no reach set neither happens.
- **A stroke that ends out of the last ring's reach is canceled,** with nothing highlighted and no ring left open. So is a drag from that ring's center. That a corner out of reach opens no ring is only tested, and so is measuring a quick stroke that ties or fits nothing.
- **A pause out of reach opens no submenu.** A stroke's first pause, which still opens the rings that it has passed through, is only tested.
- **A straight stretch is never cut into two legs,** and no corner is under 15 degrees. So without a pause, a line from the press opens no submenu, and can only mean an item of the top ring. Straight means that every piece over 20 pixels long heads within 7.4 degrees of the line, or proportionally more under 40 pixels. That a line which wavers by 1½ pixels meets this is only tested.
- **The rings stay as a pause left them while the pointer keeps still or draws a straight stretch,** until the next pause. The exception is a move that makes the stroke clean for a command, whose rings then show. It's only tested that they come back if it's clean for just a moment, that a release on the spot of a pause is never such a move, and that a line to a label chooses its command.
- **A pause acts only once.** Wherever the next sample is, even a pixel away, waiting there opens or closes no ring until a whole pause has passed.
- **While a stroke's rings are showing, a command is chosen exactly when it's highlighted and enabled,** going by the view at the release's own position and time.
- **A warp doesn't move the stroke** by more than 1e-8 pixels, for coordinates up to a million. That it leaves the rings where they were drawn is only tested.

### Menus that stay open
- **`stays_open` never changes which command a stroke on a closed menu chooses.** It can only turn a release on a center or a submenu into `:pending`. Which centers stay open, and where the rings then are, is only tested.
- **A single click on a wedge of the last ring means that item,** wherever the ring is, if the screen hasn't changed. It's chosen, refused as disabled, or opened. It's only tested that a slow second click counts as single, that a label lies in its own wedge, and where other clicks go back to.
- **A click or a key chooses only the highlighted, enabled command,** and no key but Enter chooses anything. The menu closes exactly when the outcome is `:chosen` or `:canceled`.
- **The second click of a double click chooses nothing and leaves the rings alone, if the menu is open after the first.** If it's closed, the second is canceled and leaves it closed, unless it's held until a ring shows.
- **Next alone reaches every item of the last ring, and Enter chooses an enabled command.** That Enter opens a submenu, the order of the steps and what the other keys highlight are only tested. So is which drags become strokes, and that a clean drag chooses its command.

### Any menu
- **A disabled command is never chosen,** by any release or key, and nor is anything in a disabled submenu, at any depth.
- **Disabling an item changes no direction.** A stroke ends as it would have, unless it meant that item or one inside it, which is then reported as disabled.
- **A wedge is drawn where it's hit.** Its `from` and `to` enclose just the headings that pick it, give or take the edges themselves.
- **The last ring is on the screen,** along each axis that has room for it. In a menu that's staying open, every ring is.
- **A menu holds your tree.** Each item has its id, its label and any direction that it asked for. No two share an id, or a direction in one ring, and a submenu's items turn 45 to 135 degrees from the way in. Which directions the others get, and that a valid tree is accepted, are only tested.
- **No index, range or sum panics,** apart from one count of directions that's checked as it runs. The code that you call has one `panic`, for a heading that isn't a number. It's only tested that nothing reaches it, and that every call ends. The other proofs cover calls that return.

### How strokes are tested
The tests draw with simulated hands, not recorded ones. Clean strokes of up to four legs, each up to 1,080 pixels long, are drawn right up to each limit of a clean stroke. Their curves are arcs or sine waves, and their samples are 1 to 16 pixels apart, with one on every corner. They get their command, with pauses or without. If samples 16 pixels apart miss the corners, a stroke with a short leg can be refused or misread.

Perfect zigzags also get their command when the hand trembles by up to 4 pixels at each corner and end. On a crowded three-level menu, a careful hand always gets its command. A hurried one, which rounds its corners and is up to 14 degrees off, is refused under 4% of the time and misread under 0.2%.

## Working on the package
`stet test` runs the tests, and `stet prove` proves the claims. AGENTS.md says where things are.
