// A straight stretch is one choice. A submenu opens only at a pause or a real corner.

import markingmenu { Item, Menu, Outcome, Point, Wedge, command, submenu }
import math
import random
import ./helpers/hand { offset }
import ./helpers/user { User }

// With so few items, a submenu's wedge is wide enough to hold the direction of one of its own.
fn wide_wedges() -> Menu {
  paste = [command("plain", "Plain", :east), command("styled", "Styled", :southeast)]
  edits = [
    command("copy", "Copy", :north),
    command("cut", "Cut", :northeast),
    submenu("paste", "Paste", paste, :south),
  ]

  Menu([
    command("save", "Save", :north),
    submenu("edit", "Edit", edits, :east),
    command("close", "Close", :south),
    command("undo", "Undo", :west),
  ])
}

// Takes some equal steps. The sample whose number is `low`, counting from 1, is a pixel too low.
fn User.steps(edit self, count: Int, x: F64, y: F64, low: Int? = none) {
  from = @at
  for n in 1..=count {
    slip = Point { x: 0.0, y: if low == n { 1.0 } else { 0.0 } }
    to = from + Point { x, y } * F64(n) + slip
    @move_to(to.x, to.y)
  }
}

// This is in the wedge of Edit, and also in the direction of Cut.
fn User.slant_into_edit(edit self) { @steps(20, 4.0, -3.0, low: 10) }

test "a line that's off the middle of a submenu's wedge stops on the submenu" {
  var user = User.pressed(wide_wedges())
  user.slant_into_edit()
  expect user.release() == :unfinished("edit")
}

test "a line through an open ring doesn't open the submenu" {
  var user = User.in_ring(wide_wedges())
  user.slant_into_edit()
  expect user.centers().size == 1 and user.highlighted() == "edit"
  expect user.release() == :unfinished("edit")
}

test "a pause at the end of a line opens the submenu there" {
  var user = User.in_ring(wide_wedges())
  user.slant_into_edit()
  user.pause()
  user.steps(12, 0.0, -5.0)
  expect user.centers() == [(400.0, 300.0), (480.0, 240.0)]
  expect user.release() == :chosen("copy")
}

test "a line between a command and a submenu is a tie" {
  var user = User.pressed(wide_wedges())
  has_ring = each(false, true)
  if has_ring { user.pause() }
  user.steps(20, 4.0, -4.0)
  expect user.centers().size == (if has_ring { 1 } else { 0 }) and user.highlighted() is none
  expect user.release() == :ambiguous("save", "edit")
}

test "a line after a corner stops on the inner submenu" {
  var user = User.pressed(wide_wedges())
  user.steps(20, 5.0, 0.0)
  user.steps(20, 3.0, 4.0, low: 10)
  expect user.release() == :unfinished("paste")
}

test "a turn of 27 degrees is a corner" {
  var user = User.pressed(wide_wedges())
  if each(false, true) { user.pause() }
  user.steps(20, 6.0, -1.0)
  user.steps(20, 4.0, -3.0)
  expect user.release() == :chosen("cut")
}

test "two real corners make three choices" {
  var user = User.pressed(wide_wedges())
  if each(false, true) { user.pause() }
  user.steps(20, 5.0, 0.0)
  user.steps(20, 0.0, 5.0)
  user.steps(20, 4.0, 4.0)
  expect user.release() == :chosen("styled")
}

// The ways in which a line can be a pixel out. `sawtooth` swings as far as it can from side to
// side, which makes the sharpest false corners.
type Waver = steady | rounded | shaky | jumpy | sawtooth

// Draws a line whose samples are `step` apart, and returns the most rings that were ever open.
fn User.line(
  edit self,
  degrees: F64,
  length: F64,
  step: F64 = 4.0,
  waver: Waver = :steady,
  seed: Int = 0,
) -> Size {
  from = @at
  ahead = offset(degrees, 1.0)
  aside = Point {
    x: if ahead.y > 0.0 { -1.0 } else { 1.0 },
    y: if ahead.x > 0.0 { 1.0 } else { -1.0 },
  }

  count = (length / step).ceil().to_int() else panic("a line's length is finite")
  var rng = random.new(seed), most_rings = 0
  tooth = 6.0 + 24.0 * rng.float()
  for n in 1..=count {
    along = length * F64(n) / F64(count)
    exact = from + ahead * along
    to = match waver {
      :steady => exact
      :rounded => Point { x: exact.x.round(), y: exact.y.round() }
      :shaky => exact + Point { x: 2.0 * rng.float() - 1.0, y: 2.0 * rng.float() - 1.0 }
      :jumpy => exact + Point { x: F64(rng.below(3) - 1), y: F64(rng.below(3) - 1) }
      :sawtooth => exact + aside * (along / tooth * math.pi).cos().round()
    }

    @move_to(to.x, to.y)
    most_rings = max(most_rings, @view().rings.size)
  }

  most_rings
}

// Returns a tree whose rings have these sizes, outermost first, and whose commands are all in the
// last. An id has a word for each choice that leads to it. Small rings matter most here, since
// their wide wedges overlap those of the ring inside.
fn tree_of(sizes: [Size], prefix: Str = "") -> List<Item> {
  List.filled_by(sizes[0], n => {
    id = "{prefix}{n}"
    if sizes.size == 1 { command(id, "") } else { submenu(id, "", tree_of(sizes[1..], "{id} ")) }
  })
}

// Returns how many choices lead to the deepest item that an outcome names.
fn choices_in(outcome: Outcome) -> Size {
  match outcome {
    :chosen(id) | :disabled(id) | :unfinished(id) => id.words().count()
    :ambiguous(a, b) => max(a.words().count(), b.words().count())
    :canceled | :missed | :pending => 0
  }
}

type Pauses = nowhere | at_the_press | at_each_center

// Draws a leg to the last item of each ring but the final two. That leaves the user at the center
// of a ring of submenus.
fn user_among_submenus(sizes: [Size], pauses: Pauses, leg: F64 = 400.0) -> User {
  var user = User.pressed(Menu(tree_of(sizes))), way = List<Text>()
  if pauses != :nowhere { user.pause() }
  for size in sizes[..sizes.size - 2] {
    way.push("{size - 1}")
    degrees = user.menu.direction(way.join(" ")) else panic("it's in the tree")
    _ = user.line(degrees, leg)
    if pauses == :at_each_center { user.pause() }
  }

  user
}

test "a straight stretch never makes two choices, however it wavers by a pixel" (
  pauses: Pauses,
  waver: Waver,
  seed: u32,
) {
  var rng = random.new(seed)
  sizes: List<Size> = List.filled_by(2 + rng.below(3), _ => 1 + rng.below(8))
  start = user_among_submenus(sizes, pauses, leg: 30.0 + 170.0 * rng.float())
  for _ in 0..20 {
    var user = copy start
    (degrees, length) = (360.0 * rng.float(), 20.0 * 15.0.pow(rng.float()))
    most_rings = user.line(degrees, length, 1.0 + 7.0 * rng.float(), waver, rng.below(1 << 32))
    expect most_rings < sizes.size and choices_in(user.release()) < sizes.size
  }
}

const ring_sizes: List<List<Size>> = [[4, 4], [8, 6], [4, 2, 4], [4, 6, 6], [3, 4, 2, 6]]

// Returns the wedges that `user_among_submenus` has to choose from, as they're drawn.
fn wedges_among_submenus(sizes: [Size]) -> List<Wedge> {
  user_among_submenus(sizes, :at_each_center).last_ring().wedges
}

// Draws 400 pixels in a line, with one sample a pixel low, and lets go.
fn User.dash(take self, degrees: F64) -> Outcome {
  @steps(100, 4.0 * degrees.to_radians().sin(), -4.0 * degrees.to_radians().cos(), low: 20)
  @release()
}

test "a straight line anywhere in a submenu's wedge stops on that submenu" {
  sizes = ring_sizes[each(0..ring_sizes.size)]
  user = user_among_submenus(sizes, each(Pauses.all))
  for wedge in wedges_among_submenus(sizes) {
    // A ring that opens at a corner can be a few pixels from it, so keep just inside the edges.
    (from, to) = (wedge.from + 1.5, wedge.to - 1.5)
    for n in 0..=16 {
      expect user.dash(from + (to - from) * F64(n) / 16.0) == :unfinished(wedge.id)
    }
  }
}

test "a straight line in the strip between two submenus is a tie between them" {
  sizes = ring_sizes[each(0, 1, 3)]
  user = user_among_submenus(sizes, each(Pauses.all))
  wedges = wedges_among_submenus(sizes)
  var strips = 0
  for a in wedges {
    for b in wedges {
      width = (b.from - a.to + 720.0) % 360.0
      if width > 10.0 { continue }
      strips += 1
      expect [Outcome.ambiguous(a.id, b.id), Outcome.ambiguous(b.id, a.id)].has(
        user.dash(a.to + width / 2.0)
      )
    }
  }

  expect strips >= 4
}

// The first leg runs exactly between two submenus, and each has a command to the southeast.
test "a line between two submenus opens neither at its corner" {
  var user = User.pressed(Menu([
    submenu("file", "File", [command("delete", "Delete", :southeast)], :north),
    submenu("edit", "Edit", [command("copy", "Copy", :southeast)], :east),
    command("close", "Close", :south),
  ]))

  has_ring = each(false, true)
  if has_ring { user.pause() }
  user.steps(20, 3.0, -3.0)
  user.steps(each(20, 200), 3.0, 3.0)
  expect user.centers().size == (if has_ring { 1 } else { 0 }) and user.highlighted() is none
  expect user.release() == :ambiguous("delete", "copy")
}
