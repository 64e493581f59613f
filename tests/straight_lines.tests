// A straight stretch is one choice. A submenu opens only at a pause or a real corner.

import markingmenu { Item, Menu, Outcome, Point, Sample, Screen, View, Wedge, command, submenu }
import math
import random
import ./helpers/hand { offset }

fn editor() -> Menu {
  paste = [command("plain", "Plain", :east), command("styled", "Styled", :southeast)]
  edits = [
    command("copy", "Copy", :north),
    command("cut", "Cut", :northeast),
    submenu("paste", "Paste", paste, :south),
  ]

  Menu([
    command("save", "Save", :north),
    submenu("edit", "Edit", edits, :east),
    command("close", "Close", :south),
    command("undo", "Undo", :west),
  ])
}

// A pointer that's held down, and sends a sample every 8 ms while it moves.
type Pen { menu: Menu, at: Point, now: Duration }

fn Pen.new(take menu: Menu) -> Pen {
  var pen = Pen { menu, at: Point { x: 400.0, y: 300.0 }, now: 0s }
  pen.menu.press(pen.sample(), Screen(0.0, 0.0, 800.0, 600.0))
  pen
}

fn Pen.sample(self) -> Sample { Sample(@at.x, @at.y, @now) }

fn Pen.move_to(edit self, to: Point) {
  @at = to
  @now += 8ms
  @menu.move_to(@sample())
}

// Takes some equal steps. The sample whose number is `low`, counting from 1, is a pixel too low.
fn Pen.steps(edit self, count: Int, x: F64, y: F64, low: Int? = none) {
  from = @at
  for n in 1..=count {
    slip = Point { x: 0.0, y: if low == n { 1.0 } else { 0.0 } }
    @move_to(from + Point { x, y } * F64(n) + slip)
  }
}

fn Pen.rest(edit self) {
  @now += 400ms
  @menu.tick(@now)
}

fn Pen.view(self) -> View { @menu.view() else panic("the pointer is down") }

fn Pen.let_go(edit self) -> Outcome { @menu.release(@sample()) }

// This is in the wedge of Edit, and also in the direction of Cut.
fn Pen.slant_into_edit(edit self) { @steps(20, 4.0, -3.0, low: 10) }

test "a line that's off the middle of a submenu's wedge stops on the submenu" {
  var pen = Pen(editor())
  pen.slant_into_edit()
  expect pen.let_go() == :unfinished("edit")
}

test "a line through an open ring doesn't open the submenu" {
  var pen = Pen(editor())
  pen.rest()
  pen.slant_into_edit()
  expect pen.view().rings.size == 1 and pen.view().highlighted?.id == "edit"
  expect pen.let_go() == :unfinished("edit")
}

test "a rest at the end of a line opens the submenu there" {
  var pen = Pen(editor())
  pen.rest()
  pen.slant_into_edit()
  pen.rest()
  pen.steps(12, 0.0, -5.0)
  expect pen.view().rings.map(ring => (ring.center.x, ring.center.y))
    == [(400.0, 300.0), (480.0, 240.0)]
  expect pen.let_go() == :chosen("copy")
}

test "a line between a command and a submenu is a tie" {
  var pen = Pen(editor())
  has_ring = each(false, true)
  if has_ring { pen.rest() }
  pen.steps(20, 4.0, -4.0)
  expect pen.view().rings.size == (if has_ring { 1 } else { 0 }) and pen.view().highlighted is none
  expect pen.let_go() == :ambiguous("save", "edit")
}

test "a line after a corner stops on the inner submenu" {
  var pen = Pen(editor())
  pen.steps(20, 5.0, 0.0)
  pen.steps(20, 3.0, 4.0, low: 10)
  expect pen.let_go() == :unfinished("paste")
}

test "a turn of 27 degrees is a corner" {
  var pen = Pen(editor())
  if each(false, true) { pen.rest() }
  pen.steps(20, 6.0, -1.0)
  pen.steps(20, 4.0, -3.0)
  expect pen.let_go() == :chosen("cut")
}

test "two real corners make three choices" {
  var pen = Pen(editor())
  if each(false, true) { pen.rest() }
  pen.steps(20, 5.0, 0.0)
  pen.steps(20, 0.0, 5.0)
  pen.steps(20, 4.0, 4.0)
  expect pen.let_go() == :chosen("styled")
}

// The ways in which a line can be a pixel out. `sawtooth` swings as far as it can from side to
// side, which makes the sharpest false corners.
type Waver = steady | rounded | shaky | jumpy | sawtooth

// Draws a line whose samples are `step` apart, and returns the most rings that were ever open.
fn Pen.line(
  edit self,
  degrees: F64,
  length: F64,
  step: F64 = 4.0,
  waver: Waver = :steady,
  seed: Int = 0,
) -> Size {
  from = @at
  ahead = offset(degrees, 1.0)
  aside = Point {
    x: if ahead.y > 0.0 { -1.0 } else { 1.0 },
    y: if ahead.x > 0.0 { 1.0 } else { -1.0 },
  }

  count = (length / step).ceil().to_int() else panic("a line's length is finite")
  var rng = random.new(seed), most_rings = 0
  tooth = 6.0 + 24.0 * rng.float()
  for n in 1..=count {
    along = length * F64(n) / F64(count)
    exact = from + ahead * along
    @move_to(match waver {
      :steady => exact
      :rounded => Point { x: exact.x.round(), y: exact.y.round() }
      :shaky => exact + Point { x: 2.0 * rng.float() - 1.0, y: 2.0 * rng.float() - 1.0 }
      :jumpy => exact + Point { x: F64(rng.below(3) - 1), y: F64(rng.below(3) - 1) }
      :sawtooth => exact + aside * (along / tooth * math.pi).cos().round()
    })

    most_rings = max(most_rings, @view().rings.size)
  }

  most_rings
}

// Returns a tree whose rings have these sizes, outermost first, and whose commands are all in the
// last. An id has a word for each choice that leads to it. Small rings matter most here, since
// their wide wedges overlap those of the ring inside.
fn tree_of(sizes: [Size], prefix: Str = "") -> List<Item> {
  List.filled_by(sizes[0], n => {
    id = "{prefix}{n}"
    if sizes.size == 1 { command(id, "") } else { submenu(id, "", tree_of(sizes[1..], "{id} ")) }
  })
}

// Returns how many choices lead to the deepest item that an outcome names.
fn choices_in(outcome: Outcome) -> Size {
  match outcome {
    :chosen(id) | :disabled(id) | :unfinished(id) => id.words().count()
    :ambiguous(a, b) => max(a.words().count(), b.words().count())
    :canceled | :missed | :pending => 0
  }
}

type Rests = nowhere | at_the_press | at_each_center

// Draws a leg to the last item of each ring but the final two. That leaves the pen at the center of
// a ring of submenus.
fn pen_among_submenus(sizes: [Size], rests: Rests, leg: F64 = 400.0) -> Pen {
  var pen = Pen(Menu(tree_of(sizes))), way = List<Text>()
  if rests != :nowhere { pen.rest() }
  for size in sizes[..sizes.size - 2] {
    way.push("{size - 1}")
    degrees = pen.menu.direction(way.join(" ")) else panic("it's in the tree")
    _ = pen.line(degrees, leg)
    if rests == :at_each_center { pen.rest() }
  }

  pen
}

test "a straight stretch never makes two choices, however it wavers by a pixel" (
  rests: Rests,
  waver: Waver,
  seed: u32,
) {
  var rng = random.new(seed)
  sizes: List<Size> = List.filled_by(2 + rng.below(3), _ => 1 + rng.below(8))
  start = pen_among_submenus(sizes, rests, leg: 30.0 + 170.0 * rng.float())
  for _ in 0..20 {
    var pen = copy start
    (degrees, length) = (360.0 * rng.float(), 20.0 * 15.0.pow(rng.float()))
    most_rings = pen.line(degrees, length, 1.0 + 7.0 * rng.float(), waver, rng.below(1 << 32))
    expect most_rings < sizes.size and choices_in(pen.let_go()) < sizes.size
  }
}

const ring_sizes: List<List<Size>> = [[4, 4], [8, 6], [4, 2, 4], [4, 6, 6], [3, 4, 2, 6]]

// Returns the wedges that `pen_among_submenus` has to choose from, as they're drawn.
fn wedges_among_submenus(sizes: [Size]) -> List<Wedge> {
  ring = pen_among_submenus(sizes, :at_each_center).view().rings.last() else panic("it has rested")
  ring.wedges
}

// Draws 400 pixels in a line, with one sample a pixel low, and lets go.
fn Pen.dash(take self, degrees: F64) -> Outcome {
  @steps(100, 4.0 * degrees.to_radians().sin(), -4.0 * degrees.to_radians().cos(), low: 20)
  @let_go()
}

test "a straight line anywhere in a submenu's wedge stops on that submenu" {
  sizes = ring_sizes[each(0..ring_sizes.size)]
  pen = pen_among_submenus(sizes, each(Rests.all))
  for wedge in wedges_among_submenus(sizes) {
    // A ring that opens at a corner can be a few pixels from it, so keep just inside the edges.
    (from, to) = (wedge.from + 1.5, wedge.to - 1.5)
    for n in 0..=16 {
      expect pen.dash(from + (to - from) * F64(n) / 16.0) == :unfinished(wedge.id)
    }
  }
}

test "a straight line in the strip between two submenus is a tie between them" {
  sizes = ring_sizes[each(0, 1, 3)]
  pen = pen_among_submenus(sizes, each(Rests.all))
  wedges = wedges_among_submenus(sizes)
  var strips = 0
  for a in wedges {
    for b in wedges {
      width = (b.from - a.to + 720.0) % 360.0
      if width > 10.0 { continue }
      strips += 1
      expect [Outcome.ambiguous(a.id, b.id), Outcome.ambiguous(b.id, a.id)].has(
        pen.dash(a.to + width / 2.0)
      )
    }
  }

  expect strips >= 4
}

// The first leg runs exactly between two submenus, and each has a command to the southeast.
test "a line between two submenus opens neither at its corner" {
  var pen = Pen(Menu([
    submenu("file", "File", [command("delete", "Delete", :southeast)], :north),
    submenu("edit", "Edit", [command("copy", "Copy", :southeast)], :east),
    command("close", "Close", :south),
  ]))

  has_ring = each(false, true)
  if has_ring { pen.rest() }
  pen.steps(20, 3.0, -3.0)
  pen.steps(each(20, 200), 3.0, 3.0)
  expect pen.view().rings.size == (if has_ring { 1 } else { 0 }) and pen.view().highlighted is none
  expect pen.let_go() == :ambiguous("delete", "copy")
}
