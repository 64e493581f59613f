// A straight stretch is one choice. A submenu opens only at a pause or a real corner.

import markingmenu { Menu, Outcome, Point, Sample, Screen, View, command, submenu }

fn editor() -> Menu {
  paste = [command("plain", "Plain", :east), command("styled", "Styled", :southeast)]
  edits = [
    command("copy", "Copy", :north),
    command("cut", "Cut", :northeast),
    submenu("paste", "Paste", paste, :south),
  ]

  Menu([
    command("save", "Save", :north),
    submenu("edit", "Edit", edits, :east),
    command("close", "Close", :south),
    command("undo", "Undo", :west),
  ])
}

// A pointer that's held down, and sends a sample every 8 ms while it moves.
type Pen { menu: Menu, at: Point, now: Duration }

fn Pen.new(take menu: Menu) -> Pen {
  var pen = Pen { menu, at: Point { x: 400.0, y: 300.0 }, now: 0s }
  pen.menu.press(pen.sample(), Screen(0.0, 0.0, 800.0, 600.0))
  pen
}

fn Pen.sample(self) -> Sample { Sample(@at.x, @at.y, @now) }

fn Pen.move_to(edit self, to: Point) {
  @at = to
  @now += 8ms
  @menu.move_to(@sample())
}

// Takes some equal steps. The sample whose number is `low`, counting from 1, is a pixel too low.
fn Pen.steps(edit self, count: Int, x: F64, y: F64, low: Int? = none) {
  from = @at
  for n in 1..=count {
    slip = Point { x: 0.0, y: if low == n { 1.0 } else { 0.0 } }
    @move_to(from + Point { x, y } * F64(n) + slip)
  }
}

fn Pen.rest(edit self) {
  @now += 400ms
  @menu.tick(@now)
}

fn Pen.view(self) -> View { @menu.view() else panic("the pointer is down") }

fn Pen.let_go(edit self) -> Outcome { @menu.release(@sample()) }

// This is in the wedge of Edit, and also in the direction of Cut.
fn Pen.slant_into_edit(edit self) { @steps(20, 4.0, -3.0, low: 10) }

test "a line that's off the middle of a submenu's wedge stops on the submenu" {
  var pen = Pen(editor())
  pen.slant_into_edit()
  expect pen.let_go() == :unfinished("edit")
}

test "a line through an open ring doesn't open the submenu" {
  var pen = Pen(editor())
  pen.rest()
  pen.slant_into_edit()
  expect pen.view().rings.size == 1 and pen.view().highlighted?.id == "edit"
  expect pen.let_go() == :unfinished("edit")
}

test "a rest at the end of a line opens the submenu there" {
  var pen = Pen(editor())
  pen.rest()
  pen.slant_into_edit()
  pen.rest()
  pen.steps(12, 0.0, -5.0)
  expect pen.view().rings.map(ring => (ring.center.x, ring.center.y))
    == [(400.0, 300.0), (480.0, 240.0)]
  expect pen.let_go() == :chosen("copy")
}

test "a line between a command and a submenu is a tie" {
  var pen = Pen(editor())
  has_ring = each(false, true)
  if has_ring { pen.rest() }
  pen.steps(20, 4.0, -4.0)
  expect pen.view().rings.size == (if has_ring { 1 } else { 0 }) and pen.view().highlighted is none
  expect pen.let_go() == :ambiguous("save", "edit")
}

test "a line after a corner stops on the inner submenu" {
  var pen = Pen(editor())
  pen.steps(20, 5.0, 0.0)
  pen.steps(20, 3.0, 4.0, low: 10)
  expect pen.let_go() == :unfinished("paste")
}

test "a turn of 27 degrees is a corner" {
  var pen = Pen(editor())
  if each(false, true) { pen.rest() }
  pen.steps(20, 6.0, -1.0)
  pen.steps(20, 4.0, -3.0)
  expect pen.let_go() == :chosen("cut")
}

test "two real corners make three choices" {
  var pen = Pen(editor())
  if each(false, true) { pen.rest() }
  pen.steps(20, 5.0, 0.0)
  pen.steps(20, 0.0, 5.0)
  pen.steps(20, 4.0, 4.0)
  expect pen.let_go() == :chosen("styled")
}
