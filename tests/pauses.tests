// What a pause has settled stays settled, however the pointer came to be there.

import markingmenu { Menu, Outcome, Point, Sample, Screen, View, command, submenu }

fn editor() -> Menu {
  paste = [command("plain", "Plain", :northwest), command("styled", "Styled", :southeast)]
  edits = [command("clear", "Clear", :southeast), submenu("paste", "Paste", paste, :south)]
  Menu([
    command("save", "Save", :north),
    submenu("edit", "Edit", edits, :east),
    command("undo", "Undo", :west),
  ])
}

// A pointer that's held down, and sends a sample every 8 ms while it moves.
type Pen { menu: Menu, at: Point, now: Duration }

fn Pen.new(take menu: Menu) -> Pen {
  var pen = Pen { menu, at: Point { x: 400.0, y: 300.0 }, now: 0s }
  pen.menu.press(pen.sample(), Screen(-1000.0, -1000.0, 3000.0, 3000.0))
  pen
}

fn Pen.sample(self) -> Sample { Sample(@at.x, @at.y, @now) }

fn Pen.move_to(edit self, to: Point) {
  @at = to
  @now += 8ms
  @menu.move_to(@sample())
}

fn Pen.go(edit self, x: F64, y: F64) {
  (from, offset) = (@at, Point { x, y })
  count =
    (from.distance_to(from + offset) / 5.0).ceil().to_int() else panic("a line's length is finite")
  for n in 1..=count { @move_to(from + offset * (F64(n) / F64(count))) }
}

fn Pen.rest(edit self) {
  @now += 400ms
  @menu.tick(@now)
}

fn Pen.view(self) -> View { @menu.view() else panic("the pointer is down") }

fn Pen.let_go(edit self) -> Outcome { @menu.release(@sample()) }

test "a beginner who goes back two rings gets a command of the top ring" {
  var pen = Pen(editor())
  for (x, y) in [(0.0, 0.0), (80.0, 0.0), (0.0, 80.0), (-80.0, -80.0)] {
    pen.go(x, y)
    pen.rest()
  }

  expect pen.view().rings.size == 1
  pen.go(0.0, -60.0)
  expect pen.let_go() == :chosen("save")
}

// Edit opens well before the stroke's first corner.
test "a release on the center that a pause went back to chooses nothing" {
  var pen = Pen(editor())
  pen.go(60.0, 0.0)
  pen.rest()
  pen.go(40.0, 30.0)
  pen.go(0.0, 100.0)
  pen.rest()
  pen.go(-50.0, -120.0)
  pen.rest()
  expect pen.view().rings.size == 2 and pen.view().highlighted is none
  expect pen.let_go() == :canceled
}

test "a line from where a pause opened a submenu is one choice, though the hand hooked before it" {
  var pen = Pen(editor())
  pen.rest()
  pen.go(80.0, 0.0)
  pen.go(0.0, 19.0)
  pen.rest()
  expect pen.view().rings.size == 2
  pen.go(50.0, 50.0)
  expect pen.let_go() == :chosen("clear")
}

// Shakes by 2 pixels to each side, and ends where it began.
fn Pen.tremble(edit self, samples: Int) {
  spot = @at
  for n in 0..samples {
    @move_to(spot + Point { x: if n % 2 == 0 { 2.0 } else { -2.0 }, y: 0.0 })
  }

  @move_to(spot)
}

test "a hand that trembles while it reads the ring can still draw a zigzag through it" {
  edits = [command("paste", "Paste", :south)]
  var pen = Pen(Menu([submenu("edit", "Edit", edits, :east), command("quit", "Quit", :southeast)]))
  pen.tremble(250)
  expect pen.view().rings.size == 1
  pen.go(70.0, 0.0)
  pen.go(0.0, 70.0)
  expect pen.let_go() == :chosen("paste")
}

test "a short line with many shaky samples chooses its command before a ring appears" {
  var pen = Pen(Menu([command("save", "Save", :north), command("open", "Open", :east)]))
  for n in 1..=100 {
    pen.at = Point { x: 400.0 + 0.4 * F64(n), y: if n % 2 == 0 { 301.0 } else { 299.0 } }
    pen.now += 1ms
    pen.menu.move_to(pen.sample())
  }

  expect pen.view().rings.is_empty() and pen.let_go() == :chosen("open")
}
