// Which ring a pause is on, and what still counts after going back to one.

import markingmenu { Menu, Outcome, Point, Sample, Screen, View, command, submenu }

fn editor() -> Menu {
  paste = [command("plain", "Plain", :northwest), command("styled", "Styled", :southeast)]
  edits = [
    command("copy", "Copy", :north),
    command("clear", "Clear", :southeast),
    submenu("paste", "Paste", paste, :south),
  ]

  Menu([
    command("save", "Save", :north),
    command("print", "Print", :northeast),
    command("quit", "Quit", :southeast),
    command("undo", "Undo", :west),
    command("open", "Open", :northwest),
    submenu("edit", "Edit", edits, :east),
    submenu(
      "view",
      "View",
      [command("zoom", "Zoom", :east), command("grid", "Grid", :west)],
      :south,
    ),
  ])
}

type Step = to(F64, F64) | pause

// A pointer that was pressed at (400, 300). It sends a sample every 4 pixels and 8 ms as it moves.
type Pen { menu: Menu, at: Point, now: Duration }

fn Pen.new(steps: [Step], take menu: Menu = editor()) -> Pen {
  var pen = Pen { menu, at: Point { x: 400.0, y: 300.0 }, now: 0s }
  pen.menu.press(pen.sample(), Screen(0.0, 0.0, 800.0, 600.0))
  pen.play(steps)
  pen
}

fn Pen.sample(self) -> Sample { Sample(@at.x, @at.y, @now) }

fn Pen.play(edit self, steps: [Step]) {
  for step in steps {
    match step {
      :to(x, y) => @go_to(Point { x, y })
      :pause => @pause()
    }
  }
}

fn Pen.go_to(edit self, to: Point) {
  while @at != to {
    left = @at.distance_to(to)
    @at = if left <= 4.0 { to } else { @at + (to - @at) * (4.0 / left) }
    @now += 8ms
    @menu.move_to(@sample())
  }
}

fn Pen.pause(edit self) {
  @now += 400ms
  @menu.tick(@now)
}

fn Pen.view(self) -> View { @menu.view() else panic("the pointer is down") }

fn Pen.let_go(take self) -> Outcome { @menu.release(@sample()) }

// From where Edit opened, this ends in the wedge of Clear.
test "a clean corner moves an open ring there, even if the stroke ends on a submenu" {
  pen = Pen([:to(480.0, 300.0), :pause, :to(560.0, 300.0), :to(560.0, 380.0)])
  expect pen.view().rings[1].center.distance_to(Point { x: 560.0, y: 300.0 }) < 5.0
  expect pen.let_go() == :unfinished("paste")
}

test "a pause that's on two rings' centers is on the later ring's" {
  var pen = Pen([:pause, :to(430.0, 300.0), :pause, :to(415.0, 300.0), :pause])
  expect pen.view().rings.size == 2
  pen.play([:to(430.0, 240.0)])
  expect pen.let_go() == :chosen("copy")
}

test "a zigzag from the press chooses its command after a trip to a submenu" {
  var pen = Pen([:pause, :to(480.0, 300.0), :pause, :to(400.0, 300.0), :pause])
  pen.play([:to(400.0, 380.0), :to(480.0, 380.0)])
  expect pen.let_go() == :chosen("zoom")
}

test "a zigzag from the press chooses its command however long the trip was" {
  var pen = Pen([:pause])
  for _ in 0..10 { pen.play([:to(330.0, 300.0), :to(400.0, 300.0)]) }
  pen.play([:pause, :to(400.0, 380.0), :to(480.0, 380.0)])
  expect pen.let_go() == :chosen("zoom")
}

// Goes through Edit and Paste, and then heads for Plain as far as the press.
fn triangle(has_pauses: Bool) -> Pen {
  var pen = Pen([])
  for (x, y) in [(480.0, 300.0), (480.0, 380.0), (400.0, 300.0)] {
    if has_pauses { pen.pause() }
    pen.play([:to(x, y)])
  }

  pen
}

test "going back two rings holds, though the stroke carries straight on" {
  var pen = triangle(has_pauses: each(true, false))
  pen.play([:pause, :to(340.0, 240.0)])
  expect pen.view().rings.size == 1 and pen.let_go() == :chosen("open")
}

test "passing over the press without a pause changes nothing" {
  var pen = triangle(has_pauses: each(true, false))
  pen.play([:to(340.0, 240.0)])
  expect pen.let_go() == :chosen("plain")
}

test "a zigzag from a submenu's center chooses its command after a trip to another" {
  var pen = Pen([:pause, :to(480.0, 300.0), :pause, :to(480.0, 230.0), :pause])
  pen.play([:to(480.0, 300.0), :pause, :to(480.0, 380.0), :to(540.0, 440.0)])
  expect pen.let_go() == :chosen("styled")
}

// The 20 pixels that follow the pause would be too short for a leg.
test "a pause before the pointer has left the center starts nothing afresh" {
  pen = Pen([:to(400.0, 315.0), :pause, :to(400.0, 335.0), :to(480.0, 335.0)])
  expect pen.let_go() == :chosen("zoom")
}
