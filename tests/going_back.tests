// Which ring a pause is on, and what still counts after going back to one.

import markingmenu { Compass, Menu, Outcome, Point, Sample, Screen, View, command, submenu }
import random
import ./helpers/hand { offset }
import ./helpers/menus { full_tree, id_of, ways }
import ./helpers/user { User }

fn editor() -> Menu {
  paste = [command("plain", "Plain", :northwest), command("styled", "Styled", :southeast)]
  edits = [
    command("copy", "Copy", :north),
    command("clear", "Clear", :southeast),
    submenu("paste", "Paste", paste, :south),
  ]

  Menu([
    command("save", "Save", :north),
    command("print", "Print", :northeast),
    command("quit", "Quit", :southeast),
    command("undo", "Undo", :west),
    command("open", "Open", :northwest),
    submenu("edit", "Edit", edits, :east),
    submenu(
      "view",
      "View",
      [command("zoom", "Zoom", :east), command("grid", "Grid", :west)],
      :south,
    ),
  ])
}

type Step = to(F64, F64) | pause

// A pointer that was pressed at (400, 300). It sends a sample every 4 pixels and 8 ms as it moves.
type Pen { menu: Menu, at: Point, now: Duration }

fn Pen.new(steps: [Step], take menu: Menu = editor()) -> Pen {
  var pen = Pen { menu, at: Point { x: 400.0, y: 300.0 }, now: 0s }
  pen.menu.press(pen.sample(), Screen(0.0, 0.0, 800.0, 600.0))
  pen.play(steps)
  pen
}

fn Pen.sample(self) -> Sample { Sample(@at.x, @at.y, @now) }

fn Pen.play(edit self, steps: [Step]) {
  for step in steps {
    match step {
      :to(x, y) => @go_to(Point { x, y })
      :pause => @pause()
    }
  }
}

fn Pen.go_to(edit self, to: Point) {
  while @at != to {
    left = @at.distance_to(to)
    @at = if left <= 4.0 { to } else { @at + (to - @at) * (4.0 / left) }
    @now += 8ms
    @menu.move_to(@sample())
  }
}

fn Pen.pause(edit self) {
  @now += 400ms
  @menu.tick(@now)
}

fn Pen.view(self) -> View { @menu.view() else panic("the pointer is down") }

fn Pen.let_go(take self) -> Outcome { @menu.release(@sample()) }

// From where Edit opened, this ends in the wedge of Clear.
test "a clean corner moves an open ring there, even if the stroke ends on a submenu" {
  pen = Pen([:to(480.0, 300.0), :pause, :to(560.0, 300.0), :to(560.0, 380.0)])
  expect pen.view().rings[1].center.distance_to(Point { x: 560.0, y: 300.0 }) < 5.0
  expect pen.let_go() == :unfinished("paste")
}

test "a pause that's on two rings' centers is on the later ring's" {
  var pen = Pen([:pause, :to(430.0, 300.0), :pause, :to(415.0, 300.0), :pause])
  expect pen.view().rings.size == 2
  pen.play([:to(430.0, 240.0)])
  expect pen.let_go() == :chosen("copy")
}

test "a zigzag from the press chooses its command after a trip to a submenu" {
  var pen = Pen([:pause, :to(480.0, 300.0), :pause, :to(400.0, 300.0), :pause])
  pen.play([:to(400.0, 380.0), :to(480.0, 380.0)])
  expect pen.let_go() == :chosen("zoom")
}

test "a zigzag from the press chooses its command however long the trip was" {
  var pen = Pen([:pause])
  for _ in 0..10 { pen.play([:to(330.0, 300.0), :to(400.0, 300.0)]) }
  pen.play([:pause, :to(400.0, 380.0), :to(480.0, 380.0)])
  expect pen.let_go() == :chosen("zoom")
}

// Goes through Edit and Paste, and then heads for Plain as far as the press.
fn triangle(has_pauses: Bool) -> Pen {
  var pen = Pen([])
  for (x, y) in [(480.0, 300.0), (480.0, 380.0), (400.0, 300.0)] {
    if has_pauses { pen.pause() }
    pen.play([:to(x, y)])
  }

  pen
}

test "going back two rings holds, though the stroke carries straight on" {
  var pen = triangle(has_pauses: each(true, false))
  pen.play([:pause, :to(340.0, 240.0)])
  expect pen.view().rings.size == 1 and pen.let_go() == :chosen("open")
}

test "passing over the press without a pause changes nothing" {
  var pen = triangle(has_pauses: each(true, false))
  pen.play([:to(340.0, 240.0)])
  expect pen.let_go() == :chosen("plain")
}

test "a zigzag from a submenu's center chooses its command after a trip to another" {
  var pen = Pen([:pause, :to(480.0, 300.0), :pause, :to(480.0, 230.0), :pause])
  pen.play([:to(480.0, 300.0), :pause, :to(480.0, 380.0), :to(540.0, 440.0)])
  expect pen.let_go() == :chosen("styled")
}

// The 20 pixels that follow the pause would be too short for a leg.
test "a pause before the pointer has left the center starts nothing afresh" {
  pen = Pen([:to(400.0, 315.0), :pause, :to(400.0, 335.0), :to(480.0, 335.0)])
  expect pen.let_go() == :chosen("zoom")
}

test "a line from the rim of a center that was gone back to opens no submenu" {
  var pen = Pen([:pause, :to(330.0, 300.0), :to(419.0, 300.0), :pause])
  if each(false, true) { pen.play([:to(419.0, 301.0), :pause]) }
  pen.play([:to(422.0, 300.0), :to(480.0, 300.0)])
  expect pen.view().rings.size == 1 and pen.let_go() == :unfinished("edit")
}

test "a pause just outside a center doesn't go back as the pointer moves in" {
  var pen = Pen([:to(480.0, 300.0), :to(480.0, 380.0), :to(415.0, 315.0), :pause])
  pen.play([:to(414.0, 314.0), :to(413.0, 313.0)])
  expect pen.view().rings.size == 3
  has_paused = each(false, true)
  if has_paused { pen.pause() }
  pen.play([:to(340.0, 240.0)])
  expect pen.let_go() == :chosen(if has_paused { "open" } else { "plain" })
}

test "the trip leaves the trail, and the way to the ring stays" {
  var pen = Pen([:to(480.0, 300.0), :pause, :to(480.0, 230.0), :to(480.0, 295.0)])
  expect pen.menu.next_tick() is not none
  pen.pause()
  trail = pen.view().trail
  expect trail.first() == Point { x: 400.0, y: 300.0 } and trail.last() == pen.at
  expect trail.size > 20 and trail.all(point => point.y >= 295.0)
  expect pen.menu.next_tick() is none
}

// Edit opens 25 pixels short of the corner, and the second leg pauses as it passes that spot.
fn past_an_early_center() -> Pen {
  edits = [
    command("cut", "Cut", :northwest),
    command("copy", "Copy", :northeast),
    submenu("find", "Find", [command("next", "Next", :east)], :north),
  ]

  var pen = Pen([], Menu([submenu("edit", "Edit", edits, :east)]))
  pen.play([:to(475.0, 300.0), :pause, :to(500.0, 300.0), :to(488.0, 288.0), :pause])
  pen
}

// From where Edit opened, this ends in the wedge of Find.
test "a clean stroke keeps its command if it pauses on a center that's no corner of its own" {
  var pen = past_an_early_center()
  pen.play([:to(470.0, 270.0)])
  expect pen.view().highlighted?.id == "cut" and pen.let_go() == :chosen("cut")
}

test "going back holds once such a stroke stops being clean" {
  var pen = past_an_early_center()
  pen.play([:to(470.0, 270.0), :to(475.0, 220.0)])
  expect pen.view().rings[1].center == Point { x: 475.0, y: 300.0 }
  expect pen.let_go() == :unfinished("find")
}

// From where Edit first opened, this pause is on Find.
test "a pause keeps the rings that such a stroke is showing, and opens none behind them" {
  var pen = past_an_early_center()
  pen.play([:to(470.0, 270.0), :pause])
  rings = pen.view().rings
  expect rings.size == 2 and pen.view().highlighted?.id == "cut"
  pen.go_to(rings[1].wedges[1].label_at)
  expect pen.let_go() == :chosen("copy") and pen.view().rings == rings
}

test "wherever such a stroke pauses next, a line to a command's label chooses it" {
  var pen = past_an_early_center()
  pen.go(:northwest, F64(each(0..60)))
  pen.pause()
  ring = pen.view().rings.last() else panic("a ring is open")
  for wedge in ring.wedges.filter(wedge => not wedge.is_submenu) {
    var chooser = copy pen
    chooser.go_to(wedge.label_at)
    expect chooser.let_go() == :chosen(wedge.id)
  }
}

test "a clean zigzag from a submenu keeps its command on such a center, after a trip or without" {
  edits = [command("cut", "Cut", :northwest), command("find", "Find", :north)]
  tools = submenu("tools", "Tools", [submenu("edit", "Edit", edits, :east)], :south)
  var user = User.in_ring(Menu([tools]), y: 220.0)
  user.pause_at(400.0, 300.0)
  if each(false, true) {
    user.draw_to(330.0, 300.0)
    user.pause_at(400.0, 300.0)
  }

  user.pause_at(475.0, 300.0)
  user.draw_to(500.0, 300.0)
  user.pause_at(488.0, 288.0)
  user.draw_to(470.0, 270.0)
  expect user.highlighted() == "cut" and user.release() == :chosen("cut")
}

test "a stroke that pauses on its own earlier corner isn't clean" {
  deepest = [command("deep", "", :northwest)]
  inner = [submenu("third", "", deepest, :east)]
  outer = [submenu("second", "", inner, :south), command("shallow", "", :northwest)]
  var pen = Pen([], Menu([submenu("first", "", outer, :east)]))
  pen.play([:to(480.0, 300.0), :to(480.0, 380.0), :to(560.0, 380.0), :to(480.0, 300.0)])
  has_paused = each(false, true)
  if has_paused { pen.pause() }
  pen.play([:to(420.0, 240.0)])
  expect pen.let_go() == :chosen(if has_paused { "shallow" } else { "deep" })
}

fn Pen.go(edit self, toward: Compass, length: F64) {
  @go_to(@at + offset(45.0 * F64(Int(toward)), length))
}

fn Pen.wander(edit self, moves: Int, edit rng: random.Rng) {
  for _ in 0..moves {
    @go_to(@at + offset(360.0 * rng.float(), 10.0 + 90.0 * rng.float()))
    if rng.chance(0.3) { @pause() }
  }
}

// Returns where the hand would have to be to reach an open ring's center.
fn Pen.center(self, ring: Size) -> Point { @at + (@view().rings[ring].center - @view().pointer) }

// Someone on the way to a command of a crowded menu, who has paused to open `depth` submenus.
type Visit { pen: Pen, way: List<Compass>, depth: Size }

fn Visit.new(menu: Menu, ways: [List<Compass>], edit rng: random.Rng) -> Visit {
  way = ways[rng.below(ways.size)]
  var visit = Visit { pen: Pen([:pause], menu), way, depth: rng.below(way.size) }
  for toward in way[..visit.depth] {
    visit.pen.go(toward, 60.0 + 60.0 * rng.float())
    visit.pen.pause()
  }

  visit
}

// Wanders, and then pauses at this offset from where the ring opened. Returns none if the trip
// closed the ring, or opened another on that spot.
fn Visit.after_trip(self, moves: Int, near: Point, edit rng: random.Rng) -> Pen? {
  var pen = copy @pen
  pen.wander(moves, edit rng)

  // It has to leave after its last pause, if only just.
  if pen.view().rings.size <= @depth { return none }
  pen.go_to(pen.center(@depth) + offset(360.0 * rng.float(), 20.5 + 60.0 * rng.float().powi(4)))
  if pen.view().rings.size <= @depth { return none }
  pen.go_to(@pen.at + near)

  view = pen.view()
  ring = try view.rings.get(@depth)
  if ring.wedges[0].id != @pen.view().rings[@depth].wedges[0].id { return none }
  if ring.center.distance_to(view.pointer) > 20.0 { return none }
  for later in view.rings[@depth + 1..] {
    if later.center.distance_to(view.pointer) <= 20.0 { return none }
  }

  pen.pause()
  pen
}

fn Pen.is_on_a_center(self) -> Bool {
  view = @view()
  view.rings.any(ring => ring.center.distance_to(view.pointer) <= 20.0)
}

test "after any trip, a clean zigzag chooses its command and a line goes by its position" {
  set_time_limit(120s)
  tree = full_tree(3)
  (menu, ways) = (Menu(tree), ways(tree))
  var rng = random.new(each(0..4)), zigzags = 0, lines = 0
  for _ in 0..300 {
    visit = Visit(menu, ways, edit rng)
    near = offset(360.0 * rng.float(), 19.5 * rng.float().sqrt())
    back = visit.after_trip(rng.below(12), near, edit rng) else continue
    expect back.view().rings.size == visit.depth + 1

    // Each leg is over twice as long as the one before, so it keeps clear of its own corners.
    var pen = copy back
    for at, toward in visit.way[visit.depth..] { pen.go(toward, 35.0 * 2.2.powi(at)) }
    if visit.way.size - visit.depth >= 2 and not pen.is_on_a_center() {
      zigzags += 1
      expect pen.let_go() == :chosen(id_of(visit.way))
    }

    wedges = back.view().rings[visit.depth].wedges
    wedge = wedges[rng.below(wedges.size)]
    degrees = wedge.from + (wedge.to - wedge.from) * (0.01 + 0.98 * rng.float())
    pen = copy back
    pen.go_to(pen.center(visit.depth) + offset(degrees, 21.0 + 150.0 * rng.float().powi(2)))
    if not pen.is_on_a_center() {
      lines += 1
      expect pen.let_go()
        == if wedge.is_submenu { :unfinished(wedge.id) } else { :chosen(wedge.id) }
    }
  }

  expect zigzags > 100 and lines > 200
}

test "two trips that end on the same spot leave no difference, whatever is drawn next" {
  set_time_limit(120s)
  tree = full_tree(3)
  (menu, ways) = (Menu(tree), ways(tree))
  var rng = random.new(each(0..4)), compared = 0
  for _ in 0..300 {
    visit = Visit(menu, ways, edit rng)
    near = offset(360.0 * rng.float(), 19.5 * rng.float().sqrt())
    var short = visit.after_trip(0, near, edit rng) else continue
    var long = visit.after_trip(1 + rng.below(12), near, edit rng) else continue

    // A corner on the way may have moved the rings.
    if any at in 0..=visit.depth { short.center(at).distance_to(long.center(at)) > 1e-9 } {
      continue
    }

    compared += 1
    expect short.view().trail.size == long.view().trail.size
    for _ in 0..4 {
      seed = rng.below(1 << 32)
      var (first, second) = (random.new(seed), random.new(seed))
      short.wander(1, edit first)
      long.wander(1, edit second)
      expect short.view().rings.size == long.view().rings.size
      expect short.let_go() == long.let_go()
    }
  }

  expect compared > 150
}
