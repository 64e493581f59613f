// Which ring a pause is on, and what still counts after going back to one.

import markingmenu { Compass, Menu, Point, command, submenu }
import random
import ./helpers/hand { degrees_of, offset, zigzag }
import ./helpers/menus { full_tree, id_of, ways }
import ./helpers/user { User }

test "a pause on an earlier ring's center goes back to that ring" {
  var user = User.pressed()
  user.go(90.0, 70.0)
  user.pause()
  expect user.centers().size == 2
  user.go(270.0, 60.0)
  user.pause()
  expect user.centers().size == 1
  user.go(0.0, 80.0)
  expect user.release() == :chosen("save")
}

test "going back through the center takes a choice back" {
  var user = User.pressed()
  user.go(90.0, 60.0)
  user.pause()
  user.go(270.0, 60.0)
  user.pause()
  user.go(0.0, 290.0)
  expect user.release() == :chosen("save")

  user = User(Menu(full_tree(2)))
  expect user.flick(zigzag([(90.0, 60.0), (270.0, 60.0), (315.0, 160.0)])) == :missed
}

test "a beginner who goes back two rings gets a command of the top ring" {
  var user = User.in_ring()
  for (x, y) in [(480.0, 300.0), (480.0, 380.0), (400.0, 300.0)] { user.pause_at(x, y) }
  expect user.centers().size == 1
  user.draw_to(400.0, 240.0)
  expect user.release() == :chosen("save")
}

test "a pause that's on two rings' centers is on the later ring's" {
  var user = User.in_ring()
  user.pause_at(430.0, 300.0)
  user.pause_at(415.0, 300.0)
  expect user.view().rings.size == 2
  user.draw_to(430.0, 240.0)
  expect user.release() == :chosen("copy")
}

test "a zigzag from the press chooses its command after a trip to a submenu" {
  var user = User.in_ring()
  user.pause_at(480.0, 300.0)
  user.pause_at(400.0, 300.0)
  user.draw_through([(400.0, 380.0), (480.0, 380.0)])
  expect user.release() == :chosen("zoom")
}

test "a zigzag from the press chooses its command however long the trip was" {
  var user = User.in_ring()
  for _ in 0..10 { user.draw_through([(330.0, 300.0), (400.0, 300.0)]) }
  user.pause()
  user.draw_through([(400.0, 380.0), (480.0, 380.0)])
  expect user.release() == :chosen("zoom")
}

// Goes through Edit and Paste, and then heads for Plain as far as the press.
fn triangle(has_pauses: Bool) -> User {
  var user = User.pressed()
  for (x, y) in [(480.0, 300.0), (480.0, 380.0), (400.0, 300.0)] {
    if has_pauses { user.pause() }
    user.draw_to(x, y)
  }

  user
}

test "going back two rings holds, though the stroke carries straight on" {
  var user = triangle(has_pauses: each(true, false))
  user.pause()
  user.draw_to(340.0, 240.0)
  expect user.view().rings.size == 1 and user.release() == :chosen("open")
}

test "passing over the press without a pause changes nothing" {
  var user = triangle(has_pauses: each(true, false))
  user.draw_to(340.0, 240.0)
  expect user.release() == :chosen("plain")
}

test "a zigzag from a submenu's center chooses its command after a trip to another" {
  var user = User.in_ring()
  user.pause_at(480.0, 300.0)
  user.pause_at(480.0, 230.0)
  user.pause_at(480.0, 300.0)
  user.draw_through([(480.0, 380.0), (540.0, 440.0)])
  expect user.release() == :chosen("styled")
}

// The 20 pixels that follow the pause would be too short for a leg.
test "a pause before the pointer has left the center starts nothing afresh" {
  var user = User.pressed()
  user.pause_at(400.0, 315.0)
  user.draw_through([(400.0, 335.0), (480.0, 335.0)])
  expect user.release() == :chosen("zoom")
}

test "a line from the rim of a center that was gone back to opens no submenu" {
  var user = User.in_ring()
  user.draw_to(330.0, 300.0)
  user.pause_at(419.0, 300.0)
  if each(false, true) { user.pause_at(419.0, 301.0) }
  user.draw_through([(422.0, 300.0), (480.0, 300.0)])
  expect user.view().rings.size == 1 and user.release() == :unfinished("edit")
}

test "a pause just outside a center doesn't go back as the pointer moves in" {
  var user = User.pressed()
  user.draw_through([(480.0, 300.0), (480.0, 380.0)])
  user.pause_at(415.0, 315.0)
  user.draw_through([(414.0, 314.0), (413.0, 313.0)])
  expect user.view().rings.size == 3
  has_paused = each(false, true)
  if has_paused { user.pause() }
  user.draw_to(340.0, 240.0)
  expect user.release() == :chosen(if has_paused { "open" } else { "plain" })
}

test "the trip leaves the trail, and the way to the ring stays" {
  var user = User.pressed()
  user.pause_at(480.0, 300.0)
  user.draw_through([(480.0, 230.0), (480.0, 295.0)])
  expect user.menu.next_tick() is not none
  user.pause()
  trail = user.view().trail
  expect trail.first() == Point { x: 400.0, y: 300.0 } and trail.last() == user.at
  expect trail.size > 20 and trail.all(point => point.y >= 295.0)
  expect user.menu.next_tick() is none
}

// Edit opens 25 pixels short of the corner, and the second leg pauses as it passes that spot.
fn past_an_early_center() -> User {
  edits = [
    command("cut", "Cut", :northwest),
    command("copy", "Copy", :northeast),
    submenu("find", "Find", [command("next", "Next", :east)], :north),
  ]

  var user = User.pressed(Menu([submenu("edit", "Edit", edits, :east)]))
  user.pause_at(475.0, 300.0)
  user.draw_to(500.0, 300.0)
  user.pause_at(488.0, 288.0)
  user
}

// From where Edit opened, this ends in the wedge of Find.
test "a clean stroke keeps its command if it pauses on a center that's no corner of its own" {
  var user = past_an_early_center()
  user.draw_to(470.0, 270.0)
  expect user.highlighted() == "cut" and user.release() == :chosen("cut")
}

test "going back to a center that's no corner holds once the whole stroke stops being clean" {
  var user = past_an_early_center()
  user.draw_through([(470.0, 270.0), (475.0, 220.0)])
  expect user.view().rings[1].center == Point { x: 475.0, y: 300.0 }
  expect user.release() == :unfinished("find")
}

// From where Edit first opened, this pause is on Find.
test "a pause keeps the rings of a stroke that's overruling going back, and opens none behind them" {
  var user = past_an_early_center()
  user.pause_at(470.0, 270.0)
  rings = user.view().rings
  expect rings.size == 2 and user.highlighted() == "cut"
  label = rings[1].wedges[1].label_at
  user.draw_to(label.x, label.y)
  expect user.view().rings == rings and user.release() == :chosen("copy")
}

test "wherever a stroke that overrules going back pauses, a line to a label chooses it" {
  var user = past_an_early_center()
  user.go(315.0, F64(each(0..60)))
  user.pause()
  for wedge in user.last_ring().wedges.filter(wedge => not wedge.is_submenu) {
    var chooser = copy user
    chooser.draw_to(wedge.label_at.x, wedge.label_at.y)
    expect chooser.release() == :chosen(wedge.id)
  }
}

test "a clean zigzag from a submenu can pause on a center that's no corner, even after a trip" {
  edits = [command("cut", "Cut", :northwest), command("find", "Find", :north)]
  tools = submenu("tools", "Tools", [submenu("edit", "Edit", edits, :east)], :south)
  var user = User.in_ring(Menu([tools]), y: 220.0)
  user.pause_at(400.0, 300.0)
  if each(false, true) {
    user.draw_to(330.0, 300.0)
    user.pause_at(400.0, 300.0)
  }

  user.pause_at(475.0, 300.0)
  user.draw_to(500.0, 300.0)
  user.pause_at(488.0, 288.0)
  user.draw_to(470.0, 270.0)
  expect user.highlighted() == "cut" and user.release() == :chosen("cut")
}

test "a stroke that pauses on its own earlier corner isn't clean" {
  deepest = [command("deep", "", :northwest)]
  inner = [submenu("third", "", deepest, :east)]
  outer = [submenu("second", "", inner, :south), command("shallow", "", :northwest)]
  var user = User.pressed(Menu([submenu("first", "", outer, :east)]))
  user.draw_through([(480.0, 300.0), (480.0, 380.0), (560.0, 380.0), (480.0, 300.0)])
  has_paused = each(false, true)
  if has_paused { user.pause() }
  user.draw_to(420.0, 240.0)
  expect user.release() == :chosen(if has_paused { "shallow" } else { "deep" })
}

fn User.wander(edit self, moves: Int, edit rng: random.Rng) {
  for _ in 0..moves {
    @go(360.0 * rng.float(), 10.0 + 90.0 * rng.float())
    if rng.chance(0.3) { @pause() }
  }
}

// Returns where the hand would have to be to reach an open ring's center.
fn User.center(self, ring: Size) -> Point { @hand_for(@view().rings[ring].center) }

// Someone on the way to a command of a crowded menu, who has paused to open `depth` submenus.
type Visit { user: User, way: List<Compass>, depth: Size }

fn Visit.new(menu: Menu, commands: [List<Compass>], edit rng: random.Rng) -> Visit {
  way = commands[rng.below(commands.size)]
  var visit = Visit { user: User.in_ring(menu), way, depth: rng.below(way.size) }
  for toward in way[..visit.depth] {
    visit.user.go(degrees_of(toward), 60.0 + 60.0 * rng.float())
    visit.user.pause()
  }

  visit
}

// Wanders, and then pauses at this offset from where the ring opened. Returns none if the trip
// closed the ring, or opened another on that spot.
fn Visit.after_trip(self, moves: Int, near: Point, edit rng: random.Rng) -> User? {
  var user = copy @user
  user.wander(moves, edit rng)

  // It has to leave after its last pause, if only just.
  if user.view().rings.size <= @depth { return none }
  outside = user.center(@depth) + offset(360.0 * rng.float(), 20.5 + 60.0 * rng.float().powi(4))
  user.draw_to(outside.x, outside.y)
  if user.view().rings.size <= @depth { return none }
  user.draw_to(@user.at.x + near.x, @user.at.y + near.y)

  view = user.view()
  ring = try view.rings.get(@depth)
  if ring.wedges[0].id != @user.view().rings[@depth].wedges[0].id { return none }
  if ring.center.distance_to(view.pointer) > 20.0 { return none }
  for later in view.rings[@depth + 1..] {
    if later.center.distance_to(view.pointer) <= 20.0 { return none }
  }

  user.pause()
  user
}

fn User.is_on_a_center(self) -> Bool {
  view = @view()
  view.rings.any(ring => ring.center.distance_to(view.pointer) <= 20.0)
}

test "after any trip, a clean zigzag chooses its command and a line goes by its position" {
  set_time_limit(120s)
  tree = full_tree(3)
  (menu, commands) = (Menu(tree), ways(tree))
  var rng = random.new(each(0..4)), zigzags = 0, lines = 0
  for _ in 0..300 {
    visit = Visit(menu, commands, edit rng)
    near = offset(360.0 * rng.float(), 19.5 * rng.float().sqrt())
    back = visit.after_trip(rng.below(12), near, edit rng) else continue
    expect back.view().rings.size == visit.depth + 1

    // Each leg is over twice as long as the one before, so it keeps clear of its own corners.
    var user = copy back
    for at, toward in visit.way[visit.depth..] { user.go(degrees_of(toward), 35.0 * 2.2.powi(at)) }
    if visit.way.size - visit.depth >= 2 and not user.is_on_a_center() {
      zigzags += 1
      expect user.release() == :chosen(id_of(visit.way))
    }

    wedges = back.view().rings[visit.depth].wedges
    wedge = wedges[rng.below(wedges.size)]
    degrees = wedge.from + (wedge.to - wedge.from) * (0.01 + 0.98 * rng.float())
    user = copy back
    end = user.center(visit.depth) + offset(degrees, 21.0 + 150.0 * rng.float().powi(2))
    user.draw_to(end.x, end.y)
    if not user.is_on_a_center() {
      lines += 1
      expect user.release()
        == if wedge.is_submenu { :unfinished(wedge.id) } else { :chosen(wedge.id) }
    }
  }

  expect zigzags > 100 and lines > 200
}

// The rule has one exception, which these seeds never draw: a trip that's so short and so well in
// line that the whole stroke becomes clean.
test "two trips that end on the same spot leave no difference, whatever is drawn next" {
  set_time_limit(120s)
  tree = full_tree(3)
  (menu, commands) = (Menu(tree), ways(tree))
  var rng = random.new(each(0..4)), compared = 0
  for _ in 0..300 {
    visit = Visit(menu, commands, edit rng)
    near = offset(360.0 * rng.float(), 19.5 * rng.float().sqrt())
    var short = visit.after_trip(0, near, edit rng) else continue
    var long = visit.after_trip(1 + rng.below(12), near, edit rng) else continue

    // A corner on the way may have moved the rings.
    if any at in 0..=visit.depth { short.center(at).distance_to(long.center(at)) > 1e-9 } {
      continue
    }

    compared += 1
    expect short.view().trail.size == long.view().trail.size
    for _ in 0..4 {
      seed = rng.below(1 << 32)
      var (first, second) = (random.new(seed), random.new(seed))
      short.wander(1, edit first)
      long.wander(1, edit second)
      expect short.view().rings.size == long.view().rings.size
      var (after_short, after_long) = (copy short, copy long)
      expect after_short.release() == after_long.release()
    }
  }

  expect compared > 150
}
