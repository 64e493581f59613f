// When a pause happens, which rings it opens, and how they stay until the next pause or corner. A
// pause on a center is in going_back.tests.

import markingmenu { Menu, Options, Point, Ring, Sample, command, has_clean_stroke, submenu }
import random
import ./helpers/hand { offset }
import ./helpers/menus { editor, full_tree, random_tree }
import ./helpers/shapes { Stop, is_clean_for, stop_at }
import ./helpers/user { User }

test "the first ring opens once the pointer has rested, even if it trembles" {
  var user = User.pressed()
  expect user.menu.next_tick() == user.now + 300ms
  user.go(90.0, 3.0)
  user.wait(291ms)
  expect user.centers().size == 0
  user.wait(1ms)
  expect user.centers().size == 1 and user.menu.next_tick() is none
}

test "no ring opens while the pointer keeps moving" {
  var user = User.pressed()
  user.go(90.0, 2000.0)
  expect user.centers().size == 0
}

test "a pause is timed from a move that's earlier than the press, but not from such a tick" {
  var user = User()
  user.press(400.0, 300.0, after: 1s)
  var still = copy user
  user.menu.move_to(Sample(400.0, 260.0, 500ms))
  expect user.menu.next_tick() == 800ms
  user.menu.tick(799ms)
  expect user.centers().is_empty()
  user.menu.tick(800ms)
  expect user.centers() == [(400.0, 300.0)] and user.highlighted() == "save"

  still.menu.tick(500ms)
  expect still.menu.next_tick() == 1300ms
}

test "a short line with many shaky samples chooses its command before a ring appears" {
  var user = User.pressed(Menu([command("save", "Save", :north), command("open", "Open", :east)]))
  for n in 1..=100 {
    user.move_to(400.0 + 0.4 * F64(n), if n % 2 == 0 { 301.0 } else { 299.0 }, after: 1ms)
  }

  expect user.centers().is_empty() and user.release() == :chosen("open")
}

test "a beginner opens each submenu by pausing on it" {
  var user = User.in_ring()
  user.go(90.0, 70.0)
  expect user.centers().size == 1 and user.menu.next_tick() is not none
  user.pause()
  user.go(180.0, 70.0)
  user.pause()
  user.pause()
  expect user.centers().size == 3
  user.go(135.0, 70.0)
  user.pause()
  expect user.release() == :chosen("styled")
  expect user.centers().size == 0 and user.menu.next_tick() is none
}

test "a beginner can wander around a ring before choosing" {
  var user = User.in_ring()
  user.go(270.0, 80.0)
  user.go(0.0, 80.0)
  user.pause()
  user.go(90.0, 80.0)
  expect user.release() == :chosen("save")
}

test "a pause partway through a mark opens the rings that it has passed" {
  var user = User.pressed()
  user.go(90.0, 100.0)
  user.go(180.0, 100.0)
  user.pause()
  expect user.centers().size == 3
  user.go(135.0, 50.0)
  expect user.release() == :chosen("styled")
}

test "a hand that trembles while it reads the ring can still draw a zigzag through it" {
  edits = [command("paste", "Paste", :south)]
  items = [submenu("edit", "Edit", edits, :east), command("quit", "Quit", :southeast)]
  var user = User.pressed(Menu(items))
  for n in 0..250 {
    user.move_to(if n % 2 == 0 { 402.0 } else { 398.0 }, 300.0)
  }

  user.move_to(400.0, 300.0)
  expect user.centers().size == 1
  user.draw_through([(470.0, 300.0), (470.0, 370.0)])
  expect user.release() == :chosen("paste")
}

// Goes in a straight line, and expects the rings to stay as they are all the way.
fn User.draw_in_ring(edit self, x: F64, y: F64, step: F64 = 4.0) {
  (rings, to) = (@centers(), Point { x, y })
  while @at != to {
    @step_toward(to, step)
    expect @centers() == rings
  }
}

test "a pause on a command doesn't open the submenu beside it as the pointer leaves" {
  var user = User.in_ring()
  user.pause_at(437.0, 317.0)
  expect user.highlighted() == "quit"
  user.draw_in_ring(400.0, 220.0)
  expect user.release() == :chosen("save")
}

test "a pause between two wedges or on the center opens no submenu as the pointer leaves" {
  var user = User.in_ring()
  (x, y, step) = each((474.0, 331.0, 4.0), (417.0, 310.0, 1.0))
  user.pause_at(x, y)
  user.draw_in_ring(457.0, 243.0, step)
  expect user.release() == :chosen("print")
}

test "another pause opens the submenu, however short the move to it was" {
  var user = User.in_ring()
  user.pause_at(437.0, 317.0)
  user.draw_to(437.0, 313.0)
  expect user.menu.next_tick() == user.now + 300ms
  user.pause()
  expect user.centers() == [(400.0, 300.0), (437.0, 313.0)]
}

test "a hand that trembles across a submenu's edge after a pause never opens it" {
  var user = User.in_ring()
  user.pause_at(437.0, 315.0)
  for n in 0..200 {
    user.draw_in_ring(437.0, if n % 2 == 0 { 313.0 } else { 315.0 })
  }
}

test "a drift after a pause near any edge of any ring opens no submenu" (seed: u32) {
  var rng = random.new(seed)
  menu = Menu(random_tree(3, "", edit rng), Options { reach: 120.0 })
  for _ in 0..10 {
    var user = User.in_ring(menu)
    for _ in 0..4 {
      ring = user.last_ring()
      wedge = rng.choice(ring.wedges) else break
      degrees = [wedge.from, wedge.direction, wedge.to][rng.below(3)]
      edge = ring.center + offset(degrees, [20.0, 20.0 + 100.0 * rng.float(), 120.0][rng.below(3)])
      spot = user.hand_for(edge) + offset(360.0 * rng.float(), 3.0 * rng.float())
      user.pause_at(spot.x, spot.y)

      // This takes less time than a pause. A ring that opened would be under the pointer.
      rings = user.centers().size
      for _ in 0..5 {
        to = spot + offset(360.0 * rng.float(), 4.0 * rng.float())
        user.move_to(to.x, to.y)
        user.wait(40ms)
        is_on_center = user.last_ring().center.distance_to(user.view().pointer) <= 20.0
        expect not (is_on_center and user.centers().size > rings)
      }
    }
  }
}

// The whole stroke is nearly a line to Quit.
test "a submenu that a pause opened stays open on the way to its item" {
  (dead_zone, pause, label) =
    each((20.0, (426.0, 309.0), (482.0, 365.0)), (40.0, (471.0, 326.0), (533.0, 388.0)))
  var user = User.in_ring(editor(Options { dead_zone }))
  user.pause_at(pause.0, pause.1)
  user.draw_in_ring(label.0, label.1, each(4.0, 1.0))
  expect user.centers() == [(400.0, 300.0), pause] and user.highlighted() == "clear"
  expect user.release() == :chosen("clear")
}

test "a line from where a pause opened a submenu is one choice, though the hand hooked before it" {
  var user = User.in_ring()
  user.draw_to(480.0, 300.0)
  user.pause_at(480.0, 319.0)
  expect user.centers().size == 2
  user.draw_to(530.0, 369.0)
  expect user.release() == :chosen("clear")
}

// The last 24 pixels before the pause are due northeast, but the move to the label bends them.
test "a pause's rings come back if a stroke was clean for just a moment on the way to a label" {
  edits = [command("copy", "Copy", :north), command("cut", "Cut", :northeast)]
  var user = User.in_ring(Menu([submenu("edit", "Edit", edits, :east)]))
  for (x, y) in [(440.0, 300.0), (480.0, 300.0), (497.0, 283.0)] { user.pause_at(x, y) }
  expect user.centers() == [(400.0, 300.0), (440.0, 300.0)]
  user.draw_to(497.0, 243.0, each(4.0, 1.0))
  expect user.centers() == [(400.0, 300.0), (440.0, 300.0)] and user.release() == :chosen("cut")
}

// Goes straight to each command's label in the last ring.
fn User.expect_labels_to_work(self, stops: [Stop]) {
  Ring { wedges, inner_radius, .. } = @last_ring()
  for wedge in wedges {
    is_on_center =
      @view().rings.any(open => open.center.distance_to(wedge.label_at) <= inner_radius)
    if wedge.is_submenu or is_on_center { continue }
    var chooser = copy self
    label = @hand_for(wedge.label_at)
    chooser.draw_to(label.x, label.y)
    expect chooser.release() is :chosen(id)
      and (id == wedge.id or is_clean_for(@menu, stops + [Stop { at: label }], id, inner_radius))
  }
}

// Most pauses are near the center and a wedge's edge, where the stroke is most like another.
test "after pauses anywhere, a line to a label chooses it unless the stroke is clean for another" (
  seed: u32,
) {
  var rng = random.new(seed)
  dead_zone = [20.0, 40.0][rng.below(2)]
  menu = Menu(random_tree(3, "", edit rng), Options { dead_zone })
  for _ in 0..5 {
    var user = User.in_ring(menu)
    var stops: List<Stop> = [stop_at(user.at, user.view())]
    for _ in 0..4 {
      ring = user.last_ring()
      wedges = if rng.chance(0.8) {
        ring.wedges.filter(wedge => wedge.is_submenu)
      } else {
        ring.wedges
      }

      wedge = rng.choice(wedges) else continue
      edge = if rng.chance(0.5) { wedge.from } else { wedge.to }
      degrees = edge + (wedge.direction - edge) * rng.float().powi(2)
      spot = user.hand_for(ring.center + offset(degrees, dead_zone + 80.0 * rng.float().powi(2)))
      user.pause_at(spot.x, spot.y)
      stops.push(stop_at(user.at, user.view()))
      user.expect_labels_to_work(stops)
    }
  }
}

// Makes some moves, either anywhere or back to an earlier ring's center, and then pauses.
fn User.wander_and_pause(edit self, edit rng: random.Rng) {
  for _ in 0..1 + rng.below(5) {
    if rng.chance(0.6) { @pause() }
    view = @view()
    if view.rings.size > 1 and rng.chance(0.4) {
      back = @hand_for(view.rings[rng.below(view.rings.size - 1)].center)
      @draw_to(back.x, back.y)
      @go(360.0 * rng.float(), 19.0 * rng.float())
    } else {
      @go(360.0 * rng.float(), 10.0 + 80.0 * rng.float())
    }
  }

  @pause()
}

test "a release where the pointer has rested does what was shown, however it got there" {
  set_time_limit(120s)
  menu = Menu(full_tree(3))
  var rng = random.new(each(0..4))
  for _ in 0..2000 {
    var user = User.pressed(menu)
    user.wander_and_pause(edit rng)
    shown = user.view()
    outcome = user.release()
    is_on_center = shown.rings.any(ring => ring.center.distance_to(shown.pointer) <= 20.0)
    expect (outcome == :canceled) == is_on_center
    if shown.highlighted is some(wedge) { expect outcome == :chosen(wedge.id) }
    if outcome is :chosen(id) { expect shown.highlighted?.id == id }
  }
}

test "a line after a pause stays in the ring that was shown, unless it ends a clean stroke" {
  set_time_limit(120s)
  menu = Menu(full_tree(3))
  var rng = random.new(each(0..4)), stayed = 0
  for _ in 0..500 {
    var user = User.pressed(menu)
    user.wander_and_pause(edit rng)
    rings = user.view().rings
    (degrees, step) = (360.0 * rng.float(), 2.0 + 40.0 * rng.float())
    for _ in 0..(120.0 / step).to_int_clamped(1, 60) {
      user.follow([user.at + offset(degrees, step)])
      if has_clean_stroke(user.menu) { break }
      expect user.view().rings == rings
    }

    if user.view().rings == rings { stayed += 1 }
  }

  expect stayed > 450
}
