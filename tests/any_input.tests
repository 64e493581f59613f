// Tries the package as a user sees it, on trees and gestures that nobody would design. These also
// show that no call reaches the one `panic` that the proofs leave, or fails to end.

import markingmenu { Item, Menu, Options, Outcome, Point, Sample, Screen, View, command, submenu }
import random
import ./helpers/hand { offset }
import ./helpers/menus { random_tree }

// Draws each item's direction in turn, and expects to get the command at the end.
fn draw_every_command(edit menu: Menu, items: [Item], corners: [Point], gap: Duration) {
  for item in items {
    degrees = menu.direction(item.id) else panic("it's in the tree")

    // Each leg is longer than all before it, so the stroke can't end on one of its own corners.
    length = 20.0 * 2.5.powi(corners.size)
    path = corners + [corners[corners.size - 1] + offset(degrees, length)]
    if item.items is some(inner) {
      draw_every_command(edit menu, inner, path, gap)
      continue
    }

    samples = List.filled_by(path.size, at => Sample(path[at].x, path[at].y, gap * at))
    menu.press(samples[0], Screen(0.0, 0.0, 800.0, 600.0))
    for sample in samples[1..] { menu.move_to(sample) }
    expect menu.release(samples[samples.size - 1]) == :chosen(item.id)
  }
}

test "every command in any tree can be reached, with rings and without" (seed: u32) {
  var rng = random.new(seed)
  tree = random_tree(4, "", edit rng)
  var menu = Menu(tree)
  for gap in [1ms, 1s] {
    draw_every_command(edit menu, tree, [Point { x: 9.0, y: 9.0 }], gap)
  }
}

type Event = move(i8, i8) | jump(F64, F64) | warp(F64, F64) | wait(i16) | disable(u8)

fn expect_on_screen(view: View) {
  ring = view.rings.last() else return
  expect 120.0 <= ring.center.x <= 680.0 and 120.0 <= ring.center.y <= 480.0
}

// Works out which wedge the pointer is in from the picture alone. Far from the screen, a float is
// too coarse for that.
fn expect_highlight_under_pointer(view: View) {
  ring = view.rings.last() else return
  if view.trail.any(point => point.distance_to(ring.center) > 1e6) { return }
  offset = view.pointer - ring.center
  degrees = offset.x.atan2(-offset.y).to_degrees()
  off_center = view.rings.map(open => open.center.distance_to(view.pointer) - open.inner_radius)
  for wedge in ring.wedges {
    // How far the pointer is inside the wedge, in degrees from an edge or pixels from a center.
    turned = (degrees - wedge.direction + 900.0) % 360.0 - 180.0 + wedge.direction
    depth = min(
      min(turned - wedge.from, wedge.to - turned),
      off_center.min() else panic("a ring is open"),
    )
    if depth.abs() > 0.5 { expect (view.highlighted == wedge) == (depth > 0.0) }
  }
}

// Whether a release would be refused as a tie between two items that aren't in the top ring.
fn is_tied_in_submenus(take menu: Menu, sample: Sample) -> Bool {
  menu.release(sample) is :ambiguous(a, b) and a.count("/") > 1 and b.count("/") > 1
}

// Plays some events, in which time may even run backward, and returns how they ended.
fn play(take menu: Menu, events: [Event], is_ticked: Bool) -> Outcome {
  var last = Sample(30.0, 300.0, 0s), now = 0s
  menu.press(last, Screen(0.0, 0.0, 800.0, 600.0))
  for event in events {
    match event {
      :move(dx, dy) => {
        last = Sample(last.at.x + F64(dx), last.at.y + F64(dy), now) catch _ { continue }
        menu.move_to(last)
      }
      :jump(x, y) => {
        last = Sample(x, y, now) catch _ { continue }
        menu.move_to(last)
      }
      :warp(x, y) => {
        last = Sample(x, y, now) catch _ { continue }
        menu.warp_to(last)
      }
      :wait(tens) => {
        now += 10ms * tens
        if is_ticked { menu.tick(now) }
      }
      :disable(n) => if menu.direction("/{n}") is not none { menu.set_enabled("/{n}", false) }
    }

    view = menu.view() else panic("the pointer is down")
    expect_on_screen(view)
    if is_tied_in_submenus(menu, Sample(last.at.x, last.at.y, now - 1000h)) {
      // A zigzag's tie outranks the pointer's position, but only until a pause.
      expect view.highlighted is none
      var rested = copy menu
      rested.tick(now + 1000h)
      expect_highlight_under_pointer(rested.view() else panic("the pointer is down"))
    } else {
      expect_highlight_under_pointer(view)
    }
  }

  menu.tick(now)
  shown = menu.view() else panic("the pointer is down")
  outcome = menu.release(Sample(last.at.x, last.at.y, now))
  if outcome is :chosen(id) and not shown.rings.is_empty() {
    expect shown.highlighted is some(wedge) and wedge.id == id and wedge.is_enabled
  }

  outcome
}

test "any gesture keeps its ring on the screen, and chooses only what's highlighted" (
  seed: u8,
  events: List<Event>,
) {
  var rng = random.new(seed)
  _ = play(Menu(random_tree(3, "", edit rng)), events, is_ticked: true)
}

test "ticks don't change what's chosen" (seed: u8, steps: List<(i8, i8, u8)>) {
  var rng = random.new(seed), events = List<Event>()
  menu = Menu(random_tree(3, "", edit rng))
  for (dx, dy, tens) in steps { events.extend([Event.move(dx, dy), Event.wait(tens % 60)]) }
  expect play(menu, events, is_ticked: true) == play(menu, events, is_ticked: false)
}

// A warp can carry the stroke beyond the largest coordinate, so this makes many.
test "no options or far-off samples make a call panic" (seed: u32, options: Options) {
  var rng = random.new(seed), now = 0s
  var menu = Menu(random_tree(3, "", edit rng), options) catch _ {
    Menu(random_tree(3, "", edit rng), Options { dead_zone: 1e-300.pow(rng.float()) })
  }

  far = [0.0, 5e-324, -1e-160, 1.0, 30.0, -1e15, 1e15]
  menu.press(Sample(0.0, 0.0, now), Screen(1e15, -1e15, 1e15, 0.0))
  for _ in 0..40 {
    now += 200ms * rng.below(3)
    sample = Sample(far[rng.below(far.size)], far[rng.below(far.size)], now)
    if rng.chance(0.5) { menu.warp_to(sample) } else { menu.move_to(sample) }
    expect menu.view() is some(view) and view.pointer.x.is_finite() and view.pointer.y.is_finite()
    _ = menu.next_tick()
  }

  _ = menu.release(Sample(1e15, 1e15, now))
}

test "a tree can be a thousand levels deep" {
  var items: List<Item> = [command("leaf", "")]
  for n in 0..1000 { items = [submenu("{n}", "", items)] }
  expect Menu(items).direction("leaf") is not none
}

test "a ring can hold a thousand items" {
  tree = List.filled_by(1000, n => command("{n}", ""))
  var menu = Menu(tree)
  draw_every_command(edit menu, tree, [Point { x: 0.0, y: 0.0 }], each(1ms, 1s))
}

test "a minute of wandering at 1000 samples a second still ends on what's under the pointer" {
  var menu = Menu([command("up", ""), command("right", ""), command("down", "")])
  menu.press(Sample(400.0, 300.0, 0s), Screen(0.0, 0.0, 800.0, 600.0))
  for n in 0..60_000 {
    turn = F64(n) / 100.0
    menu.move_to(Sample(400.0 + 90.0 * turn.sin(), 300.0 - 90.0 * turn.cos(), 1s + 1ms * n))
  }

  expect menu.release(Sample(490.0, 300.0, 61s)) == :chosen("right")
}

test "a release just after a warp chooses what's shown, even on the very edge of a wedge" {
  var rng = random.new(0)
  events: List<Event> = [
    :warp(0.0, 0.0),
    :jump(1.1158250192969292, -13.0),
    :move(18, 0),
    :wait(30),
    :move(0, 21),
    :wait(30),
    :move(21, 21),
    :warp(250000000000005.0, 0.0),
  ]

  _ = play(Menu(random_tree(3, "", edit rng)), events, is_ticked: true)
}
