// Drags in a menu that was staying open. One that begins on the last ring's center is a stroke.

import markingmenu { Menu, Options, Point, Sample, command, submenu }
import random
import ./helpers/hand { degrees_of }
import ./helpers/menus { editor, full_tree, id_of, stay_open, ways }
import ./helpers/user { User }

// Returns someone whose stroke has left the top ring open at (400, 300), and Edit's at (480, 300).
fn drawn_into_edit() -> User {
  var user = User(editor(stay_open))
  expect user.drag([(400.0, 300.0), (480.0, 300.0)]) == :pending
  user
}

test "a drag is a stroke only if it begins on the center" {
  var user = User(editor(stay_open))
  expect user.click(400.0, 300.0) == :pending
  expect user.drag([(320.0, 300.0), (400.0, 220.0)]) == :pending and user.centers().size == 1
  expect user.drag([(400.0, 300.0), (480.0, 300.0), (480.0, 220.0)]) == :chosen("copy")
  expect not user.menu.is_open()
}

test "a drag from outside the center chooses nothing, even if it comes back" {
  var user = User.clicked_into_edit()
  end = each((480.0, 220.0), (480.0, 300.0), (100.0, 100.0), (480.0, 180.0))
  expect user.drag([(480.0, 220.0), (480.0, 199.0), end]) == :pending
  expect user.centers() == [(400.0, 300.0), (480.0, 300.0)]
}

test "a release far from its press is a drag, though no move came between" {
  var user = User.clicked_into_edit()
  user.press(480.0, 380.0)
  expect user.menu.release(Sample(480.0, 220.0, user.now)) == :pending
  expect user.centers().size == 2
}

test "a drag from a submenu's center is read from that ring" {
  var user = drawn_into_edit()
  expect user.drag([(480.0, 300.0), (480.0, 380.0), (540.0, 440.0)]) == :chosen("styled")

  // From the top ring, this would be a clean stroke for Save.
  user = drawn_into_edit()
  expect user.drag([(480.0, 300.0), (480.0, 100.0)]) == :chosen("copy")
}

test "a drag begins where the ring is drawn, and a line goes by its position there" {
  var user = User(editor(stay_open))
  expect user.click(795.0, 300.0) == :pending
  expect user.drag([(662.0, 300.0), (662.0, 275.0)]) == :chosen("open")
}

test "a drag has a trail from its press and takes pauses, once it has left the dead zone" {
  var user = drawn_into_edit()
  user.press(480.0, 315.0)
  user.draw_to(480.0, 335.0)
  user.wait(1s)
  expect user.view().is_staying_open and user.view().trail.is_empty()
  user.draw_to(480.0, 380.0)
  expect user.centers() == [(400.0, 300.0), (480.0, 300.0)] and user.highlighted() == "paste"
  expect not user.view().is_staying_open and user.view().trail[0] == Point { x: 480.0, y: 315.0 }
  user.pause()
  expect user.centers().size == 3
}

test "a drag ends as any stroke does" {
  stays_open = each(true, false)
  var user = User.opened_at(400.0, 300.0, editor(Options { stays_open }))
  expect user.drag([(400.0, 300.0), (480.0, 300.0)])
    == if stays_open { :pending } else { :unfinished("edit") }
  expect user.centers() == if stays_open { [(400.0, 300.0), (480.0, 300.0)] } else { [] }

  user = drawn_into_edit()
  expect user.drag([(480.0, 300.0), (560.0, 300.0)]) == :missed and not user.menu.is_open()
}

test "a drag that ends on any open ring's center cancels" {
  var user = drawn_into_edit()
  path = each(
    [(480.0, 300.0), (480.0, 220.0), (480.0, 300.0)],
    [(480.0, 300.0), (480.0, 220.0), (400.0, 300.0)],
    [(480.0, 315.0), (480.0, 300.0), (480.0, 285.0)],
  )

  expect user.drag(path) == :canceled and not user.menu.is_open()
}

test "a drag cancels on an earlier center that's under a label, though a click chooses there" {
  var user = User(editor(stay_open))
  for (x, y) in [(400.0, 300.0), (457.0, 300.0), (457.0, 357.0)] {
    expect user.click(x, y) == :pending
  }

  label = user.view().rings[2].wedges[0].label_at
  expect label.distance_to(user.view().rings[0].center) < 1.0
  var clicker = copy user
  expect clicker.click(label.x, label.y) == :chosen("plain")
  expect user.drag([(457.0, 357.0), (label.x, label.y)]) == :canceled and not user.menu.is_open()
}

test "a drag can go back to an earlier ring, and zigzag from there" {
  var user = drawn_into_edit()
  user.press(480.0, 300.0)
  user.pause_at(400.0, 300.0)
  expect user.centers() == [(400.0, 300.0)]
  user.draw_to(400.0, 380.0)
  user.draw_to(480.0, 380.0)
  expect user.release() == :chosen("zoom")
}

// Edit opens 25 pixels short of the corner, and the second leg pauses as it passes that spot.
test "a clean drag keeps its command if it pauses on a center that's no corner of its own" {
  edits = [command("cut", "Cut", :northwest), command("find", "Find", :north)]
  items = [submenu("more", "More", [submenu("edit", "Edit", edits, :east)], :south)]
  var user = User.opened_at(400.0, 220.0, Menu(items))
  expect user.keys([:next, :enter]) == :pending
  user.press(400.0, 300.0)
  user.pause_at(475.0, 300.0)
  user.draw_to(500.0, 300.0)
  user.pause_at(488.0, 288.0)
  user.draw_to(470.0, 270.0)
  expect user.release() == :chosen("cut")
}

test "a clean drag from any ring chooses its command wherever it pauses" (seed: u32) {
  tree = full_tree(3)
  var rng = random.new(seed), user = User.opened_at(400.0, 300.0, Menu(tree))
  way = rng.choice(ways(tree)) else panic("the tree has commands")
  depth = rng.below(way.size)
  for toward in way[..depth] { expect user.keys([:toward(toward), :enter]) == :pending }

  // Each leg ends further out than any center before it.
  (x, y) = user.centers()[depth]
  var legs = List<(F64, F64)>()
  for at, toward in way[depth..] {
    legs.push((degrees_of(toward) + 10.0 * rng.float() - 5.0, 200.0 * 2.2.powi(at)))
  }

  start = Point { x: x + 20.0 * rng.float() - 10.0, y: y + 20.0 * rng.float() - 10.0 }
  centers = user.view().rings[..depth].map(ring => ring.center)
  chance = each(0.0, 0.02, 0.5)
  user.press(start.x, start.y)
  for at in hand.zigzag(legs, start) {
    user.move_to(at.x, at.y)

    // A pause on an earlier ring's center would go back.
    if rng.chance(chance) and centers.all(center => center.distance_to(at) > 20.0) { user.wait(1s) }
  }

  expect user.release() == :chosen(id_of(way))
}
