// Which releases leave a menu open, how the caller opens one, and what it shows while it's open.

import markingmenu { Menu, Options, Point }
import random
import ./helpers/hand { random_point }
import ./helpers/menus { editor, random_tree, stay_open }
import ./helpers/user { User }

test "a click opens the menu, and two more choose a submenu's command" {
  var user = User(editor(stay_open))
  expect user.click(400.0, 300.0) == :pending
  expect user.centers() == [(400.0, 300.0)] and user.highlighted() is none
  user.move_to(480.0, 300.0)
  user.wait(1s)
  expect user.highlighted() == "edit" and user.centers().size == 1
  expect user.click(480.0, 300.0) == :pending
  expect user.click(480.0, 220.0) == :chosen("copy") and not user.menu.is_open()
}

test "without stays_open, no release leaves the menu open" {
  var user = User()
  expect user.click(400.0, 300.0) == :canceled and not user.menu.is_open()
  expect user.drag([(400.0, 300.0), (480.0, 300.0)]) == :unfinished("edit")
  expect not user.menu.is_open()
}

test "each ring slides onto the screen by itself" {
  var user = User(editor(stay_open))
  expect user.click(795.0, 300.0) == :pending and user.centers() == [(680.0, 300.0)]
  expect user.click(760.0, 300.0) == :pending
  expect user.centers() == [(680.0, 300.0), (680.0, 300.0)]
  expect user.click(680.0, 380.0) == :pending and user.click(740.0, 440.0) == :chosen("styled")
}

test "a release on a submenu opens its ring there, and a click can go back or cancel" {
  var user = User(editor(stay_open))
  user.menu.set_enabled("edit", each(true, false))
  user.press(400.0, 300.0)
  user.draw_to(480.0, 300.0)
  user.wait(each(0s, 400ms))
  expect user.release() == :pending and user.centers() == [(400.0, 300.0), (480.0, 300.0)]
  expect user.highlighted() is none and user.view().trail.is_empty()

  var other = copy user
  expect user.click(each(480.0, 320.0), 300.0) == :pending and user.centers() == [(400.0, 300.0)]
  expect other.click(100.0, 100.0) == :canceled and not other.menu.is_open()
}

test "a stroke that comes back to a center cancels, even after a pause there" {
  var user = User.pressed(editor(stay_open))
  user.draw_to(480.0, 300.0)
  user.wait(each(0s, 400ms))
  user.draw_to(400.0, 300.0)
  user.wait(each(0s, 400ms))
  expect user.release() == :canceled and not user.menu.is_open()
}

test "a submenu's center leaves the menu open only if the pointer has kept to it" {
  var user = User.pressed(editor(stay_open))
  user.pause_at(480.0, 300.0)
  has_left = each(false, true)
  user.draw_to(480.0, if has_left { 279.0 } else { 280.0 })
  user.draw_to(480.0, 295.0)
  user.wait(each(0s, 400ms))
  expect user.release() == if has_left { :canceled } else { :pending }
  expect user.centers() == if has_left { [] } else { [(400.0, 300.0), (480.0, 300.0)] }
}

test "a ring that opens after going back can stay open, even over the press" {
  var user = User.pressed(editor(stay_open))
  for x in [330.0, 400.0, 430.0, 415.0] { user.pause_at(x, 300.0) }

  expect user.release() == :pending and user.centers() == [(400.0, 300.0), (430.0, 300.0)]
}

test "a long click that wobbles leaves the top ring open at its press" {
  var user = User.pressed(editor(stay_open))
  user.draw_to(420.0, 300.0)
  user.wait(each(0s, 5s))
  expect user.release() == :pending and user.centers() == [(400.0, 300.0)]
}

test "a zigzag that stops on a submenu opens the rings on the way, each on the screen" {
  var user = User.pressed(editor(stay_open), 20.0, 440.0)

  // A ring that was already showing opened one sample short of the corner, and stays there.
  (pause, corner) = each((0s, 200.0), (400ms, 196.0))
  user.wait(pause)
  user.draw_to(200.0, 440.0)
  user.draw_to(200.0, 560.0)
  expect user.release() == :pending
  expect user.centers() == [(120.0, 440.0), (corner, 440.0), (200.0, 480.0)]
  expect user.view().rings.map(ring => ring.opened) == ["edit", "paste", none]
  expect user.keys([:back]) == :pending and user.highlighted() == "paste"
}

test "after a warp, the rings stay where they were drawn" {
  var user = User.in_ring(editor(stay_open), 795.0, 300.0)
  user.warp_to(user.view().pointer)
  user.draw_to(680.0, 380.0)
  expect user.release() == :pending and user.centers() == [(680.0, 300.0), (680.0, 380.0)]
}

test "a stroke that's refused still closes the menu" {
  var user = User(editor(stay_open))
  user.menu.set_enabled("save", false)
  expect user.drag([(400.0, 300.0), (400.0, 220.0)]) == :disabled("save")
  expect not user.menu.is_open()
  expect user.drag([(400.0, 300.0), (438.0, 208.0)]) == :ambiguous("save", "print")
  expect not user.menu.is_open()
}

test "after a warp at the left edge, a submenu that stays open is under the real pointer" {
  var user = User.in_ring(editor(stay_open), x: 5.0)
  user.warp_to(Point { x: 120.0, y: 300.0 })
  user.draw_to(200.0, 300.0)
  expect user.release() == :pending and user.centers() == [(120.0, 300.0), (200.0, 300.0)]
}

test "the caller opens the top ring, which slides onto the screen with nothing highlighted" {
  user = User.opened_at(740.0, 60.0)
  expect user.menu.is_open() and user.centers() == [(680.0, 120.0)]
  view = user.view()
  expect view.is_staying_open and view.highlighted is none and view.trail.is_empty()
  expect view.pointer == Point { x: 740.0, y: 60.0 }
}

test "a point that's out of range opens nothing" {
  var user = User(editor(stay_open))
  expect user.menu.open_at(each(F64.nan(), 2e15), 0.0, user.screen) fails :out_of_range
  expect not user.menu.is_open()
}

test "a move highlights the wedge that's drawn under the real pointer, out to its radius" {
  var user = User.opened_at(795.0, 300.0)
  user.move_to(680.0, 180.0)
  expect user.highlighted() == "save" and user.view().pointer == user.at

  // These are just outside the ring, the rim of its center, and between Undo and View.
  (x, y) = each((680.0, 179.0), (680.0, 280.0), (630.0, 350.0))
  user.move_to(x, y)
  expect user.highlighted() is none
}

test "a pause does nothing" {
  var user = User.opened_at(400.0, 300.0)
  user.move_to(480.0, 300.0)
  before = user.view()
  expect user.menu.next_tick() is none
  user.wait(1s)
  user.move_to(480.0, 300.0)
  expect user.view() == before and user.highlighted() == "edit" and before.trail.is_empty()
}

test "a pointer that was already resting on a wedge highlights it only once it moves" {
  var user = User(editor(stay_open))
  user.move_to(480.0, 300.0)
  user.menu.open_at(400.0, 300.0, user.screen)
  user.move_to(480.0, 300.0)
  expect user.highlighted() is none
  user.move_to(481.0, 300.0)
  expect user.highlighted() == "edit"
}

test "disabling shows at once, and canceling closes the menu" {
  var user = User.opened_at(400.0, 300.0)
  user.move_to(400.0, 220.0)
  user.menu.set_enabled("save", false)
  expect user.view().highlighted?.is_enabled == false
  user.menu.cancel()
  expect not user.menu.is_open() and user.menu.view() is none
}

test "opening the menu drops a stroke and its rings, and that stroke's release chooses nothing" {
  var user = User.in_ring()
  user.pause_at(480.0, 300.0)
  user.menu.open_at(200.0, 200.0, user.screen)
  expect user.centers() == [(200.0, 200.0)] and user.highlighted() is none
  user.at = Point { x: 200.0, y: 120.0 }
  expect user.release() == :pending and user.click(200.0, 120.0) == :chosen("save")
}

test "stays_open changes nothing about a stroke but whether rings stay open" (seed: u32) {
  var rng = random.new(seed)
  tree = random_tree(3, "", edit rng)
  var users = [false, true].map(stays_open => User(Menu(tree, Options { stays_open })))
  var at = Point { x: 800.0 * rng.float(), y: 600.0 * rng.float() }
  for edit user in users { user.press(at.x, at.y) }
  for _ in 0..6 {
    at = random_point(at, 0.0, 100.0, edit rng)
    pause = 400ms * rng.below(2)
    for edit user in users {
      user.draw_to(at.x, at.y)
      user.wait(pause)
    }

    var (off, on) = (copy users[0], copy users[1])
    expect off.view() == on.view()
    (before, after) = (off.release(), on.release())
    expect not off.menu.is_open() and on.menu.is_open() == (after == :pending)
    match before {
      :unfinished(id) => {
        expect after == :pending
        expect on.view().rings.filter_map(ring => ring.opened).last() == id
        expect on.view().rings.size == id.count("/") + 1
      }
      :canceled => expect after is :canceled | :pending
      else => expect after == before
    }
  }
}
