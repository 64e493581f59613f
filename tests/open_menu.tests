// What a menu that stays open shows, and how the pointer highlights its wedges.

import markingmenu { Point }
import ./helpers/menus { editor, stay_open }
import ./helpers/user { User }

test "the caller opens the top ring, which slides onto the screen with nothing highlighted" {
  user = User.opened_at(740.0, 60.0)
  expect user.menu.is_open() and user.centers() == [(680.0, 120.0)]
  view = user.view()
  expect view.is_staying_open and view.highlighted is none and view.trail.is_empty()
  expect view.pointer == Point { x: 740.0, y: 60.0 }
}

test "a point that's out of range opens nothing" {
  var user = User(editor(stay_open))
  expect user.menu.open_at(each(F64.nan(), 2e15), 0.0, user.screen) fails :out_of_range
  expect not user.menu.is_open()
}

test "a move highlights the wedge that's drawn under the real pointer, out to its radius" {
  var user = User.opened_at(795.0, 300.0)
  user.move_to(680.0, 180.0)
  expect user.highlighted() == "save" and user.view().pointer == user.at

  // These are just outside the ring, the rim of its center, and between Undo and View.
  (x, y) = each((680.0, 179.0), (680.0, 280.0), (630.0, 350.0))
  user.move_to(x, y)
  expect user.highlighted() is none
}

test "a pause does nothing" {
  var user = User.opened_at(400.0, 300.0)
  user.move_to(480.0, 300.0)
  before = user.view()
  expect user.menu.next_tick() is none
  user.wait(1s)
  user.move_to(480.0, 300.0)
  expect user.view() == before and user.highlighted() == "edit" and before.trail.is_empty()
}

test "a pointer that was already resting on a wedge highlights it only once it moves" {
  var user = User(editor(stay_open))
  user.move_to(480.0, 300.0)
  user.menu.open_at(400.0, 300.0, user.screen)
  user.move_to(480.0, 300.0)
  expect user.highlighted() is none
  user.move_to(481.0, 300.0)
  expect user.highlighted() == "edit"
}

test "disabling shows at once, and canceling closes the menu" {
  var user = User.opened_at(400.0, 300.0)
  user.move_to(400.0, 220.0)
  user.menu.set_enabled("save", false)
  expect user.view().highlighted?.is_enabled == false
  user.menu.cancel()
  expect not user.menu.is_open() and user.menu.view() is none
}

test "opening the menu drops a stroke and its rings, and that stroke's release chooses nothing" {
  var user = User.in_ring()
  user.pause_at(480.0, 300.0)
  user.menu.open_at(200.0, 200.0, user.screen)
  expect user.centers() == [(200.0, 200.0)] and user.highlighted() is none
  user.at = Point { x: 200.0, y: 120.0 }
  expect user.release() == :pending and user.click(200.0, 120.0) == :chosen("save")
}
