// What disabling an item does to a stroke and to the picture.

import markingmenu { Menu, Wedge }
import ./helpers/hand { zigzag }
import ./helpers/menus { full_tree }
import ./helpers/user { User }

test "a disabled item keeps its strokes from its neighbors" {
  var user = User()
  user.menu.set_enabled("save", false)
  expect user.flick(zigzag([(345.0, 100.0)])) == :disabled("save")
  expect user.flick(zigzag([(338.0, 100.0)])) == :ambiguous("save", "open")
  expect user.menu.direction("open") == 315.0 and user.menu.direction("save") == 0.0

  user.menu.set_enabled("save", true)
  expect user.flick(zigzag([(345.0, 100.0)])) == :chosen("save")
}

test "disabling a submenu disables all that's in it" {
  var user = User()
  user.menu.set_enabled(each("edit", "paste"), false)
  user.menu.set_enabled("styled", true)
  expect user.flick(zigzag([(90.0, 100.0), (180.0, 100.0), (135.0, 100.0)])) == :disabled("styled")
}

test "an item that's disabled while its ring is open isn't chosen" {
  var user = User.in_ring()
  user.go(0.0, 80.0)
  user.menu.set_enabled("save", false)
  expect user.release() == :disabled("save")
}

test "disabling items changes nothing in the picture but their own look" (picks: List<u8>) {
  var user = User.pressed(Menu(full_tree(2)))
  user.go(90.0, 80.0)
  user.pause()
  before = user.view().rings.flat_map(ring => ring.wedges)
  off = picks.map(pick => before[Int(pick) % before.size].id)
  for id in off { user.menu.set_enabled(id, false) }
  for at, wedge in user.view().rings.flat_map(ring => ring.wedges) {
    is_off = off.has(wedge.id) or (wedge.id.starts_with("east ") and off.has("east"))
    expect wedge == Wedge { ..before[at], is_enabled: not is_off }
  }
}
