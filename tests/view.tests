// What there is to draw during a stroke.

import markingmenu { Point }
import ./helpers/hand { is_at }
import ./helpers/user { User }

test "there's only a trail until a ring opens, and nothing between gestures" {
  var user = User.pressed()
  user.go(0.0, 80.0)
  view = user.view()
  expect view.rings.is_empty() and view.highlighted is none
  expect view.trail.first() == Point { x: 400.0, y: 300.0 } and view.trail.last() == user.at
  expect view.pointer == user.at
  _ = user.release()
  expect user.menu.view() is none
}

test "a ring has a wedge for each item, and highlights the one under the pointer" {
  var user = User.pressed()
  user.menu.set_enabled("copy", false)
  user.go(90.0, 80.0)
  user.pause()
  expect user.highlighted() is none
  user.go(180.0, 50.0)

  [top, inner] = user.view().rings else panic("two rings are open")
  expect top.center == Point { x: 400.0, y: 300.0 } and top.opened == "edit"
  expect is_at(inner.center, 480.0, 300.0) and inner.opened is none
  expect inner.inner_radius == 20.0 and inner.outer_radius == 120.0
  expect inner.wedges.map(wedge => (wedge.label, wedge.is_enabled, wedge.is_submenu))
    == [("Copy", false, false), ("Clear", true, false), ("Paste", true, true)]

  (north, paste) = (inner.wedges[0], inner.wedges[2])
  expect (north.from, north.direction, north.to) == (-45.0, 0.0, 45.0)
  expect (paste.from.round(), paste.direction, paste.to) == (160.0, 180.0, 225.0)
  expect is_at(paste.label_at, 480.0, 380.0)
  expect user.view().highlighted == paste
}
