// Strokes at the screen's edges, where a ring slides into view and the mouse may be warped to it.

import markingmenu { Point, Screen }
import ./helpers/hand { is_at }
import ./helpers/user { User }

test "a ring slides onto the screen with its trail, and the hand's direction still decides" {
  var user = User.in_ring(x: 795.0, y: 10.0)
  expect user.view().rings[0].center == Point { x: 680.0, y: 120.0 }
  user.go(90.0, 60.0)
  user.pause()
  user.go(0.0, 60.0)
  view = user.view()
  expect is_at(view.rings[0].center, 620.0, 120.0) and is_at(view.trail[0], 620.0, 120.0)
  expect is_at(view.rings[1].center, 680.0, 120.0) and is_at(view.pointer, 680.0, 60.0)
  expect view.highlighted?.id == "copy" and user.release() == :chosen("copy")
}

test "a ring is centered on a screen that can't hold it" {
  var user = User()
  user.screen = Screen(350.0, 0.0, 200.0, 600.0)
  user.press(400.0, 300.0)
  user.pause()
  expect user.centers() == [(450.0, 300.0)]
}

// Puts the real pointer where the view shows it, and returns how far that was.
fn User.warp_into_view(edit self) -> F64 {
  before = @view()
  distance = @at.distance_to(before.pointer)
  @warp_to(before.pointer)
  after = @view()
  for at, ring in before.rings {
    expect ring.center.distance_to(after.rings[at].center) < 1e-6
  }

  expect after.pointer.distance_to(@at) < 1e-6
  distance
}

test "a mouse that's warped to each ring can reach items beyond the edge" {
  var user = User.in_ring(x: 800.0)
  expect user.warp_into_view() == 120.0
  user.go(90.0, 60.0)
  user.pause()
  expect user.warp_into_view().round() == 60.0
  user.go(135.0, 60.0)
  expect user.warp_into_view() < 1e-6 and user.at.x < 800.0
  expect user.release() == :chosen("clear")
}

test "a warp isn't part of the stroke" {
  var user = User.pressed()
  user.go(90.0, 100.0)
  user.warp_to(Point { x: 10.0, y: 500.0 })
  user.go(0.0, 100.0)
  expect is_at(user.view().pointer, 10.0, 400.0) and user.release() == :chosen("copy")
}
