// What a pause has shown is what the next move chooses from.

import markingmenu { Point }
import ./user { User }

// Goes in a straight line, and expects the rings to stay as they are all the way.
fn User.draw_in_ring(edit self, x: F64, y: F64, step: F64 = 4.0) {
  (rings, to) = (@centers(), Point { x, y })
  while @at != to {
    @step_toward(to, step)
    expect @centers() == rings
  }
}

test "a pause on a command doesn't open the submenu beside it as the pointer leaves" {
  var user = User.in_ring()
  user.pause_at(437.0, 317.0)
  expect user.highlighted() == "quit"
  user.draw_in_ring(400.0, 220.0)
  expect user.release() == :chosen("save")
}

test "nor does a pause between two wedges, or on the center" {
  var user = User.in_ring()
  (x, y, step) = each((474.0, 331.0, 4.0), (417.0, 310.0, 1.0))
  user.pause_at(x, y)
  user.draw_in_ring(457.0, 243.0, step)
  expect user.release() == :chosen("print")
}

test "another pause opens the submenu, however short the move to it was" {
  var user = User.in_ring()
  user.pause_at(437.0, 317.0)
  user.draw_to(437.0, 313.0)
  expect user.menu.next_tick() == user.now + 300ms
  user.wait(400ms)
  expect user.centers() == [(400.0, 300.0), (437.0, 313.0)]
}
