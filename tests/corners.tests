// How a corner opens a submenu's ring, with no pause.

import markingmenu { Menu, Point, command, submenu }
import ./helpers/user { User }

test "a zigzag through an open ring opens each submenu at its corner" {
  var user = User.in_ring()
  user.go(90.0, 100.0)
  user.go(180.0, 100.0)
  expect user.centers().size == 2
  user.go(135.0, 100.0)
  expect user.centers().size == 3 and user.release() == :chosen("styled")
}

// From where Edit opened, this ends in the wedge of Clear.
test "a clean corner moves an open ring there, even if the stroke ends on a submenu" {
  var user = User.pressed()
  user.pause_at(480.0, 300.0)
  user.draw_through([(560.0, 300.0), (560.0, 380.0)])
  expect user.view().rings[1].center.distance_to(Point { x: 560.0, y: 300.0 }) < 5.0
  expect user.release() == :unfinished("paste")
}

// The jog is due northeast, so for a moment it's a corner on the way to Case.
test "a ring that a corner opened closes again if that was only a jog in a line" {
  cases = submenu("case", "Case", [command("upper", "Upper", :east)], :northeast)
  var user =
    User.pressed(Menu([command("save", "Save", :north), submenu("edit", "Edit", [cases], :east)]))
  has_ring = each(true, false)
  if has_ring { user.pause() }
  for (x, y) in [(540.0, 300.0), (556.0, 288.0), (696.0, 288.0)] { user.draw_to(x, y) }
  if has_ring {
    expect user.centers().size == 1 and user.highlighted() == "edit"
  }

  expect user.release() == :unfinished("edit")
}
