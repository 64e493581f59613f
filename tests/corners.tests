// How a corner opens a submenu's ring, with no pause.

import markingmenu { Menu, command, submenu }
import ./helpers/user { User }

// The jog is due northeast, so for a moment it's a corner on the way to Case.
test "a ring that a corner opened closes again if that was only a jog in a line" {
  cases = submenu("case", "Case", [command("upper", "Upper", :east)], :northeast)
  var user =
    User.pressed(Menu([command("save", "Save", :north), submenu("edit", "Edit", [cases], :east)]))
  has_ring = each(true, false)
  if has_ring { user.pause() }
  for (x, y) in [(540.0, 300.0), (556.0, 288.0), (696.0, 288.0)] { user.draw_to(x, y) }
  if has_ring {
    expect user.centers().size == 1 and user.highlighted() == "edit"
  }

  expect user.release() == :unfinished("edit")
}
