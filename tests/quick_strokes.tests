// Strokes that end before any ring shows.

import markingmenu { Menu, command, submenu }
import ./helpers/hand { zigzag }
import ./helpers/menus { full_tree }
import ./helpers/user { User }

test "a quick stroke chooses a command at any depth" {
  var user = User()
  expect user.flick(zigzag([(270.0, 60.0)])) == :chosen("undo")
  expect user.flick(zigzag([(90.0, 100.0), (0.0, 100.0)])) == :chosen("copy")
  expect user.flick(zigzag([(90.0, 100.0), (180.0, 100.0), (135.0, 100.0)])) == :chosen("styled")
}

test "a quick stroke that chooses nothing says why" {
  var user = User()
  expect user.click(400.0, 300.0) == :canceled
  expect user.flick(zigzag([(0.0, 20.0)])) == :canceled
  expect user.flick(zigzag([(0.0, 200.0), (180.0, 190.0)])) == :canceled
  expect user.flick(zigzag([(90.0, 100.0)])) == :unfinished("edit")

  edits = [command("copy", "Copy", :north), command("cut", "Cut", :northeast)]
  user = User(Menu([submenu("edit", "Edit", edits, :east)]))
  expect user.flick(zigzag([(90.0, 100.0), (22.0, 100.0)])) == :ambiguous("copy", "cut")
  expect user.flick(zigzag([(180.0, 100.0)])) == :missed
}

// The second leg passes 13 pixels from the press, between two samples.
test "a stroke that jumps back across the center has no corner there" {
  var user = User.pressed(Menu(full_tree(2)))
  user.move_to(430.0, 300.0)
  user.move_to(340.0, 344.0)
  expect user.release() == :missed
}
