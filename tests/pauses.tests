// What a pause has settled stays settled, however the pointer came to be there.

import markingmenu { Menu, command, submenu }
import ./helpers/user { User }

test "a beginner who goes back two rings gets a command of the top ring" {
  var user = User.in_ring()
  for (x, y) in [(480.0, 300.0), (480.0, 380.0), (400.0, 300.0)] { user.pause_at(x, y) }
  expect user.centers().size == 1
  user.draw_to(400.0, 240.0)
  expect user.release() == :chosen("save")
}

// Edit opens well before the stroke's first corner.
test "a release on the center that a pause went back to chooses nothing" {
  var user = User.pressed()
  user.pause_at(460.0, 300.0)
  user.draw_to(500.0, 330.0)
  user.pause_at(500.0, 430.0)
  user.pause_at(450.0, 310.0)
  expect user.centers().size == 2 and user.highlighted() is none
  expect user.release() == :canceled
}

test "a line from where a pause opened a submenu is one choice, though the hand hooked before it" {
  var user = User.in_ring()
  user.draw_to(480.0, 300.0)
  user.pause_at(480.0, 319.0)
  expect user.centers().size == 2
  user.draw_to(530.0, 369.0)
  expect user.release() == :chosen("clear")
}

test "a hand that trembles while it reads the ring can still draw a zigzag through it" {
  edits = [command("paste", "Paste", :south)]
  items = [submenu("edit", "Edit", edits, :east), command("quit", "Quit", :southeast)]
  var user = User.pressed(Menu(items))
  for n in 0..250 {
    user.move_to(if n % 2 == 0 { 402.0 } else { 398.0 }, 300.0)
  }

  user.move_to(400.0, 300.0)
  expect user.centers().size == 1
  user.draw_through([(470.0, 300.0), (470.0, 370.0)])
  expect user.release() == :chosen("paste")
}

test "a short line with many shaky samples chooses its command before a ring appears" {
  var user = User.pressed(Menu([command("save", "Save", :north), command("open", "Open", :east)]))
  for n in 1..=100 {
    user.move_to(400.0 + 0.4 * F64(n), if n % 2 == 0 { 301.0 } else { 299.0 }, after: 1ms)
  }

  expect user.centers().is_empty() and user.release() == :chosen("open")
}
