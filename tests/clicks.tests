// Clicks in a menu that stays open.

import markingmenu { Point, Screen }
import ./helpers/menus { editor, stay_open }
import ./helpers/user { User }

test "a click opens a submenu there, and another chooses its command and closes the menu" {
  var user = User.clicked_into_edit()
  expect user.centers() == [(400.0, 300.0), (480.0, 300.0)] and user.highlighted() is none
  user.press(480.0, 220.0)
  expect user.highlighted() == "copy"
  expect user.release() == :chosen("copy") and not user.menu.is_open()
}

test "a click is decided where it's released, however long it's held" {
  var user = User.opened_at(400.0, 300.0)
  user.press(450.0, 265.0)
  expect user.highlighted() == "print"
  user.wait(5s)
  user.draw_to(450.0, 285.0)
  user.wait(5s)
  expect user.centers().size == 1 and user.view().trail.is_empty()
  expect user.release() == :pending and user.centers() == [(400.0, 300.0), (450.0, 285.0)]
}

test "a click on the last ring's center closes it, and closing the top ring cancels" {
  var user = User.clicked_into_edit()
  expect user.click(480.0, 320.0) == :pending and user.centers() == [(400.0, 300.0)]
  expect user.highlighted() is none
  expect user.click(400.0, 300.0) == :canceled and not user.menu.is_open()
}

test "a click outside the last ring goes back to the latest ring that it's in, or else cancels" {
  var user = User.clicked_into_edit()
  expect user.click(480.0, 420.0) == :pending
  (x, y, rings) = each((430.0, 270.0, 2), (280.0, 300.0, 1), (279.0, 300.0, 0))
  expect user.click(x, y) == if rings == 0 { :canceled } else { :pending }
  expect user.centers().size == rings and user.menu.view()?.highlighted is none
}

test "the last ring covers an earlier one's center" {
  var user = User.opened_at(400.0, 300.0)
  expect user.click(440.0, 300.0) == :pending and user.click(440.0, 340.0) == :pending
  expect user.click(400.0, 300.0) == :chosen("plain")
}

test "a click in a gap is missed, and the menu stays open" {
  var user = User.clicked_into_edit()
  expect user.click(400.0, 300.0) == :missed and user.centers().size == 2
}

test "a click that's refused leaves the menu open" {
  var user = User(editor(stay_open))
  user.menu.set_enabled("save", false)
  expect user.click(400.0, 300.0) == :pending and user.click(400.0, 220.0) == :disabled("save")
  expect user.click(438.0, 208.0) == :ambiguous("save", "print")
  expect user.centers() == [(400.0, 300.0)] and user.click(460.0, 240.0) == :chosen("print")
}

test "a command that's disabled under a click isn't chosen" {
  var user = User.clicked_into_edit()
  user.press(480.0, 220.0)
  user.menu.set_enabled(each("edit", "copy"), false)
  expect user.release() == :disabled("copy") and user.centers().size == 2
}

test "if the caller opens the menu during a press, keys wait for its release, which chooses nothing" {
  var user = User.pressed(editor(stay_open), 740.0, 60.0)
  user.menu.open_at(740.0, 60.0, user.screen)
  expect user.keys([:next]) == :pending and user.highlighted() is none
  expect user.release() == :pending and user.highlighted() is none
  expect user.keys([:next, :enter]) == :chosen("save")
}

test "a warp spoils a click only if it moves the pointer" {
  var user = User.clicked_into_edit()
  user.press(480.0, 220.0)
  user.warp_to(Point { x: 480.0, y: each(220.0, 225.0) })
  expect user.release() == if user.at.y == 220.0 { :chosen("copy") } else { :pending }
}

// After the slide, Print is where Save was.
test "rings slide onto a press's new screen, and then that press chooses nothing" {
  var user = User.opened_at(400.0, 300.0)
  user.screen = Screen(0.0, 0.0, 460.0, 600.0)
  expect user.click(400.0, 220.0) == :pending and user.centers() == [(340.0, 300.0)]
  expect user.click(400.0, 220.0) == :chosen("print")
}
