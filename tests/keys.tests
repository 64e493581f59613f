// The keyboard, in a menu that stays open.

import markingmenu { Menu, MenuKey, Sample, command, submenu }
import ./helpers/menus { editor }
import ./helpers/user { User }

test "keys open submenus, step through them and back out, even without stays_open" {
  var user = User.opened_at(400.0, 300.0, editor())
  expect user.keys([:toward(:southwest)]) == :pending and user.highlighted() is none
  expect user.keys([:toward(:east), :enter]) == :pending and user.highlighted() is none
  expect user.centers() == [(400.0, 300.0), (480.0, 300.0)]
  expect user.view().rings[0].opened == "edit"
  expect user.keys([:next]) == :pending and user.highlighted() == "copy"
  expect user.keys([:previous]) == :pending and user.highlighted() == "paste"
  expect user.keys([:back]) == :pending and user.highlighted() == "edit"
  expect user.centers() == [(400.0, 300.0)]
  expect user.keys([:enter, :toward(:south), :enter, :previous, :enter]) == :chosen("plain")
  expect not user.menu.is_open()
}

test "Enter refuses a disabled command, and a still pointer doesn't take the highlight back" {
  var user = User.opened_at(400.0, 300.0)
  user.menu.set_enabled("print", false)
  expect user.keys([:next, :next, :enter]) == :disabled("print")
  expect user.centers() == [(400.0, 300.0)] and user.highlighted() == "print"
  user.move_to(320.0, 300.0)
  expect user.highlighted() == "undo"
  expect user.keys([:toward(:north)]) == :pending and user.highlighted() == "save"
  user.move_to(320.0, 300.0)
  expect user.keys([:enter]) == :chosen("save")
}

test "Next and Previous go round by direction, and not in the order of the list" {
  clockwise: List<Str> = ["save", "print", "edit", "quit", "view", "undo", "open"]
  (key, order) = each((MenuKey.next, clockwise), (MenuKey.previous, clockwise.reversed()))
  var user = User.opened_at(400.0, 300.0)
  for id in order + order {
    expect user.keys([key]) == :pending and user.highlighted() == id
  }
}

test "a direction that's in a gap or a tie leaves the highlight alone" {
  var user = User.opened_at(400.0, 300.0)
  expect user.keys([:toward(:east), :toward(:southwest)]) == :pending
  expect user.highlighted() == "edit"
  expect user.keys([:enter, :toward(:north), :toward(each(:east, :west))]) == :pending
  expect user.highlighted() == "copy"
}

test "Enter does nothing with nothing highlighted, and Back cancels at the top" {
  var user = User.opened_at(400.0, 300.0)
  expect user.keys([:enter]) == :pending and user.centers() == [(400.0, 300.0)]
  expect user.keys([:next, :back]) == :canceled and not user.menu.is_open()
}

test "a disabled submenu opens, and its commands are refused" {
  var user = User.opened_at(400.0, 300.0)
  user.menu.set_enabled("edit", false)
  expect user.keys([:toward(:east), :enter, :next, :enter]) == :disabled("copy")
  user.menu.set_enabled("edit", true)
  expect user.keys([:enter]) == :chosen("copy")
}

test "an empty ring has nothing to highlight, and a lone item stays highlighted" {
  var user = User.opened_at(400.0, 300.0, Menu([submenu("recent", "Recent", [])]))
  step = each(MenuKey.next, MenuKey.previous)
  expect user.keys([step, step, :enter, step, :toward(:east), :enter]) == :pending
  expect user.centers().size == 2 and user.highlighted() is none
  expect user.keys([:back]) == :pending and user.highlighted() == "recent"
}

test "keys do nothing on a closed menu, or during a gesture" (key: MenuKey) {
  var user = User(Menu([command("save", "Save")]))
  expect user.keys([key]) == :canceled and not user.menu.is_open()
  user.menu.press(Sample(400.0, 300.0, 0s), user.screen)
  user.wait(1s)
  user.move_to(400.0, 220.0)
  before = user.view()
  expect user.keys([key]) == :pending and user.view() == before
}

test "keys do nothing while the pointer is pressed" (key: MenuKey) {
  var user = User.clicked_into_edit()
  user.press(480.0, 220.0)
  user.draw_to(480.0, each(220.0, 190.0))
  before = user.view()
  expect user.keys([key]) == :pending and user.view() == before
}
