// The second press of a double click, first in a menu that's still open, and then after the first
// click has closed it.

import ./helpers/menus { editor, stay_open }
import ./helpers/user { User }

test "a double click doesn't run the command that slid under the pointer" {
  var user = User(editor(stay_open))
  expect user.click(740.0, 60.0) == :pending
  expect user.centers() == [(680.0, 120.0)] and user.highlighted() is none
  expect user.click(740.0, 60.0, 100ms) == :pending and user.centers() == [(680.0, 120.0)]
  expect user.click(740.0, 60.0) == :chosen("print")
}

test "a click is ignored within a dead zone and under one pause of the last release" {
  var user = User.opened_at(400.0, 300.0)
  user.menu.set_enabled("save", false)
  expect user.click(400.0, 220.0) == :disabled("save")
  user.menu.set_enabled("save", true)
  (x, after, is_ignored) =
    each((420.0, 299ms, true), (400.0, -1s, true), (421.0, 0s, false), (400.0, 300ms, false))
  expect user.click(x, 220.0, after) == if is_ignored { :pending } else { :chosen("save") }
}

test "a run of quick clicks opens one ring, and doesn't close it" {
  var user = User.clicked_into_edit()
  for _ in 0..4 {
    expect user.click(480.0, 300.0, 200ms) == :pending and user.centers().size == 2
  }
}

test "a double click runs nothing if the caller opened the menu after its first half" {
  var user = User()
  expect user.click(740.0, 60.0) == :canceled
  user.menu.open_at(740.0, 60.0, user.screen)
  expect user.click(740.0, 60.0, 100ms) == :pending
}

test "the second press of a double click can begin a drag" {
  var user = User(editor(stay_open))
  expect user.click(400.0, 300.0) == :pending
  user.press(400.0, 300.0, 100ms)
  user.draw_to(400.0, 220.0)
  expect user.release() == :chosen("save")
}

// Returns someone who has just clicked on Save, in a menu that was staying open.
fn after_save() -> User {
  var user = User(editor(stay_open))
  expect user.click(400.0, 300.0) == :pending and user.click(400.0, 220.0) == :chosen("save")
  user
}

test "a double click on a command leaves the menu closed, and a later click opens it" {
  var user = after_save()
  expect user.click(400.0, 220.0, 100ms) == :canceled and not user.menu.is_open()
  expect user.click(400.0, 220.0) == :pending and user.centers() == [(400.0, 220.0)]
}

test "a double click that dismisses the menu leaves it closed" {
  var user = User(editor(stay_open))
  expect user.click(400.0, 300.0) == :pending and user.click(100.0, 100.0) == :canceled
  expect user.click(100.0, 100.0, 100ms) == :canceled and not user.menu.is_open()
}

test "a second press that leaves its dead zone is a stroke" {
  var user = after_save()
  user.press(400.0, 220.0, 100ms)
  user.draw_to(480.0, 220.0)
  var shorter = copy user
  expect shorter.release() == :pending and shorter.centers() == [(400.0, 220.0), (480.0, 220.0)]
  user.draw_to(480.0, 140.0)
  expect user.release() == :chosen("copy")
}

test "a second press that's held until its ring shows leaves it open, with a tick or without" {
  var user = after_save()
  user.press(400.0, 220.0, 100ms)
  if each(false, true) { user.pause() } else { user.now += 400ms }
  expect user.release() == :pending and user.centers() == [(400.0, 220.0)]
}

test "a closed menu ignores clicks within a dead zone and under one pause of the last release" {
  var user = after_save()
  for _ in 0..each(0, 3) { expect user.click(400.0, 220.0, 200ms) == :canceled }
  (x, after, is_ignored) =
    each((420.0, 299ms, true), (400.0, -1s, true), (421.0, 0s, false), (400.0, 300ms, false))
  expect user.click(x, 220.0, after) == if is_ignored { :canceled } else { :pending }
  expect user.menu.is_open() != is_ignored
}

test "Enter isn't a release, so a click after it is a double click only with the one before" {
  var user = User(editor(stay_open))
  expect user.click(400.0, 300.0) == :pending
  expect user.keys([:toward(:north), :enter]) == :chosen("save")
  var other = copy user
  expect user.click(400.0, 220.0, 100ms) == :pending and user.centers() == [(400.0, 220.0)]
  expect other.click(400.0, 300.0, 100ms) == :canceled and not other.menu.is_open()
}
