// Making a menu and ending a gesture. The tests of each rule are in tests/. The two helpers at the
// end are here for them, since only this file can look inside a Menu.

import ./tests/helpers/hand { zigzag }
import ./tests/helpers/user { User }

test "a gesture ends only once, and a canceled one chooses nothing" {
  var user = User.pressed()
  user.at = Point { x: 400.0, y: 200.0 }
  expect user.release() == :chosen("save")
  expect user.release() == :canceled

  user.press(400.0, 300.0)
  user.menu.cancel()
  user.move_to(400.0, 200.0)
  expect user.release() == :canceled
}

test "an id that isn't in the menu is refused" {
  var user = User()
  expect user.menu.set_enabled("sav", false) fails UnknownItem { id: "sav" }
  expect user.menu.direction("sav") is none
}

test "options that are out of range are refused" {
  expect Menu([], Options {
    dead_zone: each(0.0, -1.0, 120.0, 200.0, F64.nan()),
  }) fails BadInput.bad_dead_zone

  expect Menu([], Options {
    radius: each(0.0, 2e15, F64.infinity(), F64.nan()),
  }) fails BadInput.bad_radius

  expect Menu([], Options { pause: -1us }) fails BadInput.negative_pause
}

test "a reach has to be from the radius to 1e15" {
  expect Menu([], Options {
    reach: each(119.0, -1.0, 2e15, F64.infinity(), F64.nan()),
  }) fails BadInput.bad_reach

  expect not Menu([], Options { reach: each(120.0, 1e15) }).is_open()
}

test "options at the ends of their ranges work" {
  options = Options {
    dead_zone: each(5e-324, 99.0),
    radius: each(99.5, 1e15),
    pause: each(0s, 24h),
  }

  var user = User(Menu([command("save", "Save")], options))
  expect user.flick(zigzag([(0.0, 100.0)])) == :chosen("save")
}

// The law about clean strokes would say nothing if no real stroke were clean.
pub fn is_read_as_clean(menu: Menu, points: [Point]) -> Bool {
  var path = Stroke(points[0], menu.options.dead_zone)
  for at in points[1..] { path.extend(at) }
  clean.clean_fit(menu.layout, [mark.press_hub(path)], path) is not none
}

// Whether the gesture that's under way is clean, from its press or from where it last went back to.
pub fn has_clean_stroke(menu: Menu) -> Bool {
  :drawing(active) = menu.state else return false
  active.clean_fit_from_root(menu.layout) is not none
    or clean.clean_fit(menu.layout, active.base_hubs(), active.stroke) is not none
}
