// Someone with a mouse and a keyboard, on a screen of 800 by 600. Unless a test says otherwise,
// they press at (400, 300), and draw with a sample every 4 pixels and 8 ms.

import markingmenu { Item, Menu, MenuKey, Options, Outcome, Point, Ring, Sample, Screen, View }
import random
import ./hand { offset }
import ./menus { editor, stay_open }

pub data User { menu: Menu, screen: Screen, at: Point, now: Duration }

pub fn User.new(take menu: Menu = editor()) -> User {
  User { menu, screen: Screen(0.0, 0.0, 800.0, 600.0), at: Point { x: 0.0, y: 0.0 }, now: 0s }
}

// Returns someone whose menu stays open, on a screen that may be too small for a ring.
pub fn User.on_random_screen(tree: List<Item>, edit rng: random.Rng, reach: F64? = none) -> User {
  var user = User(Menu(tree, Options { stays_open: true, reach }))
  user.screen = Screen(0.0, 0.0, 200.0 + 400.0 * rng.float(), 200.0 + 600.0 * rng.float())
  user
}

// Returns someone whose program has opened the menu for them.
pub fn User.opened_at(x: F64, y: F64, take menu: Menu = editor(stay_open)) -> User {
  var user = User(menu)
  user.menu.open_at(x, y, user.screen)
  user
}

// Returns someone with the top ring open at (400, 300), whose click has opened Edit at (480, 300).
pub fn User.clicked_into_edit() -> User {
  var user = User.opened_at(400.0, 300.0)
  expect user.click(480.0, 300.0) == :pending
  user
}

// Returns someone who has pressed, and is holding the button down.
pub fn User.pressed(take menu: Menu = editor(), x: F64 = 400.0, y: F64 = 300.0) -> User {
  var user = User(menu)
  user.press(x, y)
  user
}

// Returns someone who has pressed, and waited for the top ring.
pub fn User.in_ring(take menu: Menu = editor(), x: F64 = 400.0, y: F64 = 300.0) -> User {
  var user = User.pressed(menu, x, y)
  user.pause()
  user
}

pub fn User.sample(self) -> Sample { Sample(@at.x, @at.y, @now) }

// Sends one sample.
pub fn User.move_to(edit self, x: F64, y: F64, after: Duration = 8ms) {
  @at = Point { x, y }
  @now += after
  @menu.move_to(@sample())
}

// Goes in a straight line, with a sample every `step` pixels.
pub fn User.draw_to(edit self, x: F64, y: F64, step: F64 = 4.0) {
  to = Point { x, y }
  while @at != to { @step_toward(to, step) }
}

pub fn User.step_toward(edit self, to: Point, step: F64 = 4.0) {
  left = @at.distance_to(to)
  next = if left <= step { to } else { @at + (to - @at) * (step / left) }
  @move_to(next.x, next.y)
}

pub fn User.draw_through(edit self, corners: [(F64, F64)]) {
  for (x, y) in corners { @draw_to(x, y) }
}

// Goes in a straight line, by its direction and its length.
pub fn User.go(edit self, degrees: F64, length: F64) {
  to = @at + offset(degrees, length)
  @draw_to(to.x, to.y)
}

// Sends a sample at each point.
pub fn User.follow(edit self, points: [Point]) {
  for point in points { @move_to(point.x, point.y) }
}

// Draws to a point, and pauses there.
pub fn User.pause_at(edit self, x: F64, y: F64) {
  @draw_to(x, y)
  @pause()
}

// There's no move before it, as with a finger.
pub fn User.press(edit self, x: F64, y: F64, after: Duration = 1s) {
  @at = Point { x, y }
  @now += after
  @menu.press(@sample(), @screen)
}

pub fn User.release(edit self) -> Outcome { @menu.release(@sample()) }

pub fn User.click(edit self, x: F64, y: F64, after: Duration = 1s) -> Outcome {
  @press(x, y, after)
  @release()
}

// Presses on the first point, draws through the others and releases.
pub fn User.drag(edit self, points: [(F64, F64)]) -> Outcome {
  @press(points[0].0, points[0].1)
  @draw_through(points[1..])
  @release()
}

// Presses on the first point, sends a sample at each of the others and releases.
pub fn User.flick(edit self, points: [Point]) -> Outcome {
  @press(points[0].x, points[0].y)
  @follow(points[1..])
  @release()
}

pub fn User.wait(edit self, time: Duration) {
  @now += time
  @menu.tick(@now)
}

// Keeps still for longer than the default pause.
pub fn User.pause(edit self) { @wait(400ms) }

// Puts the real pointer somewhere, as a program can.
pub fn User.warp_to(edit self, to: Point) {
  @at = to
  @menu.warp_to(@sample())
}

// Presses some keys, and returns what the last one did. Those before it have to decide nothing.
pub fn User.keys(edit self, keys: [MenuKey]) -> Outcome {
  for key in keys[..keys.size - 1] { expect @menu.press_key(key) == :pending }
  @menu.press_key(keys[keys.size - 1])
}

pub fn User.view(self) -> View { @menu.view() else panic("the menu is open") }

// Returns the open rings' centers, outermost first.
pub fn User.centers(self) -> List<(F64, F64)> {
  view = @menu.view() else return []
  view.rings.map(ring => (ring.center.x, ring.center.y))
}

pub fn User.highlighted(self) -> Text? { @view().highlighted?.id }

pub fn User.last_ring(self) -> Ring { @view().rings.last() else panic("a ring is open") }

// Returns where the hand has to go to bring the drawn pointer to a point of the view.
pub fn User.hand_for(self, drawn: Point) -> Point { @at + (drawn - @view().pointer) }
