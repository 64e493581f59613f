// The reach, which limits how far the pointer is from the last ring's center, and how long a leg
// is.

import markingmenu { Item, Menu, Options, Outcome, Point, Ring, command, submenu }
import random
import ./helpers/hand { random_point }
import ./helpers/menus { command_ids, editor, random_tree }
import ./helpers/shapes { Stop, is_clean_for, stop_at, wedge_under }
import ./helpers/user { User }

fn with_reach(stays_open: Bool = false) -> Menu { editor(Options { stays_open, reach: 200.0 }) }

// Expects that these rings are showing with nothing highlighted, and that a release closes them.
fn User.expect_dismissal(edit self, centers: [(F64, F64)]) {
  expect @centers() == centers and @highlighted() is none
  expect @release() == :canceled and not @menu.is_open()
}

test "exactly the reach is within it, and any further isn't" {
  var user = User.in_ring(with_reach())
  user.draw_to(400.0, 100.0)
  var further = copy user
  expect user.highlighted() == "save" and user.release() == :chosen("save")
  further.draw_to(400.0, 99.999)
  further.expect_dismissal([(400.0, 300.0)])
}

test "a release out of reach is canceled" {
  var user = User.in_ring(with_reach())
  user.draw_to(400.0, 60.0)
  user.expect_dismissal([(400.0, 300.0)])
}

test "with no reach, a wedge goes outward forever" {
  var user = User.in_ring()
  user.move_to(400.0, each(60.0, -1e15))
  expect user.highlighted() == "save" and user.release() == :chosen("save")
}

test "coming back within reach highlights as usual" {
  var user = User.in_ring(with_reach())
  user.draw_to(400.0, 60.0)
  user.draw_to(400.0, 220.0)
  expect user.highlighted() == "save" and user.release() == :chosen("save")
}

test "out of reach, neither a pause nor a release opens a submenu" {
  var user = User.in_ring(with_reach(stays_open: each(false, true)))
  user.draw_to(640.0, 300.0)
  expect user.menu.next_tick() is none
  user.pause()
  user.expect_dismissal([(400.0, 300.0)])
}

test "the reach is from the last ring's center, and not from the press" {
  var user = User.in_ring(with_reach())
  user.pause_at(480.0, 300.0)
  user.draw_to(480.0, each(110.0, 100.0))
  var further = copy user
  expect user.release() == :chosen("copy")
  further.draw_to(480.0, 60.0)
  further.expect_dismissal([(400.0, 300.0), (480.0, 300.0)])
}

test "a disabled item, a tie and a gap are all canceled out of reach" {
  var user = User.in_ring(with_reach())
  user.menu.set_enabled("undo", false)
  (x, y) = each((160.0, 300.0), (492.0, 78.0), (230.0, 470.0))
  user.draw_to(x, y)
  user.expect_dismissal([(400.0, 300.0)])
}

test "a ring that has slid at the screen's edge has the same reach" {
  var user = User.in_ring(with_reach(), x: 795.0)
  user.draw_to(645.0, 300.0)
  var further = copy user
  expect user.release() == :chosen("undo")
  further.draw_to(555.0, 300.0)
  further.expect_dismissal([(680.0, 300.0)])
}

test "a warp uses up none of the reach" {
  var user = User.in_ring(with_reach(), x: 795.0)
  user.warp_to(user.view().pointer)
  user.draw_to(480.0, 300.0)
  expect user.highlighted() == "undo"
  user.draw_to(479.0, 300.0)
  user.expect_dismissal([(680.0, 300.0)])
}

test "a drag from the last ring's center has the same reach" {
  var user = User(with_reach(stays_open: true))
  expect user.click(400.0, 300.0) == :pending
  var nearer = copy user
  expect user.drag([(400.0, 300.0), (160.0, 300.0)]) == :canceled and not user.menu.is_open()
  expect nearer.drag([(400.0, 300.0), (220.0, 300.0)]) == :chosen("undo")
}

test "other drags, clicks and keys ignore the reach" {
  var user = User.opened_at(400.0, 300.0, with_reach(stays_open: true))
  expect user.drag([(320.0, 300.0), (100.0, 300.0)]) == :pending and user.centers().size == 1
  expect user.click(510.0, 300.0) == :pending and user.centers().size == 2

  // This is in the top ring, and 210 pixels from Edit's center.
  expect user.click(300.0, 300.0) == :pending and user.centers().size == 1
  user.move_to(0.0, 0.0)
  expect user.keys([:toward(:north), :enter]) == :chosen("save")
}

test "a pause on an earlier ring's center goes back, though it's out of the last ring's reach" {
  var user = User.in_ring(with_reach())
  for (x, y) in [(560.0, 300.0), (560.0, 460.0)] { user.pause_at(x, y) }

  user.draw_to(400.0, 300.0)
  expect user.centers().size == 3
  user.pause()
  user.draw_to(320.0, 300.0)
  expect user.centers().size == 1 and user.release() == :chosen("undo")
}

test "a quick stroke has the reach of its last corner, as it would with rings" {
  var user = User(with_reach(stays_open: each(false, true)))
  expect user.drag([(400.0, 300.0), (400.0, 100.0)]) == :chosen("save")
  expect user.drag([(400.0, 300.0), (400.0, 60.0)]) == :canceled
  expect user.drag([(400.0, 300.0), (480.0, 300.0), (480.0, 100.0)]) == :chosen("copy")
  expect user.drag([(400.0, 300.0), (480.0, 300.0), (480.0, 60.0)]) == :canceled
  expect user.drag([(400.0, 300.0), (640.0, 300.0)]) == :canceled and not user.menu.is_open()
}

test "a quick stroke that ties is refused within reach of its corner, and canceled beyond it" {
  var user = User(with_reach())
  expect user.drag([(400.0, 300.0), (580.0, 300.0), (637.0, 439.0)]) is :ambiguous(_, _)
  expect user.drag([(400.0, 300.0), (580.0, 300.0), (672.0, 522.0)]) == :canceled
}

fn after_slip(take menu: Menu, pause: Duration) -> User {
  var user = User.in_ring(menu)
  user.draw_to(700.0, 300.0)
  user.wait(pause)
  user.draw_to(700.0, 275.0)
  user
}

test "a corner that's out of reach opens no submenu" {
  pause = each(0s, 400ms)
  var user = after_slip(with_reach(), pause), unlimited = after_slip(editor(), pause)
  user.expect_dismissal([(400.0, 300.0)])
  expect unlimited.release() == :chosen("copy")
}

// The last ends within reach of the top ring, in the wedge of Print.
const long_strokes: List<List<(F64, F64)>> = [
  [(640.0, 300.0), (640.0, 220.0)],
  [(480.0, 540.0), (540.0, 600.0)],
  [(620.0, 300.0), (620.0, 380.0), (490.0, 250.0)],
]

test "a clean stroke with any leg that's longer than the reach is canceled, wherever it pauses" {
  var user = User.pressed(with_reach(stays_open: each(false, true)))
  user.wait(each(0s, 400ms))
  for (x, y) in [(480.0, 300.0)] + long_strokes[each(0..long_strokes.size)] {
    user.draw_to(x, y)
    user.wait(each(0s, 400ms))
  }

  expect user.highlighted() is none and user.release() == :canceled and not user.menu.is_open()
}

test "a stroke can end far from the press, if each leg is within the reach" {
  var user = User.pressed(with_reach())
  user.wait(each(0s, 400ms))
  length = each(190.0, 200.0)
  for y in [300.0, 300.0 - length] { user.draw_to(400.0 + length, y) }
  expect user.release() == :chosen("copy")
}

test "a first pause opens the rings that a stroke has passed through, up to a long leg" {
  var user = User.pressed(with_reach())
  for (x, y) in [(480.0, 300.0), (480.0, 540.0)] { user.draw_to(x, y) }
  user.pause_at(540.0, 600.0)
  user.expect_dismissal([(400.0, 300.0), (480.0, 300.0)])
}

test "coming back from beyond a submenu highlights as usual, and a pause opens it" {
  var user = User.in_ring(with_reach())
  user.draw_to(700.0, 300.0)
  var other = copy user
  user.draw_to(457.0, 243.0)
  expect user.highlighted() == "print" and user.release() == :chosen("print")
  other.pause_at(480.0, 300.0)
  other.draw_to(480.0, 220.0)
  expect other.release() == :chosen("copy")
}

test "coming back highlights as usual, though it heads between two of a submenu's items" {
  edits = [command("copy", "", :north), command("cut", "", :northwest)]
  items = [submenu("edit", "", edits, :east), command("print", "", :northeast)]
  var user = User.in_ring(Menu(items, Options { reach: 200.0 }))
  user.draw_to(610.0, 300.0)
  user.draw_to(568.0, 199.0)
  expect user.highlighted() == "print" and user.release() == :chosen("print")
}

test "a quick stroke with a long leg is canceled even if it ties or fits nothing" {
  var user = User(with_reach())
  expect user.drag([(400.0, 300.0), (640.0, 300.0), (697.0, 439.0)]) == :canceled
  expect user.drag([(400.0, 300.0), (700.0, 300.0), (457.0, 243.0)]) == :canceled
  expect user.drag([(400.0, 300.0), (250.0, 300.0), (550.0, 300.0)]) == :canceled
  expect user.drag([(400.0, 300.0), (590.0, 300.0), (457.0, 270.0)]) == :missed
}

// Edit opens 30 pixels short of the corner. From there, the first stroke ends out of reach and the
// second within it, and from the corner it's the other way round.
test "a pause partway along a leg doesn't change whether a clean stroke is within reach" {
  (x, y, outcome) = each((540.0, 105.0, Outcome.chosen("copy")), (480.0, 101.0, Outcome.canceled))
  var user = User.in_ring(with_reach()), expert = User(with_reach())
  expect expert.drag([(400.0, 300.0), (510.0, 300.0), (x, y)]) == outcome
  user.pause_at(480.0, 300.0)
  user.draw_to(510.0, 300.0)
  user.draw_to(x, y)
  expect user.centers() == [(400.0, 300.0), (510.0, 300.0)] and user.release() == outcome
}

test "a pause just out of reach doesn't open a submenu as the pointer comes back" {
  var user = User.pressed(with_reach())
  if each(false, true) { user.pause() }
  user.pause_at(each(601.0, 604.0), 300.0)
  user.draw_to(600.0, 300.0)
  has_paused = each(false, true)
  if has_paused { user.pause() }
  user.draw_to(480.0, 300.0)
  expect user.centers().size == if has_paused { 2 } else { 1 }
}

// This is a clean stroke for Plain, and it ends on Edit.
test "a pause opens no submenu while a clean stroke has a long leg, even within reach" {
  var user = User.in_ring(with_reach())
  for (x, y) in [(640.0, 300.0), (640.0, 400.0)] { user.draw_to(x, y) }
  user.pause_at(560.0, 320.0)
  user.expect_dismissal([(400.0, 300.0)])
}

// From the press, these legs lead to Paste, which is no command.
test "a long leg toward a submenu doesn't cancel a stroke that ends in the last ring's reach" {
  var user = User.in_ring(with_reach()), expert = User(with_reach())
  user.pause_at(480.0, 300.0)
  for (x, y) in [(640.0, 300.0), (640.0, 380.0)] { user.draw_to(x, y) }
  expect user.centers() == [(400.0, 300.0), (480.0, 300.0)] and user.highlighted() == "clear"
  expect user.release() == :chosen("clear")
  expect expert.drag([(400.0, 300.0), (640.0, 300.0), (640.0, 380.0)]) == :canceled
}

// The leg that's drawn is within the reach in the first case, and longer in the second.
test "after going back, the first leg is measured from the ring's center" {
  (back, corner, outcome) =
    each((415.0, 610.0, Outcome.canceled), (385.0, 590.0, Outcome.chosen("copy")))
  var user = User.in_ring(with_reach())
  user.draw_to(330.0, 300.0)
  user.pause_at(back, 300.0)
  for y in [300.0, 220.0] { user.draw_to(corner, y) }
  expect user.release() == outcome
}

// Checks what a pause and a release would do now against the picture.
fn User.check_reach(self, reach: F64, tree: [Item], stops: [Stop]) {
  (view, ring) = (@view(), @last_ring())
  var (pauser, releaser) = (copy self, copy self)
  for at in 1..view.rings.size {
    expect view.rings[at - 1].center.distance_to(view.rings[at].center) <= reach
  }

  outcome = releaser.release()
  if ring.center.distance_to(view.pointer) > reach {
    expect view.highlighted is none and outcome == :canceled and not releaser.menu.is_open()
    pauser.wait(1s)
    expect pauser.view().rings.size <= view.rings.size and pauser.highlighted() is none
  } else if view.rings.all(open => open.center.distance_to(view.pointer) > 20.0) {
    if outcome == :canceled {
      // Only a clean stroke with a long leg is dismissed within reach.
      expect view.highlighted is none
        and command_ids(tree).any(id => is_clean_for(@menu, stops, id))
      expect stops.any(a => stops.any(b => a.at.distance_to(b.at) > reach))
    } else if outcome is not :ambiguous(_, _) {
      under = wedge_under(Ring { ..ring, outer_radius: reach }, view.pointer)
      expect view.highlighted == under
    }
  }
}

test "any stroke or drag is dismissed just where the picture has it out of reach" (seed: u32) {
  var rng = random.new(seed)
  reach = 120.0 + 100.0 * rng.float()
  tree = random_tree(3, "", edit rng)
  var user = User.on_random_screen(tree, edit rng, reach)
  var at = Point { x: user.screen.right * rng.float(), y: user.screen.bottom * rng.float() }
  if rng.chance(0.5) {
    expect user.click(at.x, at.y) == :pending
    at = user.last_ring().center
  }

  user.press(at.x, at.y)
  user.wait(1s)
  var stops: List<Stop> = [stop_at(at, user.view())]
  for _ in 0..8 {
    at = random_point(user.at, 21.0, 260.0, edit rng)
    unwarped = stops[stops.size - 1].at + (at - user.at)
    user.draw_to(at.x, at.y)
    has_paused = rng.chance(0.3)
    if has_paused { user.wait(1s) }
    stops.push(if has_paused { stop_at(unwarped, user.view()) } else { Stop { at: unwarped } })
    if rng.chance(0.2) { user.warp_to(user.view().pointer) }

    user.check_reach(reach, tree, stops)
  }
}
