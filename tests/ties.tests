// Strokes that fit two items equally well, in an open ring. src/mark.tests has ties without one.

import markingmenu { Menu }
import random
import ./helpers/hand { offset, zigzag }
import ./helpers/menus { full_tree }
import ./helpers/user { User }

test "a release between two open wedges is refused" {
  var user = User.in_ring()
  user.go(337.0, 80.0)
  expect user.release() == :ambiguous("open", "save")
}

// Seen from the first ring, this stroke ends on "southeast", which is neither of the two.
test "a zigzag that ties is refused through an open ring too" {
  var user = User.in_ring(Menu(full_tree(2)))
  user.go(180.0, 100.0)
  user.at = user.at + offset(112.0, 150.0)
  expect user.release() == :ambiguous("south east", "south southeast")
}

// The directions are multiples of 22.5 degrees, so each leg is in the middle of a wedge or a strip.
test "a zigzag that ties in any leg is refused through an open ring, if it is without one" {
  set_time_limit(120s)
  menu = Menu(full_tree(3))
  var expert = User(menu), rng = random.new(0), ties = 0
  for _ in 0..5000 {
    legs =
      List.filled_by(2 + rng.below(2), _ => (22.5 * F64(rng.below(16)), 100.0 + 99.0 * rng.float()))
    points = zigzag(legs)
    :ambiguous(a, b) = expert.flick(points) else continue
    if [a, b].any(id => id.words().count() != legs.size) { continue }
    ties += 1
    var user = User.in_ring(menu, points[0].x, points[0].y)
    user.follow(points[1..])
    expect user.release() is :ambiguous(_, _) | :canceled
  }

  expect ties > 300
}

test "a pause after a tie between two submenus highlights what's under the pointer" {
  var user = User.in_ring(Menu(full_tree(2)))
  user.go(67.5, 40.0)
  user.go(135.0, 200.0)
  expect user.highlighted() is none and user.menu.next_tick() is not none
  user.pause()
  expect user.centers().size == 1 and user.menu.next_tick() is none
  expect user.highlighted() == "southeast" and user.release() == :chosen("southeast")
}
