// A release on a center chooses nothing.

import ./helpers/user { User }

test "releasing at the center of any open ring chooses nothing" {
  var user = User.pressed()
  user.go(90.0, 70.0)
  user.pause()
  user.go(180.0, 70.0)
  user.pause()
  (degrees, distance) = each((90.0, 0.0), (90.0, 19.0), (0.0, 70.0), (315.0, 99.0))
  user.go(degrees, distance)
  expect user.release() == :canceled
}

// Edit opens well before the stroke's first corner.
test "a release on the center that a pause went back to chooses nothing" {
  var user = User.pressed()
  user.pause_at(460.0, 300.0)
  user.draw_to(500.0, 330.0)
  user.pause_at(500.0, 430.0)
  user.pause_at(450.0, 310.0)
  expect user.centers().size == 2 and user.highlighted() is none
  expect user.release() == :canceled
}
