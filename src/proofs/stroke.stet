// Why a straight stretch has no corner.

part of stroke

proof fn real_corners_are_not_straight(stroke: Stroke, legs: [Leg]) {
  require stroke.is_cut_into(legs), stroke.has_real_corners(legs)
  claim stroke.spares_straight_stretches(legs)

  prove every at in 1..legs.size {
    every line: Angle {
      not stroke.is_straight(legs[at - 1].first, legs[at].last, line)
    }
  } by {
    prove stroke.is_corner(legs[at - 1], legs[at])
    one_leg_leaves_the_line(stroke, legs[at - 1], legs[at], line)
  }
}

proof fn one_leg_leaves_the_line(stroke: Stroke, before: Leg, after: Leg, line: Angle) {
  require stroke.is_corner(before, after)
  claim not (stroke.is_along(before, line) and stroke.is_along(after, line))

  turn = angle.gap(before.heading, after.heading)
  (first, second) = (angle.gap(before.heading, line), angle.gap(after.heading, line))

  // One of the legs is at least half the turn away from the line.
  prove turn <= 2 * first or turn <= 2 * second
  tilt_is_too_large(turn, first, 2.0 * stroke.dead_zone / before.length)
  tilt_is_too_large(turn, second, 2.0 * stroke.dead_zone / after.length)
}

proof fn tilt_is_too_large(turn: Angle, tilt: Angle, shortness: F64) {
  claim if turn <= 2 * tilt
      and angle.degrees(turn) >= 15.0
      and angle.degrees(turn) >= 15.0 * shortness {
    not (angle.degrees(tilt) <= 7.4 or angle.degrees(tilt) <= 7.4 * shortness)
  }
}

pub proof fn line_is_one_leg(stroke: Stroke, legs: [Leg]) {
  require stroke.is_line_since(0), stroke.is_cut_into(legs), stroke.spares_straight_stretches(legs)
  claim legs.size == 1
}
