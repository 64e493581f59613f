// Measures a stroke against the `reach` option, which limits two things. The pointer is "out of
// reach" if it's further than that from the last ring's center, and a leg is "long" if it's longer.
// With no reach, neither happens.

import ./layout { Layout, top_ring }
import ./mark { Hub, are_at_turns, last_center, press_hub }
import ./point { Point }
import ./stroke { Leg, Stroke }

// The view slides the pointer and the ring together, so the screen's edges make no difference.
pub fn is_pointer_out_of_reach(reach: F64?, hubs: [Hub], stroke: Stroke) -> Bool {
  claim result == is_past_reach(reach, hubs, stroke.tip)

  reach is some(most) and hubs.last() is some(hub) and hub.origin.distance_to(stroke.tip) > most
}

// Returns the position of the first ring that a long leg leads to. These legs run from one center
// to the next, so they leave out the one that's still being drawn.
pub fn find_long_leg(reach: F64?, hubs: [Hub]) -> Size? {
  most = try reach
  for at in 1..hubs.size {
    if hubs[at - 1].origin.distance_to(hubs[at].origin) > most { return at }
  }

  none
}

pub fn has_long_leg(reach: F64?, hubs: [Hub]) -> Bool {
  claim result == are_far_apart(reach, hubs)

  find_long_leg(reach, hubs) is not none
}

// Whether a stroke that has opened no ring has a long leg, the last one included. It's measured
// from each ring that it would have opened, since a clean one has to end the same way with rings or
// without.
pub fn quick_stroke_goes_too_far(reach: F64?, layout: Layout, stroke: Stroke) -> Bool {
  claim if mark.read_mark(layout, top_ring, stroke) is :found(fit) {
    every legs in stroke.outlines(layout.depth) {
      if mark.are_at_corners(fit.hubs, legs) { result == is_leg_too_long(reach, stroke, legs) }
    }
  }

  most = reach else return false
  top = [press_hub(stroke)]
  match mark.read_from(layout, top, stroke) {
    :unreadable =>
      stroke.has_leg_longer_than(most, layout.depth) or is_pointer_out_of_reach(reach, top, stroke)
    :found(fit) | :tied(fit, _) => {
      prove every legs in stroke.outlines(layout.depth) {
        if fit.hubs.size == legs.size and are_at_turns(fit.hubs, 0, legs) {
          is_leg_too_long(reach, stroke, legs)
            == (are_far_apart(reach, fit.hubs) or is_past_reach(reach, fit.hubs, stroke.tip))
        }
      } by {
        rings_measure_legs(reach, stroke, legs, fit.hubs)
      }

      has_long_leg(reach, fit.hubs) or is_pointer_out_of_reach(reach, fit.hubs, stroke)
    }
  }
}

// The rest is for the claims, which check the code above against it.

// Whether there's a reach, and a point is further than that from the last of these centers.
pub spec fn is_past_reach(reach: F64?, hubs: [Hub], at: Point) -> Bool {
  most = reach else return false
  hubs.size > 0 and most < hubs[hubs.size - 1].origin.distance_to(at)
}

// Whether there's a reach, and one of these centers is further than that from the one before it.
pub spec fn are_far_apart(reach: F64?, hubs: [Hub]) -> Bool {
  most = reach else return false
  any at in 1..hubs.size { hubs[at - 1].origin.distance_to(hubs[at].origin) > most }
}

// Whether there's a reach, and any of a stroke's legs is longer.
pub spec fn is_leg_too_long(reach: F64?, path: Stroke, legs: [Leg]) -> Bool {
  most = reach else return false
  last_center(path.start, legs).distance_to(path.tip) > most or any at in 1..legs.size {
    last_center(path.start, legs[..at]).distance_to(legs[at].from) > most
  }
}

// With a ring at the press and at each corner, the distances between them are the legs' lengths.
pub proof fn rings_measure_legs(reach: F64?, path: Stroke, legs: [Leg], hubs: [Hub]) {
  require hubs.size == legs.size,
    are_at_turns(hubs, 0, legs),
    identical(hubs.first(), some(press_hub(path)))
  claim is_leg_too_long(reach, path, legs)
    == (are_far_apart(reach, hubs) or is_past_reach(reach, hubs, path.tip))

  prove every at in 1..legs.size {
    identical(hubs[at].origin, legs[at].from)
      and identical(hubs[at - 1].origin, last_center(path.start, legs[..at]))
  }
}
