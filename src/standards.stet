// Says how well a stroke's legs are drawn. A stroke meets a standard if all its legs do.

import ./angle { Angle }
import ./stroke { Leg }

pub type Standard =
  // This is for README.md's limits, and every stroke within them is even. Each leg is straight or
  // one gentle curve. Its length and aim get more room than README.md gives, since a corner isn't
  // found exactly where it was drawn.
  | even
  // This is for a slightly rougher hand, to which README.md promises nothing. Each leg is fairly
  // straight, well aimed and long enough. It can't have an even leg's room, or a hurried hand would
  // be misread more often.
  | tidy
  // This is README.md's margin, for aim and shape. The other two let in strokes that are rougher
  // than it allows, and this one rules them out.
  | in_margin

// Which of the standards some legs all meet.
pub data Standards { is_even: Bool, is_tidy: Bool, is_in_margin: Bool }

pub const all_met = Standards { is_even: true, is_tidy: true, is_in_margin: true }
pub const none_met = Standards { is_even: false, is_tidy: false, is_in_margin: false }

// A reading only competes with those of its own grade. Even outranks tidy, since several even legs
// can pass for a tidy one.
pub fn Standards.grade(self) -> Int {
  if @is_even { 2 } else if @is_tidy { 1 } else { 0 }
}

// Whether the legs are even or tidy. That's enough to beat a rougher reading, and to move the rings
// to a new corner.
pub fn Standards.is_graded(self) -> Bool { @is_even or @is_tidy }

// Whether they're clean as README.md means it, by its limits and their margin. It takes this to
// overrule what a pause has shown.
pub fn Standards.is_clean(self) -> Bool { @is_graded() and @is_in_margin }

// An even leg may have lost a little at each end.
const even_length = 1.25

// Returns how many degrees off an even leg may be. Beside a curve, a gentle corner may be found
// well along the leg, which tilts it.
fn even_miss(leg: Leg) -> F64 { min(17.5, 11.5 + 150.0 * leg.bow / leg.length) }

// A tidy leg bows by no more than this many dead zones, and is no more than 11.25 degrees off. The
// bow doesn't grow with the leg, so that a tidy stroke can't pass through the wrong wedge.
const tidy_bow = 0.4
const tidy_miss = angle.eighth_turn / 4

// It's also this many dead zones long. The corner before a shorter one is hard to place, and would
// nudge an open ring just as the pointer left its center.
const tidy_length = 1.5

// A leg that's in the margin is no more than this many degrees off.
const margin_miss = 15.0

// Returns the standards that are still met after another leg, which is `miss` off its item.
pub fn Standards.after(self, leg: Leg, miss: Angle, dead_zone: F64) -> Standards {
  claim result.is_even == (@is_even and leg_meets(leg, miss, dead_zone, :even))
  claim result.is_tidy == (@is_tidy and leg_meets(leg, miss, dead_zone, :tidy))
  claim result.is_in_margin == (@is_in_margin and leg_meets(leg, miss, dead_zone, :in_margin))

  Standards {
    is_even: @is_even
      and leg.is_shape_even
      and leg.length >= even_length * dead_zone
      and angle.degrees(miss) <= even_miss(leg),
    is_tidy: @is_tidy
      and leg.bow <= tidy_bow * dead_zone
      and leg.length >= tidy_length * dead_zone
      and miss <= tidy_miss,
    is_in_margin: @is_in_margin and leg.is_shape_in_margin and angle.degrees(miss) <= margin_miss,
  }
}

// The same standards in plain numbers, for the claims to check the code against.
pub spec fn leg_meets(leg: Leg, miss: Angle, dead_zone: F64, standard: Standard) -> Bool {
  match standard {
    :even => leg.is_shape_even
      and leg.length >= 1.25 * dead_zone
      and angle.degrees(miss) <= min(17.5, 11.5 + 150.0 * leg.bow / leg.length)
    :tidy =>
      miss <= angle.full_turn / 32 and leg.length >= 1.5 * dead_zone and leg.bow <= 0.4 * dead_zone
    :in_margin => leg.is_shape_in_margin and angle.degrees(miss) <= 15.0
  }
}
