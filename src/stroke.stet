// The path of the pointer, and the corners in it. A Stroke knows nothing about time, so nothing
// that's read from one can depend on how fast it was drawn.

import ./angle { Angle }
import ./point { Point }

pub type Stroke {
  pub readonly start: Point,
  pub readonly tip: Point,
  // The distance from the start within which nothing is chosen. It's also the unit for the other
  // distances, so that they all follow the screen's resolution.
  pub readonly dead_zone: F64,
  // The path so far, without the tremors. The last point is always the tip, and the others stay.
  pub readonly points: List<Point>,
  // The length of the path, and the furthest that it has been from the start.
  length: F64,
  reach: F64,
} where points.size >= 2

// A piece of a stroke between two corners. `bow` is the furthest that it strays from straight.
pub data Leg { from: Point, heading: Angle, length: F64, bow: F64 }

// Points are kept this many dead zones apart.
const spacing = 0.1

// The least turn that's a corner, in degrees. Much more, and a hurried hand's corners are missed.
const least_turn = 15.0

// A waver tilts a short leg more than a long one, so beside a leg that's under this many dead zones
// the least turn grows in proportion. That keeps it above any turn that can be drawn within 0.075
// dead zones of a straight line.
const steady_length = 2.0

// A leg that bows by no more than this many dead zones is as straight as a hand can draw.
const straight_bow = 0.075

pub fn Stroke.new(start: Point, dead_zone: F64) -> Stroke {
  Stroke { start, tip: start, dead_zone, points: [start, start], length: 0.0, reach: 0.0 }
}

pub fn Stroke.extend(edit self, to: Point) {
  claim identical((@start, @dead_zone, @tip), (old @start, old @dead_zone, to))

  @tip = to
  @reach = max(@reach, @start.distance_to(to))
  @points[@points.size - 1] = to
  step = @points[@points.size - 2].distance_to(to)
  if step >= spacing * @dead_zone {
    @length += step
    @points.push(to)
  }
}

// `extend` as a value, for claims.
pub fn Stroke.extended(take self, to: Point) -> Stroke {
  @extend(to)
  self
}

pub fn Stroke.ends_near(self, center: Point) -> Bool { center.distance_to(@tip) <= @dead_zone }

// Returns the stroke as one leg, then as two, and so on, each time cutting it at the sharpest
// corner that's left. Which of these was meant depends on the menu, since a rounded corner can look
// like a leg, and a short leg like a slip of the hand. An outline that cuts a straight stretch is
// left out.
pub fn Stroke.outlines(self, most_legs: Size) -> List<List<Leg>> {
  claim every legs in result { bends_throughout(legs) }

  var found = List<List<Leg>>()
  if @ends_near(@start) or @is_scribble(most_legs) { return found }

  var ends: List<Size> = [0, @points.size - 1]
  loop {
    decreases most_legs - ends.size

    if not @turns_back(ends) {
      legs = List.filled_by(ends.size - 1, at => leg_of(@points[ends[at]..=ends[at + 1]]))
      if @has_real_corners(legs) { found.push(legs) }
    }

    if ends.size > most_legs { break }
    corners = List.filled_by(ends.size - 1, at => @sharpest_corner(ends[at], ends[at + 1]))
    cut = corners.filter_map(corner => corner).max_by(corner => corner.detour) else break
    ends.insert(ends.partition_point(end => end < cut.position), cut.position)

    // The earlier cuts were made without knowing of this one, and may now have better places.
    for at in 1..ends.size - 1 { @move_cut(edit ends, at) }
  }

  found
}

// Puts a cut at the sharpest corner between its neighbors.
fn Stroke.move_cut(self, edit ends: List<Size>, at: Size) {
  corner = @sharpest_corner(ends[at - 1], ends[at + 1]) else return
  was = replace(edit ends[at], corner.position)
  if was == corner.position or at == 1 { return }

  // Cuts stay a dead zone apart, so this one may have been keeping the one before from its corner.
  // That one only moves if it leaves a straight leg, or a rounded corner would be made into a leg.
  earlier = @sharpest_corner(ends[at - 2], ends[at]) else return
  if leg_of(@points[earlier.position..=ends[at]]).bow <= straight_bow * @dead_zone {
    ends[at - 1] = earlier.position
  }
}

// Whether each leg's heading is at least 15 degrees from that of the one before it.
spec fn bends_throughout(legs: [Leg]) -> Bool {
  every at in 1..legs.size {
    angle.degrees(angle.gap(legs[at - 1].heading, legs[at].heading)) >= 15.0
  }
}

// No leg is longer than twice the reach, so this path is at least twice as long as its legs would
// be. Ruling it out at once keeps a sample cheap, however long someone wanders in a ring.
fn Stroke.is_scribble(self, most_legs: Size) -> Bool { @length > 4.0 * @reach * F64(most_legs) }

// Whether a leg goes back to where the one before it began. That's a change of mind and not a
// corner.
fn Stroke.turns_back(self, ends: [Size]) -> Bool {
  for at in 1..ends.size - 1 {
    center = @points[ends[at - 1]]
    leg = @points[ends[at]..=ends[at + 1]]
    if leg.any(point => point.distance_to(center) <= @dead_zone) { return true }
  }

  false
}

// Whether each leg turns far enough from the one before it to be another choice.
fn Stroke.has_real_corners(self, legs: [Leg]) -> Bool {
  claim if result { bends_throughout(legs) }

  for at in 1..legs.size {
    (before, after) = (legs[at - 1], legs[at])
    turn = angle.degrees(angle.gap(before.heading, after.heading))
    shortness = steady_length * @dead_zone / min(before.length, after.length)
    if not (turn >= least_turn and turn >= least_turn * shortness) { return false }
  }

  true
}

fn leg_of(piece: [Point]) -> Leg {
  (from, to) = (piece[0], piece[piece.size - 1])
  var bow = 0.0
  for point in piece { bow = max(bow, point.distance_to_line(from, to)) }

  // A hand rounds its corners, so the heading is taken from the middle of the leg.
  length = from.distance_to(to)
  middle_from = piece.last_where(point => point.distance_to(from) <= length / 5.0) else from
  middle_to = piece.first_where(point => point.distance_to(to) <= length / 5.0) else to
  Leg { from, heading: middle_from.heading_to(middle_to), length, bow }
}

// `detour` is the distance that going by way of the corner adds.
type Corner { position: Size, detour: F64 }

// The point with the longest detour is always a true corner of a zigzag. The one that's furthest
// from the straight line may not be, as in the bottom of a U.
fn Stroke.sharpest_corner(self, first: Size, last: Size) -> Corner? {
  (from, to) = (@points[first], @points[last])
  direct = from.distance_to(to)
  var best: Corner? = none
  for position in first..last {
    (before, after) = (from.distance_to(@points[position]), to.distance_to(@points[position]))
    if before <= @dead_zone or after <= @dead_zone { continue }
    detour = before + after - direct
    if detour > (best?.detour else 0.0) { best = Corner { position, detour } }
  }

  best
}
