// The path of the pointer, and the corners in it. A Stroke knows nothing about time, so nothing
// that's read from one can depend on how fast it was drawn.

part proofs/stroke

import ./angle { Angle }
import ./point { Point }

pub type Stroke {
  pub readonly start: Point,
  pub readonly tip: Point,
  // The distance from the start within which nothing is chosen. It's also the unit for the other
  // distances, so that they all follow the screen's resolution.
  pub readonly dead_zone: F64,
  // The path so far, without the tremors. The last point is always the tip, and the others stay.
  pub readonly points: List<Point>,
  // The position of the point from which it's read. What comes before that is only a trail.
  pub readonly first: Size,
  // The length of the path from there in whole strides, and its greatest distance from there.
  length: F64,
  furthest: F64,
  // The position of the point at which the latest stride began.
  stride_start: Size,
} where first <= stride_start and stride_start < points.size - 1
  claim identical(@points[0], @start) and identical(@points[@points.size - 1], @tip)

// A piece of a stroke between two corners. `first` and `last` are their positions among its points,
// and `bow` is the furthest that it strays from straight.
pub data Leg {
  first: Size,
  last: Size,
  from: Point,
  heading: Angle,
  length: F64,
  bow: F64,
  // The part of two standards that doesn't depend on the menu (see standards.stet). An even shape
  // is straight or one gentle curve, and one that's in the margin bends no more than README.md
  // allows.
  is_shape_even: Bool,
  is_shape_in_margin: Bool,
}

// Points are kept this many dead zones apart.
const spacing = 0.1

// The path is measured in strides of over this many dead zones. That's wider than a resting hand
// trembles, so no amount of trembling makes it longer.
const stride = 0.5

// The least turn that's a corner, in degrees. Much more, and a hurried hand's corners are missed.
const least_turn = 15.0

// A waver tilts a short leg more than a long one, so beside a leg that's under this many dead zones
// the least turn grows in proportion. That keeps it above any turn that can be drawn within 0.075
// dead zones of a straight line.
const steady_length = 2.0

// A leg that bows by no more than this many dead zones is as straight as a hand can draw.
const straight_bow = 0.075

// An even leg bows by no more than this many dead zones, and strays by no more than this many from
// its curve. Most of that is room for a corner that's found up to `spacing` from where it was
// drawn.
const even_bow = 0.3
const even_wobble = 0.11

// Apart from its corners, a leg that's in the margin bows by no more than this many dead zones. It
// also turns by no more than this many degrees, at any point that's this many dead zones from both
// ends. The tightest clean curve turns by 15.2, and whole pixels add a few more.
const margin_bow = 0.25
const margin_turn = 20.0
const margin_arm = 0.75

pub fn Stroke.new(start: Point, dead_zone: F64) -> Stroke {
  Stroke {
    start,
    tip: start,
    dead_zone,
    points: [start, start],
    first: 0,
    length: 0.0,
    furthest: 0.0,
    stride_start: 0,
  }
}

pub fn Stroke.extend(edit self, to: Point) {
  claim identical((@start, @first, @dead_zone, @tip), (old @start, old @first, old @dead_zone, to))

  // The path only grows at its end, and keeps each point that's a tenth of a dead zone from all
  // those of the latest stride.
  spec kept = old @points[..@points.size - 1]
  spec is_kept = every point in kept[old @stride_start..] {
    point.distance_to(to) >= 0.1 * (old @dead_zone)
  }

  claim identical(@points[..], kept + [to] + if is_kept { [to][..] } else { [] })

  @tip = to
  @furthest = max(@furthest, @points[@first].distance_to(to))
  last = @points.size - 1
  is_new = @points[@stride_start..last].all(point => point.distance_to(to) >= spacing * @dead_zone)
  @points[last] = to
  if not is_new { return }

  @points.push(to)
  step = @points[@stride_start].distance_to(to)
  if step > stride * @dead_zone {
    @length += step
    @stride_start = last
  }
}

// `extend` as a value, for claims.
pub fn Stroke.extended(take self, to: Point) -> Stroke {
  @extend(to)
  self
}

// Forgets the path after some position, and is read afresh from the tip.
pub fn Stroke.cut_back(edit self, position: Size) {
  // Nothing is left of what came between.
  spec kept = (old @points).first_items(position + 1)
  claim identical(@points[..], kept + [@tip, @tip]) and @first == kept.size
  claim identical((@length, @furthest, @stride_start), (0.0, 0.0, @first))
  claim identical((@start, @tip, @dead_zone), (old @start, old @tip, old @dead_zone))

  trail = @points.first_items(position + 1)
  self = Stroke {
    ..self,
    points: trail + [@tip, @tip],
    first: trail.size,
    length: 0.0,
    furthest: 0.0,
    stride_start: trail.size,
  }
}

// Returns the same stroke, as if it had begun somewhere else and been cut back.
pub fn Stroke.started_from(self, start: Point) -> Stroke {
  Stroke {
    ..self,
    start,
    points: [start] + @points,
    first: @first + 1,
    stride_start: @stride_start + 1,
  }
}

// Returns the point from which it's read, which is the start unless it has been cut back.
pub fn Stroke.origin(self) -> Point { @points[@first] }

pub fn Stroke.ends_near(self, center: Point) -> Bool { center.distance_to(@tip) <= @dead_zone }

// Whether any of the points from `first` to `last` is outside a center.
pub fn Stroke.strays_from(self, center: Point, first: Size, last: Size) -> Bool {
  any at, point in @points {
    first <= at <= last and center.distance_to(point) > @dead_zone
  }
}

// Whether the path from some position to the tip wavers no more than a line may. Its ends may both
// be to one side of that line.
pub fn Stroke.is_direct_from(self, position: Size) -> Bool {
  from = @points.get(position) else return false
  from != @tip
    and @points[position..].all(
      point => point.distance_to_line(from, @tip) <= 2.0 * straight_bow * @dead_zone
    )
}

// Returns the position of the last point that will stay.
pub fn Stroke.last_kept(self) -> Size { @points.size - 2 }

// Whether the stroke has a corner at one position, going by just the points from `first` to `last`.
pub fn Stroke.turns_at(self, first: Size, corner: Size, last: Size) -> Bool {
  claim if result {
    every since in 0..=first { not @is_line_since(since) }
  }

  if not (@is_piece(first, corner) and @is_piece(corner, last)) { return false }
  (before, after) = (@leg(first, corner), @leg(corner, last))
  if not @is_corner(before, after) { return false }
  prove every line: Angle { not (@is_along(before, line) and @is_along(after, line)) } by {
    one_leg_leaves_the_line(self, before, after, line)
  }

  true
}

// Whether any leg is longer than this, when the stroke is cut at every corner. A scribble has none.
pub fn Stroke.has_leg_longer_than(self, length: F64, most_legs: Size) -> Bool {
  if @is_scribble(most_legs) { return false }
  var pieces: List<(Size, Size)> = [(@first, @points.size - 1)]
  while pieces.pop() is some((first, last)) {
    invariant every piece in pieces { piece.0 <= piece.1 < @points.size }

    if @sharpest_corner(first, last) is some(corner) and @turns_at(first, corner.position, last) {
      pieces.extend([(first, corner.position), (corner.position, last)])
    } else if @points[first].distance_to(@points[last]) > length {
      return true
    }
  }

  false
}

// Returns the stroke as one leg, then as two, and so on, each time cutting it at the sharpest
// corner that's left. Which of these was meant depends on the menu, since a rounded corner can look
// like a leg, and a short leg like a slip of the hand. An outline that cuts a straight stretch is
// left out.
pub fn Stroke.outlines(self, most_legs: Size) -> List<List<Leg>> {
  claim every legs in result { bends_throughout(legs) }
  claim every legs in result { @is_cut_into(legs) and @has_real_corners(legs) }

  claim if @ends_near(@origin()) { result.is_empty() }
  claim every legs in result { @spares_straight_stretches(legs) }

  // Unless the stroke ends at its origin or is a scribble, it's always offered as one leg.
  claim @ends_near(@origin())
    or @is_scribble(most_legs)
    or (result.size > 0 and result[0].size == 1)

  var found = List<List<Leg>>()
  if @ends_near(@origin()) or @is_scribble(most_legs) { return found }

  var ends: List<Size> = [@first, @points.size - 1]
  loop {
    invariant if found.is_empty() { ends.size == 2 } else { found[0].size == 1 }
    decreases most_legs - ends.size

    if @outline(ends) is some(legs) {
      proof real_corners_are_not_straight(self, legs)
      found.push(legs)
    }

    if ends.size > most_legs or not @add_cut(edit ends) { break }
  }

  found
}

// Returns the legs between some cuts, if each cut is a corner.
fn Stroke.outline(self, ends: [Size]) -> List<Leg>? {
  proved require @are_ends(ends)
  claim if ends.size == 2 { result is not none }
  claim if result is some(legs) {
    legs.size == ends.size - 1
      and @is_cut_into(legs)
      and @has_real_corners(legs)
      and bends_throughout(legs)
  }

  if @turns_back(ends) { return none }
  var legs = List<Leg>()
  for at in 1..ends.size {
    // The legs so far are the pieces between the cuts so far.
    invariant legs.size == at - 1 and every n, leg in legs {
      leg.first == ends[n] and leg.last == ends[n + 1] and identical(leg, @leg(leg.first, leg.last))
    }

    legs.push(@leg(ends[at - 1], ends[at]))
  }

  if @has_real_corners(legs) { legs } else { none }
}

// Cuts at the sharpest corner that's left, and returns false if there's none.
fn Stroke.add_cut(self, edit ends: List<Size>) -> Bool {
  proved require @are_ends(ends)
  claim if result { @are_ends(ends) and ends.size == old ends.size + 1 }

  var best: (Size, Corner)? = none
  for at in 1..ends.size {
    // The best corner so far is inside the piece that ends at its cut.
    invariant if best is some((next, cut)) {
      0 < next < ends.size
        and @is_piece(ends[next - 1], cut.position)
        and @is_piece(cut.position, ends[next])
    }

    corner = @sharpest_corner(ends[at - 1], ends[at]) else continue
    if best is some((next, cut)) {
      // The curve of a short leg can be sharper than a jog between long ones, so even pieces wait.
      is_even = @leg(ends[at - 1], ends[at]).is_shape_even
      is_best_even = @leg(ends[next - 1], ends[next]).is_shape_even
      is_better = if is_even == is_best_even { corner.detour > cut.detour } else { is_best_even }
      if not is_better { continue }
    }

    best = (at, corner)
  }

  (next, cut) = best else return false
  ends.insert(next, cut.position)

  // The earlier cuts were made without knowing of this one, and may now have better places.
  for at in 1..ends.size - 1 { @move_cut(edit ends, at) }

  true
}

// Whether these legs run from the origin to the tip, each beginning where the one before it ends.
pub spec fn Stroke.is_cut_into(self, legs: [Leg]) -> Bool {
  opaque
  legs.size >= 1
    and legs[0].first == @first
    and legs[legs.size - 1].last == @points.size - 1
    and every at, leg in legs {
      @is_piece(leg.first, leg.last)
        and identical(leg, @leg(leg.first, leg.last))
        and (at == 0 or leg.first == legs[at - 1].last)
    }
}

// Whether two positions are in order, and are over a dead zone apart.
fn Stroke.is_piece(self, first: Int, last: Int) -> Bool {
  0 <= first <= last < @points.size and not @points[first].distance_to(@points[last]) <= @dead_zone
}

spec fn Stroke.are_ends(self, ends: [Size]) -> Bool {
  ends.size >= 2
    and ends[0] == @first
    and ends[ends.size - 1] == @points.size - 1
    and every at in 1..ends.size { @is_piece(ends[at - 1], ends[at]) }
}

// Puts a cut at the sharpest corner between its neighbors.
fn Stroke.move_cut(self, edit ends: List<Size>, at: Size) {
  proved require @are_ends(ends) and 0 < at < ends.size - 1
  claim @are_ends(ends) and ends.size == old ends.size

  corner = @sharpest_corner(ends[at - 1], ends[at + 1]) else return
  was = replace(edit ends[at], corner.position)
  if was == corner.position or at == 1 { return }

  // Cuts stay a dead zone apart, so this one may have been keeping the one before from its corner.
  // That one only moves if it leaves a straight leg, or a rounded corner would be made into a leg.
  earlier = @sharpest_corner(ends[at - 2], ends[at]) else return
  if @leg(earlier.position, ends[at]).bow <= straight_bow * @dead_zone {
    ends[at - 1] = earlier.position
  }
}

// Whether each leg's heading is at least 15 degrees from that of the one before it.
spec fn bends_throughout(legs: [Leg]) -> Bool {
  every at in 1..legs.size {
    angle.degrees(angle.gap(legs[at - 1].heading, legs[at].heading)) >= 15.0
  }
}

// Whether the points from `first` to `last` follow a line: every piece of them that's longer than a
// dead zone heads within 7.4 degrees of it, or proportionally more if it's under two dead zones. A
// waver of 0.075 dead zones to each side tilts no piece by more.
pub spec fn Stroke.is_straight(self, first: Int, last: Int, line: Angle) -> Bool {
  every start in first..=last {
    every end in start..=last {
      if @is_piece(start, end) { @is_along(@leg(start, end), line) }
    }
  }
}

spec fn Stroke.is_along(self, leg: Leg, line: Angle) -> Bool {
  tilt = angle.degrees(angle.gap(leg.heading, line))
  tilt <= 7.4 or tilt <= 7.4 * (2.0 * @dead_zone / leg.length)
}

pub spec fn Stroke.is_line_since(self, first: Int) -> Bool {
  opaque
  any line: Angle { @is_straight(first, @points.size - 1, line) }
}

// Whether no two of these legs are in the same straight stretch.
pub spec fn Stroke.spares_straight_stretches(self, legs: [Leg]) -> Bool {
  opaque
  every at in 1..legs.size {
    every line: Angle { not @is_straight(legs[at - 1].first, legs[at].last, line) }
  }
}

// No leg is longer than twice `furthest`, so this path is at least twice as long as its legs would
// be. Ruling it out at once keeps a sample cheap, however long someone wanders in a ring.
fn Stroke.is_scribble(self, most_legs: Size) -> Bool { @length > 4.0 * @furthest * F64(most_legs) }

// Whether a leg goes back to where the one before it began. That's a change of mind and not a
// corner.
fn Stroke.turns_back(self, ends: [Size]) -> Bool {
  proved require @are_ends(ends)

  for at in 1..ends.size - 1 {
    center = @points[ends[at - 1]]

    // A quick hand can cross the center between two samples.
    for step in ends[at]..ends[at + 1] {
      (from, to) = (@points[step], @points[step + 1])
      if from != to and center.distance_to_line(from, to) <= @dead_zone { return true }
    }
  }

  false
}

// Whether each leg turns far enough from the one before it to be another choice.
fn Stroke.has_real_corners(self, legs: [Leg]) -> Bool {
  claim if result { bends_throughout(legs) }
  claim result == every at in 1..legs.size { @is_corner(legs[at - 1], legs[at]) }

  for at in 1..legs.size {
    if not @is_corner(legs[at - 1], legs[at]) { return false }
  }

  true
}

fn Stroke.is_corner(self, before: Leg, after: Leg) -> Bool {
  turn = angle.degrees(angle.gap(before.heading, after.heading))
  turn >= least_turn
    and turn >= least_turn * (steady_length * @dead_zone / before.length)
    and turn >= least_turn * (steady_length * @dead_zone / after.length)
}

fn Stroke.leg(self, first: Size, last: Size) -> Leg {
  proved require first <= last < @points.size

  spec start = @points[first]
  spec end = @points[last]
  claim result.first == first and result.last == last
  claim identical(result.from, start) and identical(result.length, start.distance_to(end))

  // The bow is the furthest that any point is from the line between the ends.
  spec all = @points[first..=last]
  claim every point in all { not point.distance_to_line(start, end) > result.bow }
  claim if result.bow > 0.0 {
    any point in all { point.distance_to_line(start, end) == result.bow }
  }

  // The heading is from a point within a fifth of the length of one end, to one as near the other.
  claim any a in all {
    any b in all {
      result.heading == a.heading_to(b)
        and (identical(a, start) or a.distance_to(start) <= result.length / 5.0)
        and (identical(b, end) or b.distance_to(end) <= result.length / 5.0)
    }
  }

  piece = @points[first..=last]
  (from, to) = (@points[first], @points[last])
  var bow = 0.0
  for point in piece { bow = max(bow, point.distance_to_line(from, to)) }

  // A hand rounds its corners, so the heading is taken from the middle of the leg.
  length = from.distance_to(to)
  middle_from = piece.last_where(point => point.distance_to(from) <= length / 5.0) else from
  middle_to = piece.first_where(point => point.distance_to(to) <= length / 5.0) else to

  // A short leg has to be nearly straight to be even, or a rounded corner would pass for one.
  is_shape_even = bow <= even_bow * @dead_zone
    and bow <= (length - 0.5 * @dead_zone) / 8.0
    and wobble(piece, from, to) <= even_wobble * @dead_zone
  is_shape_in_margin = bow <= even_bow * @dead_zone and @is_shape_in_margin(first, last)
  Leg {
    first,
    last,
    from,
    heading: middle_from.heading_to(middle_to),
    length,
    bow,
    is_shape_even,
    is_shape_in_margin,
  }
}

// The bow isn't enough to go by, since two short lines at an angle can bow as little as a curve.
fn Stroke.is_shape_in_margin(self, first: Size, last: Size) -> Bool {
  proved require first <= last < @points.size

  // A corner may be found a little way along the leg beside this one, so it's left out.
  var start = first, end = last
  if @first < start < end and not @is_piece(start, start + 1) { start += 1 }
  if start < end < @points.size - 1 and not @is_piece(end - 1, end) { end -= 1 }

  (from, to) = (@points[start], @points[end])
  most_bow = min(margin_bow * @dead_zone, @points[first].distance_to(@points[last]) / 12.0)
  least_cosine = margin_turn.to_radians().cos()
  from == to or @points[start..=end].all(point => {
    (before, after) = (from.distance_to(point), point.distance_to(to))
    is_kink = min(before, after) > margin_arm * @dead_zone
      and (point - from).dot(to - point) < least_cosine * before * after
    point.distance_to_line(from, to) <= most_bow and not is_kink
  })
}

// Returns how far some points stray from the parabola between two ends that has their average bow.
fn wobble(points: [Point], from: Point, to: Point) -> F64 {
  var drawn = 0.0, unit = 0.0
  for point in points {
    (along, aside) = point.along_and_aside(from, to)
    drawn += aside
    unit += along * (1.0 - along)
  }

  scale = if unit > 0.0 { drawn / unit } else { 0.0 }
  var most = 0.0
  for point in points {
    (along, aside) = point.along_and_aside(from, to)
    most = max(most, (aside - scale * along * (1.0 - along)).abs())
  }

  most
}

// `detour` is the distance that going by way of the corner adds.
type Corner { position: Size, detour: F64 }

// The point with the longest detour is always a true corner of a zigzag. The one that's furthest
// from the straight line may not be, as in the bottom of a U.
fn Stroke.sharpest_corner(self, first: Size, last: Size) -> Corner? {
  proved require first <= last < @points.size
  claim if result is some(corner) {
    @is_piece(first, corner.position) and @is_piece(corner.position, last)
  }

  (from, to) = (@points[first], @points[last])
  direct = from.distance_to(to)
  var best: Corner? = none
  for position in first..last {
    (before, after) = (from.distance_to(@points[position]), @points[position].distance_to(to))
    if before <= @dead_zone or after <= @dead_zone { continue }
    detour = before + after - direct
    if detour > (best?.detour else 0.0) { best = Corner { position, detour } }
  }

  best
}
