import random

// Draws straight lines from the origin through some corners, with many points on each.
fn through(corners: [(F64, F64)]) -> Stroke {
  var stroke = Stroke(Point { x: 0.0, y: 0.0 }, 20.0)
  for (x, y) in corners {
    from = stroke.tip
    for step in 1..=20 {
      stroke.extend(from + (Point { x, y } - from) * (F64(step) / 20.0))
    }
  }

  stroke
}

fn headings(legs: [Leg]) -> List<F64> { legs.map(leg => angle.degrees(leg.heading).round()) }

test "a corner divides a stroke into two straight legs" {
  outlines = through([(100.0, 0.0), (100.0, -100.0)]).outlines(2)
  expect outlines.map(legs => headings(legs)) == [[45.0], [90.0, 0.0]]
  expect outlines[0][0].bow.round() == 71.0
  expect outlines[1][1].from == Point { x: 100.0, y: 0.0 } and outlines[1][1].length == 100.0
  expect outlines[1].all(leg => leg.bow < 1e-9)
}

test "both corners of a U and of a Z are found" {
  u = through([(0.0, 100.0), (100.0, 100.0), (100.0, 0.0)])
  expect headings(u.outlines(3)[2]) == [180.0, 90.0, 0.0]
  z = through([(100.0, 0.0), (0.0, 100.0), (100.0, 100.0)])
  expect headings(z.outlines(3)[2]) == [90.0, 225.0, 90.0]
}

// Whether a stroke that goes east and then turns can be cut into two legs.
fn is_cut(first: F64, turn: F64, second: F64) -> Bool {
  end = (first + second * turn.to_radians().cos(), second * turn.to_radians().sin())
  through([(first, 0.0), end]).outlines(2).any(legs => legs.size == 2)
}

test "a corner turns by at least 15 degrees, and by more beside a short leg" {
  (length, least) = each((900.0, 15.0), (40.0, 15.0), (30.0, 20.0), (24.0, 25.0))
  (first, second) = each((length, length), (length, 900.0), (900.0, length))
  side = each(1.0, -1.0)
  expect is_cut(first, side * (least + 0.1), second)
  expect not is_cut(first, side * (least - 0.1), second)
}

// The proof about straight stretches would say nothing if no real line were straight by its terms.
test "every piece of a line that wavers by 1.5 pixels heads along it" (line: Angle, seed: u32) {
  var rng = random.new(seed), along = 0.0
  start = Point { x: 400.0, y: 300.0 }
  var stroke = Stroke(start, 20.0)
  for _ in 0..25 {
    along += 8.0 * rng.float()
    aside = (6.0 * rng.float() - 3.0).clamp(-1.5, 1.5)
    stroke.extend(start.moved(line, along).moved(angle.turned(line, angle.quarter_turn), aside))
  }

  for last in 0..stroke.points.size {
    for first in 0..last {
      if stroke.points[first].distance_to(stroke.points[last]) <= 20.0 { continue }
      leg = stroke.leg(first, last)
      expect angle.degrees(angle.gap(leg.heading, line)) <= 7.4 * max(1.0, 40.0 / leg.length)
    }
  }
}

test "no leg is as short as the dead zone" {
  for legs in through([(100.0, 0.0), (100.0, -10.0)]).outlines(9) {
    expect legs.all(leg => leg.length > 20.0)
  }
}

test "a stroke that ends where it began has no legs" {
  expect through([(100.0, 0.0), (100.0, 100.0), (12.0, 16.0)]).outlines(3).is_empty()
}

test "a leg that goes back through the center is no leg, however few its samples" (
  way: Angle,
  seed: u32,
) {
  var rng = random.new(seed)
  start = Point { x: 0.0, y: 0.0 }
  corner = start.moved(way, 21.0 + 99.0 * rng.float())
  near_center = start.moved(rng.below(angle.full_turn), 19.0 * rng.float())
  end = corner + (near_center - corner) * (1.0 + 9.0 * rng.float())
  var stroke = Stroke(start, 20.0)
  stroke.extend(corner)
  count = 1 + rng.below(20)
  for n in 1..=count {
    stroke.extend(corner + (end - corner) * (F64(n) / F64(count)))
  }

  expect stroke.outlines(2).all(legs => legs.size == 1 or legs[1].from != corner)
}

test "a scribble has no legs" {
  corners = List.filled_by(21, n => (if n % 2 == 0 { 100.0 } else { -100.0 }, F64(n)))
  expect through(corners).outlines(3).is_empty()
}

test "a hand that shakes within 4 pixels of a spot adds few points, and one stride at most" (
  seed: u32,
) {
  var stroke = through([(100.0, 0.0)]), rng = random.new(seed)
  (size, length, spot) = (stroke.points.size, stroke.length, stroke.tip)
  for _ in 0..500 {
    stroke.extend(spot.moved(rng.below(angle.full_turn), 4.0 * rng.float()))
  }

  expect stroke.points.size <= size + 40 and stroke.length <= length + 18.0
}

test "a trembling pointer doesn't lengthen the path" {
  var stroke = through([(100.0, 0.0)])
  size = stroke.points.size
  for n in 0..1000 { stroke.extend(Point { x: 100.0, y: F64(n % 2) }) }
  expect stroke.points.size == size and stroke.points.last() == Point { x: 100.0, y: 1.0 }
}

test "a leg is even if it's straight or one gentle curve, and not if it snakes or bows far" {
  (waves, bow, is_even) =
    each((1.0, 0.0, true), (1.0, -4.0, true), (2.0, 4.0, false), (1.0, 7.0, false))
  corners = List.filled_by(31, n => (4.0 * F64(n), bow * (6.0 * waves * F64(n)).to_radians().sin()))
  expect through(corners).outlines(1)[0][0].is_shape_even == is_even
}
