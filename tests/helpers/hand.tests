// Paths for the tests, from perfect ones to those of a hurried hand.

import markingmenu { Compass, Point }
import random

pub fn degrees_of(toward: Compass) -> F64 { 45.0 * F64(Int(toward)) }

// Returns the move of some length in a direction.
pub fn offset(degrees: F64, length: F64) -> Point {
  Point { x: degrees.to_radians().sin(), y: -degrees.to_radians().cos() } * length
}

// Returns a random point that's between two distances from a center.
pub fn random_point(center: Point, least: F64, most: F64, edit rng: random.Rng) -> Point {
  center + offset(360.0 * rng.float(), least + (most - least) * rng.float())
}

// Whether a point is at these coordinates, apart from rounding.
pub fn is_at(point: Point, x: F64, y: F64) -> Bool { point.distance_to(Point { x, y }) < 1e-6 }

// Returns points about 4 pixels apart along some legs, each given by its degrees and its length.
pub fn zigzag(legs: [(F64, F64)], start: Point = Point { x: 500.0, y: 400.0 }) -> List<Point> {
  var points: List<Point> = [start]
  for (degrees, length) in legs {
    from = points[points.size - 1]
    line = offset(degrees, length)
    steps = (length / 4.0).ceil().to_int() else panic("a leg's length is finite")
    for step in 1..=steps { points.push(from + line * (F64(step) / F64(steps))) }
  }

  points
}

// How far a hand is from perfect. It's out by up to `aim` degrees on each leg and by `tremor`
// pixels at each point, and it starts to turn `rounding` points before a corner.
pub data Hand { aim: F64, tremor: F64, rounding: Size }

pub const careful = Hand { aim: 5.0, tremor: 1.0, rounding: 1 }
pub const hurried = Hand { aim: 14.0, tremor: 2.0, rounding: 6 }

pub fn Hand.draw(self, way: [Compass], edit rng: random.Rng) -> List<Point> {
  size = 70.0 + 130.0 * rng.float()
  var legs = List<(F64, F64)>()
  for toward in way {
    degrees = degrees_of(toward) + spread(edit rng, @aim)
    legs.push((degrees, size * (1.0 + spread(edit rng, 0.3))))
  }

  exact = zigzag(legs)
  var points = List<Point>()
  for at in 0..exact.size {
    span = min(@rounding, min(at, exact.size - 1 - at))
    var total = Point { x: 0.0, y: 0.0 }
    for near in exact[at - span..=at + span] { total = total + near }
    shake = Point { x: spread(edit rng, @tremor), y: spread(edit rng, @tremor) }
    points.push(total / F64(2 * span + 1) + shake)
  }

  points
}

fn spread(edit rng: random.Rng, most: F64) -> F64 { (2.0 * rng.float() - 1.0) * most }
