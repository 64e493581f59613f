// Positions on the screen, where y grows downward.

import math { tau }
import ./angle { Angle, full_turn }

pub data Point { x: F64, y: F64 }
pub Point is vector

pub fn Point.distance_to(self, other: Point) -> F64 { (other - self).length() }

internal fn Point.heading_to(self, other: Point) -> Angle {
  turns = (other.x - @x).atan2(@y - other.y) / tau
  units = (turns * F64(full_turn)).round().to_int() else panic("a Sample's position is finite")
  units.floor_mod(full_turn)
}

internal fn Point.moved(self, heading: Angle, distance: F64) -> Point {
  radians = angle.radians(heading)
  self + Point { x: radians.sin(), y: -radians.cos() } * distance
}

// Returns the distance to the nearest part of the line between two points, which have to differ.
internal fn Point.distance_to_line(self, from: Point, to: Point) -> F64 {
  line = to - from
  along = (self - from).dot(line) / line.dot(line)
  @distance_to(from + line * along.clamp(0.0, 1.0))
}

// Returns what part of the way it is between two points, which have to differ, and how far to the
// right of the line through them.
internal fn Point.along_and_aside(self, from: Point, to: Point) -> (F64, F64) {
  (line, offset) = (to - from, self - from)
  (offset.dot(line) / line.dot(line), (line.x * offset.y - line.y * offset.x) / line.length())
}

internal fn Point.dot(self, other: Point) -> F64 { @x * other.x + @y * other.y }

fn Point.length(self) -> F64 { @dot(self).sqrt() }

const origin = Point { x: 0.0, y: 0.0 }

expect angle.degrees(origin.heading_to(Point { x: 0.0, y: -5.0 })) == 0.0
expect angle.degrees(origin.heading_to(Point { x: -5.0, y: 5.0 })) == 225.0
expect origin.moved(angle.of_compass(:east), 5.0).distance_to(Point { x: 5.0, y: 0.0 }) < 1e-9
expect origin.distance_to_line(Point { x: -9.0, y: 3.0 }, Point { x: 4.0, y: 3.0 }) == 3.0
expect origin.distance_to_line(Point { x: 4.0, y: 3.0 }, Point { x: 9.0, y: 3.0 }) == 5.0
expect Point { x: 1.0, y: 3.0 }.along_and_aside(origin, Point { x: 4.0, y: 0.0 }) == (0.25, 3.0)
