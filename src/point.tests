// The proofs take these measures as given, so they're checked here against plain trigonometry.

fn along(from: Point, degrees: F64, distance: F64) -> Point {
  Point {
    x: from.x + distance * degrees.to_radians().sin(),
    y: from.y - distance * degrees.to_radians().cos(),
  }
}

test "a heading and a distance are those that were drawn" (
  x: i16,
  y: i16,
  heading: Angle,
  length: u16,
) {
  from = Point { x: F64(x), y: F64(y) }
  distance = 1.0 + F64(length)
  to = along(from, F64(heading) / F64(full_turn) * 360.0, distance)
  expect from.heading_to(to) == heading
  expect (from.distance_to(to) - distance).abs() < 1e-9
  expect from.moved(heading, distance).distance_to(to) < 1e-9
}

test "a point's distance to a line is to its side, or to the nearer end" (
  degrees: u16,
  ahead: i8,
  aside: i8,
) {
  from = Point { x: 400.0, y: 300.0 }
  point = along(along(from, F64(degrees), F64(ahead)), F64(degrees) + 90.0, F64(aside))
  beyond = max(0.0, max(-F64(ahead), F64(ahead) - 50.0))
  found = point.distance_to_line(from, along(from, F64(degrees), 50.0))
  expect (found - beyond.hypot(F64(aside))).abs() < 1e-9
}
