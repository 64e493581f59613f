// The tests' own geometry. It says whether a path of straight lines may be clean, and which wedge a
// point is in, without asking the code that it checks.

import markingmenu { Menu, Point, Ring, View, Wedge }

// The end of one line. If the hand paused there on a ring's center, `depth` says which.
pub data Stop { at: Point, depth: Size? = none }

// Takes the view from after a pause.
pub fn stop_at(at: Point, view: View) -> Stop {
  depth =
    view.rings.find_last_where(ring => ring.center.distance_to(view.pointer) <= ring.inner_radius)
  Stop { at, depth }
}

// Whether it's clean for a command of a random tree, from the press or from a pause on a center.
pub fn is_clean_for(menu: Menu, stops: [Stop], id: Str, dead_zone: F64 = 20.0) -> Bool {
  directions = directions_to(menu, id)
  any n, stop in stops {
    stop.depth is some(depth)
      and depth < directions.size
      and is_clean(stops[n..].map(later => later.at), directions[depth..], dead_zone)
  }
}

fn heading(from: Point, to: Point) -> F64 { (to.x - from.x).atan2(from.y - to.y).to_degrees() }

fn gap(a: F64, b: F64) -> F64 { ((a - b + 900.0) % 360.0 - 180.0).abs() }

// Whether straight lines through these points are one leg, by README.md's limits and their margin.
// The angles and the length get a little more, since the reader doesn't see the exact corners.
fn is_clean_leg(points: [Point], direction: F64, dead_zone: F64) -> Bool {
  (from, to) = (points[0], points[points.size - 1])
  (length, ahead) = (from.distance_to(to), heading(from, to))
  for point in points[1..points.size - 1] {
    bow = from.distance_to(point) * gap(heading(from, point), ahead).to_radians().sin()
    is_kink = min(from.distance_to(point), point.distance_to(to)) > dead_zone
      and gap(heading(from, point), heading(point, to)) > 22.0
    if bow > 0.3 * dead_zone or is_kink { return false }
  }

  length >= 1.15 * dead_zone and gap(ahead, direction) <= 18.0
}

fn is_clean(points: [Point], directions: [F64], dead_zone: F64) -> Bool {
  direction = directions.first() else return points.size == 1
  any corner in 1..points.size {
    is_clean_leg(points[..=corner], direction, dead_zone)
      and is_clean(points[corner..], directions[1..], dead_zone)
  }
}

// Returns the direction of each choice on the way to an item of a random tree.
fn directions_to(menu: Menu, id: Str) -> List<F64> {
  direction = menu.direction(id) else return []
  directions_to(menu, id.cut_last('/').0) + [direction]
}

// Returns the wedge that's drawn at a point.
pub fn wedge_under(ring: Ring, at: Point) -> Wedge? {
  if not ring.inner_radius < ring.center.distance_to(at) <= ring.outer_radius { return none }
  degrees = (at.x - ring.center.x).atan2(ring.center.y - at.y).to_degrees()
  ring.wedges.first_where(
    wedge => [degrees, degrees + 360.0].any(turned => wedge.from < turned < wedge.to)
  )
}
