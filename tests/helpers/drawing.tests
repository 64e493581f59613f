// Draws strokes that are clean by their shape alone, without asking the reader what it thinks.

import markingmenu { Item, Menu, Outcome, Point, Sample, Screen }
import math
import random
import ./hand { offset }

// `bow` is how far the middle of the leg is to one side.
pub data Leg { degrees: F64, length: F64, bow: F64 = 0.0 }

// `corners` has the positions of the first point, each corner and the last point.
pub data Drawing { points: List<Point>, corners: List<Size> }

// An even curve can be drawn in these ways, which are within a quarter of a pixel of each other.
pub type Curve = sine | arc

// Returns how far to the side it is at some part of the way along a leg.
fn Curve.aside(self, leg: Leg, part: F64) -> F64 {
  if self == :sine or leg.bow.abs() < 0.01 { return leg.bow * (math.pi * part).sin() }
  radius = (leg.length * leg.length / 4.0 + leg.bow * leg.bow) / (2.0 * leg.bow)
  leg.bow - radius * (1.0 - (1.0 - (leg.length * (part - 0.5) / radius).powi(2)).sqrt())
}

pub fn Drawing.new(legs: [Leg], step: F64 = 4.0, curve: Curve = :sine) -> Drawing {
  var drawing = Drawing { points: [Point { x: 400.0, y: 300.0 }], corners: [0] }
  for leg in legs {
    from = drawing.points[drawing.points.size - 1]
    ahead = offset(leg.degrees, 1.0)
    aside = Point { x: -ahead.y, y: ahead.x }
    count = (leg.length / step).ceil().to_int() else panic("a leg's length is finite")
    for n in 1..=count {
      part = F64(n) / F64(count)
      drawing.points.push(from + ahead * (leg.length * part) + aside * curve.aside(leg, part))
    }

    drawing.corners.push(drawing.points.size - 1)
  }

  drawing
}

// Whether it ends on no ring's center, and no leg goes back through the center before it. This
// leaves room to spare, since a corner is only found to the nearest point that's kept.
pub fn Drawing.avoids_centers(self, room: F64 = 22.0) -> Bool {
  tip = @points[@points.size - 1]
  for at in 1..@corners.size {
    center = @points[@corners[at - 1]]
    if center.distance_to(tip) <= room { return false }
    end = @corners.get(at + 1) else break
    if @points[@corners[at]..=end].any(point => point.distance_to(center) <= room) { return false }
  }

  true
}

// Whether some legs in a row could also pass for one clean leg, being within 8 pixels of straight.
pub fn Drawing.has_faint_corner(self) -> Bool {
  for first in 0..@corners.size {
    for last in first + 2..@corners.size {
      (from, to) = (@points[@corners[first]], @points[@corners[last]])
      is_flat = @points[@corners[first]..@corners[last]].all(point => {
        area = (point.x - from.x) * (to.y - from.y) - (point.y - from.y) * (to.x - from.x)
        area.abs() <= 10.0 * from.distance_to(to)
      })

      if is_flat { return true }
    }
  }

  false
}

// Whether a point is back on the press or an earlier corner, after the stroke had left it.
pub fn Drawing.is_back(self, at: Size) -> Bool {
  @corners.any(corner => {
    (center, room) = (@points[corner], if corner == 0 { 20.0 } else { 25.0 })
    corner < at
      and center.distance_to(@points[at]) <= room
      and @points[corner..at].any(point => center.distance_to(point) > room)
  })
}

// Draws it at some scale, and rests after each of the points in `rests`.
pub fn Drawing.play(self, edit menu: Menu, rests: [Size], scale: F64 = 1.0) -> Outcome {
  var now = 0s
  (start, tip) = (@points[0] * scale, @points[@points.size - 1] * scale)
  menu.press(Sample(start.x, start.y, now), Screen(0.0, 0.0, 800.0, 600.0))
  for at, point in @points {
    menu.move_to(Sample(point.x * scale, point.y * scale, now))
    if rests.has(at) { now += 1s }
  }

  menu.release(Sample(tip.x, tip.y, now))
}

// Returns the same drawing, with more samples within 4 pixels of each corner and each end.
pub fn Drawing.trembling(self, samples: Int, edit rng: random.Rng) -> Drawing {
  var shaky = Drawing { points: [], corners: [] }
  for at, point in @points {
    if @corners.has(at) {
      shaky.points.push(point)
      for _ in 0..samples {
        shaky.points.push(point + Point { x: extreme(edit rng), y: extreme(edit rng) } * 2.8)
      }

      shaky.corners.push(shaky.points.size)
    }

    shaky.points.push(point)
  }

  shaky
}

// Returns a number from -1 to 1, which is often one of those two.
pub fn extreme(edit rng: random.Rng) -> F64 { (3.0 * rng.float() - 1.5).clamp(-1.0, 1.0) }

// Returns how far off an item's direction a clean leg can be, which is 4 degrees inside its wedge.
fn most_miss(menu: Menu, ring: [Item], id: Str) -> F64 {
  direction = menu.direction(id) else panic("it's in the tree")
  var most = 11.25
  for other in ring {
    if other.id == id { continue }
    apart = ((menu.direction(other.id) else panic("it's in the tree")) - direction).abs()
    most = min(most, min(apart, 360.0 - apart) * 5.0 / 11.0 - 4.0)
  }

  most
}

// Returns clean legs along some way, which are often at one of README.md's limits. Some of their
// turns are flatter than it allows.
pub fn legs_at_the_limits(
  menu: Menu,
  ring: [Item],
  way: [Text],
  before: F64?,
  edit rng: random.Rng,
) -> List<Leg> {
  id = way.first() else return []
  direction = menu.direction(id) else panic("it's in the tree")
  var degrees = direction + most_miss(menu, ring, id) * extreme(edit rng)
  if before is some(last) {
    turn = (degrees - last + 900.0) % 360.0 - 180.0
    least = if rng.chance(0.5) { 36.0 } else { 30.0 }
    if turn.abs() < least {
      degrees = last + if turn > 0.0 { least } else { -least }
    }
  }

  length = match rng.below(5) {
    0 => 30.0
    1 => 60.0
    2 | 3 => 30.0 + 90.0 * rng.float()
    else => 60.0 * 18.0.pow(rng.float())
  }

  leg = Leg { degrees, length, bow: if length >= 60.0 { 4.0 * extreme(edit rng) } else { 0.0 } }
  item = ring.first_where(item => item.id == id) else panic("it's in this ring")
  [leg] + legs_at_the_limits(menu, item.items else [], way[1..], degrees, edit rng)
}
