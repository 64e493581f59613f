// Draws strokes that are clean by their shape alone, without asking the reader what it thinks, and
// expects the command that they were drawn for.

import markingmenu { Item, Menu, Options, Outcome, Point, Sample, Screen, command, submenu }
import math
import random
import ./helpers/hand { offset }
import ./helpers/menus { crowded_tree, random_way, roomy_tree }
import ./helpers/user { User }

// `bow` is how far the middle of the leg is to one side.
data Leg { degrees: F64, length: F64, bow: F64 = 0.0 }

// `corners` has the positions of the first point, each corner and the last point.
type Drawing { points: List<Point>, corners: List<Size> }

// An even curve can be drawn in these ways, which are within a quarter of a pixel of each other.
type Curve = sine | arc

// Returns how far to the side it is at some part of the way along a leg.
fn Curve.aside(self, leg: Leg, part: F64) -> F64 {
  if self == :sine or leg.bow.abs() < 0.01 { return leg.bow * (math.pi * part).sin() }
  radius = (leg.length * leg.length / 4.0 + leg.bow * leg.bow) / (2.0 * leg.bow)
  leg.bow - radius * (1.0 - (1.0 - (leg.length * (part - 0.5) / radius).powi(2)).sqrt())
}

fn Drawing.new(legs: [Leg], step: F64 = 4.0, curve: Curve = :sine) -> Drawing {
  var drawing = Drawing { points: [Point { x: 400.0, y: 300.0 }], corners: [0] }
  for leg in legs {
    from = drawing.points[drawing.points.size - 1]
    ahead = offset(leg.degrees, 1.0)
    aside = Point { x: -ahead.y, y: ahead.x }
    count = (leg.length / step).ceil().to_int() else panic("a leg's length is finite")
    for n in 1..=count {
      part = F64(n) / F64(count)
      drawing.points.push(from + ahead * (leg.length * part) + aside * curve.aside(leg, part))
    }

    drawing.corners.push(drawing.points.size - 1)
  }

  drawing
}

// Whether it ends on no ring's center, and no leg goes back through the center before it. This
// leaves room to spare, since a corner is only found to the nearest point that's kept.
fn Drawing.avoids_centers(self, room: F64 = 22.0) -> Bool {
  tip = @points[@points.size - 1]
  for at in 1..@corners.size {
    center = @points[@corners[at - 1]]
    if center.distance_to(tip) <= room { return false }
    end = @corners.get(at + 1) else break
    if @points[@corners[at]..=end].any(point => point.distance_to(center) <= room) { return false }
  }

  true
}

// Whether some legs in a row could also pass for one clean leg, being within 8 pixels of straight.
fn Drawing.has_faint_corner(self) -> Bool {
  for first in 0..@corners.size {
    for last in first + 2..@corners.size {
      (from, to) = (@points[@corners[first]], @points[@corners[last]])
      is_flat = @points[@corners[first]..@corners[last]].all(point => {
        area = (point.x - from.x) * (to.y - from.y) - (point.y - from.y) * (to.x - from.x)
        area.abs() <= 10.0 * from.distance_to(to)
      })

      if is_flat { return true }
    }
  }

  false
}

// Whether a point is back on the press or an earlier corner, after the stroke had left it.
fn Drawing.is_back(self, at: Size) -> Bool {
  @corners.any(corner => {
    (center, room) = (@points[corner], if corner == 0 { 20.0 } else { 25.0 })
    corner < at
      and center.distance_to(@points[at]) <= room
      and @points[corner..at].any(point => center.distance_to(point) > room)
  })
}

// Draws it at some scale, and rests after each of the points in `rests`.
fn Drawing.play(self, edit menu: Menu, rests: [Size], scale: F64 = 1.0) -> Outcome {
  var now = 0s
  (start, tip) = (@points[0] * scale, @points[@points.size - 1] * scale)
  menu.press(Sample(start.x, start.y, now), Screen(0.0, 0.0, 800.0, 600.0))
  for at, point in @points {
    menu.move_to(Sample(point.x * scale, point.y * scale, now))
    if rests.has(at) { now += 1s }
  }

  menu.release(Sample(tip.x, tip.y, now))
}

// Returns the same drawing, with more samples within 4 pixels of each corner and each end.
fn Drawing.trembling(self, samples: Int, edit rng: random.Rng) -> Drawing {
  var shaky = Drawing { points: [], corners: [] }
  for at, point in @points {
    if @corners.has(at) {
      shaky.points.push(point)
      for _ in 0..samples {
        shaky.points.push(point + Point { x: extreme(edit rng), y: extreme(edit rng) } * 2.8)
      }

      shaky.corners.push(shaky.points.size)
    }

    shaky.points.push(point)
  }

  shaky
}

// Returns a number from -1 to 1, which is often one of those two.
fn extreme(edit rng: random.Rng) -> F64 { (3.0 * rng.float() - 1.5).clamp(-1.0, 1.0) }

test "a zigzag that's clean by its shape chooses its command, with rings or without" (seed: u32) {
  var rng = random.new(seed), drawn = 0
  tree = roomy_tree(4, "", edit rng)
  scale = 2.0.powi(rng.below(5) - 2)
  var menu = Menu(tree, Options { dead_zone: 20.0 * scale, radius: 120.0 * scale })
  while drawn < 3 {
    way = random_way(tree, edit rng)
    var legs = List<Leg>()
    for id in way {
      degrees = (menu.direction(id) else panic("it's in the tree")) + 11.0 * extreme(edit rng)
      legs.push(Leg {
        degrees,
        length: 31.0 * 6.0.pow(1.0 + extreme(edit rng)),
        bow: extreme(edit rng),
      })
    }

    drawing = Drawing(legs, step: 4.0 + 12.0 * rng.float())
    if not drawing.avoids_centers() or drawing.has_faint_corner() { continue }
    drawn += 1
    anywhere: List<Size> = List.filled_by(3, _ => rng.below(drawing.points.size))
    for spots in [List<Size>(), drawing.corners, anywhere] {
      rests = spots.filter(at => not drawing.is_back(at))
      expect drawing.play(edit menu, rests, scale) == :chosen(way[way.size - 1])
    }
  }
}

test "a clean zigzag chooses its command however long the hand trembles on the way" (seed: u32) {
  var rng = random.new(seed)
  tree = roomy_tree(1 + rng.below(3), "", edit rng)
  var menu = Menu(tree)
  way = random_way(tree, edit rng)

  // Each leg is longer than all before it, so the stroke keeps clear of its own corners.
  drawing = Drawing(List.filled_by(way.size, at => Leg {
    degrees: menu.direction(way[at]) else panic("it's in the tree"),
    length: 45.0 * 2.0.powi(at),
  })).trembling(rng.below(400), edit rng)

  for rests in [List<Size>(), drawing.corners.first_items(1), drawing.corners] {
    expect drawing.play(edit menu, rests) == :chosen(way[way.size - 1])
  }
}

// Without rings, these used to be refused as ties with a reading that leaves the short leg out.
test "a short leg counts beside long ones" {
  inner = [command("jog", "", :northeast), command("hook", "", :south)]
  var menu = Menu([
    submenu("outer", "", [submenu("inner", "", inner, :east)], :northeast),
    submenu("other", "", [command("plain", "", :south)], :east),
  ])

  (id, lengths, last) =
    each(("jog", [450.0, 41.0, 466.0], 45.0), ("hook", [37.0, 1229.0, 715.0], 180.0))
  drawing = Drawing([
    Leg { degrees: 45.0, length: lengths[0] },
    Leg { degrees: 90.0, length: lengths[1] },
    Leg { degrees: last, length: lengths[2] },
  ])

  expect drawing.play(edit menu, drawing.corners) == :chosen(id)
  expect drawing.play(edit menu, []) == :chosen(id)
}

// The first cut falls in the middle of the short leg, too near to either corner for the second.
test "both corners of a short leg are found, though it bows by a pixel" {
  inner = submenu("inner", "", [command("deep", "", :south)], :east)
  var menu = Menu([submenu("outer", "", [inner], :north)])
  drawing = Drawing(
    [
      Leg { degrees: 7.0, length: 1116.0, bow: 1.0 },
      Leg { degrees: 88.0, length: 31.0, bow: -1.0 },
      Leg { degrees: 169.0, length: 481.0, bow: -1.0 },
    ],
    step: F64(each(2..=16)),
  )

  expect drawing.play(edit menu, []) == :chosen("deep")
}

// The first is the nearest clean stroke to one that bows by 7 pixels in 50, which a ring misreads.
test "a stroke that's only just clean chooses its command, wherever it pauses" {
  var menu = Menu(crowded_tree(2))
  (first, second, id) = each(
    (Leg { degrees: 37.0, length: 60.0, bow: -4.0 }, Leg { degrees: 85.0, length: 100.0 }, "/4/2"),
    (
      Leg { degrees: 36.6, length: 100.6, bow: 4.0 },
      Leg { degrees: 191.0, length: 60.0, bow: 4.0 },
      "/4/3",
    ),
    (Leg { degrees: 54.4, length: 30.0 }, Leg { degrees: 10.0, length: 43.7 }, "/4/5"),
  )

  drawing = Drawing([first, second], step: F64(each(1..=7)))
  expect drawing.play(edit menu, []) == :chosen(id)
  for at in 0..drawing.points.size { expect drawing.play(edit menu, [at]) == :chosen(id) }
}

// Returns how far off an item's direction a clean leg can be, which is 4 degrees inside its wedge.
fn most_miss(menu: Menu, ring: [Item], id: Str) -> F64 {
  direction = menu.direction(id) else panic("it's in the tree")
  var most = 11.25
  for other in ring {
    if other.id == id { continue }
    apart = ((menu.direction(other.id) else panic("it's in the tree")) - direction).abs()
    most = min(most, min(apart, 360.0 - apart) * 5.0 / 11.0 - 4.0)
  }

  most
}

// Returns clean legs along some way, which are often at one of README.md's limits. Some of their
// turns are flatter than it allows.
fn legs_at_the_limits(
  menu: Menu,
  ring: [Item],
  way: [Text],
  before: F64?,
  edit rng: random.Rng,
) -> List<Leg> {
  id = way.first() else return []
  direction = menu.direction(id) else panic("it's in the tree")
  var degrees = direction + most_miss(menu, ring, id) * extreme(edit rng)
  if before is some(last) {
    turn = (degrees - last + 900.0) % 360.0 - 180.0
    least = if rng.chance(0.5) { 36.0 } else { 30.0 }
    if turn.abs() < least {
      degrees = last + if turn > 0.0 { least } else { -least }
    }
  }

  length = match rng.below(5) {
    0 => 30.0
    1 => 60.0
    2 | 3 => 30.0 + 90.0 * rng.float()
    else => 60.0 * 18.0.pow(rng.float())
  }

  leg = Leg { degrees, length, bow: if length >= 60.0 { 4.0 * extreme(edit rng) } else { 0.0 } }
  item = ring.first_where(item => item.id == id) else panic("it's in this ring")
  [leg] + legs_at_the_limits(menu, item.items else [], way[1..], degrees, edit rng)
}

test "every stroke that README.md calls clean chooses its command, right up to each limit" {
  set_time_limit(120s)
  seed = each(0..6)
  var rng = random.new(seed), drawn = 0
  tree = match seed % 3 {
    0 => crowded_tree(3)
    1 => roomy_tree(4, "", edit rng)
    else => roomy_tree(3, "", edit rng, extra: 8)
  }

  var menu = Menu(tree)
  while drawn < 1000 {
    way = random_way(tree, edit rng)
    legs = legs_at_the_limits(menu, tree, way, none, edit rng)
    drawing = Drawing(legs, step: 16.0.pow(rng.float()), curve: Curve.all[rng.below(2)])
    if not drawing.avoids_centers(room: 25.0) { continue }
    drawn += 1
    anywhere: List<Size> = List.filled_by(1 + rng.below(12), _ => rng.below(drawing.points.size))
    for spots in [List<Size>(), drawing.corners.first_items(1), anywhere] {
      rests = spots.filter(at => not drawing.is_back(at))
      expect drawing.play(edit menu, rests) == :chosen(way[way.size - 1])
    }
  }
}

// Returns someone who has opened these submenus, gone on, and come back to pause on the last one.
// Also returns where each ring opened.
fn after_going_back(menu: Menu, way: [Text], edit rng: random.Rng) -> (User, List<Point>) {
  var user = User.in_ring(menu), ahead = Point { x: 0.0, y: 1.0 }
  var centers: List<Point> = [user.at]
  for id in way {
    ahead = offset(menu.direction(id) else panic("it's in the tree"), 1.0)
    user.pause_at(user.at.x + 100.0 * ahead.x, user.at.y + 100.0 * ahead.y)
    centers.push(user.at)
  }

  back = user.at + Point { x: extreme(edit rng), y: extreme(edit rng) } * 13.0
  user.draw_to(user.at.x + 70.0 * ahead.x, user.at.y + 70.0 * ahead.y)
  user.pause_at(back.x, back.y)
  (user, centers)
}

test "after going back to any ring, a clean zigzag ends the same way wherever it pauses" {
  set_time_limit(120s)
  var rng = random.new(each(0..4)), drawn = 0
  (tree, reach) = (crowded_tree(4), each(none, some(120.0)))
  menu = Menu(tree, Options { reach })
  while drawn < 150 {
    (way, depth) = (random_way(tree, edit rng), rng.below(3))
    drawing = Drawing(legs_at_the_limits(menu, tree, way, none, edit rng)[depth..])
    var (user, centers) = after_going_back(menu, way[..depth], edit rng)
    points = drawing.points.map(point => user.at + (point - drawing.points[0]))
    are_on_centers = points.map(point => centers.any(center => center.distance_to(point) <= 20.0))
    if not drawing.avoids_centers(room: 25.0) or are_on_centers[points.size - 1] { continue }
    drawn += 1
    chance = rng.float()
    var expert = copy user
    for at, point in points {
      expert.move_to(point.x, point.y)
      user.move_to(point.x, point.y)
      if rng.chance(chance) and not drawing.is_back(at) and not are_on_centers[at] { user.wait(1s) }
    }

    ends = [centers[depth]] + drawing.corners[1..].map(at => points[at])
    excess =
      List.filled_by(ends.size - 1, at => ends[at].distance_to(ends[at + 1]) - (reach else 1e15))
    outcome = expert.release()
    expect user.release() == outcome
    if outcome == :canceled {
      expect excess.any(pixels => pixels > -5.0)
    } else {
      expect outcome == :chosen(way[3]) and excess.all(pixels => pixels < 5.0)
    }
  }
}

// The reach is often within a few pixels of one leg's length.
test "a clean stroke ends the same way wherever it pauses, whatever the reach" {
  set_time_limit(120s)
  var rng = random.new(each(0..4)), drawn = 0
  tree = roomy_tree(3, "", edit rng)
  unlimited = Menu(tree)
  while drawn < 150 {
    way = random_way(tree, edit rng)
    legs = legs_at_the_limits(unlimited, tree, way, none, edit rng)
    drawing = Drawing(legs, step: 16.0.pow(rng.float()))
    if not drawing.avoids_centers(room: 25.0) { continue }
    drawn += 1
    length = legs.map(leg => leg.length).max() else panic("a way has a leg")
    reach = max(21.0, legs[rng.below(legs.size)].length + 30.0 * extreme(edit rng).powi(3))
    var menu = Menu(tree, Options { radius: 21.0, reach })
    quick = drawing.play(edit menu, [])
    if quick == :canceled {
      expect length > reach - 5.0
    } else {
      expect quick == :chosen(way[way.size - 1]) and length < reach + 5.0
    }

    anywhere: List<Size> = List.filled_by(1 + rng.below(12), _ => rng.below(drawing.points.size))
    for spots in [drawing.corners.first_items(1), drawing.corners, anywhere] {
      expect drawing.play(edit menu, spots.filter(at => not drawing.is_back(at))) == quick
    }
  }
}

// The curve of the 60 pixel leg is sharper than the jog, and there are only three cuts to make.
test "a jog between two long legs is found, though a shorter leg curves" {
  var menu = Menu(crowded_tree(4))
  drawing = Drawing(
    [
      Leg { degrees: 0.0, length: 60.0, bow: -4.0 },
      Leg { degrees: 34.0, length: 374.0, bow: 4.0 },
      Leg { degrees: 326.0, length: 30.0 },
      Leg { degrees: 34.0, length: 397.0, bow: -4.0 },
    ],
    step: F64(each(2..=16)),
  )

  expect drawing.play(edit menu, []) == :chosen("/0/2/1/0")
}

// Edit opens halfway along the first leg. From there, the stroke ends in the wedge of Cut.
test "a stroke that's rougher than the limits and their margin doesn't overrule a pause" {
  edits = [command("copy", "", :north), command("cut", "", :northeast)]
  var menu = Menu([submenu("edit", "", edits, :east)])
  (bow, id) = each((4.0, "copy"), (6.0, "cut"), (7.5, "cut"))
  drawing = Drawing([Leg { degrees: 90.0, length: 120.0, bow }, Leg { degrees: 0.0, length: 60.0 }])
  expect drawing.play(edit menu, []) == :chosen("copy")
  expect drawing.play(edit menu, [15, 30]) == :chosen(id)
}
