// A clean stroke chooses the command that it was drawn for, wherever it pauses.

import markingmenu { Menu, Options, Outcome, Point, command, is_read_as_clean, submenu }
import random
import ./helpers/drawing { Curve, Drawing, Leg, extreme, legs_at_the_limits }
import ./helpers/hand { offset, zigzag }
import ./helpers/menus { crowded_tree, full_tree, id_of, random_way, roomy_tree, ways }
import ./helpers/user { User }

// From where the submenu opened, this stroke ends in the wedge of "cut".
test "a pause partway along a leg doesn't change the command" {
  edits = [command("copy", "Copy", :north), command("cut", "Cut", :northeast)]
  var user = User.pressed(Menu([submenu("edit", "Edit", edits, :east)]))
  user.go(90.0, 50.0)
  user.pause()
  user.go(90.0, 100.0)
  user.go(0.0, 100.0)
  expect user.release() == :chosen("copy")
}

// Draws a path, and pauses before each point with the given probability. With none, it pauses at
// the start. It never pauses on the press after leaving it, which would go back. It sends no ticks.
fn User.dawdle(edit self, points: [Point], chance: F64, edit rng: random.Rng) -> Outcome {
  @press(points[0].x, points[0].y)
  if chance == 0.0 { @now += 1s }
  for n, at in points[1..] {
    is_back = points[0].distance_to(points[n]) <= 20.0
      and points[..n].any(point => points[0].distance_to(point) > 20.0)
    @move_to(at.x, at.y, after: if rng.chance(chance) and not is_back { 1s } else { 1ms })
  }

  @now += 1s * rng.below(2)
  @release()
}

test "a clean stroke chooses the same command wherever it pauses" (seed: u32) {
  tree = full_tree(3)
  var user = User(Menu(tree)), rng = random.new(seed)
  way = rng.choice(ways(tree)) else panic("the tree has commands")
  points = hand.careful.draw(way, edit rng)
  quick = user.flick(points)

  // Three legs can make a triangle, which ends at the center.
  is_at_center = points[0].distance_to(points[points.size - 1]) <= 20.0
  expect quick == if is_at_center { :canceled } else { :chosen(id_of(way)) }
  expect is_at_center or is_read_as_clean(user.menu, points)
  for chance in [0.0, 0.02, 0.2, 1.0] { expect user.dawdle(points, chance, edit rng) == quick }
}

// Each leg is 11.2 degrees off toward the other, which leaves half of the 45 degree turn.
test "the flattest corner that a clean stroke can have is still a corner" {
  edits = [command("cut", "Cut", :northeast), command("paste", "Paste", :southeast)]
  var user = User(Menu([submenu("edit", "Edit", edits, :east)])), rng = random.new(0)
  (id, side) = each(("cut", -1.0), ("paste", 1.0))
  (first, second) = (each(30.1, 45.0, 300.0), each(30.1, 45.0, 300.0))
  points = zigzag([(90.0 + side * 11.2, first), (90.0 + side * 33.8, second)])
  expect is_read_as_clean(user.menu, points) and user.flick(points) == :chosen(id)
  for chance in [0.0, 0.2, 1.0] { expect user.dawdle(points, chance, edit rng) == :chosen(id) }
}

test "a hurried stroke nearly always chooses the same command after a pause at the start" {
  set_time_limit(120s)
  tree = full_tree(3)

  // The timing has its own numbers, so that which strokes are drawn doesn't depend on the reader.
  var user = User(Menu(tree)), rng = random.new(2), timing = random.new(0), drawn = 0, changed = 0
  for way in ways(tree) {
    for _ in 0..40 {
      points = hand.hurried.draw(way, edit rng)
      quick = user.flick(points)
      if quick is not :chosen(_) { continue }
      drawn += 1
      if user.dawdle(points, 0.0, edit timing) != quick { changed += 1 }
    }
  }

  expect drawn > 4000 and changed * 50 < drawn
}

test "a zigzag that's clean by its shape chooses its command, with rings or without" (seed: u32) {
  var rng = random.new(seed), drawn = 0
  tree = roomy_tree(4, "", edit rng)
  scale = 2.0.powi(rng.below(5) - 2)
  var menu = Menu(tree, Options { dead_zone: 20.0 * scale, radius: 120.0 * scale })
  while drawn < 3 {
    way = random_way(tree, edit rng)
    var legs = List<Leg>()
    for id in way {
      degrees = (menu.direction(id) else panic("it's in the tree")) + 11.0 * extreme(edit rng)
      legs.push(Leg {
        degrees,
        length: 31.0 * 6.0.pow(1.0 + extreme(edit rng)),
        bow: extreme(edit rng),
      })
    }

    drawing = Drawing(legs, step: 4.0 + 12.0 * rng.float())
    if not drawing.avoids_centers() or drawing.has_faint_corner() { continue }
    drawn += 1
    anywhere: List<Size> = List.filled_by(3, _ => rng.below(drawing.points.size))
    for spots in [List<Size>(), drawing.corners, anywhere] {
      rests = spots.filter(at => not drawing.is_back(at))
      expect drawing.play(edit menu, rests, scale) == :chosen(way[way.size - 1])
    }
  }
}

test "a clean zigzag chooses its command however long the hand trembles on the way" (seed: u32) {
  var rng = random.new(seed)
  tree = roomy_tree(1 + rng.below(3), "", edit rng)
  var menu = Menu(tree)
  way = random_way(tree, edit rng)

  // Each leg is longer than all before it, so the stroke keeps clear of its own corners.
  drawing = Drawing(List.filled_by(way.size, at => Leg {
    degrees: menu.direction(way[at]) else panic("it's in the tree"),
    length: 45.0 * 2.0.powi(at),
  })).trembling(rng.below(400), edit rng)

  for rests in [List<Size>(), drawing.corners.first_items(1), drawing.corners] {
    expect drawing.play(edit menu, rests) == :chosen(way[way.size - 1])
  }
}

// A reading that leaves the short leg out fits about as well, but it mustn't make a tie.
test "a short leg counts beside long ones" {
  inner = [command("jog", "", :northeast), command("hook", "", :south)]
  var menu = Menu([
    submenu("outer", "", [submenu("inner", "", inner, :east)], :northeast),
    submenu("other", "", [command("plain", "", :south)], :east),
  ])

  (id, lengths, last) =
    each(("jog", [450.0, 41.0, 466.0], 45.0), ("hook", [37.0, 1229.0, 715.0], 180.0))
  drawing = Drawing([
    Leg { degrees: 45.0, length: lengths[0] },
    Leg { degrees: 90.0, length: lengths[1] },
    Leg { degrees: last, length: lengths[2] },
  ])

  expect drawing.play(edit menu, drawing.corners) == :chosen(id)
  expect drawing.play(edit menu, []) == :chosen(id)
}

// The first cut falls in the middle of the short leg, too near to either corner for the second.
test "both corners of a short leg are found, though it bows by a pixel" {
  inner = submenu("inner", "", [command("deep", "", :south)], :east)
  var menu = Menu([submenu("outer", "", [inner], :north)])
  drawing = Drawing(
    [
      Leg { degrees: 7.0, length: 1116.0, bow: 1.0 },
      Leg { degrees: 88.0, length: 31.0, bow: -1.0 },
      Leg { degrees: 169.0, length: 481.0, bow: -1.0 },
    ],
    step: F64(each(2..=16)),
  )

  expect drawing.play(edit menu, []) == :chosen("deep")
}

// The first is the nearest clean stroke to one that bows by 7 pixels in 50, which a ring misreads.
test "a stroke that's only just clean chooses its command, wherever it pauses" {
  var menu = Menu(crowded_tree(2))
  (first, second, id) = each(
    (Leg { degrees: 37.0, length: 60.0, bow: -4.0 }, Leg { degrees: 85.0, length: 100.0 }, "/4/2"),
    (
      Leg { degrees: 36.6, length: 100.6, bow: 4.0 },
      Leg { degrees: 191.0, length: 60.0, bow: 4.0 },
      "/4/3",
    ),
    (Leg { degrees: 54.4, length: 30.0 }, Leg { degrees: 10.0, length: 43.7 }, "/4/5"),
  )

  drawing = Drawing([first, second], step: F64(each(1..=7)))
  expect drawing.play(edit menu, []) == :chosen(id)
  for at in 0..drawing.points.size { expect drawing.play(edit menu, [at]) == :chosen(id) }
}

test "every stroke that README.md calls clean chooses its command, right up to each limit" {
  set_time_limit(120s)
  seed = each(0..6)
  var rng = random.new(seed), drawn = 0
  tree = match seed % 3 {
    0 => crowded_tree(3)
    1 => roomy_tree(4, "", edit rng)
    else => roomy_tree(3, "", edit rng, extra: 8)
  }

  var menu = Menu(tree)
  while drawn < 1000 {
    way = random_way(tree, edit rng)
    legs = legs_at_the_limits(menu, tree, way, none, edit rng)
    drawing = Drawing(legs, step: 16.0.pow(rng.float()), curve: Curve.all[rng.below(2)])
    if not drawing.avoids_centers(room: 25.0) { continue }
    drawn += 1
    anywhere: List<Size> = List.filled_by(1 + rng.below(12), _ => rng.below(drawing.points.size))
    for spots in [List<Size>(), drawing.corners.first_items(1), anywhere] {
      rests = spots.filter(at => not drawing.is_back(at))
      expect drawing.play(edit menu, rests) == :chosen(way[way.size - 1])
    }
  }
}

// Returns someone who has opened these submenus, gone on, and come back to pause on the last one.
// Also returns where each ring opened.
fn after_going_back(menu: Menu, way: [Text], edit rng: random.Rng) -> (User, List<Point>) {
  var user = User.in_ring(menu), ahead = Point { x: 0.0, y: 1.0 }
  var centers: List<Point> = [user.at]
  for id in way {
    ahead = offset(menu.direction(id) else panic("it's in the tree"), 1.0)
    user.pause_at(user.at.x + 100.0 * ahead.x, user.at.y + 100.0 * ahead.y)
    centers.push(user.at)
  }

  back = user.at + Point { x: extreme(edit rng), y: extreme(edit rng) } * 13.0
  user.draw_to(user.at.x + 70.0 * ahead.x, user.at.y + 70.0 * ahead.y)
  user.pause_at(back.x, back.y)
  (user, centers)
}

test "after going back to any ring, a clean zigzag ends the same way wherever it pauses" {
  set_time_limit(120s)
  var rng = random.new(each(0..4)), drawn = 0
  (tree, reach) = (crowded_tree(4), each(none, some(120.0)))
  menu = Menu(tree, Options { reach })
  while drawn < 150 {
    (way, depth) = (random_way(tree, edit rng), rng.below(3))
    drawing = Drawing(legs_at_the_limits(menu, tree, way, none, edit rng)[depth..])
    var (user, centers) = after_going_back(menu, way[..depth], edit rng)
    points = drawing.points.map(point => user.at + (point - drawing.points[0]))
    are_on_centers = points.map(point => centers.any(center => center.distance_to(point) <= 20.0))
    if not drawing.avoids_centers(room: 25.0) or are_on_centers[points.size - 1] { continue }
    drawn += 1
    chance = rng.float()
    var expert = copy user
    for at, point in points {
      expert.move_to(point.x, point.y)
      user.move_to(point.x, point.y)
      if rng.chance(chance) and not drawing.is_back(at) and not are_on_centers[at] { user.wait(1s) }
    }

    ends = [centers[depth]] + drawing.corners[1..].map(at => points[at])
    excess =
      List.filled_by(ends.size - 1, at => ends[at].distance_to(ends[at + 1]) - (reach else 1e15))
    outcome = expert.release()
    expect user.release() == outcome
    if outcome == :canceled {
      expect excess.any(pixels => pixels > -5.0)
    } else {
      expect outcome == :chosen(way[3]) and excess.all(pixels => pixels < 5.0)
    }
  }
}

// The reach is often within a few pixels of one leg's length.
test "a clean stroke ends the same way wherever it pauses, whatever the reach" {
  set_time_limit(120s)
  var rng = random.new(each(0..4)), drawn = 0
  tree = roomy_tree(3, "", edit rng)
  unlimited = Menu(tree)
  while drawn < 150 {
    way = random_way(tree, edit rng)
    legs = legs_at_the_limits(unlimited, tree, way, none, edit rng)
    drawing = Drawing(legs, step: 16.0.pow(rng.float()))
    if not drawing.avoids_centers(room: 25.0) { continue }
    drawn += 1
    length = legs.map(leg => leg.length).max() else panic("a way has a leg")
    reach = max(21.0, legs[rng.below(legs.size)].length + 30.0 * extreme(edit rng).powi(3))
    var menu = Menu(tree, Options { radius: 21.0, reach })
    quick = drawing.play(edit menu, [])
    if quick == :canceled {
      expect length > reach - 5.0
    } else {
      expect quick == :chosen(way[way.size - 1]) and length < reach + 5.0
    }

    anywhere: List<Size> = List.filled_by(1 + rng.below(12), _ => rng.below(drawing.points.size))
    for spots in [drawing.corners.first_items(1), drawing.corners, anywhere] {
      expect drawing.play(edit menu, spots.filter(at => not drawing.is_back(at))) == quick
    }
  }
}

// The curve of the 60 pixel leg is sharper than the jog, and there are only three cuts to make.
test "a jog between two long legs is found, though a shorter leg curves" {
  var menu = Menu(crowded_tree(4))
  drawing = Drawing(
    [
      Leg { degrees: 0.0, length: 60.0, bow: -4.0 },
      Leg { degrees: 34.0, length: 374.0, bow: 4.0 },
      Leg { degrees: 326.0, length: 30.0 },
      Leg { degrees: 34.0, length: 397.0, bow: -4.0 },
    ],
    step: F64(each(2..=16)),
  )

  expect drawing.play(edit menu, []) == :chosen("/0/2/1/0")
}

// Edit opens halfway along the first leg. From there, the stroke ends in the wedge of Cut.
test "a stroke that's rougher than the limits and their margin doesn't overrule a pause" {
  edits = [command("copy", "", :north), command("cut", "", :northeast)]
  var menu = Menu([submenu("edit", "", edits, :east)])
  (bow, id) = each((4.0, "copy"), (6.0, "cut"), (7.5, "cut"))
  drawing = Drawing([Leg { degrees: 90.0, length: 120.0, bow }, Leg { degrees: 0.0, length: 60.0 }])
  expect drawing.play(edit menu, []) == :chosen("copy")
  expect drawing.play(edit menu, [15, 30]) == :chosen(id)
}
