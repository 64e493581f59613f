import random
import ./tests/helpers/hand { zigzag }
import ./tests/helpers/menus { full_tree, id_of, ways }
import ./tests/helpers/user { User }

test "a gesture ends only once, and a canceled one chooses nothing" {
  var user = User.pressed()
  user.at = Point { x: 400.0, y: 200.0 }
  expect user.release() == :chosen("save")
  expect user.release() == :canceled

  user.press(400.0, 300.0)
  user.menu.cancel()
  user.move_to(400.0, 200.0)
  expect user.release() == :canceled
}

test "an id that isn't in the menu is refused" {
  var user = User()
  expect user.menu.set_enabled("sav", false) fails UnknownItem { id: "sav" }
  expect user.menu.direction("sav") is none
}

test "options that are out of range are refused" {
  expect Menu([], Options {
    dead_zone: each(0.0, -1.0, 120.0, 200.0, F64.nan()),
  }) fails BadInput.bad_dead_zone

  expect Menu([], Options {
    radius: each(0.0, 2e15, F64.infinity(), F64.nan()),
  }) fails BadInput.bad_radius

  expect Menu([], Options { pause: -1us }) fails BadInput.negative_pause
}

test "options at the ends of their ranges work" {
  options = Options {
    dead_zone: each(5e-324, 99.0),
    radius: each(99.5, 1e15),
    pause: each(0s, 24h),
  }

  var user = User(Menu([command("save", "Save")], options))
  expect user.flick(zigzag([(0.0, 100.0)])) == :chosen("save")
}

// From where the submenu opened, this stroke ends in the wedge of "cut".
test "a pause partway along a leg doesn't change the command" {
  edits = [command("copy", "Copy", :north), command("cut", "Cut", :northeast)]
  var user = User.pressed(Menu([submenu("edit", "Edit", edits, :east)]))
  user.go(90.0, 50.0)
  user.pause()
  user.go(90.0, 100.0)
  user.go(0.0, 100.0)
  expect user.release() == :chosen("copy")
}

// Draws a path, and pauses before each point with the given probability. With none, it pauses at
// the start. It never pauses on the press after leaving it, which would go back. It sends no ticks.
fn User.dawdle(edit self, points: [Point], chance: F64, edit rng: random.Rng) -> Outcome {
  @press(points[0].x, points[0].y)
  if chance == 0.0 { @now += 1s }
  for n, at in points[1..] {
    is_back = points[0].distance_to(points[n]) <= 20.0
      and points[..n].any(point => points[0].distance_to(point) > 20.0)
    @move_to(at.x, at.y, after: if rng.chance(chance) and not is_back { 1s } else { 1ms })
  }

  @now += 1s * rng.below(2)
  @release()
}

// The law about clean strokes would say nothing if no real stroke were clean.
pub fn is_read_as_clean(menu: Menu, points: [Point]) -> Bool {
  var path = Stroke(points[0], menu.options.dead_zone)
  for at in points[1..] { path.extend(at) }
  clean.clean_fit(menu.layout, [mark.press_hub(path)], path) is not none
}

test "a clean stroke chooses the same command wherever it pauses" (seed: u32) {
  tree = full_tree(3)
  var user = User(Menu(tree)), rng = random.new(seed)
  way = rng.choice(ways(tree)) else panic("the tree has commands")
  points = hand.careful.draw(way, edit rng)
  quick = user.flick(points)

  // Three legs can make a triangle, which ends at the center.
  is_at_center = points[0].distance_to(points[points.size - 1]) <= 20.0
  expect quick == if is_at_center { :canceled } else { :chosen(id_of(way)) }
  expect is_at_center or is_read_as_clean(user.menu, points)
  for chance in [0.0, 0.02, 0.2, 1.0] { expect user.dawdle(points, chance, edit rng) == quick }
}

// Each leg is 11.2 degrees off toward the other, which leaves half of the 45 degree turn.
test "the flattest corner that a clean stroke can have is still a corner" {
  edits = [command("cut", "Cut", :northeast), command("paste", "Paste", :southeast)]
  var user = User(Menu([submenu("edit", "Edit", edits, :east)])), rng = random.new(0)
  (id, side) = each(("cut", -1.0), ("paste", 1.0))
  (first, second) = (each(30.1, 45.0, 300.0), each(30.1, 45.0, 300.0))
  points = zigzag([(90.0 + side * 11.2, first), (90.0 + side * 33.8, second)])
  expect is_read_as_clean(user.menu, points) and user.flick(points) == :chosen(id)
  for chance in [0.0, 0.2, 1.0] { expect user.dawdle(points, chance, edit rng) == :chosen(id) }
}

test "a hurried stroke nearly always chooses the same command after a pause at the start" {
  set_time_limit(120s)
  tree = full_tree(3)

  // The timing has its own numbers, so that which strokes are drawn doesn't depend on the reader.
  var user = User(Menu(tree)), rng = random.new(2), timing = random.new(0), drawn = 0, changed = 0
  for way in ways(tree) {
    for _ in 0..40 {
      points = hand.hurried.draw(way, edit rng)
      quick = user.flick(points)
      if quick is not :chosen(_) { continue }
      drawn += 1
      if user.dawdle(points, 0.0, edit timing) != quick { changed += 1 }
    }
  }

  expect drawn > 4000 and changed * 50 < drawn
}

// Whether the gesture that's under way is clean, from its press or from where it last went back to.
pub fn has_clean_stroke(menu: Menu) -> Bool {
  :drawing(active) = menu.state else return false
  active.clean_fit_from_root(menu.layout) is not none
    or clean.clean_fit(menu.layout, active.base_hubs(), active.stroke) is not none
}
