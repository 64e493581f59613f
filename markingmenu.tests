import random
import ./tests/helpers/hand { offset, zigzag }
import ./tests/helpers/menus { full_tree, id_of, ways }
import ./tests/helpers/user { User }

const to_copy = [(90.0, 100.0), (0.0, 100.0)]
const to_styled = [(90.0, 100.0), (180.0, 100.0), (135.0, 100.0)]

test "a quick stroke chooses a command at any depth" {
  var user = User()
  expect user.flick(zigzag([(270.0, 60.0)])) == :chosen("undo")
  expect user.flick(zigzag(to_copy)) == :chosen("copy")
  expect user.flick(zigzag(to_styled)) == :chosen("styled")
}

test "a quick stroke that chooses nothing says why" {
  var user = User()
  expect user.click(400.0, 300.0) == :canceled
  expect user.flick(zigzag([(0.0, 20.0)])) == :canceled
  expect user.flick(zigzag([(0.0, 200.0), (180.0, 190.0)])) == :canceled
  expect user.flick(zigzag([(90.0, 100.0)])) == :unfinished("edit")

  edits = [command("copy", "Copy", :north), command("cut", "Cut", :northeast)]
  user = User(Menu([submenu("edit", "Edit", edits, :east)]))
  expect user.flick(zigzag([(90.0, 100.0), (22.0, 100.0)])) == :ambiguous("copy", "cut")
  expect user.flick(zigzag([(180.0, 100.0)])) == :missed
}

test "a gesture ends only once, and a canceled one chooses nothing" {
  var user = User.pressed()
  user.at = Point { x: 400.0, y: 200.0 }
  expect user.release() == :chosen("save")
  expect user.release() == :canceled

  user.press(400.0, 300.0)
  user.menu.cancel()
  user.move_to(400.0, 200.0)
  expect user.release() == :canceled
}

test "a disabled item keeps its strokes from its neighbors" {
  var user = User()
  user.menu.set_enabled("save", false)
  expect user.flick(zigzag([(345.0, 100.0)])) == :disabled("save")
  expect user.flick(zigzag([(338.0, 100.0)])) == :ambiguous("save", "open")
  expect user.menu.direction("open") == 315.0 and user.menu.direction("save") == 0.0

  user.menu.set_enabled("save", true)
  expect user.flick(zigzag([(345.0, 100.0)])) == :chosen("save")
}

test "disabling a submenu disables all that's in it" {
  var user = User()
  user.menu.set_enabled(each("edit", "paste"), false)
  user.menu.set_enabled("styled", true)
  expect user.flick(zigzag(to_styled)) == :disabled("styled")
}

test "an id that isn't in the menu is refused" {
  var user = User()
  expect user.menu.set_enabled("sav", false) fails UnknownItem { id: "sav" }
  expect user.menu.direction("sav") is none
}

test "options that are out of range are refused" {
  expect Menu([], Options {
    dead_zone: each(0.0, -1.0, 120.0, 200.0, F64.nan()),
  }) fails BadInput.bad_dead_zone

  expect Menu([], Options {
    radius: each(0.0, 2e15, F64.infinity(), F64.nan()),
  }) fails BadInput.bad_radius

  expect Menu([], Options { pause: -1us }) fails BadInput.negative_pause
}

test "options at the ends of their ranges work" {
  options = Options {
    dead_zone: each(5e-324, 99.0),
    radius: each(99.5, 1e15),
    pause: each(0s, 24h),
  }

  var user = User(Menu([command("save", "Save")], options))
  expect user.flick(zigzag([(0.0, 100.0)])) == :chosen("save")
}

test "releasing at the center of any open ring chooses nothing" {
  var user = User.pressed()
  user.go(90.0, 70.0)
  user.pause()
  user.go(180.0, 70.0)
  user.pause()
  (degrees, distance) = each((90.0, 0.0), (90.0, 19.0), (0.0, 70.0), (315.0, 99.0))
  user.go(degrees, distance)
  expect user.release() == :canceled
}

test "a release between two open wedges is refused" {
  var user = User.in_ring()
  user.go(337.0, 80.0)
  expect user.release() == :ambiguous("open", "save")
}

test "an item that's disabled while its ring is open isn't chosen" {
  var user = User.in_ring()
  user.go(0.0, 80.0)
  user.menu.set_enabled("save", false)
  expect user.release() == :disabled("save")
}

test "a zigzag through an open ring opens each submenu at its corner" {
  var user = User.in_ring()
  user.go(90.0, 100.0)
  user.go(180.0, 100.0)
  expect user.centers().size == 2
  user.go(135.0, 100.0)
  expect user.centers().size == 3 and user.release() == :chosen("styled")
}

// Seen from the first ring, this stroke ends on "southeast", which is neither of the two.
test "a zigzag that ties is refused through an open ring too" {
  var user = User.in_ring(Menu(full_tree(2)))
  user.go(180.0, 100.0)
  user.at = user.at + offset(112.0, 150.0)
  expect user.release() == :ambiguous("south east", "south southeast")
}

// The directions are multiples of 22.5 degrees, so each leg is in the middle of a wedge or a strip.
test "a zigzag that ties in any leg is refused through an open ring, if it is without one" {
  set_time_limit(120s)
  menu = Menu(full_tree(3))
  var expert = User(menu), rng = random.new(0), ties = 0
  for _ in 0..5000 {
    legs =
      List.filled_by(2 + rng.below(2), _ => (22.5 * F64(rng.below(16)), 100.0 + 99.0 * rng.float()))
    points = zigzag(legs)
    :ambiguous(a, b) = expert.flick(points) else continue
    if [a, b].any(id => id.words().count() != legs.size) { continue }
    ties += 1
    var user = User.in_ring(menu, points[0].x, points[0].y)
    user.follow(points[1..])
    expect user.release() is :ambiguous(_, _) | :canceled
  }

  expect ties > 300
}

test "a pause after a tie between two submenus highlights what's under the pointer" {
  var user = User.in_ring(Menu(full_tree(2)))
  user.go(67.5, 40.0)
  user.go(135.0, 200.0)
  expect user.highlighted() is none and user.menu.next_tick() is not none
  user.pause()
  expect user.centers().size == 1 and user.menu.next_tick() is none
  expect user.highlighted() == "southeast" and user.release() == :chosen("southeast")
}

// From where the submenu opened, this stroke ends in the wedge of "cut".
test "a pause partway along a leg doesn't change the command" {
  edits = [command("copy", "Copy", :north), command("cut", "Cut", :northeast)]
  var user = User.pressed(Menu([submenu("edit", "Edit", edits, :east)]))
  user.go(90.0, 50.0)
  user.pause()
  user.go(90.0, 100.0)
  user.go(0.0, 100.0)
  expect user.release() == :chosen("copy")
}

// Draws a path, and pauses before each point with the given probability. With none, it pauses at
// the start. It never pauses on the press after leaving it, which would go back. It sends no ticks.
fn User.dawdle(edit self, points: [Point], chance: F64, edit rng: random.Rng) -> Outcome {
  @press(points[0].x, points[0].y)
  if chance == 0.0 { @now += 1s }
  for n, at in points[1..] {
    is_back = points[0].distance_to(points[n]) <= 20.0
      and points[..n].any(point => points[0].distance_to(point) > 20.0)
    @move_to(at.x, at.y, after: if rng.chance(chance) and not is_back { 1s } else { 1ms })
  }

  @now += 1s * rng.below(2)
  @release()
}

// The law about clean strokes would say nothing if no real stroke were clean.
pub fn is_read_as_clean(menu: Menu, points: [Point]) -> Bool {
  var path = Stroke(points[0], menu.options.dead_zone)
  for at in points[1..] { path.extend(at) }
  clean.clean_fit(menu.layout, [mark.press_hub(path)], path) is not none
}

test "a clean stroke chooses the same command wherever it pauses" (seed: u32) {
  tree = full_tree(3)
  var user = User(Menu(tree)), rng = random.new(seed)
  way = rng.choice(ways(tree)) else panic("the tree has commands")
  points = hand.careful.draw(way, edit rng)
  quick = user.flick(points)

  // Three legs can make a triangle, which ends at the center.
  is_at_center = points[0].distance_to(points[points.size - 1]) <= 20.0
  expect quick == if is_at_center { :canceled } else { :chosen(id_of(way)) }
  expect is_at_center or is_read_as_clean(user.menu, points)
  for chance in [0.0, 0.02, 0.2, 1.0] { expect user.dawdle(points, chance, edit rng) == quick }
}

// Each leg is 11.2 degrees off toward the other, which leaves half of the 45 degree turn.
test "the flattest corner that a clean stroke can have is still a corner" {
  edits = [command("cut", "Cut", :northeast), command("paste", "Paste", :southeast)]
  var user = User(Menu([submenu("edit", "Edit", edits, :east)])), rng = random.new(0)
  (id, side) = each(("cut", -1.0), ("paste", 1.0))
  (first, second) = (each(30.1, 45.0, 300.0), each(30.1, 45.0, 300.0))
  points = zigzag([(90.0 + side * 11.2, first), (90.0 + side * 33.8, second)])
  expect is_read_as_clean(user.menu, points) and user.flick(points) == :chosen(id)
  for chance in [0.0, 0.2, 1.0] { expect user.dawdle(points, chance, edit rng) == :chosen(id) }
}

test "a hurried stroke nearly always chooses the same command after a pause at the start" {
  set_time_limit(120s)
  tree = full_tree(3)

  // The timing has its own numbers, so that which strokes are drawn doesn't depend on the reader.
  var user = User(Menu(tree)), rng = random.new(2), timing = random.new(0), drawn = 0, changed = 0
  for way in ways(tree) {
    for _ in 0..40 {
      points = hand.hurried.draw(way, edit rng)
      quick = user.flick(points)
      if quick is not :chosen(_) { continue }
      drawn += 1
      if user.dawdle(points, 0.0, edit timing) != quick { changed += 1 }
    }
  }

  expect drawn > 4000 and changed * 50 < drawn
}

// The second leg passes 13 pixels from the press, between two samples.
test "a stroke that jumps back across the center has no corner there" {
  var user = User.pressed(Menu(full_tree(2)))
  user.move_to(430.0, 300.0)
  user.move_to(340.0, 344.0)
  expect user.release() == :missed
}

// Whether the gesture that's under way is clean, from its press or from where it last went back to.
pub fn has_clean_stroke(menu: Menu) -> Bool {
  :drawing(active) = menu.state else return false
  active.clean_fit_from_root(menu.layout) is not none
    or clean.clean_fit(menu.layout, active.base_hubs(), active.stroke) is not none
}

fn is_near(point: Point, x: F64, y: F64) -> Bool { point.distance_to(Point { x, y }) < 1e-6 }

test "there's only a trail until a ring opens, and nothing between gestures" {
  var user = User.pressed()
  user.go(0.0, 80.0)
  view = user.view()
  expect view.rings.is_empty() and view.highlighted is none
  expect view.trail.first() == Point { x: 400.0, y: 300.0 } and view.trail.last() == user.at
  expect view.pointer == user.at
  _ = user.release()
  expect user.menu.view() is none
}

test "a ring has a wedge for each item, and highlights the one under the pointer" {
  var user = User.pressed()
  user.menu.set_enabled("copy", false)
  user.go(90.0, 80.0)
  user.pause()
  expect user.highlighted() is none
  user.go(180.0, 50.0)

  [top, inner] = user.view().rings else panic("two rings are open")
  expect top.center == Point { x: 400.0, y: 300.0 } and top.opened == "edit"
  expect is_near(inner.center, 480.0, 300.0) and inner.opened is none
  expect inner.inner_radius == 20.0 and inner.outer_radius == 120.0
  expect inner.wedges.map(wedge => (wedge.label, wedge.is_enabled, wedge.is_submenu))
    == [("Copy", false, false), ("Clear", true, false), ("Paste", true, true)]

  (north, paste) = (inner.wedges[0], inner.wedges[2])
  expect (north.from, north.direction, north.to) == (-45.0, 0.0, 45.0)
  expect (paste.from.round(), paste.direction, paste.to) == (160.0, 180.0, 225.0)
  expect is_near(paste.label_at, 480.0, 380.0)
  expect user.view().highlighted == paste
}

test "a ring slides onto the screen with its trail, and the hand's direction still decides" {
  var user = User.in_ring(x: 795.0, y: 10.0)
  expect user.view().rings[0].center == Point { x: 680.0, y: 120.0 }
  user.go(90.0, 60.0)
  user.pause()
  user.go(0.0, 60.0)
  view = user.view()
  expect is_near(view.rings[0].center, 620.0, 120.0) and is_near(view.trail[0], 620.0, 120.0)
  expect is_near(view.rings[1].center, 680.0, 120.0) and is_near(view.pointer, 680.0, 60.0)
  expect view.highlighted?.id == "copy" and user.release() == :chosen("copy")
}

test "a ring is centered on a screen that can't hold it" {
  var user = User()
  user.screen = Screen(350.0, 0.0, 200.0, 600.0)
  user.press(400.0, 300.0)
  user.pause()
  expect user.centers() == [(450.0, 300.0)]
}

test "disabling items changes nothing in the picture but their own look" (picks: List<u8>) {
  var user = User.pressed(Menu(full_tree(2)))
  user.go(90.0, 80.0)
  user.pause()
  before = user.view().rings.flat_map(ring => ring.wedges)
  off = picks.map(pick => before[Int(pick) % before.size].id)
  for id in off { user.menu.set_enabled(id, false) }
  for at, wedge in user.view().rings.flat_map(ring => ring.wedges) {
    is_off = off.has(wedge.id) or (wedge.id.starts_with("east ") and off.has("east"))
    expect wedge == Wedge { ..before[at], is_enabled: not is_off }
  }
}

// Puts the real pointer where the view shows it, and returns how far that was.
fn User.warp_into_view(edit self) -> F64 {
  before = @view()
  distance = @at.distance_to(before.pointer)
  @warp_to(before.pointer)
  after = @view()
  for at, ring in before.rings {
    expect ring.center.distance_to(after.rings[at].center) < 1e-6
  }

  expect after.pointer.distance_to(@at) < 1e-6
  distance
}

test "a mouse that's warped to each ring can reach items beyond the edge" {
  var user = User.in_ring(x: 800.0)
  expect user.warp_into_view() == 120.0
  user.go(90.0, 60.0)
  user.pause()
  expect user.warp_into_view().round() == 60.0
  user.go(135.0, 60.0)
  expect user.warp_into_view() < 1e-6 and user.at.x < 800.0
  expect user.release() == :chosen("clear")
}

test "a warp isn't part of the stroke" {
  var user = User.pressed()
  user.go(90.0, 100.0)
  user.warp_to(Point { x: 10.0, y: 500.0 })
  user.go(0.0, 100.0)
  expect is_near(user.view().pointer, 10.0, 400.0) and user.release() == :chosen("copy")
}
