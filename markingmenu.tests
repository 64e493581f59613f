import random
import ./tests/helpers/hand { press_point, zigzag }
import ./tests/helpers/menus { full_tree, id_of, ways }

fn editor() -> Menu {
  Menu([
    command("undo", "Undo", :west),
    command("save", "Save", :north),
    command("print", "Print", :northwest),
    submenu(
      "edit",
      "Edit",
      [
        command("copy", "Copy", :north),
        command("cut", "Cut", :northeast),
        submenu(
          "paste",
          "Paste",
          [command("plain", "As text", :east), command("styled", "With styles", :west)],
          toward: :south,
        ),
      ],
      toward: :east,
    ),
  ])
}

fn screen() -> Screen { Screen(0.0, 0.0, 1000.0, 800.0) }

fn sample(at: Point, time: Duration) -> Sample { Sample(at.x, at.y, time) }

// Draws a path too quickly for any ring to appear.
fn Menu.flick(edit self, points: [Point]) -> Outcome {
  @press(sample(points[0], 0s), screen())
  for at in points[1..] { @move_to(sample(at, 0s)) }
  @release(sample(points[points.size - 1], 0s))
}

const to_copy = [(90.0, 100.0), (0.0, 100.0)]
const to_plain = [(90.0, 100.0), (180.0, 100.0), (90.0, 100.0)]

test "a quick stroke chooses a command at any depth" {
  var menu = editor()
  expect menu.flick(zigzag([(270.0, 60.0)])) == :chosen("undo")
  expect menu.flick(zigzag(to_copy)) == :chosen("copy")
  expect menu.flick(zigzag(to_plain)) == :chosen("plain")
}

test "a quick stroke that chooses nothing says why" {
  var menu = editor()
  expect menu.flick([press_point]) == :canceled
  expect menu.flick(zigzag([(0.0, 20.0)])) == :canceled
  expect menu.flick(zigzag([(0.0, 200.0), (180.0, 190.0)])) == :canceled
  expect menu.flick(zigzag([(90.0, 100.0)])) == :unfinished("edit")
  expect menu.flick(zigzag([(90.0, 100.0), (22.0, 100.0)])) == :ambiguous("copy", "cut")
  expect menu.flick(zigzag([(180.0, 100.0)])) == :missed
}

test "a gesture ends only once, and a canceled one chooses nothing" {
  var menu = editor()
  north = sample(press_point - Point { x: 0.0, y: 100.0 }, 0s)
  menu.press(sample(press_point, 0s), screen())
  expect menu.release(north) == :chosen("save")
  expect menu.release(north) == :canceled

  menu.press(sample(press_point, 0s), screen())
  menu.cancel()
  menu.move_to(north)
  expect menu.release(north) == :canceled
}

test "a disabled item keeps its strokes from its neighbors" {
  var menu = editor()
  menu.set_enabled("save", false)
  expect menu.flick(zigzag([(345.0, 100.0)])) == :disabled("save")
  expect menu.flick(zigzag([(338.0, 100.0)])) == :ambiguous("save", "print")
  expect menu.direction("print") == 315.0 and menu.direction("save") == 0.0

  menu.set_enabled("save", true)
  expect menu.flick(zigzag([(345.0, 100.0)])) == :chosen("save")
}

test "disabling a submenu disables all that's in it" {
  var menu = editor()
  menu.set_enabled(each("edit", "paste"), false)
  menu.set_enabled("plain", true)
  expect menu.flick(zigzag(to_plain)) == :disabled("plain")
}

test "an id that isn't in the menu is refused" {
  var menu = editor()
  expect menu.set_enabled("sav", false) fails UnknownItem { id: "sav" }
  expect menu.direction("sav") is none
}

test "options that are out of range are refused" {
  expect Menu([], Options {
    dead_zone: each(0.0, -1.0, 120.0, 200.0, F64.nan()),
  }) fails BadInput.bad_dead_zone

  expect Menu([], Options {
    radius: each(0.0, 2e15, F64.infinity(), F64.nan()),
  }) fails BadInput.bad_radius

  expect Menu([], Options { pause: -1us }) fails BadInput.negative_pause
}

test "options at the ends of their ranges work" {
  options = Options {
    dead_zone: each(5e-324, 99.0),
    radius: each(99.5, 1e15),
    pause: each(0s, 24h),
  }

  var menu = Menu([command("save", "Save")], options)
  expect menu.flick(zigzag([(0.0, 100.0)])) == :chosen("save")
}

// Someone who takes their time. Each step is 5 ms, which is too quick to be a pause.
type User { menu: Menu, at: Point, now: Duration }

fn User.new(take menu: Menu, at: Point = press_point) -> User {
  var user = User { menu, at, now: 7s }
  user.menu.press(sample(at, user.now), screen())
  user
}

fn User.go(edit self, degrees: F64, distance: F64) {
  for at in zigzag([(degrees, distance)], @at)[1..] {
    @at = at
    @now += 5ms
    @menu.move_to(sample(at, @now))
  }
}

fn User.wait(edit self, time: Duration = 400ms) {
  @now += time
  @menu.tick(@now)
}

fn User.let_go(edit self) -> Outcome { @menu.release(sample(@at, @now)) }

fn User.open_rings(self) -> Size { @menu.view()?.rings.size else 0 }

test "the first ring opens once the pointer has rested, even if it trembles" {
  var user = User(editor())
  expect user.menu.next_tick() == 7300ms
  user.go(90.0, 3.0)
  user.wait(294ms)
  expect user.open_rings() == 0
  user.wait(1ms)
  expect user.open_rings() == 1 and user.menu.next_tick() is none
}

test "no ring opens while the pointer keeps moving" {
  var user = User(editor())
  user.go(90.0, 2000.0)
  expect user.open_rings() == 0
}

test "a beginner opens each submenu by pausing on it" {
  var user = User(editor())
  user.wait()
  user.go(90.0, 70.0)
  expect user.open_rings() == 1 and user.menu.next_tick() is not none
  user.wait()
  user.go(180.0, 70.0)
  user.wait()
  user.wait()
  expect user.open_rings() == 3
  user.go(270.0, 70.0)
  user.wait()
  expect user.let_go() == :chosen("styled")
  expect user.open_rings() == 0 and user.menu.next_tick() is none
}

test "a beginner can wander around a ring before choosing" {
  var user = User(editor())
  user.wait()
  user.go(270.0, 80.0)
  user.go(0.0, 80.0)
  user.wait()
  user.go(90.0, 80.0)
  expect user.let_go() == :chosen("save")
}

test "a pause on an earlier ring's center goes back to that ring" {
  var user = User(editor())
  user.go(90.0, 70.0)
  user.wait()
  expect user.open_rings() == 2
  user.go(270.0, 60.0)
  user.wait()
  expect user.open_rings() == 1
  user.go(0.0, 80.0)
  expect user.let_go() == :chosen("save")
}

test "releasing at the center of any open ring chooses nothing" {
  var user = User(editor())
  user.go(90.0, 70.0)
  user.wait()
  user.go(180.0, 70.0)
  user.wait()
  (degrees, distance) = each((90.0, 0.0), (90.0, 19.0), (0.0, 70.0), (315.0, 99.0))
  user.go(degrees, distance)
  expect user.let_go() == :canceled
}

test "a release between two open wedges is refused" {
  var user = User(editor())
  user.wait()
  user.go(337.0, 80.0)
  expect user.let_go() == :ambiguous("print", "save")
}

test "an item that's disabled while its ring is open isn't chosen" {
  var user = User(editor())
  user.wait()
  user.go(0.0, 80.0)
  user.menu.set_enabled("save", false)
  expect user.let_go() == :disabled("save")
}

test "a zigzag through an open ring opens each submenu at its corner" {
  var user = User(editor())
  user.wait()
  user.go(90.0, 100.0)
  user.go(180.0, 100.0)
  expect user.open_rings() == 2
  user.go(90.0, 100.0)
  expect user.open_rings() == 3 and user.let_go() == :chosen("plain")
}

// Seen from the first ring, this stroke ends on "southeast", which is neither of the two.
test "a zigzag that ties is refused through an open ring too" {
  var user = User(Menu(full_tree(2)))
  user.wait()
  user.go(180.0, 100.0)
  user.at = zigzag([(112.0, 150.0)], user.at).last() else panic("a leg has points")
  expect user.let_go() == :ambiguous("south east", "south southeast")
}

// The directions are multiples of 22.5 degrees, so each leg is in the middle of a wedge or a strip.
test "a zigzag that ties in any leg is refused through an open ring, if it is without one" {
  set_time_limit(120s)
  var menu = Menu(full_tree(3)), rng = random.new(0), ties = 0
  for _ in 0..5000 {
    legs =
      List.filled_by(2 + rng.below(2), _ => (22.5 * F64(rng.below(16)), 100.0 + 99.0 * rng.float()))
    points = zigzag(legs)
    :ambiguous(a, b) = menu.flick(points) else continue
    if [a, b].any(id => id.words().count() != legs.size) { continue }
    ties += 1
    var user = User(menu)
    user.wait()
    for (degrees, length) in legs { user.go(degrees, length) }
    expect user.let_go() is :ambiguous(_, _) | :canceled
  }

  expect ties > 300
}

test "a pause after a tie between two submenus highlights what's under the pointer" {
  var user = User(Menu(full_tree(2)))
  user.wait()
  user.go(67.5, 40.0)
  user.go(135.0, 200.0)
  expect user.view().highlighted is none and user.menu.next_tick() is not none
  user.wait()
  expect user.open_rings() == 1 and user.menu.next_tick() is none
  expect user.view().highlighted?.id == "southeast" and user.let_go() == :chosen("southeast")
}

test "a pause partway through a mark opens the rings that it has passed" {
  var user = User(editor())
  user.go(90.0, 100.0)
  user.go(180.0, 100.0)
  user.wait()
  expect user.open_rings() == 3
  user.go(270.0, 50.0)
  expect user.let_go() == :chosen("styled")
}

// From where the submenu opened, this stroke ends in the wedge of "cut".
test "a pause partway along a leg doesn't change the command" {
  var user = User(editor())
  user.go(90.0, 50.0)
  user.wait()
  user.go(90.0, 100.0)
  user.go(0.0, 100.0)
  expect user.let_go() == :chosen("copy")
}

// Draws a path, and pauses before each point with the given probability. With none, it pauses at
// the start. It never pauses on the press after leaving it, which would go back.
fn Menu.dawdle(edit self, points: [Point], chance: F64, edit rng: random.Rng) -> Outcome {
  var now = 0s
  @press(sample(points[0], now), screen())
  if chance == 0.0 { now += 1s }
  for n, at in points[1..] {
    is_back = points[0].distance_to(points[n]) <= 20.0
      and points[..n].any(point => points[0].distance_to(point) > 20.0)
    now += if rng.chance(chance) and not is_back { 1s } else { 1ms }
    @move_to(sample(at, now))
  }

  @release(sample(points[points.size - 1], now + 1s * rng.below(2)))
}

// The law about clean strokes would say nothing if no real stroke were clean.
fn is_clean(menu: Menu, points: [Point]) -> Bool {
  var path = Stroke(points[0], menu.options.dead_zone)
  for at in points[1..] { path.extend(at) }
  clean.clean_fit(menu.layout, [mark.press_hub(path)], path) is not none
}

test "a clean stroke chooses the same command wherever it pauses" (seed: u32) {
  tree = full_tree(3)
  var menu = Menu(tree), rng = random.new(seed)
  way = rng.choice(ways(tree)) else panic("the tree has commands")
  points = hand.careful.draw(way, edit rng)
  quick = menu.flick(points)

  // Three legs can make a triangle, which ends at the center.
  is_at_center = points[0].distance_to(points[points.size - 1]) <= 20.0
  expect quick == if is_at_center { :canceled } else { :chosen(id_of(way)) }
  expect is_at_center or is_clean(menu, points)
  for chance in [0.0, 0.02, 0.2, 1.0] { expect menu.dawdle(points, chance, edit rng) == quick }
}

// Each leg is 11.2 degrees off toward the other, which leaves half of the 45 degree turn.
test "the flattest corner that a clean stroke can have is still a corner" {
  edits = [command("cut", "Cut", :northeast), command("paste", "Paste", :southeast)]
  var menu = Menu([submenu("edit", "Edit", edits, :east)]), rng = random.new(0)
  (id, side) = each(("cut", -1.0), ("paste", 1.0))
  (first, second) = (each(30.1, 45.0, 300.0), each(30.1, 45.0, 300.0))
  points = zigzag([(90.0 + side * 11.2, first), (90.0 + side * 33.8, second)])
  expect is_clean(menu, points) and menu.flick(points) == :chosen(id)
  for chance in [0.0, 0.2, 1.0] { expect menu.dawdle(points, chance, edit rng) == :chosen(id) }
}

test "a hurried stroke nearly always chooses the same command after a pause at the start" {
  set_time_limit(120s)
  tree = full_tree(3)

  // The timing has its own numbers, so that which strokes are drawn doesn't depend on the reader.
  var menu = Menu(tree), rng = random.new(2), timing = random.new(0), drawn = 0, changed = 0
  for way in ways(tree) {
    for _ in 0..40 {
      points = hand.hurried.draw(way, edit rng)
      quick = menu.flick(points)
      if quick is not :chosen(_) { continue }
      drawn += 1
      if menu.dawdle(points, 0.0, edit timing) != quick { changed += 1 }
    }
  }

  expect drawn > 4000 and changed * 50 < drawn
}

test "going back through the center takes a choice back" {
  var user = User(editor())
  user.go(90.0, 60.0)
  user.wait()
  user.go(270.0, 60.0)
  user.wait()
  user.go(0.0, 290.0)
  expect user.let_go() == :chosen("save")

  var menu = Menu(full_tree(2))
  expect menu.flick(zigzag([(90.0, 60.0), (270.0, 60.0), (315.0, 160.0)])) == :missed
}

// The second leg passes 13 pixels from the press, between two samples.
test "a stroke that jumps back across the center has no corner there" {
  var menu = Menu(full_tree(2))
  corner = press_point + Point { x: 30.0, y: 0.0 }
  expect menu.flick([press_point, corner, corner + Point { x: -90.0, y: 44.0 }]) == :missed
}

fn User.view(self) -> View { @menu.view() else panic("the pointer is down") }

// Makes some moves, either anywhere or back to an earlier ring's center, and then rests.
fn User.wander(edit self, edit rng: random.Rng) {
  for _ in 0..1 + rng.below(5) {
    if rng.chance(0.6) { @wait() }
    view = @view()
    if view.rings.size > 1 and rng.chance(0.4) {
      back = view.rings[rng.below(view.rings.size - 1)].center - view.pointer
      @go(back.x.atan2(-back.y).to_degrees(), back.distance_to(Point { x: 0.0, y: 0.0 }))
      @go(360.0 * rng.float(), 19.0 * rng.float())
    } else {
      @go(360.0 * rng.float(), 10.0 + 80.0 * rng.float())
    }
  }

  @wait()
}

fn User.has_clean_stroke(self) -> Bool {
  :drawing(active) = @menu.state else return false
  active.clean_fit_from_root(@menu.layout) is not none
    or clean.clean_fit(@menu.layout, active.base_hubs(), active.stroke) is not none
}

test "a release where the pointer has rested does what was shown, however it got there" {
  set_time_limit(120s)
  menu = Menu(full_tree(3))
  var rng = random.new(each(0..4))
  for _ in 0..2000 {
    var user = User(menu)
    user.wander(edit rng)
    shown = user.view()
    outcome = user.let_go()
    is_on_center = shown.rings.any(ring => ring.center.distance_to(shown.pointer) <= 20.0)
    expect (outcome == :canceled) == is_on_center
    if shown.highlighted is some(wedge) { expect outcome == :chosen(wedge.id) }
    if outcome is :chosen(id) { expect shown.highlighted?.id == id }
  }
}

test "a line after a pause stays in the ring that was shown, unless it ends a clean stroke" {
  set_time_limit(120s)
  menu = Menu(full_tree(3))
  var rng = random.new(each(0..4)), stayed = 0
  for _ in 0..500 {
    var user = User(menu)
    user.wander(edit rng)
    rings = user.view().rings
    (degrees, step) = (360.0 * rng.float(), 2.0 + 40.0 * rng.float())
    for _ in 0..(120.0 / step).to_int_clamped(1, 60) {
      user.at = zigzag([(degrees, step)], user.at).last() else panic("a leg has points")
      user.menu.move_to(sample(user.at, user.now))
      if user.has_clean_stroke() { break }
      expect user.view().rings == rings
    }

    if user.view().rings == rings { stayed += 1 }
  }

  expect stayed > 450
}

fn is_near(point: Point, x: F64, y: F64) -> Bool { point.distance_to(Point { x, y }) < 1e-6 }

test "there's only a trail until a ring opens, and nothing between gestures" {
  var user = User(editor())
  user.go(0.0, 80.0)
  view = user.view()
  expect view.rings.is_empty() and view.highlighted is none
  expect view.trail.first() == press_point and view.trail.last() == user.at
  expect view.pointer == user.at
  _ = user.let_go()
  expect user.menu.view() is none
}

test "a ring has a wedge for each item, and highlights the one under the pointer" {
  var user = User(editor())
  user.menu.set_enabled("copy", false)
  user.go(90.0, 80.0)
  user.wait()
  expect user.view().highlighted is none
  user.go(180.0, 50.0)

  [top, inner] = user.view().rings else panic("two rings are open")
  expect top.center == press_point and top.opened == "edit"
  expect is_near(inner.center, 580.0, 400.0) and inner.opened is none
  expect inner.inner_radius == 20.0 and inner.outer_radius == 120.0
  expect inner.wedges.map(wedge => (wedge.label, wedge.is_enabled, wedge.is_submenu))
    == [("Copy", false, false), ("Cut", true, false), ("Paste", true, true)]

  paste = inner.wedges[2]
  expect (paste.from, paste.direction, paste.to) == (135.0, 180.0, 225.0)
  expect is_near(paste.label_at, 580.0, 480.0)
  expect user.view().highlighted == paste
}

test "a ring slides onto the screen with its trail, and the hand's direction still decides" {
  var user = User(editor(), Point { x: 995.0, y: 10.0 })
  user.wait()
  expect user.view().rings[0].center == Point { x: 880.0, y: 120.0 }
  user.go(90.0, 60.0)
  user.wait()
  user.go(0.0, 60.0)
  view = user.view()
  expect is_near(view.rings[0].center, 820.0, 120.0) and is_near(view.trail[0], 820.0, 120.0)
  expect is_near(view.rings[1].center, 880.0, 120.0) and is_near(view.pointer, 880.0, 60.0)
  expect view.highlighted?.id == "copy" and user.let_go() == :chosen("copy")
}

test "a ring is centered on a screen that can't hold it" {
  var menu = editor()
  menu.press(sample(press_point, 0s), Screen(450.0, 0.0, 200.0, 800.0))
  menu.tick(1s)
  expect menu.view() is some(view) and view.rings[0].center == Point { x: 550.0, y: 400.0 }
}

test "disabling items changes nothing in the picture but their own look" (picks: List<u8>) {
  var user = User(Menu(full_tree(2)))
  user.go(90.0, 80.0)
  user.wait()
  before = user.view().rings.flat_map(ring => ring.wedges)
  off = picks.map(pick => before[Int(pick) % before.size].id)
  for id in off { user.menu.set_enabled(id, false) }
  for at, wedge in user.view().rings.flat_map(ring => ring.wedges) {
    is_off = off.has(wedge.id) or (wedge.id.starts_with("east ") and off.has("east"))
    expect wedge == Wedge { ..before[at], is_enabled: not is_off }
  }
}

// Puts the real pointer where the view shows it, and returns how far that was.
fn User.warp(edit self) -> F64 {
  before = @view()
  distance = @at.distance_to(before.pointer)
  @at = before.pointer
  @menu.warp_to(sample(@at, @now))
  after = @view()
  for at, ring in before.rings {
    expect ring.center.distance_to(after.rings[at].center) < 1e-6
  }

  expect after.pointer.distance_to(@at) < 1e-6
  distance
}

test "a mouse that's warped to each ring can reach items beyond the edge" {
  var user = User(editor(), Point { x: 1000.0, y: 400.0 })
  user.wait()
  expect user.warp() == 120.0
  user.go(90.0, 60.0)
  user.wait()
  expect user.warp().round() == 60.0
  user.go(45.0, 60.0)
  expect user.warp() < 1e-6 and user.at.x < 1000.0
  expect user.let_go() == :chosen("cut")
}

test "a warp isn't part of the stroke" {
  var user = User(editor())
  user.go(90.0, 100.0)
  user.at = Point { x: 10.0, y: 700.0 }
  user.menu.warp_to(sample(user.at, user.now))
  user.go(0.0, 100.0)
  expect is_near(user.view().pointer, 10.0, 600.0) and user.let_go() == :chosen("copy")
}
