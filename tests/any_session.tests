// Tries menus that stay open on any tree and screen. What should happen is worked out from
// README.md's rules and the picture alone.

import markingmenu { Item, Menu, MenuKey, Outcome, Point, Wedge, command, submenu }
import random
import ./helpers/hand { random_point }
import ./helpers/menus { random_tree }
import ./helpers/shapes { wedge_under }
import ./helpers/user { User }

fn User.click_anywhere(edit self, edit rng: random.Rng) -> Outcome {
  @click(@screen.right * rng.float(), @screen.bottom * rng.float())
}

fn reach_every_item(user: User, items: [Item], step: MenuKey?) {
  expect user.last_ring().wedges.map(wedge => wedge.id) == items.map(item => item.id)
  var stepper = copy user, seen = Set<Text>()
  for wedge in user.last_ring().wedges {
    var chooser = copy user
    (id, outcome) = if step is some(key) {
      expect stepper.keys([key]) == :pending
      chooser = copy stepper
      (stepper.highlighted() else panic("the ring has items"), chooser.keys([:enter]))
    } else {
      (wedge.id, chooser.click(wedge.label_at.x, wedge.label_at.y))
    }

    seen.add(id)
    item = items.first_where(item => item.id == id) else panic("it's in this ring")
    expect outcome == if item.items is none { :chosen(id) } else { :pending }
    if item.items is some(inner) { reach_every_item(chooser, inner, step) }
  }

  expect seen.size == items.size
}

test "clicks on labels reach every item wherever the menu opened, and so do keys alone" (
  seed: u32,
) {
  var rng = random.new(seed)
  tree = random_tree(3, "", edit rng)
  var user = User.on_random_screen(tree, edit rng)
  expect user.click_anywhere(edit rng) == :pending
  for step in [none, some(MenuKey.next), some(MenuKey.previous)] {
    reach_every_item(user, tree, step)
  }
}

test "clicks and keys reach each of a thousand items, and the bottom of a thousand levels" {
  var items = List.filled_by(1000, n => command("{n}", ""))
  opened = User.opened_at(0.0, 0.0, Menu(items))
  var stepper = copy opened
  for Wedge { id, label_at, .. } in opened.last_ring().wedges.sorted_by(wedge => wedge.direction) {
    var (clicker, typist) = (copy opened, copy stepper)
    expect clicker.click(label_at.x, label_at.y) == :chosen(id)
    expect typist.keys([:next, :enter]) == :chosen(id) and stepper.keys([:next]) == :pending
  }

  items = [command("leaf", "")]
  for n in 0..1000 { items = [submenu("{n}", "", items)] }
  var user = User.opened_at(0.0, 0.0, Menu(items))
  for _ in 0..1000 { expect user.keys([:next, :enter]) == :pending }
  expect user.centers().size == 1001 and user.keys([:next, :enter]) == :chosen("leaf")
}

fn slid(value: F64, size: F64) -> F64 {
  if size < 240.0 { size / 2.0 } else { value.clamp(120.0, size - 120.0) }
}

// Checks one click against the picture from before it.
fn User.check_click(edit self, at: Point) {
  (rings, last, centers) = (@view().rings, @last_ring(), @centers())
  under = wedge_under(last, at)
  @press(at.x, at.y)
  expect @view().highlighted == under
  outcome = @release()

  var expected = copy centers
  if under is some(wedge) and wedge.is_submenu {
    expect outcome == :pending and @view().rings[rings.size - 1].opened == wedge.id
    expected.push((slid(at.x, @screen.right), slid(at.y, @screen.bottom)))
  } else if under is some(wedge) {
    expect outcome == if wedge.is_enabled { :chosen(wedge.id) } else { :disabled(wedge.id) }
    if wedge.is_enabled { expected.clear() }
  } else if 20.0 < last.center.distance_to(at) <= 120.0 {
    expect outcome is :missed | :ambiguous(_, _)
  } else {
    _ = expected.pop()
    while last.center.distance_to(at) > 120.0
        and expected.last() is some((x, y))
        and Point { x, y }.distance_to(at) > 120.0 {
      _ = expected.pop()
    }

    expect outcome == if expected.is_empty() { :canceled } else { :pending }
  }

  expect @centers() == expected
  if expected != centers { expect @menu.view()?.highlighted is none }
}

fn User.check_key(edit self, key: MenuKey) {
  before = @view()
  var clicker = copy self
  outcome = @keys([key])
  if key == :enter and before.highlighted is some(Wedge { label_at, .. }) {
    expect outcome == clicker.click(label_at.x, label_at.y) and @centers() == clicker.centers()
  } else if key == :back and before.rings.size == 1 {
    expect outcome == :canceled and not @menu.is_open()
  } else if key == :back {
    expect outcome == :pending and @view().rings.size == before.rings.size - 1
    expect @highlighted() == before.rings[before.rings.size - 2].opened
  } else {
    expect outcome == :pending and @view().rings == before.rings
  }
}

// Checks a drag that wanders from this point, and may pause.
fn User.check_drag(edit self, from: Point, edit rng: random.Rng) {
  before = @view()
  is_stroke = @last_ring().center.distance_to(from) <= 20.0
  @press(from.x, from.y)
  for _ in 0..1 + rng.below(3) {
    to = random_point(@at, 21.0, 120.0, edit rng)
    @draw_to(to.x, to.y)
    if rng.chance(0.3) { @wait(1s) }
  }

  shown = @view()
  outcome = @release()
  expect shown.is_staying_open != is_stroke
  if not is_stroke {
    expect outcome == :pending and @view().rings == before.rings
  } else if shown.highlighted is some(wedge) and wedge.is_submenu {
    expect outcome == :pending and @view().rings.size == shown.rings.size + 1
  } else if shown.highlighted is some(wedge) {
    expect outcome == if wedge.is_enabled { :chosen(wedge.id) } else { :disabled(wedge.id) }
  } else {
    expect outcome is not :chosen(_)
  }

  expect @menu.is_open() == (outcome == :pending)
}

type Action = click | key(MenuKey) | hover | drag | toggle

test "any clicks, keys and drags do what the picture says" (seed: u32, actions: List<Action>) {
  var rng = random.new(seed)
  var user = User.on_random_screen(random_tree(4, "", edit rng), edit rng)
  for action in actions + actions + actions {
    if not user.menu.is_open() { expect user.click_anywhere(edit rng) == :pending }
    ring = user.last_ring()
    at = random_point(ring.center, 0.0, if action == :drag { 40.0 } else { 160.0 }, edit rng)
    match action {
      :click => user.check_click(at)
      :key(key) => user.check_key(key)
      :drag => user.check_drag(at, edit rng)
      :hover => {
        user.move_to(at.x, at.y)
        user.wait(1s)
        expect user.last_ring() == ring and user.view().highlighted == wedge_under(ring, at)
      }
      :toggle => if rng.choice(ring.wedges) is some(wedge) {
        user.menu.set_enabled(wedge.id, not wedge.is_enabled)
      }
    }

    view = user.menu.view() else continue
    expect view.is_staying_open and view.trail.is_empty()
    for (x, y) in user.centers() {
      expect (x, y) == (slid(x, user.screen.right), slid(y, user.screen.bottom))
    }
  }
}
