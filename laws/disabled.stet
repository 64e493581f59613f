// What disabling an item does, and what it leaves alone.

part of markingmenu

// Until a submenu is enabled again, nothing that the caller's tree has inside it is chosen.
fn disabled_submenu_covers_its_items(
  items: List<Item>,
  options: Options,
  outer: Str,
  screen: Screen,
  first: Sample,
  steps: [Step],
  last: Sample,
) -> Outcome {
  claim if succeeds and result is :chosen(id) and every step in steps { not enables(step, outer) } {
    id != outer and not layout.is_under(items, outer, id)
  }

  var menu = Menu(items, options)
  menu.set_enabled(outer, false)
  _ = menu.play_from(screen, first, steps)
  outcome = menu.release(last)
  prove if outcome is :chosen(id) and layout.is_under(items, outer, id) {
    menu.layout.find(id) is some(place) and menu.layout.rings[place.ring].path.has(outer)
  } by {
    if outcome is :chosen(id) {
      layout.path_has_submenu(menu.layout, top_ring, items, outer, id)
    }
  }

  outcome
}

// Plays one gesture on a menu, and on a copy that has one more item disabled. The copy either ends
// the same way, or reports that the same item is disabled, if it's that one or is inside it.
fn disabling_redirects_nothing(
  edit menu: Menu,
  id: Str,
  screen: Screen,
  first: Sample,
  steps: [Step],
  last: Sample,
) -> Bool {
  proved require menu.state is not :open(_)
  claim if succeeds { result }

  var changed = copy menu
  changed.set_enabled(id, false)
  menu.press(first, screen)
  changed.press(first, screen)
  for step in steps { play_on_both(edit menu, edit changed, id, step) }

  :drawing(active) = copy menu.state else return false
  aim = active.moved_to(menu.layout, last).aim(menu.layout)
  proof outcomes_differ_by(changed, menu, id, aim)
  (before, after) = (menu.release(last), changed.release(last))
  is_same_or_disabled(menu.layout, id, before, after)
}

fn is_same_or_disabled(tree: Layout, id: Str, before: Outcome, after: Outcome) -> Bool {
  if before == after { return true }
  :disabled(item) = after else return false
  place = tree.find(item) else return false
  (before == :chosen(item) or before == :unfinished(item))
    and (item == id or tree.rings[place.ring].path.has(id))
}

proof fn outcomes_differ_by(changed: Menu, menu: Menu, id: Str, aim: Aim) {
  require differs_by(changed, menu, id), aim.is_in(menu.layout)
  claim is_same_or_disabled(menu.layout, id, menu.outcome(aim), changed.outcome(aim))
}

// Whether two menus are the same, except that the first may also have this item disabled.
spec fn differs_by(changed: Menu, menu: Menu, id: Str) -> Bool {
  identical(changed, Menu { ..menu, disabled: changed.disabled }) and every other: Text {
    changed.disabled.has(other) == menu.disabled.has(other)
      or (other == id and changed.disabled.has(other))
  }
}

fn play_on_both(edit menu: Menu, edit changed: Menu, id: Str, step: Step) {
  proved require differs_by(changed, menu, id)
  claim differs_by(changed, menu, id)

  menu.play(step)
  changed.play(step)
}
