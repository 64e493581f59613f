// The second click of a double click does nothing.

part of markingmenu

// A click that's pressed within a dead zone of the last release, and under one pause later, chooses
// nothing, and opens and closes no ring.
fn double_click_runs_nothing(
  edit menu: Menu,
  screen: Screen,
  before: Sample,
  first: Sample,
  last: Sample,
) -> Bool {
  claim result

  options = menu.options
  _ = menu.release(before)
  :open(open) = copy menu.state else return true
  if not (before.at.distance_to(first.at) <= options.dead_zone
      and first.time < before.time + options.pause
      and first.at.distance_to(last.at) <= options.dead_zone) {
    return true
  }

  menu.press(first, screen)
  prove menu.state is :open(held)
    and held.hubs.size == open.hubs.size
    and held.drag(last) is none
    and not held.is_click_at(last.at)
  menu.release(last) == :pending
    and menu.state is :open(after)
    and after.hubs.size == open.hubs.size
}

// If the menu is closed after the first click, the second is canceled and leaves it closed, however
// it wobbles, unless it's held until a ring shows.
fn double_click_reopens_nothing(
  edit menu: Menu,
  screen: Screen,
  before: Sample,
  first: Sample,
  steps: [Step],
  last: Sample,
) -> Bool {
  proved require before.at.distance_to(first.at) <= menu.options.dead_zone
  proved require first.time < before.time + menu.options.pause
  claim result

  _ = menu.release(before)
  if menu.is_open() { return true }
  hand = menu.play_from(screen, first, steps)
  if not first.at.distance_to(last.at - hand.warp) <= menu.options.dead_zone { return true }

  var moved = copy menu
  moved.move_to(last)
  if moved.view() is some(view) and not view.rings.is_empty() { return true }
  menu.release(last) == :canceled and not menu.is_open()
}
