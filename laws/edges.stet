// Rings stay on the screen.

part of markingmenu

// At any point in a gesture, the last ring has the caller's radius and is on the press's screen.
fn last_ring_is_on_screen(edit menu: Menu, screen: Screen, first: Sample, steps: [Step]) -> View? {
  proved require menu.state is not :open(_)
  claim result is some(view)
    and if view.rings.last() is some(ring) {
      identical(ring.outer_radius, old menu.options.radius) and picture.is_on_screen(ring, screen)
    }

  _ = menu.play_from(screen, first, steps)
  menu.view()
}

// Every ring that's staying open has the caller's radius, and is on the screen.
fn open_rings_are_on_screen(menu: Menu, open: OpenMenu) -> View? {
  proved require menu.state is :open(current) and identical(current, open)
  claim result is some(view) and view.trail.is_empty() and every ring in view.rings {
    identical(ring.outer_radius, menu.options.radius) and picture.is_on_screen(ring, open.screen)
  }

  menu.view()
}
