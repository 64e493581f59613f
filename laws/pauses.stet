// When a pause acts, and how long its rings stay.

part of markingmenu

// A pause acts only on the spot where it happened. Wherever the next sample is, no ring opens or
// closes there until a whole pause later. Returns how many rings showed before the tick and after.
fn pause_acts_once(
  edit menu: Menu,
  active: Gesture,
  next: Sample,
  now: Duration,
) -> (Size?, Size?) {
  proved require menu.state is :drawing(current) and identical(current, active)
  proved require active.has_paused_by(next.time) and now < next.time + menu.options.pause
  claim result.0 == result.1

  menu.move_to(next)
  :drawing(moved) = copy menu.state else panic("a gesture lasts until its release")
  prove moved.pause_would_keep_rings(menu.layout) or not moved.has_paused_by(now)
  before = menu.view()?.rings.size
  prove before == moved.shown_hubs(menu.layout).size
  menu.tick(now)
  prove menu.state is :drawing(after) and before == after.shown_hubs(menu.layout).size
  (before, menu.view()?.rings.size)
}

// While the stroke since the last pause is one straight line, or stays where it was, the rings stay
// as that pause left them. Only a clean stroke for a command overrules them.
fn line_after_pause_keeps_its_rings(edit menu: Menu, active: Gesture, next: Sample) {
  proved require menu.state is :drawing(current) and identical(current, active)

  spec moved = active.moved_to(old menu.layout, next)
  spec is_line = active.is_as_paused()
    and not active.has_paused_by(next.time)
    and moved.stroke.is_line_since(active.last_pause.position)
  claim if is_line and clean.clean_fit(menu.layout, active.base_hubs(), moved.stroke) is none {
    menu.state is :drawing(after)
      and identical((after.hubs, after.last_pause), (active.hubs, active.last_pause))
  }

  menu.move_to(next)
  prove menu.state is :drawing(after) and identical(after, moved)
  prove if is_line { identical(moved.last_pause, active.last_pause) }
}
