// What the reach cancels. The laws about clean strokes and quick ones cover long legs.

part of markingmenu

import ../src/reach { are_far_apart, is_leg_too_long, is_past_reach, rings_measure_legs }

// A stroke or a drag that ends further than the caller's reach from the last ring's center has
// nothing highlighted, runs nothing and leaves nothing open. Returns the view as of its last
// sample.
fn out_of_reach_dismisses(edit menu: Menu, last: Sample) -> (Menu, View?, Outcome) {
  claim if result.0.state is :drawing(ended)
      and ended.shown_hubs(result.0.layout).last() is some(hub)
      and old menu.options.reach is some(reach)
      and hub.origin.distance_to(ended.stroke.tip) > reach {
    result.1 is some(view)
      and not view.rings.is_empty()
      and view.highlighted is none
      and result.2 is :canceled
      and not menu.is_open()
  }

  var moved = copy menu
  moved.move_to(last)
  shown = moved.view()
  (moved, shown, menu.release(last))
}

// With no reach, no stroke is out of it, so the other laws hold however far one goes.
fn no_reach_is_no_limit(menu: Menu, active: Gesture) -> Bool {
  proved require menu.state is :drawing(current) and identical(current, active)
  claim if menu.options.reach is none { not result }

  active.goes_too_far(menu.layout)
}
