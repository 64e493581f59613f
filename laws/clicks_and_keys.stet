// What a click or a key does in a menu that's staying open.

part of markingmenu

// Whether a view highlights this command, and shows it as enabled.
spec fn offers(shown: View?, id: Str) -> Bool {
  shown?.highlighted is some(lit) and lit.id == id and lit.is_enabled and not lit.is_submenu
}

// Whether the menu has closed just if the outcome is a choice or a cancel.
spec fn Menu.is_open_unless_ended_by(self, outcome: Outcome) -> Bool {
  @is_open() != (outcome is :chosen(_) | :canceled) and outcome is not :unfinished(_)
}

// A key chooses a command just if it's Enter, nothing is pressed, and that command is highlighted
// and enabled. Returns the view from before the key.
fn key_chooses_the_highlight(edit menu: Menu, open: OpenMenu, key: MenuKey) -> (View?, Outcome) {
  proved require menu.state is :open(current) and identical(current, open)
  claim menu.is_open_unless_ended_by(result.1)
  claim every id: Text {
    (result.1 == :chosen(id)) == (key is :enter and open.button is :up and offers(result.0, id))
  }

  shown = menu.view()
  (shown, menu.press_key(key))
}

// Short of a stroke, a release only chooses the command that its own sample leaves highlighted and
// enabled. Returns the view as of that sample.
fn click_chooses_only_the_highlight(edit menu: Menu, last: Sample) -> (View?, Outcome) {
  proved require menu.state is :open(open) and open.drag(last) is none
  claim menu.is_open_unless_ended_by(result.1)
  claim if result.1 is :chosen(id) { offers(result.0, id) }

  var moved = copy menu
  moved.move_to(last)
  (moved.view(), menu.release(last))
}

// A single click on one of the last ring's wedges means that item, wherever the rings are.
fn click_means_its_wedge(edit menu: Menu, open: OpenMenu, first: Sample, last: Sample) -> Outcome {
  proved require menu.state is :open(current) and identical(current, open)
  proved require not menu.is_repeat(first)
  proved require first.at.distance_to(last.at) <= open.options.dead_zone
  claim menu.has_clicked(open, last.at, result)

  menu.press(first, open.screen)
  menu.release(last)
}

// Next alone brings the highlight to any item of the last ring.
fn next_reaches_every_item(edit menu: Menu, open: OpenMenu, wanted: Size) {
  proved require menu.state is :open(current) and identical(current, open) and open.button is :up
  proved require wanted < menu.layout.rings[open.last().ring].slots.size
  claim terminates
  claim menu.state is :open(after)
    and identical(after.hubs, open.hubs)
    and after.highlighted == wanted

  spec ring = menu.layout.rings[open.last().ring]
  while menu.state is :open(now) and now.highlighted != wanted {
    invariant identical(menu.layout, old menu.layout)
    invariant menu.state is :open(same) and identical(same.hubs, open.hubs) and same.button is :up
    decreases menu.way_to(ring, wanted)

    _ = menu.press_key(:next)
  }
}

// How far the highlight has to go clockwise to reach a slot.
spec fn Menu.way_to(self, ring: layout.Ring, wanted: Int) -> Int {
  :open(open) = @state else return 0
  at = open.highlighted else return angle.full_turn
  from = ring.slots.get(at) else return 0
  to = ring.slots.get(wanted) else return 0
  angle.sweep(from.direction, to.direction)
}
