// The `stays_open` option changes no choice.

part of markingmenu

// Plays one gesture with the option off, and on a copy with it on. They end the same way, unless
// the copy stays open where the other chose nothing.
fn option_changes_no_choice(
  edit menu: Menu,
  screen: Screen,
  first: Sample,
  steps: [Step],
  last: Sample,
) -> (Outcome, Outcome) {
  proved require menu.state is :closed and not menu.options.stays_open
  claim result.0 == result.1 or (result.1 is :pending and result.0 is not :chosen(_))
  claim result.0 is not :pending and not menu.is_open()

  var changed = Menu { ..menu, options: Options { ..menu.options, stays_open: true } }
  menu.press(first, screen)
  changed.press(first, screen)
  for step in steps { play_in_step(edit menu, edit changed, step) }
  (menu.release(last), changed.release(last))
}

spec fn are_in_one_gesture(a: Menu, b: Menu) -> Bool {
  a.state is :drawing(_)
    and identical((a.layout, a.disabled, a.state), (b.layout, b.disabled, b.state))
}

fn play_in_step(edit menu: Menu, edit changed: Menu, step: Step) {
  proved require are_in_one_gesture(menu, changed)
  claim are_in_one_gesture(menu, changed) and identical(menu.options, old menu.options)

  menu.play(step)
  changed.play(step)
}
