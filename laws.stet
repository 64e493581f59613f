// Rules about whole gestures. Each is a function that plays one, and is only here for its proof.

part of markingmenu

import ./src/stroke { Stroke }

// What can happen between a press and its release.
type Step = move(Sample) | tick(Duration)

// `path` is given the positions and none of the times. If it's a clean stroke for an enabled
// command, that's what the menu chooses, whatever the times are and whichever rings they open.
fn clean_stroke_ignores_time(
  edit menu: Menu,
  screen: Screen,
  first: Sample,
  steps: [Step],
  last: Sample,
) -> Bool {
  claim result

  var path = Stroke(first.at, menu.options.dead_zone)
  menu.press(first, screen)
  for step in steps {
    invariant menu.gesture is some(active)
      and identical(active.stroke, path)
      and identical(active.warp, Point { x: 0.0, y: 0.0 })

    match step {
      :move(sample) => {
        menu.move_to(sample)
        path.extend(sample.at)
      }
      :tick(now) => menu.tick(now)
    }
  }

  whole = path.extended(last.at)
  place = gesture.clean_command(menu.layout, whole) else return true
  prove menu.gesture is some(active) and identical(last.at - active.warp, last.at)
  prove menu.gesture is some(active)
    and identical(active.stroke.extended(last.at - active.warp), whole)
  outcome = menu.release(last)
  prove outcome == menu.outcome(:item(place))
  menu.layout.is_within(place, menu.disabled) or outcome == :chosen(menu.layout.slot(place).id)
}

// Plays one gesture on a menu, and on a copy that has one more item disabled. The copy either ends
// the same way, or reports that the same item is disabled.
fn disabling_redirects_nothing(
  edit menu: Menu,
  id: Str,
  screen: Screen,
  first: Sample,
  steps: [Step],
  last: Sample,
) -> Bool {
  claim if succeeds { result }

  var changed = copy menu
  changed.set_enabled(id, false)
  menu.press(first, screen)
  changed.press(first, screen)
  for step in steps {
    invariant identical(changed.gesture, menu.gesture)

    match step {
      :move(sample) => {
        menu.move_to(sample)
        changed.move_to(sample)
      }
      :tick(now) => {
        menu.tick(now)
        changed.tick(now)
      }
    }
  }

  before = menu.release(last)
  after = changed.release(last)
  match after {
    :disabled(item) => before == after or before == :chosen(item) or before == :unfinished(item)
    else => before == after
  }
}
