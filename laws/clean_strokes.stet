// A clean stroke means its command, however it's timed.

part of markingmenu

import ../src/clean
import ../src/mark { Fit }

// Whether a pause went back to the press, or to one of this fit's corners.
fn has_gone_back(ended: Gesture, fit: Fit) -> Bool {
  ended.has_gone_back_to_press() or ended.has_gone_back_to_corner_of(fit)
}

// If the hand's path is a clean stroke for an enabled command, that's what the menu chooses,
// whatever the times are and whichever rings they open, unless a pause went back. If a leg is
// longer than the reach, it's just as surely canceled. Returns the path, the gesture as it ended,
// and its outcome.
fn clean_stroke_ignores_time(
  edit menu: Menu,
  screen: Screen,
  first: Sample,
  steps: [Step],
  last: Sample,
) -> (Stroke, Gesture, Outcome) {
  proved require menu.state is not :open(_)

  spec tree = old menu.layout
  spec base = [mark.press_hub(result.0)]
  claim identical(menu.layout, tree)
  spec reading = clean.clean_fit(tree, base, result.0)
  claim if reading is some(fit) {
    has_gone_back(result.1, fit)
      or if are_far_apart(old menu.options.reach, fit.hubs)
          or is_past_reach(old menu.options.reach, fit.hubs, result.0.tip) {
            result.2 is :canceled
          } else {
            tree.is_within(fit.item, menu.disabled) or result.2 == :chosen(tree.slot(fit.item).id)
          }
  }

  path = menu.play_from(screen, first, steps).path_to(last.at)
  :drawing(active) = copy menu.state else panic("a gesture lasts until its release")
  (ended, outcome) = clean_release(edit menu, active, last)
  prove identical(ended.whole_stroke(), path) or ended.has_gone_back_to_press()
  (path, ended, outcome)
}

// The same, where it's the path's shape that says whether it's clean, and for which command.
fn clean_shape_chooses_its_command(
  edit menu: Menu,
  screen: Screen,
  first: Sample,
  steps: [Step],
  last: Sample,
) -> (Stroke, Bool, Outcome) {
  proved require menu.state is not :open(_)

  spec tree = old menu.layout
  spec offered = result.0.outlines(tree.depth)
  claim every legs in offered {
    every place: Place {
      if clean.is_clean_stroke(tree, [mark.press_hub(result.0)], result.0, offered, legs, place) {
        result.1
          or if is_leg_too_long(old menu.options.reach, result.0, legs) {
            result.2 is :canceled
          } else {
            tree.is_within(place, menu.disabled) or result.2 == :chosen(tree.slot(place).id)
          }
      }
    }
  }

  (path, ended, outcome) = clean_stroke_ignores_time(edit menu, screen, first, steps, last)
  reading = clean.clean_fit(menu.layout, [mark.press_hub(path)], path)
  prove every legs in path.outlines(tree.depth) {
    if reading is some(fit)
        and fit.hubs.size == legs.size
        and mark.are_at_turns(fit.hubs, 0, legs) {
      is_leg_too_long(old menu.options.reach, path, legs)
        == (are_far_apart(old menu.options.reach, fit.hubs)
          or is_past_reach(old menu.options.reach, fit.hubs, path.tip))
    }
  } by {
    if reading is some(fit) {
      rings_measure_legs(old menu.options.reach, path, legs, fit.hubs)
    }
  }

  (path, reading is some(fit) and has_gone_back(ended, fit), outcome)
}

// Whatever rings are open, and however they came to be, a clean stroke means its command, or is out
// of reach if any leg is too long. That goes for the stroke from the root, or else for the earliest
// one that's clean from a ring that a pause went back to.
fn clean_release(edit menu: Menu, active: Gesture, last: Sample) -> (Gesture, Outcome) {
  proved require menu.state is :drawing(current) and identical(current, active)

  spec tree = old menu.layout
  spec ended = result.0
  claim identical(ended, active.moved_to(tree, last))
  claim identical((menu.layout, menu.options), (tree, old menu.options))
  claim if ended.clean_fit_from_root(tree) is some(fit) {
    result.1 == menu.outcome(ended.clean_aim(fit))
  }

  claim if ended.earliest_clean_fit(tree) is some(fit) {
    result.1 == menu.outcome(ended.clean_aim(fit))
  }

  final = active.moved_to(menu.layout, last)
  aim = final.aim(menu.layout)
  reading = final.earliest_clean_fit(menu.layout)
  prove if reading is some(fit) { aim == final.clean_aim(fit) }
  (final, menu.release(last))
}
