// Rules about whole gestures, begun on a closed menu. Each is a function that plays one, and is
// only here for its proof.

part of markingmenu

import ./src/clean
import ./src/mark { Fit }
import ./src/reach { are_far_apart, is_leg_too_long, is_past_reach, rings_measure_legs }
import ./src/stroke { Leg, Stroke }

// What can happen between a press and its release.
type Step = move(Sample) | tick(Duration) | warp(Sample) | set_enabled(Text, Bool)

// What the hand has done, which is the pointer's path without its warps. It's given no times.
type Hand { path: Stroke, warp: Point }

fn Hand.new(start: Point, dead_zone: F64) -> Hand {
  Hand { path: Stroke(start, dead_zone), warp: Point { x: 0.0, y: 0.0 } }
}

fn Hand.path_to(take self, at: Point) -> Stroke { @path.extended(at - @warp) }

fn Hand.follow(edit self, step: Step) {
  match step {
    :move(sample) => @path.extend(sample.at - @warp)
    :warp(sample) => {
      @warp = sample.at - @path.tip
      @path.extend(sample.at - @warp)
    }
    :tick(_) | :set_enabled(_, _) => {}
  }
}

spec fn Menu.is_following(self, hand: Hand) -> Bool {
  @state is :drawing(active)
    and active.root() == 0
    and gesture.are_in_step(active.stroke, hand.path)
    and (identical(active.whole_stroke(), hand.path) or active.has_gone_back_to_press())
    and identical(active.warp, hand.warp)
}

spec fn enables(step: Step, id: Str) -> Bool { step is :set_enabled(named, true) and named == id }

fn Menu.play(edit self, step: Step) {
  claim identical((@layout, @options), (old @layout, old @options))
  claim every id: Text {
    if (old @disabled).has(id) and not enables(step, id) { @disabled.has(id) }
  }

  match step {
    :move(sample) => @move_to(sample)
    :tick(now) => @tick(now)
    :warp(sample) => @warp_to(sample)
    :set_enabled(id, is_enabled) => @set_enabled(id, is_enabled) catch _ {}
  }
}

fn Menu.play_with(edit self, edit hand: Hand, step: Step) {
  proved require @is_following(hand)
  claim @is_following(hand)

  @play(step)
  hand.follow(step)
  prove @state is :drawing(active) and active.root() == 0 and identical(active.warp, hand.warp)
  prove @state is :drawing(active) and gesture.are_in_step(active.stroke, hand.path)
}

// Plays a gesture up to its release, and returns what the hand did.
fn Menu.play_from(edit self, screen: Screen, first: Sample, steps: [Step]) -> Hand {
  proved require @state is not :open(_)
  claim @is_following(result) and identical((@layout, @options), (old @layout, old @options))
  spec is_repeat = (old self).is_repeat(first)
  claim @state is :drawing(active)
    and identical((active.screen, active.is_repeat), (screen, is_repeat))
  claim identical((result.path.start, result.path.dead_zone), (first.at, old @options.dead_zone))
  claim every id: Text {
    if (old @disabled).has(id) and every step in steps { not enables(step, id) } {
      @disabled.has(id)
    }
  }

  var hand = Hand(first.at, @options.dead_zone)
  @press(first, screen)
  for at, step in steps {
    invariant every id: Text {
      if (old @disabled).has(id) and every done in 0..at { not enables(steps[done], id) } {
        @disabled.has(id)
      }
    }

    // Each step leaves the same gesture following the same hand.
    invariant @is_following(hand) and identical((@layout, @options), (old @layout, old @options))
    invariant @state is :drawing(active)
      and identical((active.screen, active.is_repeat), (screen, is_repeat))
    invariant identical((hand.path.start, hand.path.dead_zone), (first.at, old @options.dead_zone))

    @play_with(edit hand, step)
  }

  hand
}

// Whether a pause went back to the press, or to one of this fit's corners.
fn has_gone_back(ended: Gesture, fit: Fit) -> Bool {
  ended.has_gone_back_to_press() or ended.has_gone_back_to_corner_of(fit)
}

// If the hand's path is a clean stroke for an enabled command, that's what the menu chooses,
// whatever the times are and whichever rings they open, unless a pause went back. If a leg is
// longer than the reach, it's just as surely canceled. Returns the path, the gesture as it ended,
// and its outcome.
fn clean_stroke_ignores_time(
  edit menu: Menu,
  screen: Screen,
  first: Sample,
  steps: [Step],
  last: Sample,
) -> (Stroke, Gesture, Outcome) {
  proved require menu.state is not :open(_)

  spec tree = old menu.layout
  spec base = [mark.press_hub(result.0)]
  claim identical(menu.layout, tree)
  spec reading = clean.clean_fit(tree, base, result.0)
  claim if reading is some(fit) {
    has_gone_back(result.1, fit)
      or if are_far_apart(old menu.options.reach, fit.hubs)
          or is_past_reach(old menu.options.reach, fit.hubs, result.0.tip) {
            result.2 is :canceled
          } else {
            tree.is_within(fit.item, menu.disabled) or result.2 == :chosen(tree.slot(fit.item).id)
          }
  }

  path = menu.play_from(screen, first, steps).path_to(last.at)
  :drawing(active) = copy menu.state else panic("a gesture lasts until its release")
  (ended, outcome) = clean_release(edit menu, active, last)
  prove identical(ended.whole_stroke(), path) or ended.has_gone_back_to_press()
  (path, ended, outcome)
}

// The same, where it's the path's shape that says whether it's clean, and for which command.
fn clean_shape_chooses_its_command(
  edit menu: Menu,
  screen: Screen,
  first: Sample,
  steps: [Step],
  last: Sample,
) -> (Stroke, Bool, Outcome) {
  proved require menu.state is not :open(_)

  spec tree = old menu.layout
  spec offered = result.0.outlines(tree.depth)
  claim every legs in offered {
    every place: Place {
      if clean.is_clean_stroke(tree, [mark.press_hub(result.0)], result.0, offered, legs, place) {
        result.1
          or if is_leg_too_long(old menu.options.reach, result.0, legs) {
            result.2 is :canceled
          } else {
            tree.is_within(place, menu.disabled) or result.2 == :chosen(tree.slot(place).id)
          }
      }
    }
  }

  (path, ended, outcome) = clean_stroke_ignores_time(edit menu, screen, first, steps, last)
  reading = clean.clean_fit(menu.layout, [mark.press_hub(path)], path)
  prove every legs in path.outlines(tree.depth) {
    if reading is some(fit)
        and fit.hubs.size == legs.size
        and mark.are_at_turns(fit.hubs, 0, legs) {
      is_leg_too_long(old menu.options.reach, path, legs)
        == (are_far_apart(old menu.options.reach, fit.hubs)
          or is_past_reach(old menu.options.reach, fit.hubs, path.tip))
    }
  } by {
    if reading is some(fit) {
      rings_measure_legs(old menu.options.reach, path, legs, fit.hubs)
    }
  }

  (path, reading is some(fit) and has_gone_back(ended, fit), outcome)
}

// A hand that ends within a dead zone of its press chooses nothing.
fn center_chooses_nothing(
  edit menu: Menu,
  screen: Screen,
  first: Sample,
  steps: [Step],
  last: Sample,
) -> Bool {
  proved require menu.state is not :open(_)
  claim result

  dead_zone = menu.options.dead_zone
  hand = menu.play_from(screen, first, steps)
  if not first.at.distance_to(last.at - hand.warp) <= dead_zone { return true }
  outcome = menu.release(last)
  outcome == :canceled or (outcome == :pending and menu.options.stays_open)
}

// At any point in a gesture, the last ring has the caller's radius and is on the press's screen.
fn last_ring_is_on_screen(edit menu: Menu, screen: Screen, first: Sample, steps: [Step]) -> View? {
  proved require menu.state is not :open(_)
  claim result is some(view)
    and if view.rings.last() is some(ring) {
      identical(ring.outer_radius, old menu.options.radius) and picture.is_on_screen(ring, screen)
    }

  _ = menu.play_from(screen, first, steps)
  menu.view()
}

// Until a submenu is enabled again, nothing that the caller's tree has inside it is chosen.
fn disabled_submenu_covers_its_items(
  items: List<Item>,
  options: Options,
  outer: Str,
  screen: Screen,
  first: Sample,
  steps: [Step],
  last: Sample,
) -> Outcome {
  claim if succeeds and result is :chosen(id) and every step in steps { not enables(step, outer) } {
    id != outer and not layout.is_under(items, outer, id)
  }

  var menu = Menu(items, options)
  menu.set_enabled(outer, false)
  _ = menu.play_from(screen, first, steps)
  outcome = menu.release(last)
  prove if outcome is :chosen(id) and layout.is_under(items, outer, id) {
    menu.layout.find(id) is some(place) and menu.layout.rings[place.ring].path.has(outer)
  } by {
    if outcome is :chosen(id) {
      layout.path_has_submenu(menu.layout, top_ring, items, outer, id)
    }
  }

  outcome
}

// Plays one gesture on a menu, and on a copy that has one more item disabled. The copy either ends
// the same way, or reports that the same item is disabled, if it's that one or is inside it.
fn disabling_redirects_nothing(
  edit menu: Menu,
  id: Str,
  screen: Screen,
  first: Sample,
  steps: [Step],
  last: Sample,
) -> Bool {
  proved require menu.state is not :open(_)
  claim if succeeds { result }

  var changed = copy menu
  changed.set_enabled(id, false)
  menu.press(first, screen)
  changed.press(first, screen)
  for step in steps { play_on_both(edit menu, edit changed, id, step) }

  :drawing(active) = copy menu.state else return false
  aim = active.moved_to(menu.layout, last).aim(menu.layout)
  proof outcomes_differ_by(changed, menu, id, aim)
  (before, after) = (menu.release(last), changed.release(last))
  is_same_or_disabled(menu.layout, id, before, after)
}

fn is_same_or_disabled(tree: Layout, id: Str, before: Outcome, after: Outcome) -> Bool {
  if before == after { return true }
  :disabled(item) = after else return false
  place = tree.find(item) else return false
  (before == :chosen(item) or before == :unfinished(item))
    and (item == id or tree.rings[place.ring].path.has(id))
}

proof fn outcomes_differ_by(changed: Menu, menu: Menu, id: Str, aim: Aim) {
  require differs_by(changed, menu, id), aim.is_in(menu.layout)
  claim is_same_or_disabled(menu.layout, id, menu.outcome(aim), changed.outcome(aim))
}

// Whether two menus are the same, except that the first may also have this item disabled.
spec fn differs_by(changed: Menu, menu: Menu, id: Str) -> Bool {
  identical(changed, Menu { ..menu, disabled: changed.disabled }) and every other: Text {
    changed.disabled.has(other) == menu.disabled.has(other)
      or (other == id and changed.disabled.has(other))
  }
}

fn play_on_both(edit menu: Menu, edit changed: Menu, id: Str, step: Step) {
  proved require differs_by(changed, menu, id)
  claim differs_by(changed, menu, id)

  menu.play(step)
  changed.play(step)
}
