// Radial marking menus: nested rings of commands that appear when the pointer pauses, and that take
// the same path as a quick zigzag without appearing.
//
// Give a Menu each pointer event. It uses no clock and draws nothing.

pub module

// A release has to prove every index, range and sum in the package.
must only panic explicitly

part laws, release_laws

import ./src/angle
import ./src/gesture { Aim, Gesture }
import ./src/input
import ./src/layout { Layout, Place, top_ring }
import ./src/mark
import ./src/picture
import ./src/point

pub type BadInput = input.BadInput
pub type Compass = angle.Compass
pub type Item = layout.Item
pub type Options = input.Options
pub type Point = point.Point
pub type Ring = picture.Ring
pub type Sample = input.Sample
pub type Screen = input.Screen
pub type TreeError = layout.TreeError
pub type View = picture.View
pub type Wedge = picture.Wedge

// An item without `toward` gets the best direction that's left, in the order of its list.
pub fn command(id: Str, label: Str, toward: Compass? = none) -> Item { Item { id, label, toward } }

pub fn submenu(id: Str, label: Str, take items: List<Item>, toward: Compass? = none) -> Item {
  Item { id, label, toward, items }
}

// How a gesture ended. Each text is an item's id, and only `chosen` is a command to run.
pub type Outcome =
  | chosen(Text)
  // It was released at the center, or nothing had been pressed.
  | canceled
  // It meant an item that's disabled, or that's in a disabled submenu.
  | disabled(Text)
  // It stopped on a submenu.
  | unfinished(Text)
  // It fit both of these equally well.
  | ambiguous(Text, Text)
  // It fit no item.
  | missed

pub data UnknownItem { id: Text }

pub UnknownItem is Shown {
  fn text(self) -> Text { "the menu has no item with the id {@id}" }
}

pub type Menu { layout: Layout, options: Options, disabled: Set<Text>, gesture: Gesture? }
  claim 0.0 < @options.dead_zone < @options.radius <= 1e15 and @options.pause >= 0s
  claim if @gesture is some(active) { mark.are_in(active.hubs, @layout) }

// Every item starts out enabled.
pub fn Menu.new(take items: List<Item>, options: Options = Options {}) -> Menu
    fails TreeError | BadInput {
  claim if succeeds {
    result.layout.holds(top_ring, old items)
      and result.disabled.is_empty()
      and identical(result.options, options)
  }

  input.check_options(options)
  Menu { layout: Layout(items), options, disabled: Set(), gesture: none }
}

// Returns the direction of an item in its ring, in degrees clockwise from straight up.
pub fn Menu.direction(self, id: Str) -> F64? {
  angle.degrees(@layout.slot(try @layout.find(id)).direction)
}

// Disabling a submenu disables all that's in it, though it still opens. This takes effect at once,
// even partway through a gesture.
pub fn Menu.set_enabled(edit self, id: Str, is_enabled: Bool) fails UnknownItem {
  // Nothing else changes, so no item moves and every stroke points where it did.
  claim identical(self, Menu { ..old self, disabled: @disabled })
  claim every other: Text { identical(@direction(other), (old self).direction(other)) }
  claim fails == (@layout.find(id) is none)
  claim if succeeds { @disabled.has(id) != is_enabled }
  claim every other: Text {
    (succeeds and other == id) or @disabled.has(other) == (old @disabled).has(other)
  }

  if @layout.find(id) is none { fail UnknownItem { id } }
  if is_enabled { _ = @disabled.swap_remove(id) } else { @disabled.add(id) }
}

// Starts a gesture, and drops any that was under way.
pub fn Menu.press(edit self, sample: Sample, screen: Screen) {
  claim @gesture is some(active)
    and identical((active.stroke.start, active.screen), (sample.at, screen))
    and identical(active.stroke.dead_zone, @options.dead_zone)

  @gesture = Gesture(sample, screen, @options)
}

// This does nothing between gestures, so it can be given every move.
pub fn Menu.move_to(edit self, sample: Sample) {
  if edit @gesture is some(active) { active.move_to(@layout, sample) }
}

// Lets time pass, since a pointer that's at rest sends no samples. Call this on every frame, or
// when `next_tick` says. It only decides how soon a ring is seen, and not what's chosen.
pub fn Menu.tick(edit self, now: Duration) {
  if edit @gesture is some(active) { active.tick(@layout, now) }
}

// Returns the time at which the view may next change if the pointer stays where it is.
pub fn Menu.next_tick(self) -> Duration? { (try @gesture).next_tick(@layout) }

// Says that the program has put the pointer somewhere, so that the jump isn't read as part of the
// stroke. A mouse stops at the edge of the screen, so when a ring slides away from there, warp the
// mouse to the view's `pointer` and call this.
pub fn Menu.warp_to(edit self, sample: Sample) {
  if edit @gesture is some(active) { active.warp_to(@layout, sample) }
}

// Moves the pointer one last time, and ends the gesture.
pub fn Menu.release(edit self, sample: Sample) -> Outcome {
  // A release near the press chooses nothing, whatever happened in between.
  claim if (old @gesture) is some(active) {
    if active.stroke.start.distance_to(sample.at - active.warp) <= active.stroke.dead_zone {
      result == :canceled
    }
  } else {
    result == :canceled
  }

  // The laws rest on these two.
  claim if (old @gesture) is some(active) {
    result == @outcome(active.moved_to(@layout, sample).aim(@layout))
  }

  claim if (old @gesture) is some(active) {
    ended = active.moved_to(@layout, sample)
    if ended.clean_whole(@layout) is some(fit) { result == @outcome(:item(fit.item)) }
  }

  claim if result is :chosen(id) { not @disabled.has(id) }
  claim if result is :chosen(id) {
    @layout.find(id) is some(place)
      and @layout.slot(place).opens is none
      and every outer in @layout.rings[place.ring].path { not @disabled.has(outer) }
  }

  claim identical(self, Menu { ..old self, gesture: none })

  @move_to(sample)
  @finish()
}

fn Menu.finish(edit self) -> Outcome {
  claim if (old @gesture) is some(active) { result == @outcome(active.aim(@layout)) }

  // The center of every open ring chooses nothing too.
  claim if (old @gesture) is some(active) {
    if active.shown_hubs(@layout).any(hub => active.stroke.ends_near(hub.origin)) {
      result == :canceled
    }
  }

  // While rings are showing, a command is chosen exactly when it's highlighted and enabled.
  claim if (old self).view() is some(view) and not view.rings.is_empty() {
    if view.highlighted is some(wedge) and wedge.is_enabled and not wedge.is_submenu {
      result == :chosen(wedge.id)
    } else {
      result is not :chosen(_)
    }
  }

  ended = @gesture.take() else return :canceled
  @outcome(ended.aim(@layout))
}

// Ends the gesture without a choice, as for Escape or a lost pointer.
pub fn Menu.cancel(edit self) { @gesture = none }

// Returns what to draw, or none between gestures.
pub fn Menu.view(self) -> View? { picture.draw(try @gesture, @layout, @disabled, @options) }

fn Menu.outcome(self, aim: Aim) -> Outcome {
  proved require aim.is_in(@layout)

  match aim {
    :center => :canceled
    :nothing => :missed
    :tied(a, b) => :ambiguous(@layout.slot(a).id, @layout.slot(b).id)
    :item(place) => {
      slot = @layout.slot(place)
      if @layout.is_within(place, @disabled) {
        :disabled(slot.id)
      } else if slot.opens is not none {
        :unfinished(slot.id)
      } else {
        :chosen(slot.id)
      }
    }
  }
}
