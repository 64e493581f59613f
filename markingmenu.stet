// Radial marking menus: nested rings of commands that appear when the pointer pauses, and that take
// the same path as a quick zigzag without appearing.
//
// Give a Menu each pointer event. It uses no clock and draws nothing.

pub module

// A release has to prove every index, range and sum in the package.
must only panic explicitly

// The laws, which are rules about several calls in a row. Begin with laws/play.stet.
part laws/clean_strokes, laws/clicks_and_keys, laws/disabled, laws/double_clicks, laws/edges
part laws/pauses, laws/play, laws/reach, laws/releases, laws/staying_open

import ./src/aim { Aim }
import ./src/angle
import ./src/gesture { Gesture }
import ./src/input
import ./src/layout { Layout, Place, top_ring }
import ./src/mark { Hub }
import ./src/open_menu { OpenMenu }
import ./src/picture
import ./src/point

pub type BadInput = input.BadInput
pub type Compass = angle.Compass
pub type Item = layout.Item
pub type MenuKey = open_menu.MenuKey
pub type Options = input.Options
pub type Point = point.Point
pub type Ring = picture.Ring
pub type Sample = input.Sample
pub type Screen = input.Screen
pub type TreeError = layout.TreeError
pub type View = picture.View
pub type Wedge = picture.Wedge

// An item without `toward` gets the best direction that's left, in the order of its list.
pub fn command(id: Str, label: Str, toward: Compass? = none) -> Item { Item { id, label, toward } }

pub fn submenu(id: Str, label: Str, take items: List<Item>, toward: Compass? = none) -> Item {
  Item { id, label, toward, items }
}

// What came of a release or a key. Each text is an item's id, and only `chosen` is a command to
// run.
pub type Outcome =
  | chosen(Text)
  // It was released at the center or out of reach, or had a leg that's longer than the reach, or
  // backed out of the menu, or the menu was already closed.
  | canceled
  // It meant an item that's disabled, or that's in a disabled submenu.
  | disabled(Text)
  // It stopped on a submenu, and `stays_open` is off.
  | unfinished(Text)
  // It fit both of these equally well.
  | ambiguous(Text, Text)
  // It fit no item.
  | missed
  // Nothing was chosen or refused, and the menu is still open.
  | pending

pub data UnknownItem { id: Text }

pub UnknownItem is Shown {
  fn text(self) -> Text { "the menu has no item with the id {@id}" }
}

type State = closed | drawing(Gesture) | open(OpenMenu)

pub type Menu {
  layout: Layout,
  options: Options,
  disabled: Set<Text>,
  state: State,
  // Where the real pointer was last seen, even if the menu was closed.
  pointer: Point?,
  last_release: Sample?,
}
  claim 0.0 < @options.dead_zone < @options.radius <= 1e15 and @options.pause >= 0s
  claim if @state is :drawing(active) {
    active.is_in(@layout)
      and identical((active.reach, active.pause), (@options.reach, @options.pause))
  }
  claim if @state is :open(open) {
    open.is_in(@layout) and identical(open.options, @options) and @pointer is not none
  }

// Every item starts out enabled.
pub fn Menu.new(take items: List<Item>, options: Options = Options {}) -> Menu
    fails TreeError | BadInput {
  claim if succeeds {
    result.layout.holds(top_ring, old items)
      and result.disabled.is_empty()
      and identical(result.options, options)
  }

  input.check_options(options)
  Menu {
    layout: Layout(items),
    options,
    disabled: Set(),
    state: :closed,
    pointer: none,
    last_release: none,
  }
}

// Returns the direction of an item in its ring, in degrees clockwise from straight up.
pub fn Menu.direction(self, id: Str) -> F64? {
  claim (result is none) == (@layout.find(id) is none)

  angle.degrees(@layout.slot(try @layout.find(id)).direction)
}

// Disabling a submenu disables all that's in it, though it still opens. This takes effect at once,
// even partway through a gesture.
pub fn Menu.set_enabled(edit self, id: Str, is_enabled: Bool) fails UnknownItem {
  // Nothing else changes, so no item moves and every stroke points where it did.
  claim identical(self, Menu { ..old self, disabled: @disabled })
  claim every other: Text { identical(@direction(other), (old self).direction(other)) }
  claim fails == (@layout.find(id) is none)
  claim if succeeds { @disabled.has(id) != is_enabled }
  claim every other: Text {
    (succeeds and other == id) or @disabled.has(other) == (old @disabled).has(other)
  }

  if @layout.find(id) is none { fail UnknownItem { id } }
  if is_enabled { _ = @disabled.swap_remove(id) } else { @disabled.add(id) }
}

// Opens the top ring at a point and leaves it open, as for the Menu key. This drops any gesture and
// any rings that were open.
pub fn Menu.open_at(edit self, x: F64, y: F64, screen: Screen) fails BadInput {
  claim if succeeds { @state is :open(opened) and identical(opened.screen, screen) }

  at = input.checked_point(x, y)
  var open = OpenMenu([Hub { ring: top_ring, origin: at, position: 0 }], screen, @options)
  if @is_pressed() { open.spend_press() }
  @state = :open(open)
  @pointer = @pointer else at
}

fn Menu.is_pressed(self) -> Bool {
  match @state {
    :closed => false
    :drawing(_) => true
    :open(open) => open.button is not :up
  }
}

// Whether there's anything to draw, be it a gesture or rings that are staying open.
pub fn Menu.is_open(self) -> Bool { @state is not :closed }

// Starts a gesture, and drops any that was under way. In a menu that's staying open, it starts a
// click or a drag instead.
pub fn Menu.press(edit self, sample: Sample, screen: Screen) {
  claim if (old @state) is not :open(_) {
    @state is :drawing(active)
      and active.root() == 0
      and identical((active.stroke.start, active.screen), (sample.at, screen))
      and identical(active.stroke.dead_zone, @options.dead_zone)
  } else {
    @state is :open(open) and open.screen == screen
  }

  is_repeat = @is_repeat(sample)
  if edit @state is :open(open) {
    open.press(@layout, sample.at, screen, is_repeat)
  } else {
    @state = :drawing(Gesture(sample.at, sample.time, screen, @options, is_repeat))
  }

  @pointer = sample.at
}

// Whether a press is near enough to the last release, in place and time, to make a double click.
fn Menu.is_repeat(self, press: Sample) -> Bool {
  last = @last_release else return false
  last.at.distance_to(press.at) <= @options.dead_zone and press.time < last.time + @options.pause
}

// This can be given every move, even while the menu is closed.
pub fn Menu.move_to(edit self, sample: Sample) {
  claim identical(self, Menu { ..old self, state: @state, pointer: sample.at })
  claim match old @state {
    :closed => @state is :closed
    :drawing(active) =>
      @state is :drawing(after) and identical(after, active.moved_to(@layout, sample))
    :open(open) => if open.drag(sample) is none {
      @state is :open(after)
        and identical(after.hubs, open.hubs)
        and (after.button is :down(press) and not press.is_repeat) == open.is_click_at(sample.at)
    } else {
      @state is :drawing(_)
    }
  }

  if @state is :open(open) and open.drag(sample) is some(active) { @state = :drawing(active) }
  match edit @state {
    :closed => {}
    :drawing(active) => active.move_to(@layout, sample)
    :open(open) => open.move_to(@layout, sample.at, is_new_spot: @pointer != sample.at)
  }

  @pointer = sample.at
}

// Lets time pass, since a pointer that's at rest sends no samples. Call this on every frame, or
// when `next_tick` says. It only decides how soon a ring is seen, and not what's chosen.
pub fn Menu.tick(edit self, now: Duration) {
  if edit @state is :drawing(active) { active.tick(@layout, now) }
}

// Returns the time at which the view may next change if the pointer stays where it is.
pub fn Menu.next_tick(self) -> Duration? {
  if @state is :drawing(active) { active.next_tick(@layout) } else { none }
}

// Says that the program has put the pointer somewhere, so that the jump isn't read as part of the
// stroke. A mouse stops at the edge of the screen, so when a ring slides away from there, warp the
// mouse to the view's `pointer` and call this.
pub fn Menu.warp_to(edit self, sample: Sample) {
  match edit @state {
    :closed => {}
    :drawing(active) => active.warp_to(@layout, sample)
    :open(open) => if @pointer != sample.at { open.warp_to(@layout, sample.at) }
  }

  @pointer = sample.at
}

// Moves the pointer one last time, and ends the gesture, click or drag.
pub fn Menu.release(edit self, sample: Sample) -> Outcome {
  // A release near the press chooses nothing, whatever happened in between.
  claim if (old @state) is :drawing(active) {
    if active.stroke.start.distance_to(sample.at - active.warp) <= active.stroke.dead_zone {
      result is :canceled | :pending
    }
  } else if (old @state) is :closed {
    result == :canceled
  }

  // The laws rest on this.
  claim if (old @state) is :drawing(active) { result == @ending(active.moved_to(@layout, sample)) }

  // In a menu that's staying open, a click is all that can decide anything.
  claim if (old @state) is :open(open)
      and open.drag(sample) is none
      and not open.is_click_at(sample.at) {
    result == :pending and @state is :open(after) and identical(after.hubs, open.hubs)
  }

  claim if (old @state) is :open(open) and open.is_click_at(sample.at) {
    @has_clicked(open, sample.at, result)
  }

  claim @is_sound(result)

  claim identical(self, Menu {
    ..old self,
    state: @state,
    pointer: sample.at,
    last_release: sample,
  })

  claim if (old @state) is not :open(_) { @is_left_by_gesture(result) }

  @move_to(sample)
  @last_release = sample
  aim = if edit @state is :open(open) { open.release(@layout, sample.at) } else { return @finish() }
  @act_on(aim)
}

fn Menu.finish(edit self) -> Outcome {
  proved require @state is not :open(_) and @pointer is not none
  claim if (old @state) is :drawing(active) { result == @ending(active) }
  claim identical(self, Menu { ..old self, state: @state }) and @is_left_by_gesture(result)
  claim if (old @state) is :drawing(active) and @state is :open(open) {
    identical(open.screen, active.screen)
  }

  claim @is_sound(result)

  // The center of every open ring chooses nothing too.
  claim if (old @state) is :drawing(active) {
    if active.shown_hubs(@layout).any(hub => active.stroke.ends_near(hub.origin)) {
      result is :canceled | :pending
    }
  }

  // While rings are showing, a command is chosen exactly when it's highlighted and enabled.
  claim if (old self).view() is some(view) and not view.rings.is_empty() {
    if view.highlighted is some(wedge) and wedge.is_enabled and not wedge.is_submenu {
      result == :chosen(wedge.id)
    } else {
      result is not :chosen(_)
    }
  }

  :drawing(ended) = replace(edit @state, :closed) else return :canceled
  hubs = if @options.stays_open { ended.hubs_to_keep(@layout) } else { [] }
  if hubs.is_empty() { return @outcome(ended.aim(@layout)) }
  @state = :open(OpenMenu(hubs, ended.screen, @options))
  :pending
}

// Whether the item whose wedge is at this point has been opened, refused as disabled, or chosen.
spec fn Menu.has_clicked(self, open: OpenMenu, at: Point, outcome: Outcome) -> Bool {
  ring = @layout.rings.get(open.last().ring) else return false
  every slot, item in ring.slots {
    if open.is_on_wedge(@layout, slot, at) {
      if item.opens is some(inner) {
        outcome is :pending and @state is :open(after) and after.has_opened(open, inner)
      } else if @disabled.has(item.id) or ring.path.any(outer => @disabled.has(outer)) {
        outcome is :disabled(id) and id == item.id
      } else {
        outcome is :chosen(id) and id == item.id
      }
    }
  }
}

// Whether a choice is of an enabled command, and a tie is between two items.
spec fn Menu.is_sound(self, outcome: Outcome) -> Bool {
  if outcome is :chosen(id) { return @is_enabled_command(id) }
  :ambiguous(a, b) = outcome else return true
  a != b and @layout.find(a) is not none and @layout.find(b) is not none
}

spec fn Menu.is_enabled_command(self, id: Str) -> Bool {
  not @disabled.has(id)
    and @layout.find(id) is some(place)
    and @layout.slot(place).opens is none
    and every outer in @layout.rings[place.ring].path { not @disabled.has(outer) }
}

// What a gesture's release returns.
spec fn Menu.ending(self, ended: Gesture) -> Outcome {
  require ended.is_in(@layout)

  is_kept = @options.stays_open and not ended.hubs_to_keep(@layout).is_empty()
  if is_kept { :pending } else { @outcome(ended.aim(@layout)) }
}

// A gesture closes the menu, unless the option keeps it open and the outcome says so.
spec fn Menu.is_left_by_gesture(self, outcome: Outcome) -> Bool {
  if outcome is :pending { @options.stays_open and @state is :open(_) } else { @state is :closed }
}

// Keys work only in a menu that's staying open, while nothing is pressed, and otherwise change
// nothing.
pub fn Menu.press_key(edit self, key: MenuKey) -> Outcome {
  claim if result is :chosen(id) { @is_enabled_command(id) }
  claim if not ((old @state) is :open(open) and open.button is :up) {
    result is :canceled | :pending and identical(self, old self)
  }

  aim = match edit @state {
    :closed => return :canceled
    :drawing(_) => return :pending
    :open(open) => open.press_key(@layout, key)
  }

  @act_on(aim)
}

// Reports what a click or a key meant. A choice or a cancel closes the menu, and a refusal leaves
// it open.
fn Menu.act_on(edit self, aim: Aim?) -> Outcome {
  proved require if aim is some(meant) { meant.is_in(@layout) }
  claim @is_sound(result)

  outcome = @outcome(aim else return :pending)
  if outcome is :chosen(_) | :canceled { @state = :closed }
  outcome
}

// Closes every ring and ends any gesture without a choice, as for Escape or a lost pointer.
pub fn Menu.cancel(edit self) { @state = :closed }

// Returns what to draw, or none while the menu is closed.
pub fn Menu.view(self) -> View? {
  match @state {
    :closed => none
    :drawing(active) => picture.draw(active, @layout, @disabled, @options)
    :open(open) => picture.draw_open(open, @layout, @disabled, try @pointer)
  }
}

fn Menu.outcome(self, aim: Aim) -> Outcome {
  proved require aim.is_in(@layout)

  match aim {
    :center | :too_far => :canceled
    :nothing => :missed
    :tied(a, b) => :ambiguous(@layout.slot(a).id, @layout.slot(b).id)
    :item(place) => {
      slot = @layout.slot(place)
      if @layout.is_within(place, @disabled) {
        :disabled(slot.id)
      } else if slot.opens is not none {
        :unfinished(slot.id)
      } else {
        :chosen(slot.id)
      }
    }
  }
}
