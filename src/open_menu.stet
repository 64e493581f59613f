// Rings that stay open with nothing held down. They stay where they're drawn, so the real pointer's
// position decides. It doesn't know which items are disabled.

import ./aim { Aim, aim_from }
import ./angle { Compass, full_turn }
import ./gesture { Gesture }
import ./input { Options, Sample, Screen }
import ./layout { Layout, Place, Ring, top_ring }
import ./mark { Hub }
import ./picture
import ./point { Point }
import ./stroke { Stroke }
import ./wedge

pub type MenuKey = toward(Compass) | next | previous | enter | back

// A press is `down` for as long as it may be a click, and `spent` once it can choose nothing.
pub type Button = up | down(Press) | spent

// `is_repeat` says that it came so soon after a release that it may be half of a double click.
pub data Press { path: Stroke, is_repeat: Bool }

pub type OpenMenu {
  pub readonly options: Options,
  pub readonly screen: Screen,
  // Outermost first. Each origin is where the ring is drawn.
  pub readonly hubs: List<Hub>,
  // A position among the last ring's slots.
  pub readonly highlighted: Size?,
  pub readonly button: Button,
} where hubs.size > 0
  claim @hubs[0].position == 0
  claim every hub in @hubs {
    picture.is_clear_of_edges(hub.origin, @options.radius, @screen)
  }
  claim if @button is :down(press) { identical(press.path.dead_zone, @options.dead_zone) }

// Whether its rings and its highlighted item exist.
pub spec fn OpenMenu.is_in(self, layout: Layout) -> Bool {
  mark.are_in(@hubs, layout)
    and if @highlighted is some(slot) { layout.has(Place { ring: @last().ring, slot }) }
}

pub fn OpenMenu.new(hubs: [Hub], screen: Screen, options: Options) -> OpenMenu {
  proved require hubs.size > 0
  claim result.hubs.size == hubs.size and every at, hub in hubs { result.hubs[at].ring == hub.ring }

  slid = hubs.map(hub => slid_hub(hub.ring, hub.origin, options, screen))
  OpenMenu { options, screen, hubs: slid, highlighted: none, button: :up }
}

fn slid_hub(ring: Size, at: Point, options: Options, screen: Screen) -> Hub {
  claim picture.is_clear_of_edges(result.origin, options.radius, screen)

  Hub { ring, origin: picture.onto_screen(at, options.radius, screen), position: 0 }
}

pub fn OpenMenu.last(self) -> Hub { @hubs[@hubs.size - 1] }

// Whether a point is on one of the last ring's wedges, between its center and its rim.
pub spec fn OpenMenu.is_on_wedge(self, layout: Layout, slot: Int, at: Point) -> Bool {
  hub = @last()
  ring = layout.rings.get(hub.ring) else return false
  @options.dead_zone < hub.origin.distance_to(at) <= @options.radius
    and wedge.is_in_wedge(ring, slot, hub.origin.heading_to(at))
}

// Returns what the last ring has at a point, or none if that's outside it.
pub fn OpenMenu.aim_at(self, layout: Layout, at: Point) -> Aim? {
  proved require @is_in(layout)
  claim every slot in 0..layout.rings[@last().ring].slots.size {
    if @is_on_wedge(layout, slot, at) {
      result is some(:item(place)) and place.ring == @last().ring and place.slot == slot
    }
  }

  hub = @last()
  distance = hub.origin.distance_to(at)
  if distance <= @options.dead_zone { return :center }
  if distance <= @options.radius { aim_from(layout, hub, at) } else { none }
}

fn OpenMenu.point_at(edit self, layout: Layout, at: Point) {
  proved require @is_in(layout)

  @highlighted = if @aim_at(layout, at) is some(:item(place)) { place.slot } else { none }
}

pub fn OpenMenu.press(edit self, layout: Layout, at: Point, screen: Screen, is_repeat: Bool) {
  proved require @is_in(layout)

  // If the ring has to slide onto a new screen, the press was aimed at its old place.
  before = @last().origin
  is_new_screen = screen != @screen
  if is_new_screen { self = OpenMenu(@hubs, screen, @options) }
  press = Press { path: Stroke(at, @options.dead_zone), is_repeat }
  @button = if is_new_screen and @last().origin != before { :spent } else { :down(press) }
  @point_at(layout, at)
}

// Returns the gesture that takes over for this sample, if it drags a press on the last ring's
// center.
pub fn OpenMenu.drag(self, sample: Sample) -> Gesture? {
  proved require @hubs[0].ring == top_ring

  :down(Press { path, .. }) = @button else return none
  is_on_center = @last().origin.distance_to(path.start) <= @options.dead_zone
  if not is_on_center or path.start.distance_to(sample.at) <= @options.dead_zone { return none }
  Gesture.drag(@hubs, path, sample.time, @screen, @options)
}

// Whether a release here would end a single click.
pub spec fn OpenMenu.is_click_at(self, at: Point) -> Bool {
  @button is :down(press)
    and not press.is_repeat
    and press.path.start.distance_to(at) <= @options.dead_zone
}

// A pointer that hasn't moved leaves the highlight where a key put it.
pub fn OpenMenu.move_to(edit self, layout: Layout, at: Point, is_new_spot: Bool) {
  proved require @is_in(layout)

  if is_new_spot or @button is :down(_) { @point_at(layout, at) }
  if edit @button is :down(press) {
    press.path.extend(at)
    if not press.path.ends_near(press.path.start) { @spend_press() }
  }
}

// Says that the button is down, and that its release is to choose nothing.
pub fn OpenMenu.spend_press(edit self) { @button = :spent }

// A click mustn't choose something that the program put under it.
pub fn OpenMenu.warp_to(edit self, layout: Layout, at: Point) {
  proved require @is_in(layout)

  if @button is not :up { @spend_press() }
  @point_at(layout, at)
}

pub spec fn OpenMenu.has_opened(self, before: OpenMenu, ring: Int) -> Bool {
  @hubs.size == before.hubs.size + 1 and @last().ring == ring and @highlighted is none
}

// Returns what a release means, as `press_key` does. The pointer has already moved there.
pub fn OpenMenu.release(edit self, layout: Layout, at: Point) -> Aim? {
  proved require @is_in(layout)
  claim every slot, item in layout.rings[(old self).last().ring].slots {
    if (old @button) is :down(press)
        and not press.is_repeat
        and (old self).is_on_wedge(layout, slot, at) {
      if item.opens is some(ring) {
        result is none and @has_opened(old self, ring)
      } else {
        result is some(:item(place)) and place.ring == (old self).last().ring and place.slot == slot
      }
    }
  }

  is_click = @button is :down(press) and not press.is_repeat
  @button = :up
  if is_click { @click(layout, at) } else { none }
}

fn OpenMenu.click(edit self, layout: Layout, at: Point) -> Aim? {
  proved require @is_in(layout)

  match @aim_at(layout, at) {
    some(:item(place)) => @activate(layout, place, at)
    some(:center) => @close_last()
    some(refused) => refused
    none => {
      around = @hubs.find_last_where(hub => hub.origin.distance_to(at) <= @options.radius)
      @go_back_to(around else return :center)
      none
    }
  }
}

// Returns what the key means, or none if it only moves around the menu. The center means to cancel.
pub fn OpenMenu.press_key(edit self, layout: Layout, key: MenuKey) -> Aim? {
  proved require @is_in(layout)

  if @button is not :up { return none }
  hub = @last()
  ring = layout.rings[hub.ring]
  match key {
    :toward(point) => if wedge.target(ring, angle.of_compass(point)) is :inside(slot) {
      @highlighted = slot
    }
    :next => @highlighted = next_slot(ring, @highlighted)
    :previous => @highlighted = previous_slot(ring, @highlighted)
    :enter => {
      place = Place { ring: hub.ring, slot: try @highlighted }
      label = picture.label_point(hub.origin, layout.slot(place).direction, @options)
      return @activate(layout, place, label)
    }
    :back => {
      if @close_last() is some(aim) { return aim }
      @highlighted = layout.rings[@last().ring].slots.find_where(slot => slot.opens == hub.ring)
    }
  }

  none
}

// Returns the first slot that's clockwise of this one, or else of north, which counts too.
fn next_slot(ring: Ring, from: Size?) -> Size? {
  proved require if from is some(at) { at < ring.slots.size }

  start = if from is some(at) { angle.turned(ring.slots[at].direction, 1) } else { 0 }
  ring.slots.find_min_by(slot => angle.sweep(start, slot.direction))
}

// Returns the first slot that's counterclockwise of this one, or else of north.
fn previous_slot(ring: Ring, from: Size?) -> Size? {
  proved require if from is some(at) { at < ring.slots.size }

  start = angle.turned(if from is some(at) { ring.slots[at].direction } else { 0 }, full_turn - 1)
  ring.slots.find_min_by(slot => angle.sweep(slot.direction, start))
}

// Opens a submenu's ring at a point, or returns a command.
fn OpenMenu.activate(edit self, layout: Layout, place: Place, at: Point) -> Aim? {
  proved require layout.has(place)

  ring = layout.slot(place).opens else return :item(place)
  @highlighted = none
  @hubs.push(slid_hub(ring, at, @options, @screen))
  none
}

// Closing the top ring cancels.
fn OpenMenu.close_last(edit self) -> Aim? {
  if @hubs.size == 1 { return :center }
  @go_back_to(@hubs.size - 2)
  none
}

// Closes the rings after this one.
fn OpenMenu.go_back_to(edit self, at: Size) {
  @highlighted = none
  @hubs.truncate(at + 1)
}
