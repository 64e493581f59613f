// Rings that stay open with nothing held down. They stay where they're drawn, so the real pointer's
// position decides. It doesn't know which items are disabled.

import ./gesture { Aim }
import ./input { Options, Screen }
import ./layout { Layout, Place }
import ./mark { Hub }
import ./picture
import ./point { Point }
import ./wedge

pub type OpenMenu {
  pub readonly options: Options,
  pub readonly screen: Screen,
  // Outermost first. Each origin is where the ring is drawn.
  pub readonly hubs: List<Hub>,
  // A position among the last ring's slots.
  pub readonly highlighted: Size?,
} where hubs.size > 0

// Whether its rings and its highlighted item exist.
pub spec fn OpenMenu.is_in(self, layout: Layout) -> Bool {
  mark.are_in(@hubs, layout)
    and if @highlighted is some(slot) { layout.has(Place { ring: @last().ring, slot }) }
}

pub fn OpenMenu.new(hubs: [Hub], screen: Screen, options: Options) -> OpenMenu {
  proved require hubs.size > 0

  slid = hubs.map(hub => slid_hub(hub.ring, hub.origin, options, screen))
  OpenMenu { options, screen, hubs: slid, highlighted: none }
}

fn slid_hub(ring: Size, at: Point, options: Options, screen: Screen) -> Hub {
  Hub { ring, origin: picture.onto_screen(at, options.radius, screen), position: 0 }
}

pub fn OpenMenu.last(self) -> Hub { @hubs[@hubs.size - 1] }

// Returns what the last ring has at a point, or none if that's outside it.
pub fn OpenMenu.aim_at(self, layout: Layout, at: Point) -> Aim? {
  proved require @is_in(layout)

  hub = @last()
  distance = hub.origin.distance_to(at)
  if distance <= @options.dead_zone { return :center }
  if distance <= @options.radius { gesture.aim_from(layout, hub, at) } else { none }
}

pub fn OpenMenu.point_at(edit self, layout: Layout, at: Point) {
  proved require @is_in(layout)

  @highlighted = if @aim_at(layout, at) is some(:item(place)) { place.slot } else { none }
}
