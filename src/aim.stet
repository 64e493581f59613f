// Says what the pointer is on, among some open rings.

import ./layout { Layout, Place }
import ./mark { Hub }
import ./point { Point }
import ./stroke { Stroke }
import ./wedge

// What a release would mean. It's `too_far` if the pointer is out of reach or a leg is long.
pub type Aim = center | too_far | nothing | item(Place) | tied(Place, Place)

// Whether the items that it names exist, and a tie is between two of them.
pub spec fn Aim.is_in(self, layout: Layout) -> Bool {
  match self {
    :center | :too_far | :nothing => true
    :item(place) => layout.has(place)
    :tied(a, b) => a != b and layout.has(a) and layout.has(b)
  }
}

// In an open ring, only the pointer's position counts, and not how it got there.
pub fn aim_in_rings(layout: Layout, hubs: [Hub], stroke: Stroke) -> Aim {
  proved require hubs.size > 0 and mark.are_in(hubs, layout)
  claim is_aim_in_rings(result, layout, hubs, stroke)

  if hubs.any(hub => stroke.ends_near(hub.origin)) { return :center }
  aim_from(layout, hubs[hubs.size - 1], stroke.tip)
}

// Returns what a point's heading from a ring's center means.
pub fn aim_from(layout: Layout, hub: Hub, at: Point) -> Aim {
  proved require hub.ring < layout.rings.size
  claim result.is_in(layout) and result is not :center | :too_far
  claim if result is :item(place) { place.ring == hub.ring }
  claim every slot in 0..layout.rings[hub.ring].slots.size {
    (result is :item(place) and place.slot == slot)
      == wedge.is_in_wedge(layout.rings[hub.ring], slot, hub.origin.heading_to(at))
  }

  Hub { ring, origin, .. } = hub
  match wedge.target(layout.rings[ring], origin.heading_to(at)) {
    :blank => :nothing
    :inside(slot) => :item(Place { ring, slot })
    :between(a, b) => :tied(Place { ring, slot: a }, Place { ring, slot: b })
  }
}

// The pointer is on a center, in one item's wedge, in the strip between two, or near no item.
spec fn is_aim_in_rings(aim: Aim, layout: Layout, hubs: [Hub], stroke: Stroke) -> Bool {
  if hubs.any(open => stroke.ends_near(open.origin)) { return aim is :center }
  hub = hubs.last() else return false
  ring = layout.rings.get(hub.ring) else return false
  heading = hub.origin.heading_to(stroke.tip)
  match aim {
    :center | :too_far => false
    :nothing => every slot in 0..ring.slots.size { not wedge.is_candidate(ring, slot, heading) }
    :item(place) => place.ring == hub.ring and wedge.is_in_wedge(ring, place.slot, heading)
    :tied(a, b) => a != b
      and [a, b].all(
        place => place.ring == hub.ring and wedge.is_candidate(ring, place.slot, heading)
      )
  }
}
