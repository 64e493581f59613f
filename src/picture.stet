// Describes a gesture or an open menu for the caller to draw.

import ./angle { Angle }
import ./gesture { Gesture }
import ./input { Options, Screen }
import ./layout { Layout, Place }
import ./mark { Hub }
import ./open_menu { OpenMenu }
import ./point { Point }
import ./wedge { Extent }

// Angles are in degrees clockwise from straight up. A wedge runs from `from` to `to`, with
// `direction` in between, so `from` may be negative and `to` may be over 360.
pub data Wedge {
  id: Text,
  label: Text,
  direction: F64,
  from: F64,
  to: F64,
  label_at: Point,
  is_submenu: Bool,
  is_enabled: Bool,
}

pub data Ring {
  center: Point,
  inner_radius: F64,
  outer_radius: F64,
  wedges: List<Wedge>,
  // The id of the wedge that leads to the next ring. The last ring has none.
  opened: Text?,
}

// When a gesture's ring has slid onto the screen, everything here has slid with it. So draw
// `pointer` too, since it may not be where the real one is.
pub data View {
  // Outermost first. The user is choosing from the last.
  rings: List<Ring>,
  // The wedge of the last ring that a release or Enter would mean, even if it's disabled or a
  // submenu.
  highlighted: Wedge?,
  trail: List<Point>,
  pointer: Point,
  // Whether these rings are staying open, and aren't part of a gesture. Then the last one covers
  // the others, centers included, there's no trail, and `pointer` is the real one.
  is_staying_open: Bool = false,
}

pub fn draw(active: Gesture, menu: Layout, disabled: Set<Text>, options: Options) -> View {
  proved require active.is_in(menu)
  claim result.rings.size == active.shown_hubs(menu).size
  claim if result.rings.last() is some(ring) { is_on_screen(ring, active.screen) }
  claim if result.rings.last() is some(ring) { identical(ring.outer_radius, options.radius) }

  // Every ring has its items' wedges, drawn where they're hit.
  claim every at, ring in result.rings {
    are_wedges(ring.wedges, menu, active.shown_hubs(menu)[at].ring, disabled)
  }

  // What's highlighted is what a release would mean.
  claim if not active.hubs.is_empty() and active.aim(menu) is :item(place) {
    result.highlighted is some(lit) and shows(lit, menu, place, disabled)
  } else {
    result.highlighted is none
  }

  hubs = active.shown_hubs(menu)
  stroke = active.stroke
  last = hubs.last() else {
    trail = active.trail().map(point => point + active.warp)
    return View { rings: [], highlighted: none, trail, pointer: stroke.tip + active.warp }
  }

  last_center = onto_screen(last.origin + active.warp, options.radius, active.screen)
  var rings = List<Ring>()
  for at, hub in hubs {
    invariant rings.size == at

    invariant if at == hubs.size {
      identical(rings[at - 1].center, last_center)
        and identical(rings[at - 1].outer_radius, options.radius)
    }

    center = if at == hubs.size - 1 {
      last_center
    } else {
      last_center + (hub.origin - last.origin)
    }

    rings.push(draw_ring(menu, hubs, at, center, disabled, options))
  }

  var highlighted: Wedge? = none
  if active.aim(menu) is :item(place) { highlighted = rings[rings.size - 1].wedges[place.slot] }

  slide = last_center - last.origin
  trail = active.trail().map(point => point + slide)
  View { rings, highlighted, trail, pointer: stroke.tip + slide }
}

pub fn draw_open(open: OpenMenu, menu: Layout, disabled: Set<Text>, pointer: Point) -> View {
  proved require open.is_in(menu)

  // Every ring is drawn where it's hit.
  claim result.rings.size == open.hubs.size and every at, ring in result.rings {
    identical(ring.center, open.hubs[at].origin)
      and identical(
        (ring.inner_radius, ring.outer_radius),
        (open.options.dead_zone, open.options.radius),
      )
      and are_wedges(ring.wedges, menu, open.hubs[at].ring, disabled)
  }

  claim if open.highlighted is some(slot) {
    result.highlighted is some(lit)
      and shows(lit, menu, Place { ring: open.last().ring, slot }, disabled)
  } else {
    result.highlighted is none
  }

  rings = List.filled_by(
    open.hubs.size,
    at => draw_ring(menu, open.hubs, at, open.hubs[at].origin, disabled, open.options),
  )

  var highlighted: Wedge? = none
  if open.highlighted is some(slot) { highlighted = rings[rings.size - 1].wedges[slot] }
  View { rings, highlighted, trail: [], pointer, is_staying_open: true }
}

fn draw_ring(
  menu: Layout,
  hubs: [Hub],
  at: Size,
  center: Point,
  disabled: Set<Text>,
  options: Options,
) -> Ring {
  proved require at < hubs.size and mark.are_in(hubs, menu)

  Ring {
    center,
    inner_radius: options.dead_zone,
    outer_radius: options.radius,
    wedges: wedges(menu, hubs[at].ring, center, disabled, options),
    opened: if hubs.get(at + 1) is some(inner) { menu.rings[inner.ring].path.last() } else { none },
  }
}

fn wedges(
  menu: Layout,
  ring: Size,
  center: Point,
  disabled: Set<Text>,
  options: Options,
) -> List<Wedge> {
  proved require ring < menu.rings.size
  claim are_wedges(result, menu, ring, disabled)

  extents = wedge.extents(menu.rings[ring])
  List.filled_by(menu.rings[ring].slots.size, at => {
    place = Place { ring, slot: at }
    slot = menu.slot(place)
    Wedge {
      id: slot.id,
      label: slot.label,
      direction: angle.degrees(slot.direction),
      from: angle.degrees(slot.direction - extents[at].before),
      to: angle.degrees(slot.direction + extents[at].after),
      label_at: label_point(center, slot.direction, options),
      is_submenu: slot.opens is not none,
      is_enabled: not menu.is_within(place, disabled),
    }
  })
}

pub fn label_point(center: Point, direction: Angle, options: Options) -> Point {
  center.moved(direction, options.dead_zone + 0.6 * (options.radius - options.dead_zone))
}

// Returns the nearest center at which a ring is all on the screen.
pub fn onto_screen(center: Point, radius: F64, screen: Screen) -> Point {
  Point {
    x: between(center.x, screen.left + radius, screen.right - radius),
    y: between(center.y, screen.top + radius, screen.bottom - radius),
  }
}

// If there's no room, both sides overflow by the same amount.
fn between(value: F64, low: F64, high: F64) -> F64 {
  if low > high {
    (low + high) / 2.0
  } else if value > high {
    high
  } else if value >= low {
    value
  } else {
    low
  }
}

// Whether a ring is clear of both edges, along each axis that has room for it.
pub spec fn is_on_screen(ring: Ring, screen: Screen) -> Bool {
  is_clear_of_edges(ring.center, ring.outer_radius, screen)
}

pub spec fn is_clear_of_edges(center: Point, radius: F64, screen: Screen) -> Bool {
  (left, right) = (screen.left + radius, screen.right - radius)
  (top, bottom) = (screen.top + radius, screen.bottom - radius)
  (not left <= right or left <= center.x <= right)
    and (not top <= bottom or top <= center.y <= bottom)
}

spec fn shows(drawn: Wedge, menu: Layout, place: Place, disabled: Set<Text>) -> Bool {
  drawn.id == menu.slot(place).id
    and drawn.is_submenu == (menu.slot(place).opens is not none)
    and drawn.is_enabled != menu.is_within(place, disabled)
}

spec fn are_wedges(all: [Wedge], menu: Layout, ring: Size, disabled: Set<Text>) -> Bool {
  all.size == menu.rings[ring].slots.size and every slot, drawn in all {
    shows(drawn, menu, Place { ring, slot }, disabled)
      and is_drawn_where_hit(drawn, menu.rings[ring], slot)
  }
}

spec fn is_drawn_where_hit(drawn: Wedge, ring: layout.Ring, slot: Int) -> Bool {
  item = ring.slots.get(slot) else return false
  identical(drawn.direction, angle.degrees(item.direction)) and any extent: Extent {
    wedge.is_extent(ring, slot, extent)
      and identical(drawn.from, angle.degrees(item.direction - extent.before))
      and identical(drawn.to, angle.degrees(item.direction + extent.after))
  }
}
