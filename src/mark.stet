// Reads a stroke as a mark: each leg is a choice in the ring that the leg before it led to.

import ./angle
import ./layout { Layout, Place, top_ring }
import ./point { Point }
import ./stroke { Leg, Stroke }
import ./wedge

// A ring, and the point on the stroke from which its directions are measured.
pub data Hub { ring: Size, origin: Point }

// One way to read a stroke.
pub data Fit {
  item: Place,
  // The rings that lead to the item, one for each leg.
  hubs: List<Hub>,
  // About how far the stroke is from this item's ideal one, as a distance.
  misfit: F64,
  // Whether every leg is straight, well aimed and long enough.
  is_clean: Bool,
}

// `tied` has the best fit first.
pub type Reading = unreadable | found(Fit) | tied(Fit, Fit)

// A piece that bows by more than this part of its length isn't a leg.
const greatest_bow = 0.2

// Any stroke fits better if it's cut more, so each corner adds this part of the stroke's length to
// the misfit.
const corner_cost = 0.01

// Bad aim counts for much less than a bend, or a zigzag that's a little askew would be read as a
// well-aimed line.
const aim_cost = 0.15

// A reading has to beat the others by this factor.
const lead = 1.2

// A clean leg bows by no more than this many dead zones, and is no more than 11.25 degrees off. The
// bow doesn't grow with the leg, so that a clean stroke can't pass through the wrong wedge.
const clean_bow = 0.4
const clean_miss = angle.eighth_turn / 4

// It's also this many dead zones long. The corner before a shorter one is hard to place, and would
// nudge an open ring just as the pointer left its center.
const clean_length = 1.5

pub fn read_mark(layout: Layout, stroke: Stroke) -> Reading { judge(contenders(layout, stroke)) }

// A fit that isn't clean never competes with one that is. The cost of a corner grows with the whole
// stroke, so a clean leg between long ones could otherwise pass for a slip of the hand, but only
// when no ring was there to show it.
fn contenders(layout: Layout, stroke: Stroke) -> List<Fit> {
  var all = fits(layout, stroke)
  if all.any(fit => fit.is_clean) { all.retain(fit => fit.is_clean) }
  all
}

// Picks the best fit, unless another item's is as good.
fn judge(candidates: [Fit]) -> Reading {
  claim (result is :unreadable) == candidates.is_empty()
  claim if result is :found(best) {
    candidates.any(fit => identical(fit, best)) and every other in candidates {
      other.item == best.item
        or (other.misfit > 1.2 * best.misfit and other.hubs.size != best.hubs.size)
    }
  }

  best = candidates.min_by(fit => fit.misfit) else return :unreadable
  for other in candidates {
    if other.item == best.item { continue }

    // Two fits with the same legs differ only in a leg that runs between two wedges.
    if other.hubs.size == best.hubs.size or not other.misfit > lead * best.misfit {
      return :tied(best, other)
    }
  }

  :found(best)
}

// Returns every item that the stroke could mean. That includes submenus, so that an unfinished
// stroke isn't forced into a command.
fn fits(layout: Layout, stroke: Stroke) -> List<Fit> {
  var all = List<Fit>()
  for legs in stroke.outlines(layout.depth) {
    if legs.any(leg => leg.bow > greatest_bow * leg.length) { continue }
    all.append(fits_of_outline(layout, legs, stroke.dead_zone))
  }

  all
}

fn fits_of_outline(layout: Layout, legs: [Leg], dead_zone: F64) -> List<Fit> {
  start = Progress {
    hubs: [],
    misfit: corner_cost * legs.sum(leg => leg.length) * F64(legs.size - 1),
    is_clean: legs.all(
      leg => leg.bow <= clean_bow * dead_zone and leg.length >= clean_length * dead_zone
    ),
  }

  var reached = choices(layout, top_ring, legs[0], start)
  for leg in legs[1..] {
    var further = List<Fit>()
    for fit in take reached {
      Fit { item, hubs, misfit, is_clean } = take fit
      ring = layout.slot(item).opens else continue
      further.append(choices(layout, ring, leg, Progress { hubs, misfit, is_clean }))
    }

    reached = further
  }

  reached
}

// What the legs so far add up to.
type Progress { hubs: List<Hub>, misfit: F64, is_clean: Bool }

// Returns the items that one more leg could mean. There are several if it runs between wedges.
fn choices(layout: Layout, ring: Size, leg: Leg, so_far: Progress) -> List<Fit> {
  slots = wedge.slots_in_reach(layout.rings[ring], leg.heading)
  slots.map(slot => {
    item = Place { ring, slot }
    miss = angle.gap(layout.slot(item).direction, leg.heading)
    Fit {
      item,
      hubs: so_far.hubs + [Hub { ring, origin: leg.from }],
      misfit: so_far.misfit + leg.bow + aim_cost * leg.length * angle.radians(miss),
      is_clean: so_far.is_clean and miss <= clean_miss and slots.size == 1,
    }
  })
}
