// Decides which item of a ring a heading points at. Strokes and open rings both ask this.

part proofs/wedge

import ./angle { Angle, eighth_turn, full_turn, half_turn }
import ./layout { Ring }

// The numbers are positions among a ring's slots. `between` has the nearer one first.
pub type Target = blank | inside(Size) | between(Size, Size)

// However empty a ring is, a heading that's further than this from an item doesn't mean it.
const widest_miss = eighth_turn

// Whether a heading is within 45 degrees of an item, and nearer to it than to straight ahead or
// straight back.
pub spec fn is_toward(ring: Ring, slot: Int, heading: Angle) -> Bool {
  item = ring.slots.get(slot) else return false
  off = angle.gap(item.direction, heading)
  off <= full_turn / 8
    and if ring.entry is some(ahead) { off < angle.gap(ahead, heading) < full_turn / 2 - off }
}

// Whether it's also over a fifth further from every other item.
pub spec fn is_in_wedge(ring: Ring, slot: Int, heading: Angle) -> Bool {
  is_toward(ring, slot, heading) and every at, other in ring.slots {
    at == slot
      or 5 * angle.gap(other.direction, heading)
        > 6 * angle.gap(ring.slots[slot].direction, heading)
  }
}

// Whether a heading could mean this item, being in its wedge or in a strip on either side. It has
// to be toward some item, and no item may be over a fifth nearer to it than this one.
pub spec fn is_candidate(ring: Ring, slot: Int, heading: Angle) -> Bool {
  item = ring.slots.get(slot) else return false
  (any at in 0..ring.slots.size { is_toward(ring, at, heading) }) and every other in ring.slots {
    5 * angle.gap(item.direction, heading) <= 6 * angle.gap(other.direction, heading)
  }
}

pub fn target(ring: Ring, heading: Angle) -> Target {
  claim every slot in 0..ring.slots.size {
    (result is :inside(chosen) and chosen == slot) == is_in_wedge(ring, slot, heading)
  }

  claim match result {
    :blank => every slot in 0..ring.slots.size { not is_candidate(ring, slot, heading) }
    :inside(chosen) => is_candidate(ring, chosen, heading) and every slot in 0..ring.slots.size {
      slot == chosen or not is_candidate(ring, slot, heading)
    }
    :between(a, b) => is_candidate(ring, a, heading)
      and is_candidate(ring, b, heading)
      and every slot in 0..ring.slots.size { miss(ring, a, heading) <= miss(ring, slot, heading) }
  }

  // An item is only singled out if every other one is over a fifth further from the heading.
  claim if result is :inside(chosen) {
    chosen < ring.slots.size
      and miss(ring, chosen, heading) <= eighth_turn
      and every other in 0..ring.slots.size {
        other == chosen or 5 * miss(ring, other, heading) > 6 * miss(ring, chosen, heading)
      }
  }

  claim if result is :between(a, b) {
    a != b
      and a < ring.slots.size
      and b < ring.slots.size
      and 5 * miss(ring, b, heading) <= 6 * miss(ring, a, heading)
  }

  nearest = ring.slots.find_min_by(slot => angle.gap(slot.direction, heading)) else return :blank
  least = miss(ring, nearest, heading)
  if least > widest_miss { return :blank }
  if ring.entry is some(ahead) {
    back = angle.turned(ahead, half_turn)
    if min(angle.gap(ahead, heading), angle.gap(back, heading)) <= least { return :blank }
  }

  for other in 0..ring.slots.size {
    if other != nearest and 5 * miss(ring, other, heading) <= 6 * least {
      return :between(nearest, other)
    }
  }

  :inside(nearest)
}

// Returns every slot that a heading could mean. In a crowded ring there may be more than two.
pub fn candidates(ring: Ring, heading: Angle) -> List<Size> {
  claim every slot in result { is_candidate(ring, slot, heading) }
  claim every slot in 0..ring.slots.size {
    if is_candidate(ring, slot, heading) { result.has(slot) }
  }

  claim every slot in result { is_in_wedge(ring, slot, heading) == (result.size == 1) }

  match target(ring, heading) {
    :blank => []
    :inside(slot) => [slot]
    :between(nearest, _) => {
      least = miss(ring, nearest, heading)
      var slots = List<Size>()
      for slot in 0..ring.slots.size {
        invariant every done in 0..slot {
          if is_candidate(ring, done, heading) { slots.has(done) }
        }

        if 5 * miss(ring, slot, heading) <= 6 * least { slots.push(slot) }
      }

      slots
    }
  }
}

fn miss(ring: Ring, slot: Size, heading: Angle) -> Angle {
  proved require slot < ring.slots.size

  angle.gap(ring.slots[slot].direction, heading)
}

// How far a wedge spreads to each side of its item's direction.
pub data Extent { before: Angle, after: Angle }

// Whether the headings that are in a slot's wedge are those in this extent, give or take its edges.
pub spec fn is_extent(ring: Ring, slot: Int, extent: Extent) -> Bool {
  opaque
  item = ring.slots.get(slot) else return false
  every heading: Angle {
    offset = clockwise_of(item.direction, heading)
    (if -extent.before < offset < extent.after { is_in_wedge(ring, slot, heading) })
      and if is_in_wedge(ring, slot, heading) { -extent.before <= offset <= extent.after }
  }
}

// This is negative if the short way to the heading is counterclockwise.
spec fn clockwise_of(direction: Angle, heading: Angle) -> Int {
  apart = heading - direction
  if apart >= half_turn {
    apart - full_turn
  } else if apart < -half_turn {
    apart + full_turn
  } else {
    apart
  }
}

// A direction that bounds a wedge. Ahead and back have no slot.
data Spoke { direction: Angle, slot: Size? }

// Returns the headings for which `target` singles out each slot, so that what's drawn is what's
// hit.
pub fn extents(ring: Ring) -> List<Extent> {
  proved require layout.is_spread_out(ring)
  claim result.size == ring.slots.size
  claim every slot, extent in result { is_extent(ring, slot, extent) }

  spokes = sorted_spokes(ring)
  var found = List.filled(ring.slots.size, Extent { before: widest_miss, after: widest_miss })
  if spokes.size == 1 { return found }

  for at, spoke in spokes {
    invariant every done in 0..at {
      if spokes[done].slot is some(slot) { is_extent(ring, slot, found[slot]) }
    }

    slot = spoke.slot else continue
    previous = spokes[if at == 0 { spokes.size - 1 } else { at - 1 }]
    next = spokes[if at == spokes.size - 1 { 0 } else { at + 1 }]
    proof neighbors_are_nearest(ring, spokes, at, slot, previous, next)
    proof neighbors_decide(ring, slot, previous, next)
    found[slot] = extent_between(previous, spoke.direction, next)
  }

  found
}

fn sorted_spokes(ring: Ring) -> List<Spoke> {
  proved require layout.is_spread_out(ring)
  claim are_spokes(ring, result)
  claim result.size == ring.slots.size + if ring.entry is none { 0 } else { 2 }

  var spokes =
    List.filled_by(ring.slots.size, slot => Spoke { direction: ring.slots[slot].direction, slot })
  if ring.entry is some(ahead) {
    spokes.push(Spoke { direction: ahead, slot: none })
    spokes.push(Spoke { direction: angle.turned(ahead, half_turn), slot: none })
  }

  spokes.sort_by_int(spoke => spoke.direction)
  spokes
}

fn extent_between(previous: Spoke, direction: Angle, next: Spoke) -> Extent {
  (toward_previous, from_previous) = room(previous, angle.sweep(previous.direction, direction))
  (toward_next, from_next) = room(next, angle.sweep(direction, next.direction))
  Extent {
    before: min(widest_miss, min(toward_previous, from_next)),
    after: min(widest_miss, min(toward_next, from_previous)),
  }
}

// Returns how far a wedge can spread toward a neighbor, and how far away from it. Two items leave a
// strip between them, where a heading fits both equally well. So does a heading that's far to one
// side of two that are close together.
fn room(neighbor: Spoke, space: Angle) -> (Size, Size) {
  if neighbor.slot is none { (space / 2, widest_miss) } else { (space * 5 / 11, space * 5) }
}
