// Decides which item of a ring a heading points at. Strokes and open rings both ask this.

import ./angle { Angle, eighth_turn, half_turn }
import ./layout { Ring }

// The numbers are positions among a ring's slots. `between` has the nearer one first.
pub type Target = blank | inside(Size) | between(Size, Size)

// However empty a ring is, a heading that's further than this from an item doesn't mean it.
const widest_miss = eighth_turn

pub fn target(ring: Ring, heading: Angle) -> Target {
  // An item is only singled out if every other one is over a fifth further from the heading.
  claim if result is :inside(chosen) {
    chosen < ring.slots.size
      and miss(ring, chosen, heading) <= eighth_turn
      and every other in 0..ring.slots.size {
        other == chosen or 5 * miss(ring, other, heading) > 6 * miss(ring, chosen, heading)
      }
  }

  claim if result is :between(a, b) {
    a != b
      and a < ring.slots.size
      and b < ring.slots.size
      and 5 * miss(ring, b, heading) <= 6 * miss(ring, a, heading)
  }

  nearest = ring.slots.find_min_by(slot => angle.gap(slot.direction, heading)) else return :blank
  least = miss(ring, nearest, heading)
  if least > widest_miss { return :blank }
  if ring.entry is some(ahead) {
    back = angle.turned(ahead, half_turn)
    if min(angle.gap(ahead, heading), angle.gap(back, heading)) <= least { return :blank }
  }

  for other in 0..ring.slots.size {
    if other != nearest and 5 * miss(ring, other, heading) <= 6 * least {
      return :between(nearest, other)
    }
  }

  :inside(nearest)
}

fn miss(ring: Ring, slot: Size, heading: Angle) -> Angle {
  angle.gap(ring.slots[slot].direction, heading)
}

// How far a wedge reaches to each side of its item's direction.
pub data Extent { before: Angle, after: Angle }

// Returns the headings for which `target` singles out each slot, so that what's drawn is what's
// hit.
pub fn extents(ring: Ring) -> List<Extent> {
  // Each direction that bounds a wedge, with its slot. Ahead and back have none.
  var spokes = List<(Angle, Size?)>()
  for at, slot in ring.slots { spokes.push((slot.direction, at)) }
  if ring.entry is some(ahead) {
    spokes.push((ahead, none))
    spokes.push((angle.turned(ahead, half_turn), none))
  }

  spokes.sort_by_int(spoke => spoke.0)

  var found = List.filled(ring.slots.size, Extent { before: widest_miss, after: widest_miss })
  if spokes.size == 1 { return found }
  for at, (from, first) in spokes {
    (to, second) = spokes[(at + 1) % spokes.size]
    space = angle.sweep(from, to)

    // Two items leave a strip between them, where a heading fits both equally well. So does a
    // heading that's far to one side of two that are close together.
    (inner, outer) = if first is none or second is none {
      (space / 2, widest_miss)
    } else {
      (space * 5 / 11, space * 5)
    }

    if first is some(slot) { found[slot].narrow(before: outer, after: inner) }
    if second is some(slot) { found[slot].narrow(before: inner, after: outer) }
  }

  found
}

fn Extent.narrow(edit self, before: Size, after: Size) {
  @before = min(@before, before)
  @after = min(@after, after)
}
