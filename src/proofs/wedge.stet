// Why a wedge's two neighbors decide its extent.

part of wedge

spec fn is_spoke(ring: Ring, spoke: Spoke) -> Bool {
  if spoke.slot is some(slot) {
    slot < ring.slots.size and ring.slots[slot].direction == spoke.direction
  } else {
    ring.entry is some(ahead)
      and (spoke.direction == ahead or spoke.direction == angle.turned(ahead, half_turn))
  }
}

// Whether these are all of a ring's spokes, in clockwise order.
spec fn are_spokes(ring: Ring, spokes: [Spoke]) -> Bool {
  (every spoke in spokes { is_spoke(ring, spoke) })
    and (every j in 0..spokes.size {
      every i in 0..j { spokes[i].direction < spokes[j].direction }
    })
    and (every slot in 0..ring.slots.size {
      any spoke in spokes { spoke.slot == slot }
    })
    and if ring.entry is some(ahead) {
      (any spoke in spokes { spoke.direction == ahead })
        and any spoke in spokes { spoke.direction == angle.turned(ahead, half_turn) }
    }
}

// Whether `other` is no nearer to `direction` than the neighbor on each side.
spec fn is_beyond(other: Angle, previous: Spoke, direction: Angle, next: Spoke) -> Bool {
  0 < angle.sweep(direction, next.direction) <= angle.sweep(direction, other)
    and 0 < angle.sweep(previous.direction, direction) <= angle.sweep(other, direction)
}

spec fn are_neighbors(ring: Ring, slot: Size, previous: Spoke, next: Spoke) -> Bool {
  item = ring.slots.get(slot) else return false
  is_spoke(ring, previous)
    and is_spoke(ring, next)
    and previous.slot != slot
    and next.slot != slot
    and (every at, other in ring.slots {
      at == slot or is_beyond(other.direction, previous, item.direction, next)
    })
    and if ring.entry is some(ahead) {
      is_beyond(ahead, previous, item.direction, next)
        and is_beyond(angle.turned(ahead, half_turn), previous, item.direction, next)
    }
}

proof fn neighbors_are_nearest(
  ring: Ring,
  spokes: [Spoke],
  at: Size,
  slot: Size,
  previous: Spoke,
  next: Spoke,
) {
  require layout.is_spread_out(ring),
    are_spokes(ring, spokes),
    spokes.size >= 2,
    at < spokes.size,
    spokes[at].slot == slot
  require previous == spokes[if at == 0 { spokes.size - 1 } else { at - 1 }]
  require next == spokes[if at == spokes.size - 1 { 0 } else { at + 1 }]
  claim are_neighbors(ring, slot, previous, next)
}

proof fn neighbors_decide(ring: Ring, slot: Size, previous: Spoke, next: Spoke) {
  require layout.is_spread_out(ring),
    slot < ring.slots.size,
    are_neighbors(ring, slot, previous, next)
  claim is_extent(ring, slot, extent_between(previous, ring.slots[slot].direction, next))

  direction = ring.slots[slot].direction
  extent = extent_between(previous, direction, next)
  prove every heading: Angle {
    if -extent.before < clockwise_of(direction, heading) < extent.after {
      is_in_wedge(ring, slot, heading)
    }
  }

  prove every heading: Angle {
    if is_in_wedge(ring, slot, heading) {
      -extent.before <= clockwise_of(direction, heading) <= extent.after
    }
  }
}
