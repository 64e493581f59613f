import ./angle { Compass, full_turn }
import ./layout { Item, Layout }

// Lays out some commands in the top ring, or in a submenu that's entered in the given direction.
fn ring_of(count: Size, entry: Compass? = none) -> Ring {
  items = List.filled_by(count, n => Item { id: "{n}", label: "" })
  if entry is none { return Layout(items).rings[0] }
  Layout([Item { id: "group", label: "", toward: entry, items }]).rings[1]
}

fn at_degrees(ring: Ring, degrees: Int) -> Target { target(ring, degrees * full_turn / 360) }

test "a heading means the nearest item" {
  ring = ring_of(4)
  expect at_degrees(ring, each(0, 40, 320, 359)) == :inside(0)
  expect at_degrees(ring, each(50, 90, 130)) == :inside(1)
}

test "a heading that's about halfway between two items means neither" {
  ring = ring_of(4)
  expect at_degrees(ring, each(41, 45)) == :between(0, 1)
  expect at_degrees(ring, 49) == :between(1, 0)
  expect at_degrees(ring, 316) == :between(0, 3)
}

test "a sparse ring has blank directions" {
  expect at_degrees(ring_of(0), 0) == :blank
  expect at_degrees(ring_of(1), 45) == :inside(0)
  expect at_degrees(ring_of(1), each(46, 180, 314)) == :blank
}

test "straight ahead and straight back are blank in a submenu" {
  expect at_degrees(ring_of(6, :east), each(68, 90, 112, 248, 270, 292)) == :blank
  expect at_degrees(ring_of(6, :east), 67) == :inside(5)
}

test "a wedge is hit up to its drawn edges, and no further" (count: u8, entry: Compass?) {
  ring = ring_of(count, entry)
  for at, extent in extents(ring) {
    direction = ring.slots[at].direction
    for offset in [1 - extent.before, 0, extent.after - 1] {
      expect target(ring, (direction + offset).floor_mod(full_turn)) == :inside(at)
    }

    for offset in [-1 - extent.before, extent.after + 1] {
      expect target(ring, (direction + offset).floor_mod(full_turn)) != :inside(at)
    }
  }
}

test "a heading far to one side of two close items means neither" {
  ring = ring_of(35, :northwest)
  expect at_degrees(ring, 340) == :between(2, 34)
  expect angle.degrees(extents(ring)[2].before) < 15.0
}
