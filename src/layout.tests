fn leaf(id: Str, toward: Compass? = none) -> Item { Item { id, label: id, toward } }

fn leaves(count: Size) -> List<Item> { List.filled_by(count, n => leaf("item {n}")) }

fn group(toward: Compass, take items: List<Item>) -> Item {
  Item { id: "group", label: "Group", toward, items }
}

fn degrees_in(ring: Ring) -> List<F64> { ring.slots.map(slot => angle.degrees(slot.direction)) }

test "the top ring fills the axes, then the diagonals, then the gaps" {
  expect degrees_in(Layout(leaves(10)).rings[top_ring])
    == [0.0, 90.0, 180.0, 270.0, 45.0, 135.0, 225.0, 315.0, 22.5, 67.5]
}

test "a submenu's items are to the sides of the way in" {
  layout = Layout([group(:east, leaves(8))])
  expect degrees_in(layout.rings[1]) == [180.0, 0.0, 135.0, 225.0, 315.0, 45.0, 157.5, 202.5]
  expect layout.rings[1].path == ["group"] and layout.depth == 2
}

test "an item gets the direction that it asks for, and the others go around it" {
  layout = Layout([leaf("a"), leaf("b", :north), leaf("c"), leaf("d", :southwest)])
  expect degrees_in(layout.rings[top_ring]) == [90.0, 0.0, 180.0, 225.0]
}

test "each submenu opens its own ring" {
  inner = Item { id: "inner", label: "Inner", items: [leaf("deep")] }
  layout = Layout([group(:east, [inner]), Item { id: "empty", label: "Empty", items: [] }])
  for id in ["group", "inner", "empty"] {
    place = layout.find(id) else panic("it's in the tree")
    expect layout.slot(place).opens is some(ring) and layout.rings[ring].path.last() == id
  }

  expect layout.find("deep") == Place { ring: 3, slot: 0 } and layout.depth == 3
  expect layout.find("other") is none
}

test "a tree that can't be laid out is refused" {
  expect Layout([leaf("a"), group(:east, [leaf("a")])]) fails :duplicate_id("a")
  expect Layout([leaf("a", :west), leaf("b", :west)]) fails :direction_taken("b")
  expect Layout([group(:east, [leaf("a", each(Compass.east, Compass.west))])]) fails :no_corner("a")
}

test "adding an item moves no other, and none share a direction" (count: u8, entry: Compass?) {
  way_in = entry.map(point => angle.of_compass(point))
  before = assign_directions(leaves(count), way_in)
  after = assign_directions(leaves(Int(count) + 1), way_in)
  expect after[..count] == before[..]
  expect Set.of(after).size == after.size
}
