// Turns the caller's tree into rings, and gives each item its direction.
//
// A Layout doesn't know which items are disabled. Strokes are read against it alone, so disabling
// an item can't move another or widen its wedge.

part proofs/layout

import ./angle { Angle, Compass, eighth_turn, full_turn, quarter_turn }

// A command, or a submenu if it has `items`. Its id has to be unique in the whole tree.
pub data Item { id: Text, label: Text, toward: Compass? = none, items: List<Item>? = none }

// Whether an item has this id, at any depth.
spec fn has_id(items: [Item], id: Str) -> Bool {
  any item in items {
    item.id == id or (item.items is some(inner) and has_id(inner, id))
  }
}

// Whether an item is inside the submenu `outer`, at any depth.
pub spec fn is_under(items: [Item], outer: Str, id: Str) -> Bool {
  any item in items {
    item.items is some(inner)
      and ((item.id == outer and has_id(inner, id)) or is_under(inner, outer, id))
  }
}

pub type TreeError = duplicate_id(Text) | direction_taken(Text) | no_corner(Text)

pub TreeError is Shown {
  fn text(self) -> Text {
    match self {
      :duplicate_id(id) => "two items have the id {id}"
      :direction_taken(id) => "{id} asks for the same direction as another item in its ring"
      :no_corner(id) => "{id} has to turn 45 to 135 degrees from the direction of its submenu"
    }
  }
}

// `opens` is the position in the layout of a submenu's ring.
pub data Slot { id: Text, label: Text, direction: Angle, opens: Size? }

pub data Ring {
  // The ids of the submenus that lead here, outermost first.
  path: List<Text>,
  // The place and the direction of the last of them. The top ring has neither.
  parent: Place?,
  entry: Angle?,
  slots: List<Slot>,
}

pub data Place { ring: Size, slot: Size }

pub const top_ring = 0

pub type Layout {
  pub readonly rings: List<Ring>,
  // The most legs that any item's stroke has.
  pub readonly depth: Size,
  places: Map<Text, Place>,
}
  claim @rings.size > top_ring
  claim every at, ring in @rings { hangs_from_parent(@rings, at) and ring.path.size < @depth }
  claim every ring in @rings { is_spread_out(ring) }

  // Each submenu opens a ring of its own.
  claim every ring in 0..@rings.size {
    every slot in 0..@rings[ring].slots.size {
      if @rings[ring].slots[slot].opens is some(inner) {
        inner < @rings.size and @rings[inner].parent == Place { ring, slot }
      }
    }
  }

  // An id names one item, which is the one that `find` returns.
  claim every id, place in @places {
    is_in(@rings, place) and @rings[place.ring].slots[place.slot].id == id
  }

  claim every ring in 0..@rings.size {
    every slot in 0..@rings[ring].slots.size {
      @places.get(@rings[ring].slots[slot].id) == Place { ring, slot }
    }
  }

spec fn is_in(rings: [Ring], place: Place) -> Bool {
  place.ring < rings.size and place.slot < rings[place.ring].slots.size
}

pub spec fn Layout.has(self, place: Place) -> Bool { is_in(@rings, place) }

// Whether a ring is the top one, or has the path and the direction of the submenu that opens it.
spec fn hangs_from_parent(rings: [Ring], at: Int) -> Bool {
  ring = rings.get(at) else return false
  parent = ring.parent else return at == top_ring and ring.path.is_empty() and ring.entry is none
  if not (parent.ring < at and is_in(rings, parent)) { return false }
  slot = rings[parent.ring].slots[parent.slot]
  slot.opens == at
    and ring.entry == slot.direction
    and ring.path == rings[parent.ring].path + [slot.id]
}

// Whether no two items share a direction, and none is within 45 degrees of straight ahead or back.
pub spec fn is_spread_out(ring: Ring) -> Bool {
  every at, slot in ring.slots {
    turns_from(ring.entry, slot.direction)
      and every other in 0..at { ring.slots[other].direction != slot.direction }
  }
}

spec fn turns_from(entry: Angle?, direction: Angle) -> Bool {
  if entry is some(ahead) {
    full_turn / 8 <= angle.gap(ahead, direction) <= full_turn * 3 / 8
  }
}

// Whether a ring holds just these items, and each submenu's ring holds its items in turn.
pub spec fn Layout.holds(self, ring: Int, items: [Item]) -> Bool {
  0 <= ring < @rings.size and @rings[ring].slots.size == items.size and every at, item in items {
    stands_for(@rings[ring].slots[at], item)
      and if item.items is some(inner) {
        @rings[ring].slots[at].opens is some(opened) and @holds(opened, inner)
      }
  }
}

spec fn stands_for(slot: Slot, item: Item) -> Bool {
  slot.id == item.id
    and slot.label == item.label
    and (slot.opens is none) == (item.items is none)
    and if item.toward is some(point) { slot.direction == angle.of_compass(point) }
}

pub fn Layout.new(take items: List<Item>) -> Layout fails TreeError {
  claim if succeeds { result.holds(top_ring, old items) }

  // The items that each ring is for.
  spec var lists: [[Item]] = [items[..]]

  top = Ring { path: [], parent: none, entry: none, slots: [] }
  var layout = Layout { rings: [top], depth: 1, places: Map() }

  // The items of each ring from `ring` on, which are the ones that are still empty.
  var queue = Deque<List<Item>>(), ring: Size = top_ring
  queue.push_back(items)
  while queue.pop_front() is some(members) {
    invariant ring + queue.size == layout.rings.size
    invariant every later in ring..layout.rings.size { layout.rings[later].slots.is_empty() }
    invariant lists.size == layout.rings.size and identical(lists[0], old items)
    invariant every n in 0..queue.size { identical(queue.items()[n][..], lists[ring + n]) }

    spec given = lists[ring]
    directions = assign_directions(members, layout.rings[ring].entry)
    for at, item in take members {
      invariant identical(lists[ring], given)
      invariant every done in 0..ring { is_laid_out(layout.rings[done].slots, lists[done], lists) }
      invariant is_laid_out(layout.rings[ring].slots, lists[ring][..at], lists)
      invariant every n, slot in layout.rings[ring].slots { slot.direction == directions[n] }

      Item { id, label, items: children, .. } = take item
      layout.add(ring, id, label, directions[at], is_submenu: children is not none)
      if take children is some(inner) {
        spec lists = lists + [inner[..]]
        queue.push_back(inner)
      }
    }

    ring += 1
  }

  proof holds_its_list(layout, lists, top_ring)
  layout
}

// Puts an item at the end of a ring. A submenu gets an empty ring, after all the others.
fn Layout.add(
  edit self,
  ring: Size,
  take id: Text,
  take label: Text,
  direction: Angle,
  is_submenu: Bool,
) fails TreeError {
  proved require ring < @rings.size and turns_from(@rings[ring].entry, direction)
  proved require every slot in @rings[ring].slots { slot.direction != direction }

  spec before = old @rings
  claim if succeeds {
    @rings.size == before.size + (if is_submenu { 1 } else { 0 })
      and (if is_submenu { @rings[before.size].slots.is_empty() })
      and @rings[ring].entry == before[ring].entry
      and @rings[ring].slots.size == before[ring].slots.size + 1
      and (every at, slot in before[ring].slots { @rings[ring].slots[at] == slot })
      and @rings[ring].slots[before[ring].slots.size]
        is Slot { id: new_id, label: new_label, direction: way, opens }
      and new_id == old id
      and new_label == old label
      and way == direction
      and (if is_submenu { opens == before.size } else { opens is none })
      and every other in 0..before.size { other == ring or identical(@rings[other], before[other]) }
  }

  if @places.has(id) { fail :duplicate_id(id) }
  place = Place { ring, slot: @rings[ring].slots.size }
  @places[id] = place

  var opens: Size? = none
  if is_submenu {
    opens = @rings.size
    path = @rings[ring].path + [id]
    @depth = max(@depth, path.size + 1)
    @rings.push(Ring { path, parent: place, entry: direction, slots: [] })
  }

  @rings[ring].slots.push(Slot { id, label, direction, opens })
}

pub fn Layout.find(self, id: Str) -> Place? { @places.get(id) }

pub fn Layout.slot(self, place: Place) -> read Slot {
  proved require @has(place)

  @rings[place.ring].slots[place.slot]
}

// Whether an item has one of these ids, or is somewhere inside a submenu that does.
pub fn Layout.is_within(self, place: Place, ids: Set<Text>) -> Bool {
  proved require @has(place)

  ids.has(@slot(place).id) or @rings[place.ring].path.any(id => ids.has(id))
}

// Items that ask for a direction get it, and the others take the best ones that are left, in order.
fn assign_directions(items: [Item], entry: Angle?) -> List<Angle> fails TreeError {
  claim if succeeds {
    result.size == items.size and every at, direction in result {
      turns_from(entry, direction)
        and (if items[at].toward is some(point) { direction == angle.of_compass(point) })
        and every other in 0..at { result[other] != direction }
    }
  }

  var taken = Set<Int>()
  for at, item in items {
    invariant every done in 0..at {
      if items[done].toward is some(point) {
        taken.has(angle.of_compass(point))
          and turns_from(entry, angle.of_compass(point))
          and every other in 0..done { items[other].toward != point }
      }
    }

    direction = angle.of_compass(item.toward else continue)
    if not makes_corner(entry, direction) { fail :no_corner(item.id) }
    if taken.has(direction) { fail :direction_taken(item.id) }
    taken.add(direction)
  }

  var directions = List<Angle>(), rank: Size = 0
  for at, item in items {
    invariant directions.size == at
    invariant every other in items {
      if other.toward is some(point) { taken.has(angle.of_compass(point)) }
    }

    invariant every done, direction in directions {
      turns_from(entry, direction)
        and taken.has(direction)
        and (if items[done].toward is some(point) { direction == angle.of_compass(point) })
        and every other in 0..done { directions[other] != direction }
    }

    invariant every direction in directions {
      every later in at..items.size {
        if items[later].toward is some(point) { direction != angle.of_compass(point) }
      }
    }

    directions.push(
      if item.toward is some(point) {
        angle.of_compass(point)
      } else {
        take_best_direction(edit taken, edit rank, entry)
      }
    )
  }

  directions
}

// Takes the first direction from `rank` on that's free, and that this ring can use.
fn take_best_direction(edit taken: Set<Int>, edit rank: Size, entry: Angle?) -> Angle {
  claim turns_from(entry, result) and not (old taken).has(result)
  claim every other: Int {
    taken.has(other) == (other == result or (old taken).has(other))
  }

  loop {
    direction = angle.turned(entry else 0, ranked_direction(rank))
    rank += 1
    if makes_corner(entry, direction) and not taken.has(direction) {
      taken.add(direction)
      return direction
    }
  }
}

// Every choice after the first has to show as a corner in the stroke, so a submenu has no items
// straight ahead or straight back.
fn makes_corner(entry: Angle?, direction: Angle) -> Bool {
  before = entry else return true
  eighth_turn <= angle.gap(before, direction) <= 3 * eighth_turn
}

// The four axes are the easiest to draw, so they come first. Each later round halves the gaps. This
// doesn't depend on how many items there are, so adding one at the end moves no other.
fn ranked_direction(rank: Size) -> Angle {
  if rank < 4 { return rank * quarter_turn }
  var earlier = 4
  while earlier * 2 <= rank { earlier *= 2 }
  (2 * (rank - earlier) + 1) * (full_turn / (2 * earlier))
}
