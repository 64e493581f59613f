// Turns the caller's tree into rings, and gives each item its direction.
//
// A Layout doesn't know which items are disabled. Strokes are read against it alone, so disabling
// an item can't move another or widen its wedge.

import ./angle { Angle, Compass, eighth_turn, full_turn, quarter_turn }

// A command, or a submenu if it has `items`. Its id has to be unique in the whole tree.
pub data Item { id: Text, label: Text, toward: Compass? = none, items: List<Item>? = none }

pub type TreeError = duplicate_id(Text) | direction_taken(Text) | no_corner(Text)

pub TreeError is Shown {
  fn text(self) -> Text {
    match self {
      :duplicate_id(id) => "two items have the id {id}"
      :direction_taken(id) => "{id} asks for the same direction as another item in its ring"
      :no_corner(id) => "{id} has to turn 45 to 135 degrees from the direction of its submenu"
    }
  }
}

// `opens` is the position in the layout of a submenu's ring.
pub data Slot { id: Text, label: Text, direction: Angle, opens: Size? }

pub data Ring {
  // The ids of the submenus that lead here, outermost first.
  path: List<Text>,
  // The direction of the last of them. The top ring has none.
  entry: Angle?,
  slots: List<Slot>,
}

pub data Place { ring: Size, slot: Size }

pub const top_ring = 0

pub type Layout {
  pub readonly rings: List<Ring>,
  // The most legs that any item's stroke has.
  pub readonly depth: Size,
  places: Map<Text, Place>,
}

// A ring that has a position in the layout, but hasn't been laid out yet.
type Waiting { path: List<Text>, entry: Angle?, items: List<Item> }

pub fn Layout.new(take items: List<Item>) -> Layout fails TreeError {
  var layout = Layout { rings: [], depth: 0, places: Map() }
  var queue = Deque<Waiting>()
  queue.push_back(Waiting { path: [], entry: none, items })
  while queue.pop_front() is some(next) {
    Waiting { path, entry, items: members } = take next
    directions = assign_directions(members, entry)
    var slots = List<Slot>()
    for at, item in take members {
      Item { id, label, items: children, .. } = take item
      if layout.places.has(id) { fail :duplicate_id(id) }
      layout.places[id] = Place { ring: layout.rings.size, slot: at }

      var opens: Size? = none
      if take children is some(inner) {
        queue.push_back(Waiting { path: path + [id], entry: directions[at], items: inner })
        opens = layout.rings.size + queue.size
      }

      slots.push(Slot { id, label, direction: directions[at], opens })
    }

    layout.depth = max(layout.depth, path.size + 1)
    layout.rings.push(Ring { path, entry, slots })
  }

  layout
}

pub fn Layout.find(self, id: Str) -> Place? { @places.get(id) }

pub fn Layout.slot(self, place: Place) -> read Slot { @rings[place.ring].slots[place.slot] }

// Whether an item has one of these ids, or is somewhere inside a submenu that does.
pub fn Layout.is_within(self, place: Place, ids: Set<Text>) -> Bool {
  ids.has(@slot(place).id) or @rings[place.ring].path.any(id => ids.has(id))
}

// Items that ask for a direction get it, and the others take the best ones that are left, in order.
fn assign_directions(items: [Item], entry: Angle?) -> List<Angle> fails TreeError {
  var taken = Set<Int>()
  for item in items {
    direction = angle.of_compass(item.toward else continue)
    if not makes_corner(entry, direction) { fail :no_corner(item.id) }
    if taken.has(direction) { fail :direction_taken(item.id) }
    taken.add(direction)
  }

  var directions = List<Angle>(), rank = 0
  for item in items {
    if item.toward is some(point) {
      directions.push(angle.of_compass(point))
      continue
    }

    loop {
      direction = angle.turned(entry else 0, ranked_direction(rank))
      rank += 1
      if makes_corner(entry, direction) and not taken.has(direction) {
        directions.push(direction)
        break
      }
    }
  }

  directions
}

// Every choice after the first has to show as a corner in the stroke, so a submenu has no items
// straight ahead or straight back.
fn makes_corner(entry: Angle?, direction: Angle) -> Bool {
  before = entry else return true
  eighth_turn <= angle.gap(before, direction) <= 3 * eighth_turn
}

// The four axes are the easiest to draw, so they come first. Each later round halves the gaps. This
// doesn't depend on how many items there are, so adding one at the end moves no other.
fn ranked_direction(rank: Size) -> Angle {
  if rank < 4 { return rank * quarter_turn }
  var earlier = 4
  while earlier * 2 <= rank { earlier *= 2 }
  (2 * (rank - earlier) + 1) * (full_turn / (2 * earlier))
}
