// Lemmas about layouts.

part of layout

// Whether some slots stand for some items, given the items that each ring is for.
spec fn is_laid_out(slots: [Slot], items: [Item], lists: [[Item]]) -> Bool {
  slots.size == items.size and every at, item in items {
    stands_for(slots[at], item)
      and if item.items is some(inner) {
        slots[at].opens is some(opened)
          and opened < lists.size
          and identical(lists[opened], inner[..])
      }
  }
}

proof fn holds_its_list(layout: Layout, lists: [[Item]], ring: Int) {
  require lists.size == layout.rings.size, 0 <= ring < lists.size
  require every at in 0..lists.size { is_laid_out(layout.rings[at].slots, lists[at], lists) }
  claim layout.holds(ring, lists[ring])
  decreases lists.size - ring

  prove every slot in layout.rings[ring].slots {
    if slot.opens is some(opened) { layout.holds(opened, lists[opened]) }
  } by {
    if slot.opens is some(opened) { holds_its_list(layout, lists, opened) }
  }
}

// All that's under a submenu in the caller's tree has that submenu on its ring's path.
pub proof fn path_has_submenu(layout: Layout, ring: Int, items: [Item], outer: Str, id: Str) {
  require layout.holds(ring, items)
  require is_under(items, outer, id) or (has_id(items, id) and layout.rings[ring].path.has(outer))
  claim layout.find(id) is some(place) and layout.rings[place.ring].path.has(outer)
  decreases layout.rings.size - ring

  prove every at, item in items {
    if item.items is some(inner)
        and layout.rings[ring].slots[at].opens is some(opened)
        and (is_under(inner, outer, id)
          or (has_id(inner, id) and layout.rings[opened].path.has(outer))) {
      layout.find(id) is some(place) and layout.rings[place.ring].path.has(outer)
    }
  } by {
    if item.items is some(inner) and layout.rings[ring].slots[at].opens is some(opened) {
      path_has_submenu(layout, opened, inner, outer, id)
    }
  }
}
