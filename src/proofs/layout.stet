// Lemmas about layouts.

part of layout

// Whether some slots stand for some items, given the items that each ring is for.
spec fn is_laid_out(slots: [Slot], items: [Item], lists: [[Item]]) -> Bool {
  slots.size == items.size and every at, item in items {
    stands_for(slots[at], item)
      and if item.items is some(inner) {
        slots[at].opens is some(opened)
          and opened < lists.size
          and identical(lists[opened], inner[..])
      }
  }
}

proof fn holds_its_list(layout: Layout, lists: [[Item]], ring: Int) {
  require lists.size == layout.rings.size, 0 <= ring < lists.size
  require every at in 0..lists.size { is_laid_out(layout.rings[at].slots, lists[at], lists) }
  claim layout.holds(ring, lists[ring])
  decreases lists.size - ring

  prove every slot in layout.rings[ring].slots {
    if slot.opens is some(opened) { layout.holds(opened, lists[opened]) }
  } by {
    if slot.opens is some(opened) { holds_its_list(layout, lists, opened) }
  }
}
