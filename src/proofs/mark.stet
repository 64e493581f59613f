// Lemmas about reading marks.

part of mark

// Legs that are clean for an item lead to it, and to nothing else.
pub proof fn clean_way_is_the_only_way(
  layout: Layout,
  legs: [Leg],
  dead_zone: F64,
  place: Place,
  other: Place,
) {
  require is_clean_for(layout, legs, dead_zone, place)
  claim leads_to(layout, legs, other) == (other == place)
  decreases legs.size

  if layout.rings[place.ring].parent is some(parent) {
    clean_way_is_the_only_way(layout, legs[..legs.size - 1], dead_zone, parent, parent)
    if layout.has(other) and layout.rings[other.ring].parent is some(other_parent) {
      clean_way_is_the_only_way(layout, legs[..legs.size - 1], dead_zone, parent, other_parent)
    }
  }
}
