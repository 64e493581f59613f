// Lemmas about reading marks.

part of mark

// Legs that are clean for an item lead to it, and to nothing else.
pub proof fn clean_way_is_the_only_way(
  layout: Layout,
  legs: [Leg],
  dead_zone: F64,
  place: Place,
  other: Place,
) {
  require is_clean_for(layout, legs, dead_zone, place)
  claim leads_to(layout, legs, other) == (other == place)
  decreases legs.size

  if layout.rings[place.ring].parent is some(parent) {
    clean_way_is_the_only_way(layout, legs[..legs.size - 1], dead_zone, parent, parent)
    if layout.has(other) and layout.rings[other.ring].parent is some(other_parent) {
      clean_way_is_the_only_way(layout, legs[..legs.size - 1], dead_zone, parent, other_parent)
    }
  }
}

proof fn judged_fits(
  layout: Layout,
  outlines: [List<Leg>],
  dead_zone: F64,
  all: [Fit],
  reading: Reading,
) {
  require are_contenders(all, layout, outlines, dead_zone), identical(reading, judge(all))
  claim if reading is :found(best) {
    every legs in outlines {
      if describes(best, layout, legs, dead_zone) { singles_out(layout, legs, best.item) }
    }
  }

  claim every legs in outlines {
    every place: Place {
      if is_only_clean_way(layout, outlines, legs, dead_zone, place) {
        reading is :found(best) and best.item == place and describes(best, layout, legs, dead_zone)
      }
    }
  }

  prove every legs in outlines {
    every place: Place {
      every other: Place {
        if is_clean_for(layout, legs, dead_zone, place) {
          leads_to(layout, legs, other) == (other == place)
        }
      }
    }
  } by {
    clean_way_is_the_only_way(layout, legs, dead_zone, place, other)
  }
}
