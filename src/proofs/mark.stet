// Lemmas about reading marks.

part of mark

// Legs that are graded for an item lead to it, and to nothing else.
pub proof fn graded_way_is_the_only_way(
  layout: Layout,
  root: Size,
  legs: [Leg],
  dead_zone: F64,
  place: Place,
  other: Place,
) {
  require is_graded_for(layout, root, legs, dead_zone, place)
  claim leads_to(layout, root, legs, other) == (other == place)
  decreases legs.size

  if place.ring != root and layout.rings[place.ring].parent is some(parent) {
    graded_way_is_the_only_way(layout, root, legs[..legs.size - 1], dead_zone, parent, parent)
    if layout.has(other) and layout.rings[other.ring].parent is some(other_parent) {
      graded_way_is_the_only_way(
        layout,
        root,
        legs[..legs.size - 1],
        dead_zone,
        parent,
        other_parent,
      )
    }
  }
}

proof fn judged_fits(
  layout: Layout,
  root: Size,
  outlines: [List<Leg>],
  dead_zone: F64,
  all: [Fit],
  reading: Reading,
) {
  require are_contenders(all, layout, root, outlines, dead_zone), identical(reading, judge(all))
  claim if reading is :found(best) {
    every legs in outlines {
      if describes(best, layout, root, legs, dead_zone) {
        singles_out(layout, root, legs, best.item)
      }
    }
  }

  claim every legs in outlines {
    every place: Place {
      if is_best_graded_way(layout, root, outlines, legs, dead_zone, place) {
        reading is :found(best)
          and best.item == place
          and describes(best, layout, root, legs, dead_zone)
      }
    }
  }

  prove every legs in outlines {
    every place: Place {
      every other: Place {
        if is_graded_for(layout, root, legs, dead_zone, place) {
          leads_to(layout, root, legs, other) == (other == place)
        }
      }
    }
  } by {
    graded_way_is_the_only_way(layout, root, legs, dead_zone, place, other)
  }
}
