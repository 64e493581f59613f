// Says whether a stroke is clean for a command, by README.md's limits and their margin. That takes
// nothing from its timing, or from the rings that it has opened.

import ./aim { aim_in_rings }
import ./layout { Layout, Place }
import ./mark { Fit, Hub, are_at_turns, last_center, starts_with }
import ./stroke { Leg, Stroke }
import ./wedge

// Reads a stroke from the last of the rings in `base`, and returns its fit if that's clean.
pub fn clean_fit(layout: Layout, base: [Hub], stroke: Stroke) -> Fit? {
  proved require base.size > 0 and mark.are_in(base, layout)

  spec offered = stroke.outlines(layout.depth)
  spec root = base[base.size - 1].ring
  claim if result is not none { not stroke.ends_near(base[0].origin) }
  claim if result is some(fit) {
    starts_with(fit.hubs, base) and mark.are_in(fit.hubs, layout)
  }

  claim if result is some(fit) {
    any legs in offered {
      mark.is_graded_for(layout, root, legs, stroke.dead_zone, fit.item)
    }
  }

  claim every legs in offered {
    every place: Place {
      if is_clean_stroke(layout, base, stroke, offered, legs, place) {
        result is some(fit)
          and fit.item == place
          and fit.hubs.size == base.size - 1 + legs.size
          and are_at_turns(fit.hubs, base.size - 1, legs)
          and identical(
            fit.hubs.last()?.origin,
            some(last_center(base[base.size - 1].origin, legs)),
          )
      }
    }
  }

  :found(fit) = mark.read_from(layout, base, stroke) else return none
  if is_clean(fit, layout, stroke) { fit } else { none }
}

// Besides having clean legs, the stroke has to end in a command's wedge, as it would be drawn with
// the rings at its corners, and clear of every center on the way.
pub fn is_clean(fit: Fit, layout: Layout, stroke: Stroke) -> Bool {
  proved require fit.hubs.size > 0 and mark.are_in(fit.hubs, layout) and layout.has(fit.item)

  fit.standards.is_clean()
    and aim_in_rings(layout, fit.hubs, stroke) == :item(fit.item)
    and layout.slot(fit.item).opens is none
}

// Whether a stroke that's cut into these legs is clean for a command, by its shape alone. It starts
// from the last of the rings in `base`.
pub spec fn is_clean_stroke(
  layout: Layout,
  base: [Hub],
  stroke: Stroke,
  outlines: [List<Leg>],
  legs: [Leg],
  place: Place,
) -> Bool {
  root = base.last() else return false
  center = last_center(root.origin, legs)
  legs.size > 0
    and layout.has(place)
    and layout.slot(place).opens is none
    and mark.is_best_graded_way(layout, root.ring, outlines, legs, stroke.dead_zone, place)
    and mark.meets(layout, root.ring, legs, stroke.dead_zone, place, :in_margin)
    and (every hub in base { not stroke.ends_near(hub.origin) })
    and (every leg in legs { not stroke.ends_near(leg.from) })
    and wedge.is_in_wedge(layout.rings[place.ring], place.slot, center.heading_to(stroke.tip))
}
