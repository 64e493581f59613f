// Reads a stroke as a mark: each leg is a choice in the ring that the leg before it led to. The
// first leg is a choice in the ring `root`.

part proofs/mark

import ./angle
import ./layout { Layout, Place, top_ring }
import ./point { Point }
import ./standards { Standard, Standards, all_met, leg_meets, none_met }
import ./stroke { Leg, Stroke }
import ./wedge

// A ring, and the point on the stroke from which its directions are measured. `position` is where
// that comes among the stroke's points.
pub data Hub { ring: Size, origin: Point, position: Size }

pub fn press_hub(stroke: Stroke) -> Hub {
  Hub { ring: top_ring, origin: stroke.start, position: 0 }
}

// Whether these hubs' rings exist, and the first is the root.
pub spec fn are_from(hubs: [Hub], layout: Layout, root: Size) -> Bool {
  every at, hub in hubs {
    hub.ring < layout.rings.size and (at > 0 or hub.ring == root)
  }
}

pub spec fn are_in(hubs: [Hub], layout: Layout) -> Bool { are_from(hubs, layout, top_ring) }

// Whether there's a hub at the start of each leg.
pub spec fn are_at_corners(hubs: [Hub], legs: [Leg]) -> Bool {
  hubs.size == legs.size and every at, hub in hubs { identical(hub.origin, legs[at].from) }
}

// Whether the hubs after the base are at the first corners between these legs.
pub spec fn are_at_turns(hubs: [Hub], base: Int, legs: [Leg]) -> Bool {
  base >= 0
    and hubs.size <= base + legs.size
    and every at in 1..hubs.size - base { identical(hubs[base + at].origin, legs[at].from) }
}

// Whether some hubs begin with those of a base, which has at least one.
pub spec fn starts_with(hubs: [Hub], base: [Hub]) -> Bool {
  0 < base.size <= hubs.size and identical(hubs[..base.size], base)
}

// Where the last ring is for these legs, which is their last corner if they have one.
pub spec fn last_center(first_center: Point, legs: [Leg]) -> Point {
  if legs.size > 1 { legs[legs.size - 1].from } else { first_center }
}

// One way to read a stroke.
pub data Fit {
  item: Place,
  // The rings that lead to the item, one for each leg.
  hubs: List<Hub>,
  // About how far the stroke is from this item's ideal one, as a distance.
  misfit: F64,
  standards: Standards,
}

// `tied` has the best fit first.
pub type Reading = unreadable | found(Fit) | tied(Fit, Fit)

// A piece that bows by more than this part of its length isn't a leg.
const greatest_bow = 0.2

// Any stroke fits better if it's cut more, so each corner adds this part of the stroke's length to
// the misfit.
const corner_cost = 0.01

// Bad aim counts for much less than a bend, or a zigzag that's a little askew would be read as a
// well-aimed line.
const aim_cost = 0.15

// A reading has to beat the others by this factor.
const lead = 1.2

// Whether these legs are a way to an item: there's one for each choice from the root down, and
// each could mean the item that it chooses, and bows by no more than a fifth of its length.
pub spec fn leads_to(layout: Layout, root: Size, legs: [Leg], place: Place) -> Bool {
  claim if result { place.ring >= root }

  leg = legs.last() else return false
  layout.has(place)
    and wedge.is_candidate(layout.rings[place.ring], place.slot, leg.heading)
    and not leg.bow > 0.2 * leg.length
    and if place.ring == root {
      legs.size == 1
    } else {
      layout.rings[place.ring].parent is some(parent)
        and leads_to(layout, root, legs[..legs.size - 1], parent)
    }
}

// Whether they meet a standard on the way there. This is about their shape and the items'
// directions alone.
pub spec fn meets(
  layout: Layout,
  root: Size,
  legs: [Leg],
  dead_zone: F64,
  place: Place,
  standard: Standard,
) -> Bool {
  leg = legs.last() else return false
  layout.has(place)
    and wedge.is_in_wedge(layout.rings[place.ring], place.slot, leg.heading)
    and leg_meets(leg, angle.gap(layout.slot(place).direction, leg.heading), dead_zone, standard)
    and not leg.bow > 0.2 * leg.length
    and if place.ring == root {
      legs.size == 1
    } else {
      layout.rings[place.ring].parent is some(parent)
        and meets(layout, root, legs[..legs.size - 1], dead_zone, parent, standard)
    }
}

spec fn standards_met(
  layout: Layout,
  root: Size,
  legs: [Leg],
  dead_zone: F64,
  place: Place,
) -> Standards {
  Standards {
    is_even: meets(layout, root, legs, dead_zone, place, :even),
    is_tidy: meets(layout, root, legs, dead_zone, place, :tidy),
    is_in_margin: meets(layout, root, legs, dead_zone, place, :in_margin),
  }
}

pub spec fn grade_for(
  layout: Layout,
  root: Size,
  legs: [Leg],
  dead_zone: F64,
  place: Place,
) -> Int {
  if meets(layout, root, legs, dead_zone, place, :even) { return 2 }
  if meets(layout, root, legs, dead_zone, place, :tidy) { 1 } else { 0 }
}

pub spec fn is_graded_for(
  layout: Layout,
  root: Size,
  legs: [Leg],
  dead_zone: F64,
  place: Place,
) -> Bool {
  grade_for(layout, root, legs, dead_zone, place) > 0
}

// Whether a fit says the truth about some legs.
pub spec fn describes(fit: Fit, layout: Layout, root: Size, legs: [Leg], dead_zone: F64) -> Bool {
  leads_to(layout, root, legs, fit.item)
    and fit.standards == standards_met(layout, root, legs, dead_zone, fit.item)
    and are_from(fit.hubs, layout, root)
    and are_at_corners(fit.hubs, legs)
    and fit.hubs[legs.size - 1].ring == fit.item.ring
}

// Whether some fit says that these legs lead to an item.
spec fn is_listed(
  all: [Fit],
  layout: Layout,
  root: Size,
  legs: [Leg],
  dead_zone: F64,
  place: Place,
) -> Bool {
  any fit in all {
    fit.item == place and describes(fit, layout, root, legs, dead_zone)
  }
}

// Whether these legs lead to this item and to no other.
pub spec fn singles_out(layout: Layout, root: Size, legs: [Leg], place: Place) -> Bool {
  leads_to(layout, root, legs, place)
    and every other: Place { other == place or not leads_to(layout, root, legs, other) }
}

// Whether these legs are graded for an item, and no other outline has as high a grade for any.
pub spec fn is_best_graded_way(
  layout: Layout,
  root: Size,
  outlines: [List<Leg>],
  legs: [Leg],
  dead_zone: F64,
  place: Place,
) -> Bool {
  is_graded_for(layout, root, legs, dead_zone, place) and every outline in outlines {
    every other: Place {
      identical(outline[..], legs)
        or grade_for(layout, root, outline, dead_zone, other)
          < grade_for(layout, root, legs, dead_zone, place)
    }
  }
}

// Whether every other item's fit is over a fifth worse than this one.
pub spec fn is_well_ahead(best: Fit, all: [Fit]) -> Bool {
  every other in all { other.item == best.item or other.misfit > 1.2 * best.misfit }
}

pub fn read_mark(layout: Layout, root: Size, stroke: Stroke) -> Reading {
  proved require root < layout.rings.size
  spec offered = stroke.outlines(layout.depth)
  spec rivals = contenders(layout, root, stroke)
  spec dead_zone = stroke.dead_zone
  claim match result {
    :unreadable => rivals.is_empty() and every legs in offered {
      every place: Place { not leads_to(layout, root, legs, place) }
    }
    :found(best) => (any fit in rivals { identical(fit, best) })
      and is_well_ahead(best, rivals)
      and any legs in offered {
        describes(best, layout, root, legs, dead_zone)
          and singles_out(layout, root, legs, best.item)
      }
    :tied(a, b) => a.item != b.item
      and (any legs in offered { describes(a, layout, root, legs, dead_zone) })
      and any legs in offered { describes(b, layout, root, legs, dead_zone) }
  }

  // The only way of the best grade is read as its item, whatever the scores are.
  claim every legs in offered {
    every place: Place {
      if is_best_graded_way(layout, root, offered, legs, dead_zone, place) {
        result is :found(best)
          and best.item == place
          and describes(best, layout, root, legs, dead_zone)
      }
    }
  }

  candidates = contenders(layout, root, stroke)
  reading = judge(candidates)
  proof judged_fits(layout, root, offered, dead_zone, candidates, reading)
  reading
}

// Reads a stroke from the last of some rings. Those stay where they are, though the stroke may have
// begun a little off the center, and each fit has them before the rings at its own corners.
pub fn read_from(layout: Layout, base: [Hub], stroke: Stroke) -> Reading {
  proved require base.size > 0 and are_in(base, layout)

  match read_mark(layout, base[base.size - 1].ring, stroke) {
    :unreadable => :unreadable
    :found(fit) => :found(placed(fit, base))
    :tied(a, b) => :tied(placed(a, base), placed(b, base))
  }
}

fn placed(fit: Fit, base: [Hub]) -> Fit {
  proved require fit.hubs.size > 0

  Fit { ..fit, hubs: base + fit.hubs[1..] }
}

// A fit never competes with one of a higher grade. The cost of a corner grows with the whole
// stroke, so an even leg between long ones could otherwise pass for a slip of the hand, but only
// when no ring was there to show it.
pub fn contenders(layout: Layout, root: Size, stroke: Stroke) -> List<Fit> {
  proved require root < layout.rings.size
  claim are_contenders(result, layout, root, stroke.outlines(layout.depth), stroke.dead_zone)

  var all = fits(layout, root, stroke)
  best = all.map(fit => fit.standards.grade()).max() else return all
  all.retain(fit => fit.standards.grade() == best)
  all
}

// Whether these are the fits of all the ways in some outlines that have the highest grade.
spec fn are_contenders(
  all: [Fit],
  layout: Layout,
  root: Size,
  outlines: [List<Leg>],
  dead_zone: F64,
) -> Bool {
  best = all.first()?.standards.grade() else 0
  (every fit in all {
    fit.standards.grade() == best
      and any legs in outlines { describes(fit, layout, root, legs, dead_zone) }
  })
    and every legs in outlines {
      every place: Place {
        if leads_to(layout, root, legs, place)
            and grade_for(layout, root, legs, dead_zone, place) >= best {
          is_listed(all, layout, root, legs, dead_zone, place)
        }
      }
    }
}

// Picks the best fit, unless another item's is as good.
fn judge(candidates: [Fit]) -> Reading {
  claim (result is :unreadable) == candidates.is_empty()
  claim if result is :found(best) {
    candidates.any(fit => identical(fit, best)) and every other in candidates {
      other.item == best.item
        or (other.misfit > 1.2 * best.misfit and other.hubs.size != best.hubs.size)
    }
  }

  claim if result is :tied(a, b) {
    a.item != b.item
      and candidates.any(fit => identical(fit, a))
      and candidates.any(fit => identical(fit, b))
  }

  best = candidates.min_by(fit => fit.misfit) else return :unreadable
  for other in candidates {
    if other.item == best.item { continue }

    // Two fits with the same legs differ only in a leg that runs between two wedges.
    if other.hubs.size == best.hubs.size or not other.misfit > lead * best.misfit {
      return :tied(best, other)
    }
  }

  :found(best)
}

// Returns every item that the stroke could mean. That includes submenus, so that an unfinished
// stroke isn't forced into a command.
fn fits(layout: Layout, root: Size, stroke: Stroke) -> List<Fit> {
  proved require root < layout.rings.size
  spec offered = stroke.outlines(layout.depth)
  claim every fit in result {
    any legs in offered { describes(fit, layout, root, legs, stroke.dead_zone) }
  }

  claim every legs in offered {
    every place: Place {
      if leads_to(layout, root, legs, place) {
        is_listed(result, layout, root, legs, stroke.dead_zone, place)
      }
    }
  }

  var all = List<Fit>()
  outlines = stroke.outlines(layout.depth)
  for at, legs in outlines {
    invariant every done in 0..at {
      every place: Place {
        if leads_to(layout, root, outlines[done], place) {
          is_listed(all, layout, root, outlines[done], stroke.dead_zone, place)
        }
      }
    }

    all.append(fits_of_outline(layout, root, legs, stroke.dead_zone))
  }

  all
}

fn fits_of_outline(layout: Layout, root: Size, legs: [Leg], dead_zone: F64) -> List<Fit> {
  proved require root < layout.rings.size and legs.size > 0
  claim lists_all(result, layout, root, legs, dead_zone)

  misfit = corner_cost * legs.sum(leg => leg.length) * F64(legs.size - 1)
  start = Progress { hubs: [], misfit, standards: all_met }
  var found = choices(layout, root, root, legs[..1], dead_zone, start)
  for count in 2..legs.size + 1 {
    // It has a fit for each item that the legs so far lead to.
    invariant lists_all(found, layout, root, legs[..count - 1], dead_zone)

    found = further(layout, root, found, legs[..count], dead_zone)
  }

  found
}

// Whether there's a fit for each item that some legs lead to, and for nothing else.
spec fn lists_all(all: [Fit], layout: Layout, root: Size, legs: [Leg], dead_zone: F64) -> Bool {
  (every fit in all { describes(fit, layout, root, legs, dead_zone) }) and every place: Place {
    if leads_to(layout, root, legs, place) {
      any fit in all { fit.item == place }
    }
  }
}

// Takes the fits of all the legs but the last, and follows that one into each submenu among them.
fn further(layout: Layout, root: Size, earlier: [Fit], legs: [Leg], dead_zone: F64) -> List<Fit> {
  proved require legs.size >= 2
    and lists_all(earlier, layout, root, legs[..legs.size - 1], dead_zone)
  claim lists_all(result, layout, root, legs, dead_zone)

  var all = List<Fit>()
  for at, fit in earlier {
    invariant every found in all { describes(found, layout, root, legs, dead_zone) }
    invariant every place: Place {
      every done in 0..at {
        if leads_to(layout, root, legs, place)
            and layout.rings[place.ring].parent == earlier[done].item {
          any found in all { found.item == place }
        }
      }
    }

    ring = layout.slot(fit.item).opens else continue
    so_far = Progress { hubs: fit.hubs, misfit: fit.misfit, standards: fit.standards }
    all.append(choices(layout, root, ring, legs, dead_zone, so_far))
  }

  all
}

// What the legs so far add up to.
type Progress { hubs: [Hub], misfit: F64, standards: Standards }

// Returns the items of a ring that the last leg could mean. There are several if it runs between
// wedges.
fn choices(
  layout: Layout,
  root: Size,
  ring: Size,
  legs: [Leg],
  dead_zone: F64,
  so_far: Progress,
) -> List<Fit> {
  proved require ring < layout.rings.size and legs.size == so_far.hubs.size + 1
  proved require are_from(so_far.hubs, layout, root)
    and are_at_corners(so_far.hubs, legs[..legs.size - 1])
  proved require if ring == root {
    legs.size == 1 and so_far.standards == all_met
  } else {
    layout.rings[ring].parent is some(parent)
      and leads_to(layout, root, legs[..legs.size - 1], parent)
      and so_far.standards == standards_met(layout, root, legs[..legs.size - 1], dead_zone, parent)
  }

  claim every fit in result { describes(fit, layout, root, legs, dead_zone) }
  claim every place: Place {
    if place.ring == ring and leads_to(layout, root, legs, place) {
      any fit in result { fit.item == place }
    }
  }

  leg = legs[legs.size - 1]
  if leg.bow > greatest_bow * leg.length { return [] }
  slots = wedge.candidates(layout.rings[ring], leg.heading)
  slots.map(slot => {
    item = Place { ring, slot }
    miss = angle.gap(layout.slot(item).direction, leg.heading)
    Fit {
      item,
      hubs: so_far.hubs + [Hub { ring, origin: leg.from, position: leg.first }],
      misfit: so_far.misfit + leg.bow + aim_cost * leg.length * angle.radians(miss),
      standards: if slots.size == 1 {
        so_far.standards.after(leg, miss, dead_zone)
      } else {
        none_met
      },
    }
  })
}
