// What a stroke's release can mean, whether or not it's clean.

part of markingmenu

import ../src/wedge

// Releases, and also returns the gesture as it stood after the release's own sample.
fn Menu.release_from(edit self, active: Gesture, last: Sample) -> (Gesture, Outcome) {
  proved require @state is :drawing(current) and identical(current, active)
  claim identical(result.0, active.moved_to(@layout, last))
    and identical(self, Menu { ..old self, state: @state, pointer: last.at, last_release: last })
  claim @reports(result.1, result.0.aim(@layout))

  (active.moved_to(@layout, last), @release(last))
}

// Whether an outcome is about this item, be it a command, a submenu or disabled.
spec fn Menu.names(self, outcome: Outcome, place: Place) -> Bool {
  @layout.has(place) and match outcome {
    :chosen(id) | :disabled(id) | :unfinished(id) => id == @layout.slot(place).id
    :canceled | :ambiguous(_, _) | :missed | :pending => false
  }
}

spec fn Menu.reports(self, outcome: Outcome, aim: Aim) -> Bool {
  if outcome is :pending { return @may_stay_open(aim) }
  (outcome is :canceled) == (aim is :center | :too_far)
    and (outcome is :missed) == (aim is :nothing)
    and (outcome is :ambiguous(_, _)) == (aim is :tied(_, _))
    and every place: Place {
      @names(outcome, place) == (aim is :item(aimed) and aimed == place)
    }
}

// Only the option leaves a menu open, and only after a release on a center or a submenu.
spec fn Menu.may_stay_open(self, aim: Aim) -> Bool {
  is_submenu = aim is :item(place) and @layout.has(place) and @layout.slot(place).opens is not none
  @options.stays_open and (aim is :center or is_submenu)
}

// A hand that ends within a dead zone of its press chooses nothing.
fn center_chooses_nothing(
  edit menu: Menu,
  screen: Screen,
  first: Sample,
  steps: [Step],
  last: Sample,
) -> Bool {
  proved require menu.state is not :open(_)
  claim result

  dead_zone = menu.options.dead_zone
  hand = menu.play_from(screen, first, steps)
  if not first.at.distance_to(last.at - hand.warp) <= dead_zone { return true }
  outcome = menu.release(last)
  outcome == :canceled or (outcome == :pending and menu.options.stays_open)
}

// With no ring showing, the stroke's legs decide, and a tie is refused.
fn quick_release(edit menu: Menu, active: Gesture, last: Sample) -> Outcome {
  proved require menu.state is :drawing(current) and identical(current, active)

  spec tree = old menu.layout
  spec ended = active.moved_to(tree, last)
  spec offered = ended.stroke.outlines(tree.depth)
  spec rivals = mark.contenders(tree, top_ring, ended.stroke)
  spec is_quick = ended.hubs.is_empty() and not ended.stroke.ends_near(ended.stroke.start)

  // An item is only named if the stroke has legs that lead to it and to no other, all of them
  // within the reach, and if it fits over a fifth better than every other.
  claim every place: Place {
    if is_quick and menu.names(result, place) {
      (any legs in offered {
        ended.stroke.is_cut_into(legs)
          and mark.singles_out(tree, top_ring, legs, place)
          and not is_leg_too_long(old menu.options.reach, ended.stroke, legs)
      }) and any fit in rivals { fit.item == place and mark.is_well_ahead(fit, rivals) }
    }
  }

  // If none does, the release reports a tie, unless it's out of reach.
  claim if is_quick
      and not ended.goes_too_far(tree)
      and not rivals.is_empty()
      and every fit in rivals { not mark.is_well_ahead(fit, rivals) } {
    result is :ambiguous(_, _)
  }

  // It's only missed if its legs lead nowhere.
  claim if is_quick and result is :missed {
    every legs in offered {
      every place: Place { not mark.leads_to(tree, top_ring, legs, place) }
    }
  }

  (final, outcome) = menu.release_from(active, last)
  reading = mark.read_mark(menu.layout, top_ring, final.stroke)
  prove every place: Place {
    if is_quick and menu.names(outcome, place) { reading is :found(best) and best.item == place }
  }

  prove identical(final.reach, menu.options.reach)
  prove if is_quick and reading is :found(best) {
    every legs in offered {
      if mark.are_at_corners(best.hubs, legs) {
        final.goes_too_far(tree) == is_leg_too_long(menu.options.reach, final.stroke, legs)
      }
    }
  }

  outcome
}

// With rings showing, the pointer's heading from the last center decides, and a tie is refused. So
// is a stroke that has turned since the last pause, toward two items that it fits equally well.
fn release_in_ring(edit menu: Menu, active: Gesture, last: Sample) -> Outcome {
  proved require menu.state is :drawing(current) and identical(current, active)

  spec ended = active.moved_to(old menu.layout, last)
  spec hubs = ended.shown_hubs(old menu.layout)
  spec is_on_center = ended.stroke.ends_near(ended.stroke.start)
    or hubs.any(hub => ended.stroke.ends_near(hub.origin))
  spec is_canceled = is_on_center or ended.goes_too_far(old menu.layout)
  spec is_tied = ended.tied_zigzag(old menu.layout) is not none
  spec aim = ended.aim(old menu.layout)
  claim if result is :pending {
    menu.may_stay_open(aim)
  } else {
    (result is :canceled) == is_canceled
  }

  claim if is_tied and not is_canceled { result is :ambiguous(_, _) }

  claim if not is_canceled and result is not :pending and hubs.last() is some(hub) {
    ring = menu.layout.rings[hub.ring]
    heading = ended.heading_from(hub)
    every place: Place {
      menu.names(result, place)
        == (not is_tied and place.ring == hub.ring and wedge.is_in_wedge(ring, place.slot, heading))
    }
  }

  claim if not is_canceled and hubs.last() is some(hub) {
    ring = menu.layout.rings[hub.ring]
    heading = ended.heading_from(hub)
    every a in 0..ring.slots.size {
      every b in 0..a {
        if wedge.is_candidate(ring, a, heading) and wedge.is_candidate(ring, b, heading) {
          result is :ambiguous(_, _)
        }
      }
    }
  }

  (final, outcome) = menu.release_from(active, last)
  meant = final.aim(menu.layout)
  prove (meant is :center | :too_far) == is_canceled
  prove if is_tied and not is_canceled { meant is :tied(_, _) }
  outcome
}

// While a stroke is one straight line, no sample but a pause opens a submenu, and a release can
// only name an item of the top ring.
fn straight_line_makes_one_choice(edit menu: Menu, active: Gesture, last: Sample) -> Outcome {
  proved require menu.state is :drawing(current) and identical(current, active)

  spec tree = old menu.layout
  spec ended = active.moved_to(tree, last)
  spec is_line = ended.stroke.is_line_since(0)
    and max(active.hubs.size, active.last_pause.hubs.size) <= 1
    and not active.has_paused_by(last.time)
  claim if is_line { ended.hubs.size <= 1 }
  claim every place: Place {
    if is_line and menu.names(result, place) { place.ring == top_ring }
  }

  spec offered = ended.stroke.outlines(tree.depth)
  (final, outcome) = menu.release_from(active, last)
  reading = mark.read_mark(menu.layout, top_ring, final.stroke)
  prove every legs in offered {
    if is_line { legs.size == 1 }
  } by {
    stroke.line_is_one_leg(ended.stroke, legs)
  }

  prove if is_line { ended.hubs.size <= 1 }
  prove if is_line and reading is :found(best) { best.item.ring == top_ring }
  prove if is_line and ended.aim(tree) is :item(place) { place.ring == top_ring }
  outcome
}
