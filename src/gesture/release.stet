// What a release would mean, and which rings it could leave open.

part of gesture

pub fn Gesture.aim(self, layout: Layout) -> Aim {
  proved require @is_in(layout)
  claim result.is_in(layout)
  claim (result is :too_far) == @goes_too_far(layout)
  claim if @find_overruling_whole(layout) is some((_, fit)) { result == @clean_aim(fit) }

  // A stroke that's clean from the base is never on the press, and is never a tie.
  claim if agree_with_clean_stroke(layout, @base_hubs(), @hubs, @stroke, @reach)
      and @find_overruling_whole(layout) is none
      and clean_fit(layout, @base_hubs(), @stroke) is some(fit) {
    result == @clean_aim(fit)
  }

  if @goes_too_far(layout) { return :too_far }
  if @stroke.ends_near(@stroke.start) { return :center }
  if @hubs.is_empty() {
    return match mark.read_mark(layout, top_ring, @stroke) {
      :unreadable => :nothing
      :found(fit) => :item(fit.item)
      :tied(a, b) => :tied(a.item, b.item)
    }
  }

  aim = aim_in_rings(layout, @shown_hubs(layout), @stroke)
  if aim is not :center and @tied_zigzag(layout) is some((a, b)) { :tied(a, b) } else { aim }
}

// Returns two items that the stroke fits equally well, if it has turned toward both since the last
// pause. Open rings mustn't decide that. They may have been left behind, or have opened a few
// pixels short of the corner, or on one of two submenus.
pub fn Gesture.tied_zigzag(self, layout: Layout) -> (Place, Place)? {
  proved require @is_in(layout)
  claim if result is some((a, b)) {
    a != b and layout.has(a) and layout.has(b) and not @stroke.is_line_since(@last_pause.position)
  }

  if @find_overruling_whole(layout) is not none { return none }
  :tied(a, b) = mark.read_from(layout, @base_hubs(), @stroke) else return none
  if has_long_leg(@reach, a.hubs) or has_long_leg(@reach, b.hubs) { return none }
  if not has_new_corner(a, a.hubs.size - 1, @stroke, @last_pause) { return none }
  if has_new_corner(b, b.hubs.size - 1, @stroke, @last_pause) { (a.item, b.item) } else { none }
}

// Whether the reach cancels it, because the pointer is out of reach or a leg is long.
pub fn Gesture.goes_too_far(self, layout: Layout) -> Bool {
  proved require @is_in(layout)
  claim if @reach is none { not result }
  claim if not @hubs.is_empty() {
    result
      == (is_past_reach(@reach, @shown_hubs(layout), @stroke.tip)
        or @is_clean_with_long_leg(layout))
  }

  claim if @hubs.is_empty() and mark.read_mark(layout, top_ring, @stroke) is :found(fit) {
    every legs in @stroke.outlines(layout.depth) {
      if mark.are_at_corners(fit.hubs, legs) { result == is_leg_too_long(@reach, @stroke, legs) }
    }
  }

  // Testing for a reach first saves reading the stroke.
  if @reach is none { return false }
  if @hubs.is_empty() { return quick_stroke_goes_too_far(@reach, layout, @stroke) }
  is_pointer_out_of_reach(@reach, @shown_hubs(layout), @stroke) or @is_clean_with_long_leg(layout)
}

// Such a stroke is canceled, though the pointer may be within reach of the rings that are open.
pub fn Gesture.is_clean_with_long_leg(self, layout: Layout) -> Bool {
  proved require @is_in(layout)

  @reach is not none and @earliest_clean_fit(layout) is some(fit) and has_long_leg(@reach, fit.hubs)
}

// Returns the rings that a release may leave open, at their places around the real pointer. There
// are none unless it's on a submenu, or on a center that it hasn't left since that ring opened. The
// second click of a double click opens none.
pub fn Gesture.hubs_to_keep(self, layout: Layout) -> List<Hub> {
  proved require @is_in(layout)
  claim mark.are_in(result, layout)
  claim match @aim(layout) {
    :center => result.is_empty() == (@is_second_click() or not @is_on_new_center())
    :item(place) => result.last()?.ring == layout.slot(place).opens
    :too_far | :nothing | :tied(_, _) => result.is_empty()
  }

  var hubs = List<Hub>()
  match @aim(layout) {
    :center => if @is_on_new_center() and not @is_second_click() { hubs = @hubs_passed(layout) }
    :item(place) => if layout.slot(place).opens is some(ring) {
      hubs = @hubs_passed(layout)
      hubs.push(Hub { ring, origin: @stroke.tip, position: @stroke.last_kept() })
    }
    :too_far | :nothing | :tied(_, _) => {}
  }

  hubs.map(hub => Hub { ..hub, origin: hub.origin + @warp })
}

// Whether the pointer has been on the last ring's center ever since that ring opened. The pause
// that last found it there either opened the ring, or went back to it.
fn Gesture.is_on_new_center(self) -> Bool {
  is_back = @stroke.first > 0 and @base == @hubs.size - 1
  not @has_left and not is_back
}

// A press that's held until its ring shows isn't a click.
fn Gesture.is_second_click(self) -> Bool { @is_repeat and @hubs.is_empty() }

// Returns the rings on the way to the pointer, whether or not they're showing.
fn Gesture.hubs_passed(self, layout: Layout) -> List<Hub> {
  proved require @is_in(layout)
  claim result.size > 0 and mark.are_in(result, layout)
  claim if @hubs.is_empty() and mark.read_mark(layout, top_ring, @stroke) is :found(fit) {
    identical(result, [press_hub(@stroke)] + fit.hubs[1..])
  }

  if not @hubs.is_empty() { return @shown_hubs(layout) }
  match mark.read_from(layout, @base_hubs(), @stroke) {
    :unreadable => @base_hubs()
    :found(fit) | :tied(fit, _) => fit.hubs
  }
}

// What a clean stroke means. It takes nothing from the rings that are open.
pub spec fn Gesture.clean_aim(self, fit: Fit) -> Aim {
  if are_far_apart(@reach, fit.hubs) or is_past_reach(@reach, fit.hubs, @stroke.tip) {
    :too_far
  } else {
    :item(fit.item)
  }
}

// The pointer's heading from a ring's center.
pub spec fn Gesture.heading_from(self, hub: Hub) -> Angle { hub.origin.heading_to(@stroke.tip) }
