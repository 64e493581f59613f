// Moves the open rings to a stroke's corners as it's drawn. What a pause does to them is in
// gesture/pauses.stet.

import ./aim { aim_in_rings }
import ./clean { clean_fit, is_clean }
import ./layout { Layout }
import ./mark { Fit, Hub, are_at_turns, starts_with }
import ./reach { find_long_leg, has_long_leg, is_pointer_out_of_reach }
import ./stroke { Stroke }

// Where a pause comes among the stroke's points, and the rings that it left open.
pub data Pause { position: Size, hubs: List<Hub> }

// Moves the rings to the stroke's corners, if it's a mark that has got ahead of them, or one that
// they disagree with and that may replace them. They can disagree after a pause partway along a
// leg.
pub fn follow_mark(
  edit hubs: List<Hub>,
  base: [Hub],
  layout: Layout,
  stroke: Stroke,
  last_pause: Pause,
  reach: F64?,
) {
  proved require starts_with(hubs, base) and mark.are_in(hubs, layout)
  claim starts_with(hubs, base) and mark.are_in(hubs, layout)
  claim if clean_fit(layout, base, stroke) is some(fit) {
    has_long_leg(reach, fit.hubs)
      or (aim_in_rings(layout, hubs, stroke) == :item(fit.item)
        and is_pointer_out_of_reach(reach, hubs, stroke)
          == is_pointer_out_of_reach(reach, fit.hubs, stroke))
  } else if (old hubs).size == last_pause.hubs.size and stroke.is_line_since(last_pause.position) {
    identical(hubs, old hubs)
  }

  claim identical(hubs, old hubs)
    or any legs in stroke.outlines(layout.depth) { are_at_turns(hubs, base.size - 1, legs) }

  match mark.read_from(layout, base, stroke) {
    :unreadable => {}
    :found(fit) => {
      is_replaced = fit.standards.is_graded()
        and not has_long_leg(reach, fit.hubs)
        and not agrees(fit, layout, hubs, stroke, reach)
        and may_replace(fit, layout, hubs, stroke, last_pause)
      if is_replaced {
        hubs = fit.hubs
      } else {
        catch_up(edit hubs, fit, stroke, last_pause, reach)
      }
    }
    // The ring is plain even though the item isn't.
    :tied(a, b) => if a.item.ring == b.item.ring {
      catch_up(edit hubs, a, stroke, last_pause, reach)
    }
  }
}

// A pause shows the user where they are, so the rings that it left stay until a corner is drawn.
// The exception is a clean stroke, which has to work wherever it pauses.
fn may_replace(fit: Fit, layout: Layout, hubs: [Hub], stroke: Stroke, last_pause: Pause) -> Bool {
  proved require fit.hubs.size > 0 and mark.are_in(fit.hubs, layout) and layout.has(fit.item)

  // A ring that a corner opened has no pause to keep it. That corner may turn out to be a jog in a
  // line, and then the ring has to close again, though the line has no new corner to show.
  has_corner_opened_ring = hubs.size > last_pause.hubs.size
  is_clean(fit, layout, stroke)
    or has_new_corner(fit, fit.hubs.size - 1, stroke, last_pause)
    or has_corner_opened_ring
}

// Moves the rings to a fit's corners, if it goes through the last open ring and has turned out of
// it since the last pause. The corner after a long leg opens no ring, and nor do any later ones.
fn catch_up(edit hubs: List<Hub>, fit: Fit, stroke: Stroke, last_pause: Pause, reach: F64?) {
  proved require hubs.size > 0

  (open, last) = (hubs.size, hubs[hubs.size - 1])
  kept = find_long_leg(reach, fit.hubs) else fit.hubs.size
  if kept > open
      and fit.hubs[open - 1].ring == last.ring
      and not has_long_leg(reach, [last, fit.hubs[open]])
      and has_new_corner(fit, open, stroke, last_pause) {
    hubs = fit.hubs[..kept]
  }
}

// Whether the corner at one of a fit's hubs shows in what's been drawn since the last pause.
pub fn has_new_corner(fit: Fit, at: Size, stroke: Stroke, last_pause: Pause) -> Bool {
  proved require at < fit.hubs.size
  claim if result { not stroke.is_line_since(last_pause.position) }

  if at == 0 { return false }
  first = max(last_pause.position, fit.hubs[at - 1].position)
  last = fit.hubs.get(at + 1)?.position else (stroke.points.size - 1)
  stroke.turns_at(first, fit.hubs[at].position, last)
}

// Whether the rings are pointing at the mark's item, or have just opened it. A ring that's off the
// mark's corner also has to agree on whether the pointer is within reach.
fn agrees(fit: Fit, layout: Layout, hubs: [Hub], stroke: Stroke, reach: F64?) -> Bool {
  proved require hubs.size > 0 and mark.are_in(hubs, layout) and layout.has(fit.item)

  is_as_near =
    is_pointer_out_of_reach(reach, hubs, stroke) == is_pointer_out_of_reach(reach, fit.hubs, stroke)
  (aim_in_rings(layout, hubs, stroke) == :item(fit.item) and is_as_near)
    or layout.slot(fit.item).opens == hubs[hubs.size - 1].ring
}

// Whether any open rings agree with the stroke, if it's clean and has no long leg.
pub spec fn agree_with_clean_stroke(
  layout: Layout,
  base: [Hub],
  hubs: [Hub],
  stroke: Stroke,
  reach: F64?,
) -> Bool {
  require base.size > 0 and mark.are_in(base, layout) and mark.are_in(hubs, layout)

  fit = clean_fit(layout, base, stroke) else return true
  hubs.is_empty()
    or has_long_leg(reach, fit.hubs)
    or (aim_in_rings(layout, hubs, stroke) == :item(fit.item)
      and is_pointer_out_of_reach(reach, hubs, stroke)
        == is_pointer_out_of_reach(reach, fit.hubs, stroke))
}
