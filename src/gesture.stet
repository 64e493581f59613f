// Follows the pointer from a press to its release, and opens rings as it pauses. It doesn't know
// which items are disabled.

part gesture/going_back, gesture/pauses

import ./aim { Aim, aim_in_rings }
import ./angle { Angle }
import ./clean { clean_fit }
import ./input { Options, Sample, Screen }
import ./layout { Layout, Place, top_ring }
import ./mark { Fit, Hub, are_at_turns, press_hub, starts_with }
import ./point { Point }
import ./reach {
  are_far_apart, has_long_leg, is_leg_too_long, is_past_reach, is_pointer_out_of_reach,
  quick_stroke_goes_too_far,
}
import ./rings { Pause, agree_with_clean_stroke, follow_mark, has_new_corner }
import ./stroke { Stroke }

pub type Gesture {
  pub readonly screen: Screen,
  pub readonly stroke: Stroke,
  // The open rings, outermost first. There are none until the first pause.
  pub readonly hubs: List<Hub>,
  // Which of them the stroke is read from. That's the last one that a pause went back to.
  pub readonly base: Size,
  // The stroke from the root, and from each ring before the base that a pause went back to.
  pub readonly wholes: List<Whole>,
  // Whether it began in a menu that was staying open. The stroke's start is then the top ring's
  // center, which stands in for the press, though the hand may never have been there.
  is_drag: Bool,
  // Whether its press came so soon after a release that it may be half of a double click.
  pub readonly is_repeat: Bool,
  // How far the pointer has been warped. The stroke and the hubs leave this out, so they hold only
  // what the hand did.
  pub readonly warp: Point,
  // Until there's been one, this is the press.
  pub readonly last_pause: Pause,
  pub readonly reach: F64?,
  pub readonly pause: Duration,
  rest: Rest,
  // Whether it has been off the last ring's center since the last pause.
  has_left: Bool,
}
  claim @base == 0 or @base < @hubs.size
  claim every whole in @wholes { whole.base < @base and are_in_step(whole.stroke, @stroke) }
  claim every a in 0..@wholes.size {
    every b in 0..a { @wholes[b].base < @wholes[a].base }
  }
  claim if @hubs.size > 0 { identical(@hubs[0], press_hub(@stroke)) } else { @stroke.first == 0 }
  claim if @hubs.size > 0 {
    starts_with(@last_pause.hubs, @hubs[..=@base])
  } else {
    @last_pause.hubs.is_empty()
  }

// Whether its rings exist.
pub spec fn Gesture.is_in(self, layout: Layout) -> Bool {
  mark.are_in(@hubs, layout) and mark.are_in(@last_pause.hubs, layout)
}

pub spec fn Gesture.has_settings_of(self, other: Gesture) -> Bool {
  identical(
    (@screen, @is_repeat, @reach, @pause),
    (other.screen, other.is_repeat, other.reach, other.pause),
  )
}

pub fn Gesture.new(
  at: Point,
  now: Duration,
  screen: Screen,
  options: Options,
  is_repeat: Bool,
) -> Gesture {
  Gesture {
    screen,
    stroke: Stroke(at, options.dead_zone),
    hubs: [],
    base: 0,
    wholes: [],
    is_drag: false,
    is_repeat,
    warp: Point { x: 0.0, y: 0.0 },
    last_pause: Pause { position: 0, hubs: [] },
    reach: options.reach,
    pause: options.pause,
    rest: Rest { at, began: now, motion: :moving },
    has_left: false,
  }
}

// Starts a stroke from the last of some open rings, as if it had just gone back there. `path` is
// what has been drawn since the press, and any pause on it doesn't count.
pub fn Gesture.drag(
  hubs: [Hub],
  path: Stroke,
  now: Duration,
  screen: Screen,
  options: Options,
) -> Gesture {
  proved require hubs.size > 0 and hubs[0].ring == top_ring and hubs[0].position == 0

  last = hubs.size - 1
  Gesture {
    ..Gesture(path.tip, now, screen, options, is_repeat: false),
    stroke: path.started_from(hubs[0].origin),
    hubs,
    base: last,
    is_drag: true,
    last_pause: Pause { position: 1, hubs },
    has_left: path.strays_from(hubs[last].origin, 0, path.points.size - 1),
  }
}

pub fn Gesture.move_to(edit self, layout: Layout, sample: Sample) {
  proved require @is_in(layout)
  claim @is_in(layout) and @root() <= (old self).root() and @has_settings_of(old self)

  // Whatever rings were open, and however they came to be, they now agree with a clean stroke.
  claim agree_with_clean_stroke(layout, @base_hubs(), @hubs, @stroke, @reach)

  // The stroke takes nothing from the sample's time, unless a pause goes back to its root.
  claim are_in_step(@stroke, (old @stroke).extended(sample.at - @warp))
    and identical(@warp, old @warp)
  claim identical(@whole_stroke(), (old self).whole_stroke().extended(sample.at - @warp))
    or ((old self).is_paused_on_root(sample.time) and @has_gone_back_to_press())
  claim if (old self).has_gone_back_to_press() { @has_gone_back_to_press() }

  // So it is for a stroke from any ring, unless a pause goes back that far, or finds that one
  // from an earlier ring is clean.
  claim every ring: Size {
    every path: Stroke {
      if (old self).follows(ring, path) and not (old self).drops(layout, ring, sample.time) {
        @follows(ring, path.extended(sample.at - @warp))
      }
    }
  }

  // Without a pause, the rings stay as they are, go back to how the last one left them, or move to
  // the corners of one of its outlines.
  claim if not (old self).has_paused_by(sample.time) {
    identical(@stroke, (old @stroke).extended(sample.at - @warp))
      and identical((@base, @last_pause), (old @base, old @last_pause))
      and (identical(@hubs, old @hubs)
        or @is_as_paused()
        or any legs in @stroke.outlines(layout.depth) { are_at_turns(@hubs, @base, legs) })
  }

  // They stay as the last pause left them while only a line is drawn, whatever came before it.
  claim if not (old self).has_paused_by(sample.time)
      and (old self).is_as_paused()
      and @stroke.is_line_since((old @last_pause).position)
      and clean_fit(layout, (old self).base_hubs(), @stroke) is none {
    identical(@hubs, old @hubs)
  }

  // After a pause, it takes a whole new one to change the rings.
  claim if (old self).has_paused_by(sample.time) { @awaits_pause_from(layout, sample.time) }

  // A still pointer sends no samples, so it was where we last saw it until now.
  @tick(layout, sample.time)
  @extend(sample.at - @warp)
  @move_rings(layout)
  @follow_rest(layout, sample.time)
}

fn Gesture.extend(edit self, to: Point) {
  claim identical(self, Gesture { ..old self, stroke: (old @stroke).extended(to), wholes: @wholes })
  claim identical(@whole_stroke(), (old self).whole_stroke().extended(to))
  claim every ring: Size {
    every path: Stroke {
      if (old self).follows(ring, path) { @follows(ring, path.extended(to)) }
    }
  }

  @stroke.extend(to)
  extend_each(edit @wholes, to)
}

fn Gesture.move_rings(edit self, layout: Layout) {
  proved require @is_in(layout)
  claim identical(self, Gesture { ..old self, hubs: @hubs }) and @is_in(layout)
  claim agree_with_clean_stroke(layout, @base_hubs(), @hubs, @stroke, @reach)
  claim identical(@hubs, old @hubs)
    or @is_as_paused()
    or any legs in @stroke.outlines(layout.depth) { are_at_turns(@hubs, @base, legs) }
  claim if (old self).is_as_paused()
      and @stroke.is_line_since(@last_pause.position)
      and clean_fit(layout, (old self).base_hubs(), @stroke) is none {
    identical(@hubs, old @hubs)
  }

  if @hubs.is_empty() { return }
  base = @base_hubs()

  // A move straight from a pause may have made the stroke clean for just a moment.
  if @hubs != @last_pause.hubs
      and @stroke.is_direct_from(@last_pause.position)
      and clean_fit(layout, base, @stroke) is none {
    @hubs = @last_pause.hubs
  }

  follow_mark(edit @hubs, base, layout, @stroke, @last_pause, @reach)
}

// What a clean stroke means. It takes nothing from the rings that are open.
pub spec fn Gesture.clean_aim(self, fit: Fit) -> Aim {
  if are_far_apart(@reach, fit.hubs) or is_past_reach(@reach, fit.hubs, @stroke.tip) {
    :too_far
  } else {
    :item(fit.item)
  }
}

// Returns what the hand has drawn, without the trips that it went back on.
pub fn Gesture.trail(self) -> [Point] {
  @stroke.points[if @is_drag { 1 } else { 0 }..]
}

// Returns the ring that the stroke is read from, and those before it.
pub fn Gesture.base_hubs(self) -> List<Hub> {
  if @hubs.is_empty() { [press_hub(@stroke)] } else { @hubs[..=@base] }
}

// `move_to` as a value, for claims.
pub fn Gesture.moved_to(take self, layout: Layout, sample: Sample) -> Gesture {
  proved require @is_in(layout)

  @move_to(layout, sample)
  self
}

pub fn Gesture.warp_to(edit self, layout: Layout, sample: Sample) {
  proved require @is_in(layout)
  claim @is_in(layout) and @root() <= (old self).root() and @has_settings_of(old self)

  claim identical(@warp, sample.at - (old @stroke).tip)
    and are_in_step(@stroke, (old @stroke).extended(sample.at - @warp))
  claim identical(@whole_stroke(), (old self).whole_stroke().extended(sample.at - @warp))
    or ((old self).is_paused_on_root(sample.time) and @has_gone_back_to_press())
  claim if (old self).has_gone_back_to_press() { @has_gone_back_to_press() }

  // The jump is no part of the stroke, apart from rounding.
  spec before = (old @stroke).tip
  claim if before.x.abs() <= 1e6
      and before.y.abs() <= 1e6
      and sample.at.x.abs() <= 1e6
      and sample.at.y.abs() <= 1e6 {
    (@stroke.tip.x - before.x).abs() <= 1e-8 and (@stroke.tip.y - before.y).abs() <= 1e-8
  }

  @warp = sample.at - @stroke.tip
  proof warp_only_rounds(before, sample.at)

  // Taking the warp off again may round. Doing that now means that a release at this spot finds the
  // pointer exactly where the view showed it.
  @move_to(layout, sample)
  prove identical(@stroke.tip, sample.at - (sample.at - before))
}

proof fn warp_only_rounds(tip: Point, at: Point) {
  spec after = at - (at - tip)
  claim if tip.x.abs() <= 1e6 and at.x.abs() <= 1e6 { (after.x - tip.x).abs() <= 1e-8 }
  claim if tip.y.abs() <= 1e6 and at.y.abs() <= 1e6 { (after.y - tip.y).abs() <= 1e-8 }
}

pub fn Gesture.aim(self, layout: Layout) -> Aim {
  proved require @is_in(layout)
  claim result.is_in(layout)
  claim (result is :too_far) == @goes_too_far(layout)
  claim if @find_overruling_whole(layout) is some((_, fit)) { result == @clean_aim(fit) }

  // A stroke that's clean from the base is never on the press, and is never a tie.
  claim if agree_with_clean_stroke(layout, @base_hubs(), @hubs, @stroke, @reach)
      and @find_overruling_whole(layout) is none
      and clean_fit(layout, @base_hubs(), @stroke) is some(fit) {
    result == @clean_aim(fit)
  }

  if @goes_too_far(layout) { return :too_far }
  if @stroke.ends_near(@stroke.start) { return :center }
  if @hubs.is_empty() {
    return match mark.read_mark(layout, top_ring, @stroke) {
      :unreadable => :nothing
      :found(fit) => :item(fit.item)
      :tied(a, b) => :tied(a.item, b.item)
    }
  }

  aim = aim_in_rings(layout, @shown_hubs(layout), @stroke)
  if aim is not :center and @tied_zigzag(layout) is some((a, b)) { :tied(a, b) } else { aim }
}

// Whether the reach cancels it, because the pointer is out of reach or a leg is long.
pub fn Gesture.goes_too_far(self, layout: Layout) -> Bool {
  proved require @is_in(layout)
  claim if @reach is none { not result }
  claim if not @hubs.is_empty() {
    result
      == (is_past_reach(@reach, @shown_hubs(layout), @stroke.tip)
        or @is_clean_with_long_leg(layout))
  }

  claim if @hubs.is_empty() and mark.read_mark(layout, top_ring, @stroke) is :found(fit) {
    every legs in @stroke.outlines(layout.depth) {
      if mark.are_at_corners(fit.hubs, legs) { result == is_leg_too_long(@reach, @stroke, legs) }
    }
  }

  // Testing for a reach first saves reading the stroke.
  if @reach is none { return false }
  if @hubs.is_empty() { return quick_stroke_goes_too_far(@reach, layout, @stroke) }
  is_pointer_out_of_reach(@reach, @shown_hubs(layout), @stroke) or @is_clean_with_long_leg(layout)
}

// Such a stroke is canceled, though the pointer may be within reach of the rings that are open.
pub fn Gesture.is_clean_with_long_leg(self, layout: Layout) -> Bool {
  proved require @is_in(layout)

  @reach is not none and @earliest_clean_fit(layout) is some(fit) and has_long_leg(@reach, fit.hubs)
}

// Returns the rings that a release may leave open, at their places around the real pointer. There
// are none unless it's on a submenu, or on a center that it hasn't left since that ring opened. The
// second click of a double click opens none.
pub fn Gesture.hubs_to_keep(self, layout: Layout) -> List<Hub> {
  proved require @is_in(layout)
  claim mark.are_in(result, layout)
  claim match @aim(layout) {
    :center => result.is_empty() == (@is_second_click() or not @is_on_new_center())
    :item(place) => result.last()?.ring == layout.slot(place).opens
    :too_far | :nothing | :tied(_, _) => result.is_empty()
  }

  var hubs = List<Hub>()
  match @aim(layout) {
    :center => if @is_on_new_center() and not @is_second_click() { hubs = @hubs_passed(layout) }
    :item(place) => if layout.slot(place).opens is some(ring) {
      hubs = @hubs_passed(layout)
      hubs.push(Hub { ring, origin: @stroke.tip, position: @stroke.last_kept() })
    }
    :too_far | :nothing | :tied(_, _) => {}
  }

  hubs.map(hub => Hub { ..hub, origin: hub.origin + @warp })
}

// Whether the pointer has been on the last ring's center ever since that ring opened. The pause
// that last found it there either opened the ring, or went back to it.
fn Gesture.is_on_new_center(self) -> Bool {
  is_back = @stroke.first > 0 and @base == @hubs.size - 1
  not @has_left and not is_back
}

// A press that's held until its ring shows isn't a click.
fn Gesture.is_second_click(self) -> Bool { @is_repeat and @hubs.is_empty() }

// Returns the rings on the way to the pointer, whether or not they're showing.
fn Gesture.hubs_passed(self, layout: Layout) -> List<Hub> {
  proved require @is_in(layout)
  claim result.size > 0 and mark.are_in(result, layout)
  claim if @hubs.is_empty() and mark.read_mark(layout, top_ring, @stroke) is :found(fit) {
    identical(result, [press_hub(@stroke)] + fit.hubs[1..])
  }

  if not @hubs.is_empty() { return @shown_hubs(layout) }
  match mark.read_from(layout, @base_hubs(), @stroke) {
    :unreadable => @base_hubs()
    :found(fit) | :tied(fit, _) => fit.hubs
  }
}

// Returns two items that the stroke fits equally well, if it has turned toward both since the last
// pause. Open rings mustn't decide that. They may have been left behind, or have opened a few
// pixels short of the corner, or on one of two submenus.
pub fn Gesture.tied_zigzag(self, layout: Layout) -> (Place, Place)? {
  proved require @is_in(layout)
  claim if result is some((a, b)) {
    a != b and layout.has(a) and layout.has(b) and not @stroke.is_line_since(@last_pause.position)
  }

  if @find_overruling_whole(layout) is not none { return none }
  :tied(a, b) = mark.read_from(layout, @base_hubs(), @stroke) else return none
  if has_long_leg(@reach, a.hubs) or has_long_leg(@reach, b.hubs) { return none }
  if not has_new_corner(a, a.hubs.size - 1, @stroke, @last_pause) { return none }
  if has_new_corner(b, b.hubs.size - 1, @stroke, @last_pause) { (a.item, b.item) } else { none }
}

// The pointer's heading from a ring's center.
pub spec fn Gesture.heading_from(self, hub: Hub) -> Angle { hub.origin.heading_to(@stroke.tip) }
