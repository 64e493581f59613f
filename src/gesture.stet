// Follows the pointer from a press to its release. It doesn't know which items are disabled.
//
// This file has a gesture's state, and how a press, a move and a warp change it. Its parts deal
// with pauses, with going back, and with what a release would mean.

part gesture/going_back, gesture/pauses, gesture/release

import ./aim { Aim, aim_in_rings }
import ./angle { Angle }
import ./clean { clean_fit }
import ./input { Options, Sample, Screen }
import ./layout { Layout, Place, top_ring }
import ./mark { Fit, Hub, are_at_turns, press_hub, starts_with }
import ./point { Point }
import ./reach {
  are_far_apart, has_long_leg, is_leg_too_long, is_past_reach, is_pointer_out_of_reach,
  quick_stroke_goes_too_far,
}
import ./rings { Pause, agree_with_clean_stroke, follow_mark, has_new_corner }
import ./stroke { Stroke }

pub type Gesture {
  pub readonly screen: Screen,
  pub readonly stroke: Stroke,
  // The open rings, outermost first. There are none until the first pause.
  pub readonly hubs: List<Hub>,
  // Which of them the stroke is read from. That's the last one that a pause went back to.
  pub readonly base: Size,
  // The stroke from the root, and from each ring before the base that a pause went back to.
  pub readonly wholes: List<Whole>,
  // Whether it began in a menu that was staying open. The stroke's start is then the top ring's
  // center, which stands in for the press, though the hand may never have been there.
  is_drag: Bool,
  // Whether its press came so soon after a release that it may be half of a double click.
  pub readonly is_repeat: Bool,
  // How far the pointer has been warped. The stroke and the hubs leave this out, so they hold only
  // what the hand did.
  pub readonly warp: Point,
  // Until there's been one, this is the press.
  pub readonly last_pause: Pause,
  pub readonly reach: F64?,
  pub readonly pause: Duration,
  rest: Rest,
  // Whether it has been off the last ring's center since the last pause.
  has_left: Bool,
}
  claim @base == 0 or @base < @hubs.size
  claim every whole in @wholes { whole.base < @base and are_in_step(whole.stroke, @stroke) }
  claim every a in 0..@wholes.size {
    every b in 0..a { @wholes[b].base < @wholes[a].base }
  }
  claim if @hubs.size > 0 { identical(@hubs[0], press_hub(@stroke)) } else { @stroke.first == 0 }
  claim if @hubs.size > 0 {
    starts_with(@last_pause.hubs, @hubs[..=@base])
  } else {
    @last_pause.hubs.is_empty()
  }

// Whether its rings exist.
pub spec fn Gesture.is_in(self, layout: Layout) -> Bool {
  mark.are_in(@hubs, layout) and mark.are_in(@last_pause.hubs, layout)
}

pub spec fn Gesture.has_settings_of(self, other: Gesture) -> Bool {
  identical(
    (@screen, @is_repeat, @reach, @pause),
    (other.screen, other.is_repeat, other.reach, other.pause),
  )
}

pub fn Gesture.new(
  at: Point,
  now: Duration,
  screen: Screen,
  options: Options,
  is_repeat: Bool,
) -> Gesture {
  Gesture {
    screen,
    stroke: Stroke(at, options.dead_zone),
    hubs: [],
    base: 0,
    wholes: [],
    is_drag: false,
    is_repeat,
    warp: Point { x: 0.0, y: 0.0 },
    last_pause: Pause { position: 0, hubs: [] },
    reach: options.reach,
    pause: options.pause,
    rest: Rest { at, began: now, motion: :moving },
    has_left: false,
  }
}

// Starts a stroke from the last of some open rings, as if it had just gone back there. `path` is
// what has been drawn since the press, and any pause on it doesn't count.
pub fn Gesture.drag(
  hubs: [Hub],
  path: Stroke,
  now: Duration,
  screen: Screen,
  options: Options,
) -> Gesture {
  proved require hubs.size > 0 and hubs[0].ring == top_ring and hubs[0].position == 0

  last = hubs.size - 1
  Gesture {
    ..Gesture(path.tip, now, screen, options, is_repeat: false),
    stroke: path.started_from(hubs[0].origin),
    hubs,
    base: last,
    is_drag: true,
    last_pause: Pause { position: 1, hubs },
    has_left: path.strays_from(hubs[last].origin, 0, path.points.size - 1),
  }
}

pub fn Gesture.move_to(edit self, layout: Layout, sample: Sample) {
  proved require @is_in(layout)
  claim @is_in(layout) and @root() <= (old self).root() and @has_settings_of(old self)

  // Whatever rings were open, and however they came to be, they now agree with a clean stroke.
  claim agree_with_clean_stroke(layout, @base_hubs(), @hubs, @stroke, @reach)

  // The stroke takes nothing from the sample's time, unless a pause goes back to its root.
  claim are_in_step(@stroke, (old @stroke).extended(sample.at - @warp))
    and identical(@warp, old @warp)
  claim identical(@whole_stroke(), (old self).whole_stroke().extended(sample.at - @warp))
    or ((old self).is_paused_on_root(sample.time) and @has_gone_back_to_press())
  claim if (old self).has_gone_back_to_press() { @has_gone_back_to_press() }

  // So it is for a stroke from any ring, unless a pause goes back that far, or finds that one
  // from an earlier ring is clean.
  claim every ring: Size {
    every path: Stroke {
      if (old self).follows(ring, path) and not (old self).drops(layout, ring, sample.time) {
        @follows(ring, path.extended(sample.at - @warp))
      }
    }
  }

  // Without a pause, the rings stay as they are, go back to how the last one left them, or move to
  // the corners of one of its outlines.
  claim if not (old self).has_paused_by(sample.time) {
    identical(@stroke, (old @stroke).extended(sample.at - @warp))
      and identical((@base, @last_pause), (old @base, old @last_pause))
      and (identical(@hubs, old @hubs)
        or @is_as_paused()
        or any legs in @stroke.outlines(layout.depth) { are_at_turns(@hubs, @base, legs) })
  }

  // They stay as the last pause left them while only a line is drawn, whatever came before it.
  claim if not (old self).has_paused_by(sample.time)
      and (old self).is_as_paused()
      and @stroke.is_line_since((old @last_pause).position)
      and clean_fit(layout, (old self).base_hubs(), @stroke) is none {
    identical(@hubs, old @hubs)
  }

  // After a pause, it takes a whole new one to change the rings.
  claim if (old self).has_paused_by(sample.time) { @awaits_pause_from(layout, sample.time) }

  // A still pointer sends no samples, so it was where we last saw it until now.
  @tick(layout, sample.time)
  @extend(sample.at - @warp)
  @move_rings(layout)
  @follow_rest(layout, sample.time)
}

fn Gesture.extend(edit self, to: Point) {
  claim identical(self, Gesture { ..old self, stroke: (old @stroke).extended(to), wholes: @wholes })
  claim identical(@whole_stroke(), (old self).whole_stroke().extended(to))
  claim every ring: Size {
    every path: Stroke {
      if (old self).follows(ring, path) { @follows(ring, path.extended(to)) }
    }
  }

  @stroke.extend(to)
  extend_each(edit @wholes, to)
}

fn Gesture.move_rings(edit self, layout: Layout) {
  proved require @is_in(layout)
  claim identical(self, Gesture { ..old self, hubs: @hubs }) and @is_in(layout)
  claim agree_with_clean_stroke(layout, @base_hubs(), @hubs, @stroke, @reach)
  claim identical(@hubs, old @hubs)
    or @is_as_paused()
    or any legs in @stroke.outlines(layout.depth) { are_at_turns(@hubs, @base, legs) }
  claim if (old self).is_as_paused()
      and @stroke.is_line_since(@last_pause.position)
      and clean_fit(layout, (old self).base_hubs(), @stroke) is none {
    identical(@hubs, old @hubs)
  }

  if @hubs.is_empty() { return }
  base = @base_hubs()

  // A move straight from a pause may have made the stroke clean for just a moment.
  if @hubs != @last_pause.hubs
      and @stroke.is_direct_from(@last_pause.position)
      and clean_fit(layout, base, @stroke) is none {
    @hubs = @last_pause.hubs
  }

  follow_mark(edit @hubs, base, layout, @stroke, @last_pause, @reach)
}

// Returns what the hand has drawn, without the trips that it went back on.
pub fn Gesture.trail(self) -> [Point] {
  @stroke.points[if @is_drag { 1 } else { 0 }..]
}

// Returns the ring that the stroke is read from, and those before it.
pub fn Gesture.base_hubs(self) -> List<Hub> {
  if @hubs.is_empty() { [press_hub(@stroke)] } else { @hubs[..=@base] }
}

// `move_to` as a value, for claims.
pub fn Gesture.moved_to(take self, layout: Layout, sample: Sample) -> Gesture {
  proved require @is_in(layout)

  @move_to(layout, sample)
  self
}

pub fn Gesture.warp_to(edit self, layout: Layout, sample: Sample) {
  proved require @is_in(layout)
  claim @is_in(layout) and @root() <= (old self).root() and @has_settings_of(old self)

  claim identical(@warp, sample.at - (old @stroke).tip)
    and are_in_step(@stroke, (old @stroke).extended(sample.at - @warp))
  claim identical(@whole_stroke(), (old self).whole_stroke().extended(sample.at - @warp))
    or ((old self).is_paused_on_root(sample.time) and @has_gone_back_to_press())
  claim if (old self).has_gone_back_to_press() { @has_gone_back_to_press() }

  // The jump is no part of the stroke, apart from rounding.
  spec before = (old @stroke).tip
  claim if before.x.abs() <= 1e6
      and before.y.abs() <= 1e6
      and sample.at.x.abs() <= 1e6
      and sample.at.y.abs() <= 1e6 {
    (@stroke.tip.x - before.x).abs() <= 1e-8 and (@stroke.tip.y - before.y).abs() <= 1e-8
  }

  @warp = sample.at - @stroke.tip
  proof warp_only_rounds(before, sample.at)

  // Taking the warp off again may round. Doing that now means that a release at this spot finds the
  // pointer exactly where the view showed it.
  @move_to(layout, sample)
  prove identical(@stroke.tip, sample.at - (sample.at - before))
}

proof fn warp_only_rounds(tip: Point, at: Point) {
  spec after = at - (at - tip)
  claim if tip.x.abs() <= 1e6 and at.x.abs() <= 1e6 { (after.x - tip.x).abs() <= 1e-8 }
  claim if tip.y.abs() <= 1e6 and at.y.abs() <= 1e6 { (after.y - tip.y).abs() <= 1e-8 }
}
