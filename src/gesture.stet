// Follows the pointer from a press to its release, and opens rings as it pauses. It doesn't know
// which items are disabled.

import ./aim { Aim, aim_in_rings }
import ./angle { Angle }
import ./clean { clean_fit }
import ./input { Options, Sample, Screen }
import ./layout { Layout, Place, top_ring }
import ./mark { Fit, Hub, are_at_turns, press_hub, starts_with }
import ./point { Point }
import ./reach {
  are_far_apart, has_long_leg, is_leg_too_long, is_past_reach, is_pointer_out_of_reach,
  quick_stroke_goes_too_far,
}
import ./rings { Pause, agree_with_clean_stroke, follow_mark, has_new_corner }
import ./stroke { Stroke }

// A stroke that has since gone back to a later ring than its `base`, with nothing cut out of it,
// and the pauses that went back. A ring can open partway along a leg, so such a stroke may still
// turn out to be clean.
pub data Whole { base: Size, stroke: Stroke, returns: List<Return> }

// `position` is where the pause comes among the whole stroke's points.
pub data Return { at: Point, position: Size }

// Where and when the pointer last came to rest.
data Rest { at: Point, began: Duration, motion: Motion }

// After a pause, the pointer is `lingering` until it moves off, or has `drifted` to a spot where a
// pause would do something more.
type Motion = moving | lingering | drifted

pub type Gesture {
  pub readonly screen: Screen,
  pub readonly stroke: Stroke,
  // The open rings, outermost first. There are none until the first pause.
  pub readonly hubs: List<Hub>,
  // Which of them the stroke is read from. That's the last one that a pause went back to.
  pub readonly base: Size,
  // The stroke from the root, and from each ring before the base that a pause went back to.
  pub readonly wholes: List<Whole>,
  // Whether it began in a menu that was staying open. The stroke's start is then the top ring's
  // center, which stands in for the press, though the hand may never have been there.
  is_drag: Bool,
  // Whether its press came so soon after a release that it may be half of a double click.
  pub readonly is_repeat: Bool,
  // How far the pointer has been warped. The stroke and the hubs leave this out, so they hold only
  // what the hand did.
  pub readonly warp: Point,
  // Until there's been one, this is the press.
  pub readonly last_pause: Pause,
  pub readonly reach: F64?,
  pub readonly pause: Duration,
  rest: Rest,
  // Whether it has been off the last ring's center since the last pause.
  has_left: Bool,
}
  claim @base == 0 or @base < @hubs.size
  claim every whole in @wholes { whole.base < @base and are_in_step(whole.stroke, @stroke) }
  claim every a in 0..@wholes.size {
    every b in 0..a { @wholes[b].base < @wholes[a].base }
  }
  claim if @hubs.size > 0 { identical(@hubs[0], press_hub(@stroke)) } else { @stroke.first == 0 }
  claim if @hubs.size > 0 {
    starts_with(@last_pause.hubs, @hubs[..=@base])
  } else {
    @last_pause.hubs.is_empty()
  }

// Whether its rings exist.
pub spec fn Gesture.is_in(self, layout: Layout) -> Bool {
  mark.are_in(@hubs, layout) and mark.are_in(@last_pause.hubs, layout)
}

pub spec fn Gesture.has_settings_of(self, other: Gesture) -> Bool {
  identical(
    (@screen, @is_repeat, @reach, @pause),
    (other.screen, other.is_repeat, other.reach, other.pause),
  )
}

pub spec fn are_in_step(a: Stroke, b: Stroke) -> Bool {
  identical((a.start, a.tip, a.dead_zone), (b.start, b.tip, b.dead_zone))
}

// A pointer that stays within this many dead zones of one spot is at rest.
const tremor = 0.2

pub fn Gesture.new(
  at: Point,
  now: Duration,
  screen: Screen,
  options: Options,
  is_repeat: Bool,
) -> Gesture {
  Gesture {
    screen,
    stroke: Stroke(at, options.dead_zone),
    hubs: [],
    base: 0,
    wholes: [],
    is_drag: false,
    is_repeat,
    warp: Point { x: 0.0, y: 0.0 },
    last_pause: Pause { position: 0, hubs: [] },
    reach: options.reach,
    pause: options.pause,
    rest: Rest { at, began: now, motion: :moving },
    has_left: false,
  }
}

// Starts a stroke from the last of some open rings, as if it had just gone back there. `path` is
// what has been drawn since the press, and any pause on it doesn't count.
pub fn Gesture.drag(
  hubs: [Hub],
  path: Stroke,
  now: Duration,
  screen: Screen,
  options: Options,
) -> Gesture {
  proved require hubs.size > 0 and hubs[0].ring == top_ring and hubs[0].position == 0

  last = hubs.size - 1
  Gesture {
    ..Gesture(path.tip, now, screen, options, is_repeat: false),
    stroke: path.started_from(hubs[0].origin),
    hubs,
    base: last,
    is_drag: true,
    last_pause: Pause { position: 1, hubs },
    has_left: path.strays_from(hubs[last].origin, 0, path.points.size - 1),
  }
}

pub fn Gesture.move_to(edit self, layout: Layout, sample: Sample) {
  proved require @is_in(layout)
  claim @is_in(layout) and @root() <= (old self).root() and @has_settings_of(old self)

  // Whatever rings were open, and however they came to be, they now agree with a clean stroke.
  claim agree_with_clean_stroke(layout, @base_hubs(), @hubs, @stroke, @reach)

  // The stroke takes nothing from the sample's time, unless a pause goes back to its root.
  claim are_in_step(@stroke, (old @stroke).extended(sample.at - @warp))
    and identical(@warp, old @warp)
  claim identical(@whole_stroke(), (old self).whole_stroke().extended(sample.at - @warp))
    or ((old self).is_paused_on_root(sample.time) and @has_gone_back_to_press())
  claim if (old self).has_gone_back_to_press() { @has_gone_back_to_press() }

  // So it is for a stroke from any ring, unless a pause goes back that far, or finds that one
  // from an earlier ring is clean.
  claim every ring: Size {
    every path: Stroke {
      if (old self).follows(ring, path) and not (old self).drops(layout, ring, sample.time) {
        @follows(ring, path.extended(sample.at - @warp))
      }
    }
  }

  // Without a pause, the rings stay as they are, go back to how the last one left them, or move to
  // the corners of one of its outlines.
  claim if not (old self).has_paused_by(sample.time) {
    identical(@stroke, (old @stroke).extended(sample.at - @warp))
      and identical((@base, @last_pause), (old @base, old @last_pause))
      and (identical(@hubs, old @hubs)
        or @is_as_paused()
        or any legs in @stroke.outlines(layout.depth) { are_at_turns(@hubs, @base, legs) })
  }

  // They stay as the last pause left them while only a line is drawn, whatever came before it.
  claim if not (old self).has_paused_by(sample.time)
      and (old self).is_as_paused()
      and @stroke.is_line_since((old @last_pause).position)
      and clean_fit(layout, (old self).base_hubs(), @stroke) is none {
    identical(@hubs, old @hubs)
  }

  // After a pause, it takes a whole new one to change the rings.
  claim if (old self).has_paused_by(sample.time) { @awaits_pause_from(layout, sample.time) }

  // A still pointer sends no samples, so it was where we last saw it until now.
  @tick(layout, sample.time)
  @extend(sample.at - @warp)
  @move_rings(layout)
  @follow_rest(layout, sample.time)
}

fn Gesture.extend(edit self, to: Point) {
  claim identical(self, Gesture { ..old self, stroke: (old @stroke).extended(to), wholes: @wholes })
  claim identical(@whole_stroke(), (old self).whole_stroke().extended(to))
  claim every ring: Size {
    every path: Stroke {
      if (old self).follows(ring, path) { @follows(ring, path.extended(to)) }
    }
  }

  @stroke.extend(to)
  extend_each(edit @wholes, to)
}

fn extend_each(edit wholes: List<Whole>, to: Point) {
  claim wholes.size == old wholes.size and every at, whole in old wholes {
    identical(wholes[at], Whole { ..whole, stroke: whole.stroke.extended(to) })
  }

  for edit whole in wholes { whole.stroke.extend(to) }
}

fn Gesture.move_rings(edit self, layout: Layout) {
  proved require @is_in(layout)
  claim identical(self, Gesture { ..old self, hubs: @hubs }) and @is_in(layout)
  claim agree_with_clean_stroke(layout, @base_hubs(), @hubs, @stroke, @reach)
  claim identical(@hubs, old @hubs)
    or @is_as_paused()
    or any legs in @stroke.outlines(layout.depth) { are_at_turns(@hubs, @base, legs) }
  claim if (old self).is_as_paused()
      and @stroke.is_line_since(@last_pause.position)
      and clean_fit(layout, (old self).base_hubs(), @stroke) is none {
    identical(@hubs, old @hubs)
  }

  if @hubs.is_empty() { return }
  base = @base_hubs()

  // A move straight from a pause may have made the stroke clean for just a moment.
  if @hubs != @last_pause.hubs
      and @stroke.is_direct_from(@last_pause.position)
      and clean_fit(layout, base, @stroke) is none {
    @hubs = @last_pause.hubs
  }

  follow_mark(edit @hubs, base, layout, @stroke, @last_pause, @reach)
}

// What a clean stroke means. It takes nothing from the rings that are open.
pub spec fn Gesture.clean_aim(self, fit: Fit) -> Aim {
  if are_far_apart(@reach, fit.hubs) or is_past_reach(@reach, fit.hubs, @stroke.tip) {
    :too_far
  } else {
    :item(fit.item)
  }
}

fn Gesture.follow_rest(edit self, layout: Layout, now: Duration) {
  proved require @is_in(layout)
  claim identical(self, Gesture { ..old self, rest: @rest, has_left: @has_left })
  claim if (old @rest.motion) is :lingering { @awaits_pause_from(layout, now) }

  if not @stroke.ends_near(@hubs.last()?.origin else @stroke.start) { @has_left = true }
  if @rest.at.distance_to(@stroke.tip) > tremor * @stroke.dead_zone {
    @rest = Rest { at: @stroke.tip, began: now, motion: :moving }
  } else if @rest.motion is not :moving
      and @hubs == @last_pause.hubs
      and @pause_would_keep_rings(layout) {
    @rest.motion = :lingering
  } else if @rest.motion is :lingering {
    // A pause lasts for the first few pixels of the next move, but it mustn't act there.
    @rest = Rest { at: @stroke.tip, began: now, motion: :drifted }
  }
}

// Returns which ring the whole stroke is read from. That's the top one, unless a drag began on
// another.
pub fn Gesture.root(self) -> Size {
  if @wholes.is_empty() { @base } else { @wholes[0].base }
}

// Returns all that's been drawn since the press, or since a pause last went back to it.
pub fn Gesture.whole_stroke(self) -> read Stroke {
  if @wholes.is_empty() { @stroke } else { @wholes[0].stroke }
}

pub fn Gesture.has_gone_back_to_press(self) -> Bool { @whole_stroke().first > 0 }

// Whether a pause may end the stroke from the ring at this depth. It has to be on that ring's
// center or an earlier one, or else come while the stroke from an earlier one is clean.
pub spec fn Gesture.drops(self, layout: Layout, ring: Int, now: Duration) -> Bool {
  opaque

  require @is_in(layout)

  @has_paused_by(now)
    and (@stroke.ends_near(@stroke.start)
      or (any at, hub in @hubs { at <= ring and @stroke.ends_near(hub.origin) })
      or (@find_overruling_whole(layout) is some((at, _)) and @wholes[at].base < ring))
}

pub spec fn Gesture.is_paused_on_root(self, now: Duration) -> Bool {
  @has_paused_by(now) and @root_hubs().any(hub => @stroke.ends_near(hub.origin))
}

// Whether this is one of the strokes that may be clean, read from the ring at this depth.
pub spec fn Gesture.follows(self, ring: Int, path: Stroke) -> Bool {
  opaque
  (ring == @base and identical(path, @stroke))
    or any whole in @wholes { whole.base == ring and identical(whole.stroke, path) }
}

// Returns what the hand has drawn, without the trips that it went back on.
pub fn Gesture.trail(self) -> [Point] {
  @stroke.points[if @is_drag { 1 } else { 0 }..]
}

// Returns the ring that the whole stroke is read from, and those before it.
pub fn Gesture.root_hubs(self) -> List<Hub> {
  if @hubs.is_empty() { [press_hub(@stroke)] } else { @hubs[..=@root()] }
}

// Returns the ring that the stroke is read from, and those before it.
pub fn Gesture.base_hubs(self) -> List<Hub> {
  if @hubs.is_empty() { [press_hub(@stroke)] } else { @hubs[..=@base] }
}

// Whether the pointer will have been at rest for a whole pause by this time.
pub spec fn Gesture.has_paused_by(self, now: Duration) -> Bool { now >= @rest.began + @pause }

// Whether a pause would have to be timed from then to change the rings.
pub spec fn Gesture.awaits_pause_from(self, layout: Layout, time: Duration) -> Bool {
  opaque

  require @is_in(layout)

  @rest.began == time or @pause_would_keep_rings(layout)
}

// Whether the rings are as the last pause left them.
pub spec fn Gesture.is_as_paused(self) -> Bool { identical(@hubs, @last_pause.hubs) }

// `move_to` as a value, for claims.
pub fn Gesture.moved_to(take self, layout: Layout, sample: Sample) -> Gesture {
  proved require @is_in(layout)

  @move_to(layout, sample)
  self
}

pub fn Gesture.warp_to(edit self, layout: Layout, sample: Sample) {
  proved require @is_in(layout)
  claim @is_in(layout) and @root() <= (old self).root() and @has_settings_of(old self)

  claim identical(@warp, sample.at - (old @stroke).tip)
    and are_in_step(@stroke, (old @stroke).extended(sample.at - @warp))
  claim identical(@whole_stroke(), (old self).whole_stroke().extended(sample.at - @warp))
    or ((old self).is_paused_on_root(sample.time) and @has_gone_back_to_press())
  claim if (old self).has_gone_back_to_press() { @has_gone_back_to_press() }

  // The jump is no part of the stroke, apart from rounding.
  spec before = (old @stroke).tip
  claim if before.x.abs() <= 1e6
      and before.y.abs() <= 1e6
      and sample.at.x.abs() <= 1e6
      and sample.at.y.abs() <= 1e6 {
    (@stroke.tip.x - before.x).abs() <= 1e-8 and (@stroke.tip.y - before.y).abs() <= 1e-8
  }

  @warp = sample.at - @stroke.tip
  proof warp_only_rounds(before, sample.at)

  // Taking the warp off again may round. Doing that now means that a release at this spot finds the
  // pointer exactly where the view showed it.
  @move_to(layout, sample)
  prove identical(@stroke.tip, sample.at - (sample.at - before))
}

proof fn warp_only_rounds(tip: Point, at: Point) {
  spec after = at - (at - tip)
  claim if tip.x.abs() <= 1e6 and at.x.abs() <= 1e6 { (after.x - tip.x).abs() <= 1e-8 }
  claim if tip.y.abs() <= 1e6 and at.y.abs() <= 1e6 { (after.y - tip.y).abs() <= 1e-8 }
}

pub fn Gesture.tick(edit self, layout: Layout, now: Duration) {
  proved require @is_in(layout)
  claim @is_in(layout) and @root() <= (old self).root() and @has_settings_of(old self)
  claim @has_paused_by(now) or identical(self, old self)
  claim if @has_paused_by(now) {
    @is_as_paused()
      and @last_pause.position == @stroke.points.size - 2
      and @rest.motion is :lingering
  }

  claim if (old self).pause_would_keep_rings(layout) {
    identical(@shown_hubs(layout), (old self).shown_hubs(layout))
  }

  claim are_in_step(@stroke, old @stroke) and identical(@warp, old @warp)
  claim identical(@whole_stroke(), (old self).whole_stroke())
    or ((old self).is_paused_on_root(now) and @has_gone_back_to_press())

  claim every ring: Size {
    every path: Stroke {
      if (old self).follows(ring, path) and not (old self).drops(layout, ring, now) {
        @follows(ring, path)
      }
    }
  }

  // A pause leaves the stroke alone, or cuts it back to a ring whose center the pointer is on,
  // unless a clean one is overruling it.
  claim (identical(@stroke, old @stroke) and @base == old @base)
    or (old self).find_overruling_whole(layout) is not none
    or (@hubs.last() is some(hub)
      and @base == @hubs.size - 1
      and @stroke.ends_near(hub.origin)
      and @stroke.first == @stroke.points.size - 2)

  // Out of reach, it opens no submenu.
  spec shown = (old self).shown_hubs(layout)
  claim if @has_paused_by(now) and is_past_reach(@reach, shown, (old @stroke).tip) {
    @hubs.size <= shown.size
  }

  if now < @rest.began + @pause { return }
  if @find_whole_to_show(layout) is some((at, fit)) { @resume(at, fit.hubs) }
  (hubs, is_back) = @hubs_after_pause(layout)
  if is_back {
    @start_afresh(hubs)
  } else {
    @last_pause = Pause { position: @stroke.last_kept(), hubs }
    @hubs = hubs
  }

  @has_left = not @stroke.ends_near(@hubs[@hubs.size - 1].origin)
  @rest.motion = :lingering
}

// Goes back to the last of these rings, and forgets what's been drawn since it opened.
fn Gesture.start_afresh(edit self, take hubs: List<Hub>) {
  proved require hubs.size > 0 and identical(hubs[0], press_hub(@stroke))

  claim every ring: Size {
    every path: Stroke {
      if ring < @base and (old self).follows(ring, path) { @follows(ring, path) }
    }
  }

  last = hubs.size - 1
  @wholes.push(Whole { base: @base, stroke: @stroke, returns: [] })
  @wholes.retain(whole => whole.base < last)
  for edit whole in @wholes {
    whole.returns.push(Return { at: @stroke.tip, position: whole.stroke.last_kept() })
  }

  @stroke.cut_back(hubs[last].position)
  @rest.at = @stroke.tip
  @base = last
  @last_pause = Pause { position: @stroke.last_kept(), hubs }
  @hubs = hubs
}

// Makes one of the whole strokes the one that's read, as if no pause had gone back since it began.
// These are its rings.
fn Gesture.resume(edit self, at: Size, take hubs: List<Hub>) {
  proved require at < @wholes.size and starts_with(hubs, @hubs[..=@wholes[at].base])

  @stroke = @wholes[at].stroke
  @base = @wholes[at].base
  @wholes.truncate(at)
  @last_pause = Pause { position: @stroke.last_kept(), hubs }
  @hubs = hubs
}

// Returns the time at which the view may change if the pointer stays where it is.
pub fn Gesture.next_tick(self, layout: Layout) -> Duration? {
  proved require @is_in(layout)

  if @pause_would_keep_rings(layout) and @tied_zigzag(layout) is none {
    none
  } else {
    @rest.began + @pause
  }
}

// Whether a pause here would leave the rings as they are.
pub fn Gesture.pause_would_keep_rings(self, layout: Layout) -> Bool {
  proved require @is_in(layout)

  (hubs, is_back) = @hubs_after_pause(layout)
  hubs.size == @hubs.size and not is_back and @find_whole_to_show(layout) is none
}

// A pause on a submenu opens it there if it's within reach, and one on an earlier ring's center
// closes those after it. Also returns whether the pointer has come back to a center that it had
// left.
fn Gesture.hubs_after_pause(self, layout: Layout) -> (List<Hub>, Bool) {
  proved require @is_in(layout)
  claim result.0.size > 0
    and mark.are_in(result.0, layout)
    and identical(result.0[0], press_hub(@stroke))
  claim if result.1 {
    @stroke.ends_near(result.0[result.0.size - 1].origin)
  } else {
    @base < result.0.size
  }

  claim if is_past_reach(@reach, @hubs, @stroke.tip) { result.0.size <= @hubs.size }

  var hubs = @hubs
  if hubs.is_empty() {
    hubs.push(press_hub(@stroke))
    follow_mark(edit hubs, [press_hub(@stroke)], layout, @stroke, @last_pause, @reach)
  }

  if hubs.find_last_where(hub => @stroke.ends_near(hub.origin)) is some(at) {
    is_back = @has_left or at < hubs.size - 1
    hubs.truncate(at + 1)
    return (hubs, is_back)
  }

  if not is_pointer_out_of_reach(@reach, hubs, @stroke)
      and aim_in_rings(layout, hubs, @stroke) is :item(place)
      and layout.slot(place).opens is some(ring)
      and not @is_clean_with_long_leg(layout) {
    hubs.push(Hub { ring, origin: @stroke.tip, position: @stroke.last_kept() })
  }

  (hubs, false)
}

// Returns the rings that are showing. What was cut from the stroke counts here and nowhere else, so
// it leaves no trace once the whole stroke stops being clean.
pub fn Gesture.shown_hubs(self, layout: Layout) -> List<Hub> {
  proved require @is_in(layout)
  claim mark.are_in(result, layout) and result.is_empty() == @hubs.is_empty()

  if @find_whole_to_show(layout) is some((_, fit)) { fit.hubs } else { @hubs }
}

// Returns the overruling whole stroke if its rings show, which they do unless it has a long leg.
fn Gesture.find_whole_to_show(self, layout: Layout) -> (Size, Fit)? {
  proved require @is_in(layout)

  (at, fit) = try @find_overruling_whole(layout)
  if has_long_leg(@reach, fit.hubs) { none } else { (at, fit) }
}

// Returns the position and the fit of the earliest whole stroke that overrules having gone back.
pub fn Gesture.find_overruling_whole(self, layout: Layout) -> (Size, Fit)? {
  proved require @is_in(layout)
  claim if result is some((at, fit)) {
    at < @wholes.size and identical(@wholes[at].overruling_fit(layout, @hubs), some(fit))
  }

  claim every at, whole in @wholes {
    if whole.overruling_fit(layout, @hubs) is not none {
      result is some((first, _)) and first <= at
    }
  }

  claim if not @wholes.is_empty() and @clean_fit_from_root(layout) is some(fit) {
    result is some((_, found)) and identical(found, fit)
  }

  for at, whole in @wholes {
    if whole.overruling_fit(layout, @hubs) is some(fit) { return (at, fit) }
  }

  none
}

// A whole stroke overrules having gone back while it's clean, unless a pause went back to one of
// its own corners.
fn Whole.overruling_fit(self, layout: Layout, hubs: [Hub]) -> Fit? {
  proved require @base < hubs.size and mark.are_in(hubs, layout)

  fit = try clean_fit(layout, hubs[..=@base], @stroke)
  if @has_gone_back_to_corner_of(fit) { none } else { fit }
}

// Returns the fit of the earliest stroke that's still clean, be it a whole one or the current one.
pub fn Gesture.earliest_clean_fit(self, layout: Layout) -> Fit? {
  proved require @is_in(layout)
  claim if result is some(fit) { layout.has(fit.item) and layout.slot(fit.item).opens is none }
  claim if @clean_fit_from_root(layout) is some(fit) { identical(result, some(fit)) }

  if @find_overruling_whole(layout) is some((_, fit)) { return fit }
  clean_fit(layout, @base_hubs(), @stroke)
}

// Returns the fit of the stroke from the root, if it's still clean. The laws are stated with this.
pub fn Gesture.clean_fit_from_root(self, layout: Layout) -> Fit? {
  proved require @is_in(layout)
  claim if @wholes.is_empty() { identical(result, clean_fit(layout, @base_hubs(), @stroke)) }

  fit = try clean_fit(layout, @root_hubs(), @whole_stroke())
  if @has_gone_back_to_corner_of(fit) { none } else { fit }
}

pub fn Gesture.has_gone_back_to_corner_of(self, fit: Fit) -> Bool {
  @wholes.first() is some(whole) and whole.has_gone_back_to_corner_of(fit)
}

fn Whole.has_gone_back_to_corner_of(self, fit: Fit) -> Bool {
  fit.hubs.any(hub => @has_gone_back_to(hub))
}

// Whether a pause that went back was on this center, after the whole stroke had left it.
fn Whole.has_gone_back_to(self, hub: Hub) -> Bool {
  @returns.any(
    back => hub.origin.distance_to(back.at) <= @stroke.dead_zone
      and @stroke.strays_from(hub.origin, hub.position, back.position)
  )
}

pub fn Gesture.aim(self, layout: Layout) -> Aim {
  proved require @is_in(layout)
  claim result.is_in(layout)
  claim (result is :too_far) == @goes_too_far(layout)
  claim if @find_overruling_whole(layout) is some((_, fit)) { result == @clean_aim(fit) }

  // A stroke that's clean from the base is never on the press, and is never a tie.
  claim if agree_with_clean_stroke(layout, @base_hubs(), @hubs, @stroke, @reach)
      and @find_overruling_whole(layout) is none
      and clean_fit(layout, @base_hubs(), @stroke) is some(fit) {
    result == @clean_aim(fit)
  }

  if @goes_too_far(layout) { return :too_far }
  if @stroke.ends_near(@stroke.start) { return :center }
  if @hubs.is_empty() {
    return match mark.read_mark(layout, top_ring, @stroke) {
      :unreadable => :nothing
      :found(fit) => :item(fit.item)
      :tied(a, b) => :tied(a.item, b.item)
    }
  }

  aim = aim_in_rings(layout, @shown_hubs(layout), @stroke)
  if aim is not :center and @tied_zigzag(layout) is some((a, b)) { :tied(a, b) } else { aim }
}

// Whether the reach cancels it, because the pointer is out of reach or a leg is long.
pub fn Gesture.goes_too_far(self, layout: Layout) -> Bool {
  proved require @is_in(layout)
  claim if @reach is none { not result }
  claim if not @hubs.is_empty() {
    result
      == (is_past_reach(@reach, @shown_hubs(layout), @stroke.tip)
        or @is_clean_with_long_leg(layout))
  }

  claim if @hubs.is_empty() and mark.read_mark(layout, top_ring, @stroke) is :found(fit) {
    every legs in @stroke.outlines(layout.depth) {
      if mark.are_at_corners(fit.hubs, legs) { result == is_leg_too_long(@reach, @stroke, legs) }
    }
  }

  // Testing for a reach first saves reading the stroke.
  if @reach is none { return false }
  if @hubs.is_empty() { return quick_stroke_goes_too_far(@reach, layout, @stroke) }
  is_pointer_out_of_reach(@reach, @shown_hubs(layout), @stroke) or @is_clean_with_long_leg(layout)
}

// Such a stroke is canceled, though the pointer may be within reach of the rings that are open.
pub fn Gesture.is_clean_with_long_leg(self, layout: Layout) -> Bool {
  proved require @is_in(layout)

  @reach is not none and @earliest_clean_fit(layout) is some(fit) and has_long_leg(@reach, fit.hubs)
}

// Returns the rings that a release may leave open, at their places around the real pointer. There
// are none unless it's on a submenu, or on a center that it hasn't left since that ring opened. The
// second click of a double click opens none.
pub fn Gesture.hubs_to_keep(self, layout: Layout) -> List<Hub> {
  proved require @is_in(layout)
  claim mark.are_in(result, layout)
  claim match @aim(layout) {
    :center => result.is_empty() == (@is_second_click() or not @is_on_new_center())
    :item(place) => result.last()?.ring == layout.slot(place).opens
    :too_far | :nothing | :tied(_, _) => result.is_empty()
  }

  var hubs = List<Hub>()
  match @aim(layout) {
    :center => if @is_on_new_center() and not @is_second_click() { hubs = @hubs_passed(layout) }
    :item(place) => if layout.slot(place).opens is some(ring) {
      hubs = @hubs_passed(layout)
      hubs.push(Hub { ring, origin: @stroke.tip, position: @stroke.last_kept() })
    }
    :too_far | :nothing | :tied(_, _) => {}
  }

  hubs.map(hub => Hub { ..hub, origin: hub.origin + @warp })
}

// Whether the pointer has been on the last ring's center ever since that ring opened. The pause
// that last found it there either opened the ring, or went back to it.
fn Gesture.is_on_new_center(self) -> Bool {
  is_back = @stroke.first > 0 and @base == @hubs.size - 1
  not @has_left and not is_back
}

// A press that's held until its ring shows isn't a click.
fn Gesture.is_second_click(self) -> Bool { @is_repeat and @hubs.is_empty() }

// Returns the rings on the way to the pointer, whether or not they're showing.
fn Gesture.hubs_passed(self, layout: Layout) -> List<Hub> {
  proved require @is_in(layout)
  claim result.size > 0 and mark.are_in(result, layout)
  claim if @hubs.is_empty() and mark.read_mark(layout, top_ring, @stroke) is :found(fit) {
    identical(result, [press_hub(@stroke)] + fit.hubs[1..])
  }

  if not @hubs.is_empty() { return @shown_hubs(layout) }
  match mark.read_from(layout, @base_hubs(), @stroke) {
    :unreadable => @base_hubs()
    :found(fit) | :tied(fit, _) => fit.hubs
  }
}

// Returns two items that the stroke fits equally well, if it has turned toward both since the last
// pause. Open rings mustn't decide that. They may have been left behind, or have opened a few
// pixels short of the corner, or on one of two submenus.
pub fn Gesture.tied_zigzag(self, layout: Layout) -> (Place, Place)? {
  proved require @is_in(layout)
  claim if result is some((a, b)) {
    a != b and layout.has(a) and layout.has(b) and not @stroke.is_line_since(@last_pause.position)
  }

  if @find_overruling_whole(layout) is not none { return none }
  :tied(a, b) = mark.read_from(layout, @base_hubs(), @stroke) else return none
  if has_long_leg(@reach, a.hubs) or has_long_leg(@reach, b.hubs) { return none }
  if not has_new_corner(a, a.hubs.size - 1, @stroke, @last_pause) { return none }
  if has_new_corner(b, b.hubs.size - 1, @stroke, @last_pause) { (a.item, b.item) } else { none }
}

// The pointer's heading from a ring's center.
pub spec fn Gesture.heading_from(self, hub: Hub) -> Angle { hub.origin.heading_to(@stroke.tip) }
