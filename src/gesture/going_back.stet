// Going back, which is a pause on a center that the pointer had left. The stroke starts afresh from
// that ring, which becomes the base. What it was until then is kept as a "whole" stroke, which
// overrules having gone back for as long as it's clean.

part of gesture

// A stroke that has since gone back to a later ring than its `base`, with nothing cut out of it,
// and the pauses that went back. A ring can open partway along a leg, so such a stroke may still
// turn out to be clean.
pub data Whole { base: Size, stroke: Stroke, returns: List<Return> }

// `position` is where the pause comes among the whole stroke's points.
pub data Return { at: Point, position: Size }

// Goes back to the last of these rings, and forgets what's been drawn since it opened.
fn Gesture.start_afresh(edit self, take hubs: List<Hub>) {
  proved require hubs.size > 0 and identical(hubs[0], press_hub(@stroke))

  claim every ring: Size {
    every path: Stroke {
      if ring < @base and (old self).follows(ring, path) { @follows(ring, path) }
    }
  }

  last = hubs.size - 1
  @wholes.push(Whole { base: @base, stroke: @stroke, returns: [] })
  @wholes.retain(whole => whole.base < last)
  for edit whole in @wholes {
    whole.returns.push(Return { at: @stroke.tip, position: whole.stroke.last_kept() })
  }

  @stroke.cut_back(hubs[last].position)
  @rest.at = @stroke.tip
  @base = last
  @last_pause = Pause { position: @stroke.last_kept(), hubs }
  @hubs = hubs
}

// Makes one of the whole strokes the one that's read, as if no pause had gone back since it began.
// These are its rings.
fn Gesture.resume(edit self, at: Size, take hubs: List<Hub>) {
  proved require at < @wholes.size and starts_with(hubs, @hubs[..=@wholes[at].base])

  @stroke = @wholes[at].stroke
  @base = @wholes[at].base
  @wholes.truncate(at)
  @last_pause = Pause { position: @stroke.last_kept(), hubs }
  @hubs = hubs
}

fn extend_each(edit wholes: List<Whole>, to: Point) {
  claim wholes.size == old wholes.size and every at, whole in old wholes {
    identical(wholes[at], Whole { ..whole, stroke: whole.stroke.extended(to) })
  }

  for edit whole in wholes { whole.stroke.extend(to) }
}

// Returns which ring the whole stroke is read from. That's the top one, unless a drag began on
// another.
pub fn Gesture.root(self) -> Size {
  if @wholes.is_empty() { @base } else { @wholes[0].base }
}

// Returns the ring that the whole stroke is read from, and those before it.
pub fn Gesture.root_hubs(self) -> List<Hub> {
  if @hubs.is_empty() { [press_hub(@stroke)] } else { @hubs[..=@root()] }
}

// Returns all that's been drawn since the press, or since a pause last went back to it.
pub fn Gesture.whole_stroke(self) -> read Stroke {
  if @wholes.is_empty() { @stroke } else { @wholes[0].stroke }
}

pub fn Gesture.has_gone_back_to_press(self) -> Bool { @whole_stroke().first > 0 }

pub fn Gesture.has_gone_back_to_corner_of(self, fit: Fit) -> Bool {
  @wholes.first() is some(whole) and whole.has_gone_back_to_corner_of(fit)
}

fn Whole.has_gone_back_to_corner_of(self, fit: Fit) -> Bool {
  fit.hubs.any(hub => @has_gone_back_to(hub))
}

// Whether a pause that went back was on this center, after the whole stroke had left it.
fn Whole.has_gone_back_to(self, hub: Hub) -> Bool {
  @returns.any(
    back => hub.origin.distance_to(back.at) <= @stroke.dead_zone
      and @stroke.strays_from(hub.origin, hub.position, back.position)
  )
}

// A whole stroke overrules having gone back while it's clean, unless a pause went back to one of
// its own corners.
fn Whole.overruling_fit(self, layout: Layout, hubs: [Hub]) -> Fit? {
  proved require @base < hubs.size and mark.are_in(hubs, layout)

  fit = try clean_fit(layout, hubs[..=@base], @stroke)
  if @has_gone_back_to_corner_of(fit) { none } else { fit }
}

// Returns the position and the fit of the earliest whole stroke that overrules having gone back.
pub fn Gesture.find_overruling_whole(self, layout: Layout) -> (Size, Fit)? {
  proved require @is_in(layout)
  claim if result is some((at, fit)) {
    at < @wholes.size and identical(@wholes[at].overruling_fit(layout, @hubs), some(fit))
  }

  claim every at, whole in @wholes {
    if whole.overruling_fit(layout, @hubs) is not none {
      result is some((first, _)) and first <= at
    }
  }

  claim if not @wholes.is_empty() and @clean_fit_from_root(layout) is some(fit) {
    result is some((_, found)) and identical(found, fit)
  }

  for at, whole in @wholes {
    if whole.overruling_fit(layout, @hubs) is some(fit) { return (at, fit) }
  }

  none
}

// Returns the overruling whole stroke if its rings show, which they do unless it has a long leg.
fn Gesture.find_whole_to_show(self, layout: Layout) -> (Size, Fit)? {
  proved require @is_in(layout)

  (at, fit) = try @find_overruling_whole(layout)
  if has_long_leg(@reach, fit.hubs) { none } else { (at, fit) }
}

// Returns the rings that are showing. What was cut from the stroke counts here and nowhere else, so
// it leaves no trace once the whole stroke stops being clean.
pub fn Gesture.shown_hubs(self, layout: Layout) -> List<Hub> {
  proved require @is_in(layout)
  claim mark.are_in(result, layout) and result.is_empty() == @hubs.is_empty()

  if @find_whole_to_show(layout) is some((_, fit)) { fit.hubs } else { @hubs }
}

// Returns the fit of the earliest stroke that's still clean, be it a whole one or the current one.
pub fn Gesture.earliest_clean_fit(self, layout: Layout) -> Fit? {
  proved require @is_in(layout)
  claim if result is some(fit) { layout.has(fit.item) and layout.slot(fit.item).opens is none }
  claim if @clean_fit_from_root(layout) is some(fit) { identical(result, some(fit)) }

  if @find_overruling_whole(layout) is some((_, fit)) { return fit }
  clean_fit(layout, @base_hubs(), @stroke)
}

// Returns the fit of the stroke from the root, if it's still clean. The laws are stated with this.
pub fn Gesture.clean_fit_from_root(self, layout: Layout) -> Fit? {
  proved require @is_in(layout)
  claim if @wholes.is_empty() { identical(result, clean_fit(layout, @base_hubs(), @stroke)) }

  fit = try clean_fit(layout, @root_hubs(), @whole_stroke())
  if @has_gone_back_to_corner_of(fit) { none } else { fit }
}

pub spec fn are_in_step(a: Stroke, b: Stroke) -> Bool {
  identical((a.start, a.tip, a.dead_zone), (b.start, b.tip, b.dead_zone))
}

// Whether this is one of the strokes that may be clean, read from the ring at this depth.
pub spec fn Gesture.follows(self, ring: Int, path: Stroke) -> Bool {
  opaque
  (ring == @base and identical(path, @stroke))
    or any whole in @wholes { whole.base == ring and identical(whole.stroke, path) }
}

// Whether a pause may end the stroke from the ring at this depth. It has to be on that ring's
// center or an earlier one, or else come while the stroke from an earlier one is clean.
pub spec fn Gesture.drops(self, layout: Layout, ring: Int, now: Duration) -> Bool {
  opaque

  require @is_in(layout)

  @has_paused_by(now)
    and (@stroke.ends_near(@stroke.start)
      or (any at, hub in @hubs { at <= ring and @stroke.ends_near(hub.origin) })
      or (@find_overruling_whole(layout) is some((at, _)) and @wholes[at].base < ring))
}

pub spec fn Gesture.is_paused_on_root(self, now: Duration) -> Bool {
  @has_paused_by(now) and @root_hubs().any(hub => @stroke.ends_near(hub.origin))
}
