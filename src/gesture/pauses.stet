// When a pause happens, and which rings it leaves open.

part of gesture

// Where and when the pointer last came to rest.
data Rest { at: Point, began: Duration, motion: Motion }

// After a pause, the pointer is `lingering` until it moves off, or has `drifted` to a spot where a
// pause would do something more.
type Motion = moving | lingering | drifted

// A pointer that stays within this many dead zones of one spot is at rest.
const tremor = 0.2

fn Gesture.follow_rest(edit self, layout: Layout, now: Duration) {
  proved require @is_in(layout)
  claim identical(self, Gesture { ..old self, rest: @rest, has_left: @has_left })
  claim if (old @rest.motion) is :lingering { @awaits_pause_from(layout, now) }

  if not @stroke.ends_near(@hubs.last()?.origin else @stroke.start) { @has_left = true }
  if @rest.at.distance_to(@stroke.tip) > tremor * @stroke.dead_zone {
    @rest = Rest { at: @stroke.tip, began: now, motion: :moving }
  } else if @rest.motion is not :moving
      and @hubs == @last_pause.hubs
      and @pause_would_keep_rings(layout) {
    @rest.motion = :lingering
  } else if @rest.motion is :lingering {
    // A pause lasts for the first few pixels of the next move, but it mustn't act there.
    @rest = Rest { at: @stroke.tip, began: now, motion: :drifted }
  }
}

pub fn Gesture.tick(edit self, layout: Layout, now: Duration) {
  proved require @is_in(layout)
  claim @is_in(layout) and @root() <= (old self).root() and @has_settings_of(old self)
  claim @has_paused_by(now) or identical(self, old self)
  claim if @has_paused_by(now) {
    @is_as_paused()
      and @last_pause.position == @stroke.points.size - 2
      and @rest.motion is :lingering
  }

  claim if (old self).pause_would_keep_rings(layout) {
    identical(@shown_hubs(layout), (old self).shown_hubs(layout))
  }

  claim are_in_step(@stroke, old @stroke) and identical(@warp, old @warp)
  claim identical(@whole_stroke(), (old self).whole_stroke())
    or ((old self).is_paused_on_root(now) and @has_gone_back_to_press())

  claim every ring: Size {
    every path: Stroke {
      if (old self).follows(ring, path) and not (old self).drops(layout, ring, now) {
        @follows(ring, path)
      }
    }
  }

  // A pause leaves the stroke alone, or cuts it back to a ring whose center the pointer is on,
  // unless a clean one is overruling it.
  claim (identical(@stroke, old @stroke) and @base == old @base)
    or (old self).find_overruling_whole(layout) is not none
    or (@hubs.last() is some(hub)
      and @base == @hubs.size - 1
      and @stroke.ends_near(hub.origin)
      and @stroke.first == @stroke.points.size - 2)

  // Out of reach, it opens no submenu.
  spec shown = (old self).shown_hubs(layout)
  claim if @has_paused_by(now) and is_past_reach(@reach, shown, (old @stroke).tip) {
    @hubs.size <= shown.size
  }

  if now < @rest.began + @pause { return }
  if @find_whole_to_show(layout) is some((at, fit)) { @resume(at, fit.hubs) }
  (hubs, is_back) = @hubs_after_pause(layout)
  if is_back {
    @start_afresh(hubs)
  } else {
    @last_pause = Pause { position: @stroke.last_kept(), hubs }
    @hubs = hubs
  }

  @has_left = not @stroke.ends_near(@hubs[@hubs.size - 1].origin)
  @rest.motion = :lingering
}

// Returns the time at which the view may change if the pointer stays where it is.
pub fn Gesture.next_tick(self, layout: Layout) -> Duration? {
  proved require @is_in(layout)

  if @pause_would_keep_rings(layout) and @tied_zigzag(layout) is none {
    none
  } else {
    @rest.began + @pause
  }
}

// Whether a pause here would leave the rings as they are.
pub fn Gesture.pause_would_keep_rings(self, layout: Layout) -> Bool {
  proved require @is_in(layout)

  (hubs, is_back) = @hubs_after_pause(layout)
  hubs.size == @hubs.size and not is_back and @find_whole_to_show(layout) is none
}

// A pause on a submenu opens it there if it's within reach, and one on an earlier ring's center
// closes those after it. Also returns whether the pointer has come back to a center that it had
// left.
fn Gesture.hubs_after_pause(self, layout: Layout) -> (List<Hub>, Bool) {
  proved require @is_in(layout)
  claim result.0.size > 0
    and mark.are_in(result.0, layout)
    and identical(result.0[0], press_hub(@stroke))
  claim if result.1 {
    @stroke.ends_near(result.0[result.0.size - 1].origin)
  } else {
    @base < result.0.size
  }

  claim if is_past_reach(@reach, @hubs, @stroke.tip) { result.0.size <= @hubs.size }

  var hubs = @hubs
  if hubs.is_empty() {
    hubs.push(press_hub(@stroke))
    follow_mark(edit hubs, [press_hub(@stroke)], layout, @stroke, @last_pause, @reach)
  }

  if hubs.find_last_where(hub => @stroke.ends_near(hub.origin)) is some(at) {
    is_back = @has_left or at < hubs.size - 1
    hubs.truncate(at + 1)
    return (hubs, is_back)
  }

  if not is_pointer_out_of_reach(@reach, hubs, @stroke)
      and aim_in_rings(layout, hubs, @stroke) is :item(place)
      and layout.slot(place).opens is some(ring)
      and not @is_clean_with_long_leg(layout) {
    hubs.push(Hub { ring, origin: @stroke.tip, position: @stroke.last_kept() })
  }

  (hubs, false)
}

// Whether the pointer will have been at rest for a whole pause by this time.
pub spec fn Gesture.has_paused_by(self, now: Duration) -> Bool { now >= @rest.began + @pause }

// Whether a pause would have to be timed from then to change the rings.
pub spec fn Gesture.awaits_pause_from(self, layout: Layout, time: Duration) -> Bool {
  opaque

  require @is_in(layout)

  @rest.began == time or @pause_would_keep_rings(layout)
}

// Whether the rings are as the last pause left them.
pub spec fn Gesture.is_as_paused(self) -> Bool { identical(@hubs, @last_pause.hubs) }
