// Follows the pointer from a press to its release, and opens rings as it pauses. It doesn't know
// which items are disabled.

import ./angle { Angle }
import ./input { Options, Sample, Screen }
import ./layout { Layout, Place, top_ring }
import ./mark { Fit, Hub }
import ./point { Point }
import ./stroke { Leg, Stroke }
import ./wedge

// What a release would mean.
pub type Aim = center | nothing | item(Place) | tied(Place, Place)

// Whether the items that it names exist, and a tie is between two of them.
pub spec fn Aim.is_in(self, layout: Layout) -> Bool {
  match self {
    :center | :nothing => true
    :item(place) => layout.has(place)
    :tied(a, b) => a != b and layout.has(a) and layout.has(b)
  }
}

// Where a pause comes among the stroke's points, and how many rings it left open.
pub data Pause { position: Size, rings: Size }

pub type Gesture {
  pub readonly screen: Screen,
  pub readonly stroke: Stroke,
  // The open rings, outermost first. There are none until the first pause.
  pub readonly hubs: List<Hub>,
  // How far the pointer has been warped. The stroke and the hubs leave this out, so they hold only
  // what the hand did.
  pub readonly warp: Point,
  // Until there's been one, this is the press, as if the top ring had opened there.
  pub readonly last_pause: Pause,
  pause: Duration,
  // Where and when the pointer last came to rest.
  rest: Point,
  rest_began: Duration,
}

// A pointer that stays within this many dead zones of one spot is at rest.
const tremor = 0.2

pub fn Gesture.new(press: Sample, screen: Screen, options: Options) -> Gesture {
  Gesture {
    screen,
    stroke: Stroke(press.at, options.dead_zone),
    hubs: [],
    warp: Point { x: 0.0, y: 0.0 },
    last_pause: Pause { position: 0, rings: 1 },
    pause: options.pause,
    rest: press.at,
    rest_began: press.time,
  }
}

pub fn Gesture.move_to(edit self, layout: Layout, sample: Sample) {
  proved require mark.are_in(@hubs, layout)
  claim mark.are_in(@hubs, layout)

  // Whatever rings are open, and however they came to be, a clean stroke aims at its command.
  claim if clean_command(layout, @stroke) is some(place) { @aim(layout) == :item(place) }

  // The stroke takes nothing from the sample's time.
  claim identical(@stroke, (old @stroke).extended(sample.at - @warp))
    and identical(@warp, old @warp)

  // Without a pause, the rings stay as they are, or move to the corners of one of its outlines.
  claim if not (old self).has_paused_by(sample.time) {
    identical(@hubs, old @hubs)
      or any legs in @stroke.outlines(layout.depth) { mark.are_at_corners(@hubs, legs) }
  }

  // They stay as the last pause left them while only a line is drawn, whatever came before it.
  claim if not (old self).has_paused_by(sample.time)
      and (old self).is_as_paused()
      and @stroke.is_line_since((old @last_pause).position)
      and clean_command(layout, @stroke) is none {
    identical(@hubs, old @hubs)
  }

  // A still pointer sends no samples, so it was where we last saw it until now.
  @tick(layout, sample.time)
  @stroke.extend(sample.at - @warp)
  if not @hubs.is_empty() { follow_mark(edit @hubs, layout, @stroke, @last_pause) }
  if @rest.distance_to(@stroke.tip) > tremor * @stroke.dead_zone {
    @rest = @stroke.tip
    @rest_began = sample.time
  }
}

// Whether the pointer will have been at rest for a whole pause by this time.
pub spec fn Gesture.has_paused_by(self, now: Duration) -> Bool { now >= @rest_began + @pause }

// Whether the rings are as the last pause left them.
pub spec fn Gesture.is_as_paused(self) -> Bool { @hubs.size == @last_pause.rings }

// `move_to` as a value, for claims.
pub fn Gesture.moved_to(take self, layout: Layout, sample: Sample) -> Gesture {
  proved require mark.are_in(@hubs, layout)

  @move_to(layout, sample)
  self
}

pub fn Gesture.warp_to(edit self, layout: Layout, sample: Sample) {
  proved require mark.are_in(@hubs, layout)
  claim mark.are_in(@hubs, layout)

  claim identical(@warp, sample.at - (old @stroke).tip)
    and identical(@stroke, (old @stroke).extended(sample.at - @warp))

  // The jump is no part of the stroke, apart from rounding.
  spec before = (old @stroke).tip
  claim if before.x.abs() <= 1e6
      and before.y.abs() <= 1e6
      and sample.at.x.abs() <= 1e6
      and sample.at.y.abs() <= 1e6 {
    (@stroke.tip.x - before.x).abs() <= 1e-8 and (@stroke.tip.y - before.y).abs() <= 1e-8
  }

  @warp = sample.at - @stroke.tip

  // Taking the warp off again may round. Doing that now means that a release at this spot finds the
  // pointer exactly where the view showed it.
  @move_to(layout, sample)
}

pub fn Gesture.tick(edit self, layout: Layout, now: Duration) {
  proved require mark.are_in(@hubs, layout)
  claim mark.are_in(@hubs, layout)
  claim @has_paused_by(now) or identical(self, old self)
  claim if @has_paused_by(now) {
    @is_as_paused() and @last_pause.position == @stroke.points.size - 2
  }

  if now < @rest_began + @pause { return }
  @hubs = @hubs_after_pause(layout)
  @last_pause = Pause { position: @stroke.last_kept(), rings: @hubs.size }
}

// Returns the time at which the rings or the highlight may change if the pointer stays where it is.
pub fn Gesture.next_tick(self, layout: Layout) -> Duration? {
  proved require mark.are_in(@hubs, layout)

  is_settled = @hubs_after_pause(layout) == @hubs and @tied_zigzag(layout) is none
  if is_settled { none } else { @rest_began + @pause }
}

// A pause on a submenu opens it there, and one on an earlier ring's center goes back to that ring.
fn Gesture.hubs_after_pause(self, layout: Layout) -> List<Hub> {
  proved require mark.are_in(@hubs, layout)
  claim result.size > 0 and mark.are_in(result, layout)

  var hubs = @hubs
  if hubs.is_empty() {
    hubs.push(Hub { ring: top_ring, origin: @stroke.start, position: 0 })
    follow_mark(edit hubs, layout, @stroke, @last_pause)
  }

  if hubs.find_last_where(hub => @stroke.ends_near(hub.origin)) is some(at) {
    hubs.truncate(at + 1)
  } else if aim_in_rings(layout, hubs, @stroke) is :item(place) {
    if layout.slot(place).opens is some(ring) {
      hubs.push(Hub { ring, origin: @stroke.tip, position: @stroke.last_kept() })
    }
  }

  hubs
}

// Moves the rings to the stroke's corners, if it's a mark that has got ahead of them, or a clean
// one that they disagree with. They can disagree after a pause partway along a leg.
//
// A pause shows the user where they are, so the rings that it left stay until a corner is drawn.
// The exception is a clean stroke for a command, which has to work wherever it pauses.
fn follow_mark(edit hubs: List<Hub>, layout: Layout, stroke: Stroke, last_pause: Pause) {
  proved require hubs.size > 0 and mark.are_in(hubs, layout)
  claim hubs.size > 0 and mark.are_in(hubs, layout)
  claim identical(hubs, old hubs)
    or any legs in stroke.outlines(layout.depth) { mark.are_at_corners(hubs, legs) }

  match mark.read_mark(layout, top_ring, stroke) {
    :unreadable => {}
    :found(fit) => {
      is_overruled = fit.is_clean()
        and not agrees(fit, layout, hubs, stroke)
        and (ends_on_command(fit, layout, stroke)
          or has_new_corner(fit, fit.hubs.size - 1, stroke, last_pause)
          or hubs.size > last_pause.rings)
      if is_overruled or is_ahead(fit, hubs, stroke, last_pause) { hubs = fit.hubs }
    }
    // The ring is plain even though the item isn't.
    :tied(a, b) => if a.item.ring == b.item.ring and is_ahead(a, hubs, stroke, last_pause) {
      hubs = a.hubs
    }
  }
}

// Whether a fit goes through the last open ring, and has turned out of it since the last pause.
fn is_ahead(fit: Fit, hubs: [Hub], stroke: Stroke, last_pause: Pause) -> Bool {
  proved require hubs.size > 0

  fit.hubs.size > hubs.size
    and fit.hubs[hubs.size - 1].ring == hubs[hubs.size - 1].ring
    and has_new_corner(fit, hubs.size, stroke, last_pause)
}

// Whether the corner at one of a fit's hubs shows in what's been drawn since the last pause.
fn has_new_corner(fit: Fit, at: Size, stroke: Stroke, last_pause: Pause) -> Bool {
  proved require at < fit.hubs.size
  claim if result { not stroke.is_line_since(last_pause.position) }

  if at == 0 { return false }
  first = max(last_pause.position, fit.hubs[at - 1].position)
  last = fit.hubs.get(at + 1)?.position else (stroke.points.size - 1)
  stroke.turns_at(first, fit.hubs[at].position, last)
}

// Whether a fit is for a command, which the pointer would be on if the rings were at its corners.
fn ends_on_command(fit: Fit, layout: Layout, stroke: Stroke) -> Bool {
  proved require fit.hubs.size > 0 and mark.are_in(fit.hubs, layout) and layout.has(fit.item)

  aim_in_rings(layout, fit.hubs, stroke) == :item(fit.item) and layout.slot(fit.item).opens is none
}

// Whether the rings are pointing at the mark's item, or have just opened it.
fn agrees(fit: Fit, layout: Layout, hubs: [Hub], stroke: Stroke) -> Bool {
  proved require hubs.size > 0 and mark.are_in(hubs, layout) and layout.has(fit.item)

  aim_in_rings(layout, hubs, stroke) == :item(fit.item)
    or layout.slot(fit.item).opens == hubs[hubs.size - 1].ring
}

pub fn Gesture.aim(self, layout: Layout) -> Aim {
  proved require mark.are_in(@hubs, layout)
  claim result.is_in(layout)

  if @stroke.ends_near(@stroke.start) { return :center }
  if @hubs.is_empty() {
    return match mark.read_mark(layout, top_ring, @stroke) {
      :unreadable => :nothing
      :found(fit) => :item(fit.item)
      :tied(a, b) => :tied(a.item, b.item)
    }
  }

  aim = aim_in_rings(layout, @hubs, @stroke)
  if aim is not :center and @tied_zigzag(layout) is some((a, b)) { :tied(a, b) } else { aim }
}

// Returns two items that the stroke fits equally well, if it has turned toward both since the last
// pause. Open rings mustn't settle that. They may have been left behind, or have opened a few
// pixels short of the corner, or on one of two submenus.
pub fn Gesture.tied_zigzag(self, layout: Layout) -> (Place, Place)? {
  claim if result is some((a, b)) {
    a != b and layout.has(a) and layout.has(b) and not @stroke.is_line_since(@last_pause.position)
  }

  :tied(a, b) = mark.read_mark(layout, top_ring, @stroke) else return none
  if not has_new_corner(a, a.hubs.size - 1, @stroke, @last_pause) { return none }
  if has_new_corner(b, b.hubs.size - 1, @stroke, @last_pause) { (a.item, b.item) } else { none }
}

// In an open ring, only the pointer's position counts, and not how it got there.
fn aim_in_rings(layout: Layout, hubs: [Hub], stroke: Stroke) -> Aim {
  proved require hubs.size > 0 and mark.are_in(hubs, layout)
  claim is_aim_in_rings(result, layout, hubs, stroke)

  if hubs.any(hub => stroke.ends_near(hub.origin)) { return :center }
  Hub { ring, origin, .. } = hubs[hubs.size - 1]
  match wedge.target(layout.rings[ring], origin.heading_to(stroke.tip)) {
    :blank => :nothing
    :inside(slot) => :item(Place { ring, slot })
    :between(a, b) => :tied(Place { ring, slot: a }, Place { ring, slot: b })
  }
}

// The pointer is on a center, in one item's wedge, in the strip between two, or near no item.
pub spec fn is_aim_in_rings(aim: Aim, layout: Layout, hubs: [Hub], stroke: Stroke) -> Bool {
  if hubs.any(open => stroke.ends_near(open.origin)) { return aim is :center }
  hub = hubs.last() else return false
  ring = layout.rings.get(hub.ring) else return false
  heading = hub.origin.heading_to(stroke.tip)
  match aim {
    :center => false
    :nothing => every slot in 0..ring.slots.size { not wedge.is_in_reach(ring, slot, heading) }
    :item(place) => place.ring == hub.ring and wedge.is_in_wedge(ring, place.slot, heading)
    :tied(a, b) => a != b
      and [a, b].all(
        place => place.ring == hub.ring and wedge.is_in_reach(ring, place.slot, heading)
      )
  }
}

// The pointer's heading from a ring's center.
pub spec fn Gesture.heading_from(self, hub: Hub) -> Angle { hub.origin.heading_to(@stroke.tip) }

// Whether a stroke that's cut into these legs is clean for a command, by its shape alone.
pub spec fn is_clean_stroke(
  layout: Layout,
  stroke: Stroke,
  outlines: [List<Leg>],
  legs: [Leg],
  place: Place,
) -> Bool {
  final = legs.last() else return false
  layout.has(place)
    and layout.slot(place).opens is none
    and mark.is_cleanest_way(layout, top_ring, outlines, legs, stroke.dead_zone, place)
    and (every leg in legs { not stroke.ends_near(leg.from) })
    and wedge.is_in_wedge(layout.rings[place.ring], place.slot, final.from.heading_to(stroke.tip))
}

// Returns the command that a stroke is a clean mark for. Besides having straight, well-aimed legs,
// it has to end in the command's wedge, and clear of the center of every ring on the way.
pub fn clean_command(layout: Layout, stroke: Stroke) -> Place? {
  spec offered = stroke.outlines(layout.depth)
  claim if result is some(place) {
    any legs in offered {
      mark.is_clean_for(layout, top_ring, legs, stroke.dead_zone, place)
    }
  }

  claim every legs in offered {
    every place: Place {
      if is_clean_stroke(layout, stroke, offered, legs, place) { result == place }
    }
  }

  if stroke.ends_near(stroke.start) { return none }
  :found(fit) = mark.read_mark(layout, top_ring, stroke) else return none
  is_on_command = ends_on_command(fit, layout, stroke)
  prove every legs in offered {
    if is_clean_stroke(layout, stroke, offered, legs, fit.item) { is_on_command }
  } by {
    clean_stroke_ends_on_its_item(
      layout,
      stroke,
      offered,
      legs,
      fit,
      aim_in_rings(layout, fit.hubs, stroke),
    )
  }

  if fit.is_clean() and is_on_command { fit.item } else { none }
}

proof fn clean_stroke_ends_on_its_item(
  layout: Layout,
  stroke: Stroke,
  outlines: [List<Leg>],
  legs: [Leg],
  fit: Fit,
  aim: Aim,
) {
  require is_clean_stroke(layout, stroke, outlines, legs, fit.item)
  require mark.describes(fit, layout, top_ring, legs, stroke.dead_zone),
    is_aim_in_rings(aim, layout, fit.hubs, stroke)
  claim aim == :item(fit.item)
}
