// What the caller supplies besides its tree. Numbers are checked here, as they come in.

import ./point { Point }

pub data Options {
  // The radius of a ring's center. Every leg of a stroke has to be longer than this.
  dead_zone: F64 = 20.0,
  // The outer radius of a ring. A stroke can still choose a wedge from beyond it, within the reach.
  radius: F64 = 120.0,
  // How long the pointer has to rest before a ring opens.
  pause: Duration = 300ms,
  // Whether a click, or a release on a submenu, leaves the menu open.
  stays_open: Bool = false,
  // How far the pointer can be from the last ring's center, and how long a leg can be. Out of
  // reach, nothing is highlighted, no submenu opens and a release is canceled. A quick stroke or a
  // clean one is also canceled if any of its legs is longer than this. None is no limit.
  reach: F64? = none,
}

pub fn check_options(options: Options) fails BadInput {
  claim succeeds
    == (0.0 < options.dead_zone < options.radius <= 1e15
      and options.pause >= 0s
      and if options.reach is some(reach) { options.radius <= reach <= 1e15 })

  if not 0.0 < options.radius <= 1e15 { fail :bad_radius }
  if not 0.0 < options.dead_zone < options.radius { fail :bad_dead_zone }
  if options.pause < 0s { fail :negative_pause }
  if options.reach is some(reach) and not options.radius <= reach <= 1e15 { fail :bad_reach }
}

pub type BadInput =
  | out_of_range
  | negative_size
  | bad_radius
  | bad_dead_zone
  | negative_pause
  | bad_reach

pub BadInput is Shown {
  fn text(self) -> Text {
    match self {
      :out_of_range => "a coordinate has to be a number between -1e15 and 1e15"
      :negative_size => "a screen's width and height can't be negative"
      :bad_radius => "the radius has to be more than 0, and at most 1e15"
      :bad_dead_zone => "the dead zone has to be more than 0, and less than the radius"
      :negative_pause => "the pause can't be negative"
      :bad_reach => "the reach has to be at least the radius, and at most 1e15"
    }
  }
}

// Where the pointer was, and when. The time can count from any moment.
pub type Sample { pub readonly at: Point, pub readonly time: Duration }

pub fn Sample.new(x: F64, y: F64, time: Duration) -> Sample fails BadInput {
  claim succeeds == (x.abs() <= 1e15 and y.abs() <= 1e15)

  Sample { at: checked_point(x, y), time }
}

pub fn checked_point(x: F64, y: F64) -> Point fails BadInput {
  if not (is_coordinate(x) and is_coordinate(y)) { fail :out_of_range }
  Point { x, y }
}

// The area that rings have to stay inside. Samples may be outside it.
pub type Screen {
  pub readonly left: F64,
  pub readonly top: F64,
  pub readonly right: F64,
  pub readonly bottom: F64,
}
  claim @left.is_finite() and @top.is_finite() and @right.is_finite() and @bottom.is_finite()

pub fn Screen.new(left: F64, top: F64, width: F64, height: F64) -> Screen fails BadInput {
  claim if succeeds {
    identical(
      (result.left, result.top, result.right, result.bottom),
      (left, top, left + width, top + height),
    )
  }

  if not [left, top, width, height].all(value => is_coordinate(value)) { fail :out_of_range }
  if width < 0.0 or height < 0.0 { fail :negative_size }
  Screen { left, top, right: left + width, bottom: top + height }
}

// Much further out, a float can't tell one pixel from the next. This is false for a NaN.
fn is_coordinate(value: F64) -> Bool { value.abs() <= 1e15 }

expect Sample(F64.nan(), 0.0, 0s) fails :out_of_range
expect Sample(0.0, -F64.infinity(), 0s) fails :out_of_range
expect Sample(-1e15, 1e15, -5s).time == -5s
expect Screen(0.0, 0.0, F64.nan(), 600.0) fails :out_of_range
expect Screen(0.0, 0.0, 800.0, -1.0) fails :negative_size
expect Screen(-1920.0, 0.0, 1920.0, 1080.0).right == 0.0
