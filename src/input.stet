// What the caller supplies besides its tree. Numbers are checked here, as they come in.

import ./point { Point }

pub data Options {
  // The radius of a ring's center. Every leg of a stroke has to be longer than this.
  dead_zone: F64 = 20.0,
  // The outer radius of a ring. A wedge can still be chosen from beyond it.
  radius: F64 = 120.0,
  // How long the pointer has to rest before a ring opens.
  pause: Duration = 300ms,
} where 0.0 < dead_zone < radius and is_coordinate(radius) and pause >= 0s

pub type BadInput = out_of_range

pub BadInput is Shown {
  fn text(self) -> Text {
    match self {
      :out_of_range => "a coordinate has to be a number between -1e15 and 1e15"
    }
  }
}

// Where the pointer was, and when. The time can count from any moment.
pub type Sample { pub readonly at: Point, pub readonly time: Duration }

pub fn Sample.new(x: F64, y: F64, time: Duration) -> Sample fails BadInput {
  claim succeeds == (x.abs() <= 1e15 and y.abs() <= 1e15)

  if not (is_coordinate(x) and is_coordinate(y)) { fail :out_of_range }
  Sample { at: Point { x, y }, time }
}

// Much further out, a float can't tell one pixel from the next. This is false for a NaN.
fn is_coordinate(value: F64) -> Bool { value.abs() <= 1e15 }

expect Sample(F64.nan(), 0.0, 0s) fails :out_of_range
expect Sample(0.0, -F64.infinity(), 0s) fails :out_of_range
expect Sample(-1e15, 1e15, -5s).time == -5s
