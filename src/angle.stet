// Directions on the screen. They're whole numbers so that comparing two is exact, and a tie is a
// tie.

pub const full_turn = 1 << 32
pub const half_turn = full_turn / 2
pub const quarter_turn = full_turn / 4
pub const eighth_turn = full_turn / 8

// Measured clockwise from straight up.
pub type Angle = Int where 0 <= it < full_turn

pub type Compass = north | northeast | east | southeast | south | southwest | west | northwest

pub fn of_compass(point: Compass) -> Angle { Int(point) * eighth_turn }

pub fn turned(angle: Angle, clockwise: Angle) -> Angle { (angle + clockwise) % full_turn }

// Returns how far it is from one direction to another, going clockwise.
pub fn sweep(from: Angle, to: Angle) -> Angle {
  claim turned(from, result) == to

  (to - from).floor_mod(full_turn)
}

// Returns how far apart two directions are, the short way round.
pub fn gap(a: Angle, b: Angle) -> Angle {
  claim result == min(sweep(a, b), sweep(b, a))

  apart = (a - b).abs()
  min(apart, full_turn - apart)
}

pub fn degrees(amount: Int) -> F64 { F64(amount) * 360.0 / F64(full_turn) }

pub fn radians(amount: Int) -> F64 { degrees(amount).to_radians() }

expect degrees(of_compass(:southwest)) == 225.0
expect gap(of_compass(:northwest), of_compass(:northeast)) == quarter_turn
