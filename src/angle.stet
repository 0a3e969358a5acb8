// Angles are whole thousandths of a degree, so that limits can be compared exactly.

pub const degree = 1000
pub const full_turn = 360 * degree
pub const half_turn = 180 * degree
pub const zenith = 90 * degree

// Clockwise from north. Both ends are north, since a caller's 359.9996 rounds to 360.
pub type Azimuth = Int where 0 <= it <= full_turn
pub type Elevation = Int where 0 <= it <= zenith

// An angle as callers write it.
pub type Degrees = Decimal(3)

pub fn parse(word: Str) -> Int? { Degrees.read(word)?.units }

pub fn format(angle: Int) -> Text { "{Degrees.units(angle)}" }

// Returns the shorter turn from one azimuth to another. Half a turn is taken clockwise.
pub fn shorter_turn(from: Int, to: Int) -> Int {
  claim -half_turn < result <= half_turn
  claim (from + result - to).floor_mod(full_turn) == 0

  clockwise = (to - from).floor_mod(full_turn)
  if clockwise <= half_turn { clockwise } else { clockwise - full_turn }
}

expect format(-500) == "-0.500"
expect parse("12.5") == 12_500
expect parse("12.0001") is none
expect shorter_turn(350 * degree, 10 * degree) == 20 * degree
expect shorter_turn(10 * degree, 350 * degree) == -20 * degree
expect shorter_turn(270 * degree, 90 * degree) == half_turn
