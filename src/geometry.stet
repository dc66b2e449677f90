// Where the camera is, and how far apart two positions are.

// A length in whichever unit the rig logs. It's a decimal, so that a frame at exactly the allowed
// distance isn't refused for a rounding error.
pub type Length = Decimal(6)

pub const resolution = 0.000_001

// The bounds keep the square of any distance within an i128.
pub type Coordinate = Length where -1_000_000_000_000 <= it <= 1_000_000_000_000
pub type Tolerance = Length where 0 <= it <= 1_000_000_000_000, "has to be from 0 to 10^12"

pub data Position { x: Coordinate, y: Coordinate, z: Coordinate }

pub spec fn lies_within(a: Position, b: Position, tolerance: Tolerance) -> Bool {
  (x, y, z) = (a.x.units - b.x.units, a.y.units - b.y.units, a.z.units - b.z.units)
  x * x + y * y + z * z <= tolerance.units * tolerance.units
}

pub fn Position.is_within(self, other: Position, tolerance: Tolerance) -> Bool {
  claim result == lies_within(self, other, tolerance)

  @squared_units_to(other) <= square(tolerance.units)
}

// This is rounded, so it's for ranking and reports. `is_within` decides what may be linked.
pub fn Position.distance_to(self, other: Position) -> F64 {
  F64(@squared_units_to(other)).sqrt() / F64(Length(1).units)
}

fn Position.squared_units_to(self, other: Position) -> i128 {
  square((@x - other.x).units) + square((@y - other.y).units) + square((@z - other.z).units)
}

pub fn square(units: Int) -> i128 { i128(units) * i128(units) }

// Digits beyond the sixth decimal place are rounded, since rigs often print whole floats.
pub fn parse_coordinate(text: Str) -> Coordinate? {
  length = try (Length.read(text) else Length.from_float(try text.to_float(), :half_even))
  Coordinate.of(length)
}
