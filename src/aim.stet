// Where the camera points, and how far apart two angles are.
import decimal
import ./geometry

pub type Degrees = Decimal(6)

pub const full_turn: Degrees = 360

// An angle without its whole turns, so that nothing can depend on them.
pub type Angle = Degrees where 0 <= it < 360
pub type Allowance = Degrees where 0 <= it <= 180, "has to be from 0 to 180"

// These are named for their columns, and are in the order that the report gives them.
pub type Axis = pan | tilt | roll

// An angle that isn't compared is 0 in every log.
pub data Aim { pan: Angle = 0, tilt: Angle = 0, roll: Angle = 0 }

pub fn Aim.about(self, axis: Axis) -> Angle {
  match axis {
    :pan => @pan
    :tilt => @tilt
    :roll => @roll
  }
}

pub fn angle_of(logged: Degrees) -> Angle { Degrees.units(logged.units.floor_mod(full_turn.units)) }

pub proof fn whole_turns_are_dropped(a: Degrees, b: Degrees) {
  claim (angle_of(a) == angle_of(b)) == ((a.units - b.units) % 360_000_000 == 0)
}

// Goes the short way round.
pub fn turn_between(a: Angle, b: Angle) -> Degrees {
  direct = (a - b).abs()
  min(direct, full_turn - direct)
}

pub fn Aim.widest_turn_to(self, other: Aim) -> Degrees {
  max(
    turn_between(@pan, other.pan),
    max(turn_between(@tilt, other.tilt), turn_between(@roll, other.roll)),
  )
}

spec fn is_near(a: Angle, b: Angle, allowance: Allowance) -> Bool {
  apart = a.units - b.units
  -allowance.units <= apart <= allowance.units
    or apart + 360_000_000 <= allowance.units
    or apart - 360_000_000 >= -allowance.units
}

spec fn is_near_after(turns: Int, a: Degrees, b: Degrees, allowance: Allowance) -> Bool {
  -allowance.units <= a.units - b.units + turns * 360_000_000 <= allowance.units
}

// Two logged angles are near just if some number of whole turns brings them within the allowance.
pub proof fn near_is_the_short_way_round(a: Degrees, b: Degrees, allowance: Allowance) {
  claim is_near(angle_of(a), angle_of(b), allowance)
    == any turns: Int { is_near_after(turns, a, b, allowance) }

  dropped = b.units.floor_div(360_000_000) - a.units.floor_div(360_000_000)
  prove is_near(angle_of(a), angle_of(b), allowance)
    == (is_near_after(dropped - 1, a, b, allowance)
      or is_near_after(dropped, a, b, allowance)
      or is_near_after(dropped + 1, a, b, allowance))
}

pub spec fn points_within(a: Aim, b: Aim, allowance: Allowance) -> Bool {
  is_near(a.pan, b.pan, allowance)
    and is_near(a.tilt, b.tilt, allowance)
    and is_near(a.roll, b.roll, allowance)
}

pub fn Aim.is_within(self, other: Aim, allowance: Allowance) -> Bool {
  claim result == points_within(self, other, allowance)

  @widest_turn_to(other) <= allowance
}

pub data Turn { axis: Axis, size: Degrees }

pub fn Aim.turns_beyond(self, other: Aim, allowance: Allowance) -> List<Turn> {
  claim result.is_empty() == points_within(self, other, allowance)

  turns = Axis.all.map(axis => Turn { axis, size: turn_between(@about(axis), other.about(axis)) })
  turns.filter(turn => turn.size > allowance)
}

// Takes just what a coordinate may be. But that's rounded by way of a float, which would round an
// angle differently once it had enough whole turns, so this goes by the digits.
pub fn parse_angle(text: Str) -> Angle? {
  _ = try geometry.parse_coordinate(text)
  angle_of(Degrees.read(text) else rounded(decimal.split(text) else panic("it's a number")))
}

// A tie goes to the even neighbor.
fn rounded(number: decimal.Written) -> Degrees {
  (digits, last_power) = number.significant()
  kept_size = digits.size + last_power + Degrees.places
  if digits == "" or kept_size < 0 { return 0 }

  padded = digits.pad_end(kept_size, '0')
  (kept, rest) =
    ("0{padded[..kept_size]}".to_int() else panic("it's in range"), padded[kept_size..])
  units = if rest > "5" or (rest == "5" and kept % 2 == 1) { kept + 1 } else { kept }
  Degrees.units(if number.is_negative { -units } else { units })
}
