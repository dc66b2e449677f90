// Finds how close a pass came to the reference's angles, if its head had slipped.
//
// In a pan on the spot every row is within the tolerance of every other, which is too many pairs to
// try. So the reference's rows are put in nested groups, most of which their bounds rule out.
import ./aim { Degrees, Turn }
import ./alignment { Pair }
import ./geometry { Tolerance }
import ./reference { Reference }
import ./track { Sample, Track }

pub data NearMiss { pair: Pair, turns: List<Turn> }

// Of the pairs of rows that are within the tolerance, returns the one whose widest turn is least.
// Returns none if there are no such pairs, or if one of them matches.
pub fn find(reference: Reference, pass: Track) -> NearMiss? {
  allowance = try reference.allowance
  rows = group_of(reference.track.samples, reference.tolerance)

  // Both logs are in order, so a tie goes to the pass's lowest frame, and then to the reference's.
  var least = aim.full_turn, closest: Sample? = none
  for shot in pass.samples {
    turn = rows.least_turn(shot, reference.tolerance, limit: least)
    if turn <= allowance { return none }
    if turn < least {
      least = turn
      closest = shot
    }
  }

  shot = try closest
  wanted = reference.track.samples.first_where(
    row => turn_to(row, shot, reference.tolerance) == least
  ) else panic("the least turn is to one of the rows")
  NearMiss {
    pair: Pair { number: wanted.frame, frame: shot.frame },
    turns: reference.turns_between(shot, wanted),
  }
}

// Returns none if the row is too far away for its angles to count.
fn turn_to(row: Sample, shot: Sample, tolerance: Tolerance) -> Degrees? {
  if shot.position.is_within(row.position, tolerance) {
    shot.aim.widest_turn_to(row.aim)
  } else {
    none
  }
}

table Dimension | is_angle: Bool {
  x             | false
  y             | false
  z             | false
  pan           | true
  tilt          | true
  roll          | true
}

fn Dimension.units_of(self, row: Sample) -> Int {
  match self {
    :x => row.position.x.units
    :y => row.position.y.units
    :z => row.position.z.units
    :pan => row.aim.pan.units
    :tilt => row.aim.tilt.units
    :roll => row.aim.roll.units
  }
}

// The least and the most that a group's rows have in one dimension.
data Extent { dimension: Dimension, low: Int, high: Int }

fn Extent.width(self) -> Int { @high - @low }

// Returns how far the shot is outside the extent. An angle may be nearer the other way round.
fn Extent.gap_to(self, shot: Sample) -> Int {
  at = @dimension.units_of(shot)
  direct = max(max(@low - at, at - @high), 0)
  if @dimension.is_angle { min(direct, aim.full_turn.units - @width() - direct) } else { direct }
}

// A group has either a few rows or two halves.
type Group { extents: List<Extent>, rows: List<Sample> = [], halves: List<Group> = [] }

const few_rows = 16

fn group_of(rows: [Sample], tolerance: Tolerance) -> Group {
  extents = Dimension.all.map(dimension => {
    values = rows.map(row => dimension.units_of(row))
    Extent {
      dimension,
      low: values.min() else panic("a group has rows"),
      high: values.max() else panic("a group has rows"),
    }
  })

  cut = extent_to_cut(extents, tolerance)
  if cut.width() == 0 { return Group { extents, rows: [rows[0]] } }  // They're all alike.
  if rows.size <= few_rows { return Group { extents, rows: copy rows } }

  middle = cut.low + cut.width() / 2
  lower = group_of(rows.filter(row => cut.dimension.units_of(row) <= middle), tolerance)
  upper = group_of(rows.filter(row => cut.dimension.units_of(row) > middle), tolerance)
  Group { extents, halves: [lower, upper] }
}

// Once a group is no wider than the tolerance, it's the angles that tell its rows apart.
fn extent_to_cut(extents: [Extent], tolerance: Tolerance) -> Extent {
  (length, angle) = (widest(extents, is_angle: false), widest(extents, is_angle: true))
  if length.width() > tolerance.units or angle.width() == 0 { length } else { angle }
}

fn widest(extents: [Extent], is_angle: Bool) -> Extent {
  extents.filter(extent => extent.dimension.is_angle == is_angle).max_by(extent => extent.width())
    else panic("there are three of each kind")
}

// Returns the least turn from the shot to one of the rows, or the limit if that's less.
fn Group.least_turn(self, shot: Sample, tolerance: Tolerance, limit: Degrees) -> Degrees {
  if not @may_reach(shot, tolerance) or @turn_to_bounds(shot) >= limit { return limit }

  var least = limit
  for row in @rows {
    if turn_to(row, shot, tolerance) is some(turn) { least = min(least, turn) }
  }

  [lower, upper] = @halves else return least

  // The nearer half goes first, since it's likely to rule out the other.
  if lower.turn_to_bounds(shot) <= upper.turn_to_bounds(shot) {
    upper.least_turn(shot, tolerance, lower.least_turn(shot, tolerance, least))
  } else {
    lower.least_turn(shot, tolerance, upper.least_turn(shot, tolerance, least))
  }
}

fn Group.may_reach(self, shot: Sample, tolerance: Tolerance) -> Bool {
  var squares: i128 = 0
  for extent in @extents {
    if not extent.dimension.is_angle { squares += geometry.square(extent.gap_to(shot)) }
  }

  squares <= geometry.square(tolerance.units)
}

// No row in the group is a smaller turn from the shot than this.
fn Group.turn_to_bounds(self, shot: Sample) -> Degrees {
  var widest_gap = 0
  for extent in @extents {
    if extent.dimension.is_angle { widest_gap = max(widest_gap, extent.gap_to(shot)) }
  }

  Degrees.units(widest_gap)
}
