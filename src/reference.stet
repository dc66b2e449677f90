// The reference pass's track, indexed to find the frames that match another pass's.
import ./aim { Aim, Allowance, Angle, Axis, Turn }
import ./geometry { Position, Tolerance }
import ./timing { Timing }
import ./track { Sample, Track }

// Space is cut into cubes as wide as the tolerance, so whatever is within the tolerance of a
// position is in its cell or in one that touches it.
type Cell = (Int, Int, Int)
type Cells = Map<Cell, List<Sample>>

// In the same way each angle's circle is cut into arcs, at least as wide as the allowance, and a
// sector is one arc of each. If angles aren't compared, there's just one.
type Sector = (Int, Int, Int)

pub type Reference {
  pub readonly track: Track,
  pub readonly tolerance: Tolerance,
  pub readonly allowance: Allowance?,  // none if angles aren't compared
  sectors: Map<Sector, Cells>,
}

pub fn Reference.new(
  take track: Track,
  tolerance: Tolerance,
  allowance: Allowance? = none,
) -> Reference {
  claim result.track == old track
    and result.tolerance == tolerance
    and result.allowance == allowance

  var sectors = Map<Sector, Cells>()
  for sample in track.samples {
    edit cells = sectors.get_or_insert(sector_of(sample.aim, arc_count(allowance)), Map())
    cells.get_or_insert(cell_of(sample.position, tolerance), []).push(sample)
  }

  Reference { track, tolerance, allowance, sectors }
}

pub fn Reference.is_matched(self, shot: Sample, wanted: Sample) -> Bool {
  shot.matches(wanted, @tolerance, @allowance)
}

// Returns the angles in which the two fail to match.
pub fn Reference.turns_between(self, shot: Sample, wanted: Sample) -> List<Turn> {
  shot.aim.turns_beyond(wanted.aim, @allowance else return [])
}

// Says how well two samples fit. With angles there's no common unit, so it counts in tolerances,
// and each angle is one more axis, along which the allowance is as long as the tolerance.
pub fn Reference.distance(self, a: Sample, b: Sample) -> F64 {
  moved = a.position.distance_to(b.position)
  allowance = @allowance else return moved

  var squares = in_multiples(moved, of: F64(@tolerance)).powi(2)
  for axis in Axis.all {
    turned = aim.turn_between(a.aim.about(axis), b.aim.about(axis))
    squares += in_multiples(F64(turned), of: F64(allowance)).powi(2)
  }

  squares.sqrt()
}

// Even if nothing is allowed, the least difference that can be logged comes to more than 1.
fn in_multiples(difference: F64, of: F64) -> F64 { difference / max(of, geometry.resolution / 2.0) }

// Returns the tolerance in the unit of `distance`.
pub fn Reference.reach(self) -> F64 {
  if @allowance is none { F64(@tolerance) } else { 1.0 }
}

// Two samples that match in each respect may be beyond reach when those are added up. This is
// `distance`, except that such a pair is just within reach.
pub fn Reference.capped_distance(self, a: Sample, b: Sample) -> F64 {
  distance = @distance(a, b)
  if @allowance is not none and @is_matched(a, b) { min(distance, @reach()) } else { distance }
}

// A sway may go as far as the tolerance to each side, so it takes twice that to have left a place.
pub fn Reference.is_away(self, a: Sample, b: Sample) -> Bool { @distance(a, b) > 2.0 * @reach() }

// Returns how far a frame is from where a timing puts it. One that falls between two numbers should
// be part of the way from one position to the next, and one by a number that the log skips may be
// anywhere. Beyond the log's ends the rig is taken to stand still, so a longer stop isn't a miss.
pub fn Reference.miss_of(self, shot: Sample, tried: Timing) -> F64? {
  (number, part) = tried.place_of(shot.frame)
  next = if part > 0.0 { number + 1 } else { number }
  before = try @track.sample_of(@track.nearest_in_range(number))
  after = try @track.sample_of(@track.nearest_in_range(next))
  span = @distance(before, after)
  max(
    (@distance(before, shot) - part * span).abs(),
    (@distance(after, shot) - (1.0 - part) * span).abs(),
  )
}

// Returns the samples that match this one, in no special order.
pub fn Reference.near(self, shot: Sample) -> List<Sample> {
  var found = List<Sample>()
  @each_cell_around(
    shot,
    samples => for sample in samples {
      if @is_matched(shot, sample) { found.push(sample) }
    },
  )

  found
}

// Returns how many samples `near` would have to look at, which is large where the rig stood still.
pub fn Reference.search_cost(self, shot: Sample) -> Int {
  var count = 0
  @each_cell_around(shot, samples => { count += samples.size })
  count
}

fn Reference.each_cell_around(self, shot: Sample, visit: fn([Sample])) {
  (center_x, center_y, center_z) = cell_of(shot.position, @tolerance)
  @each_sector_around(shot.aim, cells => {
    for x in center_x - 1..=center_x + 1 {
      for y in center_y - 1..=center_y + 1 {
        for z in center_z - 1..=center_z + 1 {
          if cells.get((x, y, z)) is some(samples) { visit(samples) }
        }
      }
    }
  })
}

fn Reference.each_sector_around(self, aimed: Aim, visit: fn(Cells)) {
  arcs = arc_count(@allowance)
  (center_pan, center_tilt, center_roll) = sector_of(aimed, arcs)

  // A circle of fewer than three arcs would come round to the same one again.
  last_step = min(arcs, 3) - 2
  for pan in -1..=last_step {
    for tilt in -1..=last_step {
      for roll in -1..=last_step {
        sector = (
          (center_pan + pan).floor_mod(arcs),
          (center_tilt + tilt).floor_mod(arcs),
          (center_roll + roll).floor_mod(arcs),
        )

        if @sectors.get(sector) is some(cells) { visit(cells) }
      }
    }
  }
}

fn arc_count(allowance: Allowance?) -> Int {
  if allowance is some(allowed) { aim.full_turn.units / max(allowed.units, 1) } else { 1 }
}

fn sector_of(aimed: Aim, arcs: Int) -> Sector {
  (arc_of(aimed.pan, arcs), arc_of(aimed.tilt, arcs), arc_of(aimed.roll, arcs))
}

fn arc_of(angle: Angle, arcs: Int) -> Int { angle.units * arcs / aim.full_turn.units }

fn cell_of(position: Position, tolerance: Tolerance) -> Cell {
  width = max(tolerance.units, 1)
  Position { x, y, z } = position
  (x.units.floor_div(width), y.units.floor_div(width), z.units.floor_div(width))
}
