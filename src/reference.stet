// The reference pass's track, indexed to find the frames that were shot near a position.
import ./aim { Allowance, Turn }
import ./geometry { Position, Tolerance }
import ./track { Sample, Track }

type Cell = (Int, Int, Int)

// Space is cut into cubes as wide as the tolerance, so whatever is within the tolerance of a
// position is in its cell or in one that touches it.
pub type Reference {
  pub readonly track: Track,
  pub readonly tolerance: Tolerance,
  pub readonly allowance: Allowance?,  // none if angles aren't compared
  cells: Map<Cell, List<Sample>>,
}

pub fn Reference.new(
  take track: Track,
  tolerance: Tolerance,
  allowance: Allowance? = none,
) -> Reference {
  claim result.track == old track
    and result.tolerance == tolerance
    and result.allowance == allowance

  var cells = Map<Cell, List<Sample>>()
  for sample in track.samples {
    cells.get_or_insert(cell_of(sample.position, tolerance), []).push(sample)
  }

  Reference { track, tolerance, allowance, cells }
}

pub fn Reference.is_matched(self, shot: Sample, wanted: Sample) -> Bool {
  shot.matches(wanted, @tolerance, @allowance)
}

// Returns the angles in which the two fail to match.
pub fn Reference.turns_between(self, shot: Sample, wanted: Sample) -> List<Turn> {
  shot.aim.turns_beyond(wanted.aim, @allowance else return [])
}

// Returns the samples that are within the tolerance of the position, in no special order.
pub fn Reference.near(self, position: Position) -> List<Sample> {
  var found = List<Sample>()
  @each_cell_around(
    position,
    samples => for sample in samples {
      if sample.position.is_within(position, @tolerance) { found.push(sample) }
    },
  )

  found
}

// Returns how many samples `near` would have to look at, which is large where the rig stood still.
pub fn Reference.search_cost(self, position: Position) -> Int {
  var count = 0
  @each_cell_around(position, samples => { count += samples.size })
  count
}

fn Reference.each_cell_around(self, position: Position, visit: fn([Sample])) {
  (center_x, center_y, center_z) = cell_of(position, @tolerance)
  for x in center_x - 1..=center_x + 1 {
    for y in center_y - 1..=center_y + 1 {
      for z in center_z - 1..=center_z + 1 {
        if @cells.get((x, y, z)) is some(samples) { visit(samples) }
      }
    }
  }
}

fn cell_of(position: Position, tolerance: Tolerance) -> Cell {
  width = max(tolerance.units, 1)
  Position { x, y, z } = position
  (x.units.floor_div(width), y.units.floor_div(width), z.units.floor_div(width))
}
