import random
import ./aim { Aim, Axis }
import ./geometry { Length, Position }

// x, y, z, pan, tilt and roll, as whole numbers.
type Row = List<Int>

fn track_of(rows: [Row]) -> Track {
  Track(List.filled_by(rows.size, frame => {
    [x, y, z, pan, tilt, roll] = rows[frame] else panic("a row has six numbers")
    Sample {
      frame,
      position: Position { x: Length(x), y: Length(y), z: Length(z) },
      aim: Aim {
        pan: aim.angle_of(Degrees(pan)),
        tilt: aim.angle_of(Degrees(tilt)),
        roll: aim.angle_of(Degrees(roll)),
      },
    }
  }))
}

// Tries every pair.
fn plain_near_miss(reference: [Row], pass: [Row], tolerance: Int, allowance: Int) -> NearMiss? {
  var pairs = List<(Int, Int, Int, List<Int>)>()
  for frame, shot in pass {
    for number, wanted in reference {
      if [0, 1, 2].sum(at => (shot[at] - wanted[at]).pow(2)) > tolerance.pow(2) { continue }
      sizes = [3, 4, 5].map(at => ((shot[at] - wanted[at] + 180).floor_mod(360) - 180).abs())
      pairs.push((max(sizes[0], max(sizes[1], sizes[2])), frame, number, sizes))
    }
  }

  (largest, frame, number, sizes) = try pairs.min()
  if largest <= allowance { return none }

  beyond = Axis.all.filter(axis => sizes[Int(axis)] > allowance)
  turns = beyond.map(axis => Turn { axis, size: Degrees(sizes[Int(axis)]) })
  NearMiss { pair: Pair { number, frame }, turns }
}

type Small = Int where 0 <= it <= 4
type Count = Int where 1 <= it <= 120

// Rows that are scattered around a center. Whole numbers make for many ties.
data Cloud { count: Count, x: Small, pan: i16, tilt: i8, spreads: [Small; 6] }

fn Cloud.rows(self, seed: u64) -> List<Row> {
  var rng = random.new(seed)
  center = [Int(@x), 0, 0, Int(@pan), Int(@tilt), 0]
  List.filled_by(@count, _ => List.filled_by(6, at => {
    spread = if at < 3 { Int(@spreads[at]) } else { [0, 1, 5, 40, 180][@spreads[at]] }
    center[at] + rng.below(2 * spread + 1) - spread
  }))
}

test "the search finds the pair that trying them all finds" (
  key: Cloud,
  fill: Cloud,
  tolerance: Small,
  allowance: Small,
  seed: u64,
) {
  (logged, pass) = (key.rows(seed), fill.rows(seed +% 1))
  reference = Reference(track_of(logged), Length(tolerance), Degrees(allowance))
  expect find(reference, track_of(pass)) == plain_near_miss(logged, pass, tolerance, allowance)
}

test "a tie goes to the pass's lowest frame, and then to the reference's" {
  reference = Reference(track_of([20, 10, 0, 10].map(pan => [0, 0, 0, pan, 0, 0])), 0, 1)
  pass = track_of([90, 5, 25].map(pan => [0, 0, 0, pan, 0, 0]))
  expect find(reference, pass)?.pair == Pair { number: 1, frame: 1 }
}

test "a head may be half a turn out" {
  reference = Reference(track_of([[0, 0, 0, 0, 0, 0]]), 0, 179.999999)
  expect find(reference, track_of([[0, 0, 0, 0, 0, 180]]))?.turns
    == [Turn { axis: :roll, size: 180 }]
}
