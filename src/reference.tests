type Small = Int where -4 <= it <= 4
type Reach = Int where 0 <= it <= 4

fn position_at(place: (Small, Small, Small)) -> Position {
  Position { x: geometry.Length(place.0), y: geometry.Length(place.1), z: geometry.Length(place.2) }
}

test "the index finds what a plain search finds" (
  places: List<(Small, Small, Small)>,
  place: (Small, Small, Small),
  reach: Reach,
) {
  var samples = List<Sample>()
  for frame, each in places { samples.push(Sample { frame, position: position_at(each) }) }
  (position, tolerance) = (position_at(place), geometry.Length(reach))

  reference = Reference(Track(samples), tolerance)
  shot = Sample { frame: 0, position }
  found = reference.near(shot).sorted_by(sample => sample.frame)
  expect found == samples.filter(sample => sample.position.is_within(position, tolerance))
  expect reference.search_cost(shot) >= found.size
}

// A few steps from a quarter turn, and then perhaps a hair to either side.
type Nudge = Int where -1 <= it <= 1
data Bearing { quarters: Nudge, steps: Nudge, hairs: Nudge }
data Pose { x: Nudge, pan: Bearing, tilt: Bearing?, roll: Bearing? }

fn Bearing.angle(self, step: Allowance) -> Angle {
  aim.angle_of(aim.Degrees(90 * @quarters) + step * @steps + aim.Degrees.units(@hairs))
}

fn Pose.sample(self, frame: Int, step: Allowance) -> Sample {
  aimed = Aim {
    pan: @pan.angle(step),
    tilt: @tilt?.angle(step) else 0,
    roll: @roll?.angle(step) else 0,
  }

  Sample { frame, position: position_at((@x, 0, 0)), aim: aimed }
}

const allowances: List<Allowance> = [0, 0.000001, 0.7, 90, 100, 120.000001, 180]

test "with angles, the index finds what a plain search finds" (poses: List<Pose>, pose: Pose) {
  allowance = each(allowances)
  samples = List.filled_by(poses.size, frame => poses[frame].sample(frame, allowance))
  (reference, shot) = (Reference(Track(samples), 1, allowance), pose.sample(0, allowance))

  found = reference.near(shot).sorted_by(sample => sample.frame)
  expect found == samples.filter(sample => sample.matches(shot, 1, allowance))
  expect reference.search_cost(shot) >= found.size
}

test "the capped distance is within reach just when two samples match" (a: Pose, b: Pose) {
  (tolerance, allowance) = (geometry.Length(each(0, 1)), each(allowances))
  (shot, wanted) = (a.sample(0, allowance), b.sample(0, allowance))
  reference = Reference(Track([wanted]), tolerance, allowance)
  expect (reference.capped_distance(shot, wanted) <= reference.reach())
    == shot.matches(wanted, tolerance, allowance)
}
