// The path that the rig took in one pass, as its log recorded it.
import ./aim { Aim, Allowance, Axis, points_within }
import ./geometry { Position, Tolerance, lies_within }

// The bounds leave room to multiply a number by a speed.
pub type FrameNumber = Int where -1_000_000_000_000_000 < it < 1_000_000_000_000_000

pub data Sample { frame: FrameNumber, position: Position, aim: Aim = Aim {} }

// Angles are only compared if there's an allowance.
pub spec fn is_match(a: Sample, b: Sample, tolerance: Tolerance, allowance: Allowance?) -> Bool {
  lies_within(a.position, b.position, tolerance)
    and if allowance is some(allowed) { points_within(a.aim, b.aim, allowed) }
}

pub fn Sample.matches(self, other: Sample, tolerance: Tolerance, allowance: Allowance?) -> Bool {
  claim result == is_match(self, other, tolerance, allowance)

  if allowance is some(allowed) and not @aim.is_within(other.aim, allowed) { return false }
  @position.is_within(other.position, tolerance)
}

pub type Track {
  pub readonly samples: List<Sample>,
  pub readonly axes: List<Axis>,  // the angles that were read
}
  claim every i in 0..@samples.size {
    every j in 0..i { @samples[j].frame < @samples[i].frame }
  }

pub data RepeatedFrame { frame: FrameNumber }

// The samples may come in any order.
pub fn Track.new(take samples: List<Sample>, take axes: List<Axis> = []) -> Track {
  samples.sort_by(sample => sample.frame)
  for i in 1..samples.size {
    if samples[i - 1].frame >= samples[i].frame { fail RepeatedFrame { frame: samples[i].frame } }
  }

  Track { samples, axes }
}

pub spec fn Track.logs(self, frame: Int) -> Bool {
  any sample in @samples { sample.frame == frame }
}

// Says that some row fails to match the lowest-numbered row.
pub spec fn Track.moves_beyond(self, tolerance: Tolerance, allowance: Allowance?) -> Bool {
  any sample in @samples { not is_match(sample, @samples[0], tolerance, allowance) }
}

// The log has to have a row.
pub fn Track.nearest_in_range(self, frame: Int) -> Int {
  frame.clamp(@samples[0].frame, @samples[@samples.size - 1].frame)
}

// Returns none if the log has no row for the frame.
pub fn Track.sample_of(self, frame: Int) -> Sample? {
  claim if result is some(found) {
    any sample in @samples { sample.frame == frame and sample == found }
  }

  claim if result is none {
    every sample in @samples { sample.frame != frame }
  }

  sample = try @samples.get(@samples.partition_point(each => each.frame < frame))
  if sample.frame == frame { sample } else { none }
}
