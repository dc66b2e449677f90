// The path that the rig took in one pass, as its log recorded it.
import ./aim { Aim, Axis }
import ./geometry { Position, Tolerance, lies_within }

// The bounds leave room to multiply a number by a speed.
pub type FrameNumber = Int where -1_000_000_000_000_000 < it < 1_000_000_000_000_000

pub data Sample { frame: FrameNumber, position: Position, aim: Aim = Aim {} }

pub type Track {
  pub readonly samples: List<Sample>,
  pub readonly axes: List<Axis>,  // the angles that were read
}
  claim every i in 0..@samples.size {
    every j in 0..i { @samples[j].frame < @samples[i].frame }
  }

pub data RepeatedFrame { frame: FrameNumber }

// The samples may come in any order.
pub fn Track.new(take samples: List<Sample>, take axes: List<Axis> = []) -> Track {
  samples.sort_by(sample => sample.frame)
  for i in 1..samples.size {
    if samples[i - 1].frame >= samples[i].frame { fail RepeatedFrame { frame: samples[i].frame } }
  }

  Track { samples, axes }
}

pub spec fn Track.logs(self, frame: Int) -> Bool {
  any sample in @samples { sample.frame == frame }
}

// Says that some position is farther than the tolerance from that of the lowest-numbered row.
pub spec fn Track.moves_beyond(self, tolerance: Tolerance) -> Bool {
  any sample in @samples {
    not lies_within(sample.position, @samples[0].position, tolerance)
  }
}

// Returns none if the log has no row for the frame.
pub fn Track.position_of(self, frame: Int) -> Position? {
  claim if result is some(position) {
    any sample in @samples { sample.frame == frame and sample.position == position }
  }

  claim if result is none {
    every sample in @samples { sample.frame != frame }
  }

  sample = try @samples.get(@samples.partition_point(each => each.frame < frame))
  if sample.frame == frame { sample.position } else { none }
}
