// Camera moves for tests. Time is counted in the reference's frames, and a move runs from 0 to 120.
import math { pi }
import random
import ./geometry { Coordinate, Length, Position }
import ./track { Sample, Track }

pub type Move =
  | dolly         // a straight line at 5 units a frame, which never stops
  | creep         // the same at 0.05 units a frame
  | crane         // a curve that eases in and out, and stands still before and after
  | orbit         // a circle that eases in and out, and ends where it began
  | out_and_back  // a line that's the same in both directions

pub fn Move.place_at(self, time: F64) -> (F64, F64, F64) {
  eased = (1.0 - (pi * time.clamp(0.0, 120.0) / 120.0).cos()) / 2.0
  match self {
    :dolly => (3.0 * time, 4.0 * time, 0.0)
    :creep => (0.03 * time, 0.04 * time, 0.0)
    :crane => (500.0 * eased, 200.0 * eased * eased, 80.0 * (3.0 * eased).sin())
    :orbit => (100.0 * (2.0 * pi * eased).cos(), 100.0 * (2.0 * pi * eased).sin(), 50.0)
    :out_and_back => (300.0 * (pi * eased).sin(), 0.0, 0.0)
  }
}

// A pass whose frame `first_frame` is shot at `start`, and each later one `step` after the last.
pub data Take {
  move: Move,
  start: F64 = 0.0,
  step: F64 = 1.0,
  count: Int = 121,
  first_frame: Int = 0,
  noise: F64 = 0.0,  // the standard deviation on each axis
  seed: u64 = 1,
}

pub fn Take.time_of(self, frame: Int) -> F64 { @start + @step * F64(frame - @first_frame) }

pub fn Take.samples(self) -> List<Sample> {
  var samples = List<Sample>(), rng = random.new(@seed)
  for frame in @first_frame..@first_frame + @count {
    (x, y, z) = @move.place_at(@time_of(frame))
    position = Position {
      x: coordinate(x + @noise * rng.normal()),
      y: coordinate(y + @noise * rng.normal()),
      z: coordinate(z + @noise * rng.normal()),
    }

    samples.push(Sample { frame, position })
  }

  samples
}

pub fn Take.track(self) -> Track { Track(@samples()) }

pub fn coordinate(value: F64) -> Coordinate {
  Length.from_float(value, :half_even) else panic("test moves are small")
}
