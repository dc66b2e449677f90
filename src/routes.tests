// Moves along x for tests, made of legs that each ease in and out as a rule. Time is counted in the
// reference's frames from the start of the first leg, and the rig stands still outside the legs.
import math { pi }
import random
import ./alignment { Pair }
import ./geometry { Position }
import ./moves { coordinate }
import ./track { Sample, Track }

// The first leg starts from 0. One that goes nowhere is a pause.
pub data Leg { to: F64, frames: Int }

pub type Handle = Int where 0 <= it <= 60

pub table Step | time: F64 {
  same         | 1.0
  double       | 2.0
  half         | 0.5
  back         | -1.0
  double_back  | -2.0
  half_back    | -0.5
}

// A pass over the legs. Its frames count from 0, and the camera doesn't count those that it drops.
pub data Filming {
  legs: List<Leg>,
  handles: (Handle, Handle) = (0, 0),  // how long it films the rig before and after the legs
  step: Step = :same,
  is_steady: Bool = false,  // the legs don't ease
  dropped: List<F64> = [],  // the times at which no frame was shot
  noise: F64 = 0.0,         // the standard deviation on each axis
  backlash: F64 = 0.0,      // how far the camera trails the drive, whichever way that goes
  seed: u64 = 1,
}

fn Filming.length(self) -> Int { @legs.sum(leg => leg.frames) }

fn Filming.place_at(self, time: F64) -> F64 {
  var place = 0.0, start = 0.0
  for leg in @legs {
    done = ((time - start) / F64(leg.frames)).clamp(0.0, 1.0)
    place += (leg.to - place) * if @is_steady { done } else { (1.0 - (pi * done).cos()) / 2.0 }
    start += F64(leg.frames)
  }

  place
}

// Returns when each frame was shot.
pub fn Filming.times(self) -> List<F64> {
  (first, last) = (F64(-@handles.0), F64(@length() + @handles.1))
  var times = List<F64>(), time = if @step.time > 0.0 { first } else { last }
  while first <= time <= last {
    if not @dropped.has(time) { times.push(time) }
    time += @step.time
  }

  times
}

pub fn Filming.samples(self) -> List<Sample> {
  var samples = List<Sample>(), rng = random.new(@seed)
  times = @times()
  var place = @place_at(times[0])
  for frame, time in times {
    driven = @place_at(time)
    place = place.clamp(driven - @backlash, driven + @backlash)
    position = Position {
      x: coordinate(place + @noise * rng.normal()),
      y: coordinate(@noise * rng.normal()),
      z: coordinate(@noise * rng.normal()),
    }

    samples.push(Sample { frame, position })
  }

  samples
}

pub fn Filming.track(self) -> Track { Track(@samples()) }

// Returns the pairs that were shot at the same time in the move.
pub fn Filming.true_pairs(self, reference: Filming) -> List<Pair> {
  times = @times()
  var pairs = List<Pair>()
  for number, time in reference.times() {
    if times.find(time) is some(frame) { pairs.push(Pair { number, frame }) }
  }

  pairs
}
