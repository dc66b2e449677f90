// Films camera moves for tests. Time is counted in the reference's frames, from the move's start.
import math { pi }
import random
import ./alignment { Pair }
import ./geometry { Coordinate, Length, Position }
import ./track { Sample, Track }

// A stretch along x. The first leg starts from 0, and one that goes nowhere is a pause.
pub data Leg { to: F64, frames: Int }

pub type Move =
  | dolly              // a straight line at 5 units a frame, which never stops
  | creep              // the same at 0.05 units a frame
  | crane              // a curve that eases in and out, and stands still before and after
  | orbit              // a circle that eases in and out, and ends where it began
  | out_and_back       // a line that's the same in both directions
  | eased(List<Leg>)   // legs that each ease in and out, with a stop before and after them
  | steady(List<Leg>)  // the same, with no easing

// These are the moves that have no legs. Each lasts 120 frames.
pub type StockMove = Move where it is :dolly | :creep | :crane | :orbit | :out_and_back

fn Move.length(self) -> Int {
  if self is :eased(legs) | :steady(legs) { legs.sum(leg => leg.frames) } else { 120 }
}

fn Move.place_at(self, time: F64) -> (F64, F64, F64) {
  eased = (1.0 - (pi * time.clamp(0.0, 120.0) / 120.0).cos()) / 2.0
  match self {
    :dolly => (3.0 * time, 4.0 * time, 0.0)
    :creep => (0.03 * time, 0.04 * time, 0.0)
    :crane => (500.0 * eased, 200.0 * eased * eased, 80.0 * (3.0 * eased).sin())
    :orbit => (100.0 * (2.0 * pi * eased).cos(), 100.0 * (2.0 * pi * eased).sin(), 50.0)
    :out_and_back => (300.0 * (pi * eased).sin(), 0.0, 0.0)
    :eased(legs) => (place_along(legs, time, done => (1.0 - (pi * done).cos()) / 2.0), 0.0, 0.0)
    :steady(legs) => (place_along(legs, time, done => done), 0.0, 0.0)
  }
}

// `progress` turns the part of a leg's time that has passed into the part of its way.
fn place_along(legs: [Leg], time: F64, progress: fn(F64) -> F64) -> F64 {
  var place = 0.0, start = 0.0
  for leg in legs {
    place += (leg.to - place) * progress(((time - start) / F64(leg.frames)).clamp(0.0, 1.0))
    start += F64(leg.frames)
  }

  place
}

// A pass of `count` shots. Shot 0 is at `start`, and each later one is `step` after the last. The
// camera numbers its frames from `first_frame`, and doesn't count the shots that it drops.
pub data Take {
  move: Move,
  start: F64 = 0.0,
  step: F64 = 1.0,
  count: Int = 121,
  first_frame: Int = 0,
  dropped: List<Int> = [],  // the shots that have no frame
  noise: F64 = 0.0,         // the standard deviation on each axis
  backlash: F64 = 0.0,      // how far the camera trails the drive in x, whichever way that goes
  seed: u64 = 1,
}

pub table Step | time: F64 {
  same         | 1.0
  double       | 2.0
  half         | 0.5
  back         | -1.0
  double_back  | -2.0
  half_back    | -0.5
}

pub type Handle = Int where 0 <= it <= 60

// How long a take films the rig before the move, and how long after it.
pub type Handles = (Handle, Handle)

// Returns a take of the whole move.
pub fn film(
  take move: Move,
  step: Step = :same,
  handles: Handles = (0, 0),
  noise: F64 = 0.0,
  backlash: F64 = 0.0,
  seed: u64 = 1,
) -> Take {
  (first, last) = (F64(-handles.0), F64(move.length() + handles.1))
  steps = ((last - first) / step.time.abs()).floor().to_int() else panic("test moves are short")
  start = if step.time > 0.0 { first } else { last }
  Take { move, start, step: step.time, count: steps + 1, noise, backlash, seed }
}

// Returns the take with a run of shots dropped.
pub fn Take.dropping(self, first: Int, count: Size = 1) -> Take {
  Take { ..self, dropped: @dropped + List.filled_by(count, at => first + at) }
}

pub fn Take.time_of_shot(self, shot: Int) -> F64 { @start + @step * F64(shot) }

// Returns when each frame was shot.
pub fn Take.times(self) -> List<F64> {
  shots = List.filled_by(@count, shot => Int(shot)).filter(shot => not @dropped.has(shot))
  shots.map(shot => @time_of_shot(shot))
}

pub fn Take.samples(self) -> List<Sample> {
  var samples = List<Sample>(), rng = random.new(@seed), x = @move.place_at(@start).0
  for shot in 0..@count {
    (driven_x, y, z) = @move.place_at(@time_of_shot(shot))
    x = x.clamp(driven_x - @backlash, driven_x + @backlash)
    position = Position {
      x: coordinate(x + @noise * rng.normal()),
      y: coordinate(y + @noise * rng.normal()),
      z: coordinate(z + @noise * rng.normal()),
    }

    // A dropped shot has its noise too, so that a drop changes no other frame's.
    if @dropped.has(shot) { continue }
    samples.push(Sample { frame: @first_frame + samples.size, position })
  }

  samples
}

pub fn Take.track(self) -> Track { Track(@samples()) }

// Returns the pairs that were shot at the same time in the move.
pub fn Take.true_pairs(self, reference: Take) -> List<Pair> {
  times = @times()
  var pairs = List<Pair>()
  for index, time in reference.times() {
    at = times.find(time) else continue
    pairs.push(Pair { number: reference.first_frame + index, frame: @first_frame + at })
  }

  pairs
}

pub fn coordinate(value: F64) -> Coordinate {
  Length.from_float(value, :half_even) else panic("test moves are small")
}
