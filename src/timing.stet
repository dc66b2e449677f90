// How a pass's frame numbers translate into the reference's.

pub table Direction | sign: Int {
  forward           | 1
  backward          | -1
}

const max_speed_term = 10

type SpeedTerm = Int where 1 <= it <= max_speed_term

// A pass covers `numbers` of the reference's frames in `frames` of its own, so double speed is 2
// in 1. The ratio is in its lowest terms.
pub data Speed { numbers: SpeedTerm, frames: SpeedTerm }

pub fn Speed.text(self) -> Text {
  if @frames == 1 { "{@numbers}" } else { "{@numbers}/{@frames}" }
}

// Returns every speed that a pass is tried at, simplest first.
pub fn speeds() -> List<Speed> {
  var all = List<Speed>()
  for frames in 1..=max_speed_term {
    for numbers in 1..=max_speed_term {
      if numbers.gcd(frames) == 1 { all.push(Speed { numbers, frames }) }
    }
  }

  all.sorted_by(speed => speed.numbers * speed.frames)
}

pub data Pace { direction: Direction, speed: Speed }

// Returns true if this is a plain speed, such as 2 or 1/3, and the other is a less simple one that
// drops could make of it. Losing two frames in five makes a pass seem 5/3 as fast.
pub fn Pace.may_pass_for(self, other: Pace) -> Bool {
  (plain, seen) = (@speed, other.speed)
  (a, b) = (plain.numbers * seen.frames, plain.frames * seen.numbers)
  @direction == other.direction
    and min(plain.numbers, plain.frames) == 1
    and plain.numbers * plain.frames < seen.numbers * seen.frames
    and 3 * max(a, b) <= 5 * min(a, b)
}

pub const same_pace = Pace { direction: :forward, speed: Speed { numbers: 1, frames: 1 } }

// Time is counted in ticks, so that a frame of either pass lasts a whole number of them. The offset
// is how many ticks the reference's count is ahead of the pass's.
pub data Timing { pace: Pace, offset: Int }

// Returns the offset at which this frame of the pass lands on this number of the reference.
pub fn Pace.offset_between(self, frame: Int, number: Int) -> Int {
  number * @speed.frames - @ticks_at(frame)
}

fn Pace.ticks_at(self, frame: Int) -> Int { @direction.sign * frame * @speed.numbers }

// Returns none if the frame falls between two of the reference's, as some of a slower pass's do.
pub fn Timing.number_of(self, frame: Int) -> Int? {
  claim if result is some(number) { @pace.offset_between(frame, number) == @offset }

  ticks = @pace.ticks_at(frame) + @offset
  if ticks % @pace.speed.frames == 0 { ticks / @pace.speed.frames } else { none }
}

// Returns the number at or before the frame, and how far on it is toward the next, from 0 to 1.
pub fn Timing.place_of(self, frame: Int) -> (Int, F64) {
  (ticks, per_number) = (@pace.ticks_at(frame) + @offset, @pace.speed.frames)
  (ticks.floor_div(per_number), F64(ticks.floor_mod(per_number)) / F64(per_number))
}
