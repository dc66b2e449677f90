// Which frame of a pass belongs at each of the reference's numbers. It comes from the logs alone,
// so a missing file can't change it.
import ./timing { Direction, Pace }
import ./track { FrameNumber, Track }

pub data Pair { number: FrameNumber, frame: FrameNumber }

pub type Alignment { pub readonly pace: Pace, pub readonly pairs: List<Pair> }
  claim is_in_order(@pairs, @pace.direction)

// The pairs run wholly one way, and use no frame or number twice.
pub spec fn is_in_order(pairs: [Pair], direction: Direction) -> Bool {
  every i in 0..pairs.size {
    every j in 0..i { comes_before(pairs[j], pairs[i], direction) }
  }
}

pub fn comes_before(a: Pair, b: Pair, direction: Direction) -> Bool {
  a.number < b.number and if direction is :forward { a.frame < b.frame } else { a.frame > b.frame }
}

pub fn Alignment.new(pace: Pace, take pairs: List<Pair>) -> Alignment {
  proved require is_in_order(pairs, pace.direction)

  Alignment { pace, pairs }
}

pub spec fn Alignment.is_of(self, pass: Track, reference: Track) -> Bool {
  every pair in @pairs { pass.logs(pair.frame) and reference.logs(pair.number) }
}

// Returns the reference's alignment, in which every frame keeps its number.
pub fn Alignment.with_itself(reference: Track) -> Alignment {
  claim result.pace == timing.same_pace
  claim every pair: Pair {
    result.pairs.has(pair) == (pair.number == pair.frame and reference.logs(pair.frame))
  }

  pairs = reference.samples.map(sample => Pair { number: sample.frame, frame: sample.frame })
  Alignment(timing.same_pace, pairs)
}

// Returns none if the number is outside the part of the move that the pass covers.
pub fn Alignment.last_pair_up_to(self, number: Int) -> Pair? {
  claim (result is not none)
    == (@pairs.size > 0 and @pairs[0].number <= number <= @pairs[@pairs.size - 1].number)
  claim if result is some(found) {
    @pairs.has(found)
      and found.number <= number
      and every pair in @pairs { pair.number <= found.number or pair.number > number }
  }

  if number > (try @pairs.last()).number { return none }
  @pairs.get(@pairs.partition_point(pair => pair.number <= number) - 1)
}
