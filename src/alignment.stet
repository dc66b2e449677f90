// Which frame of a pass belongs at each of the reference's numbers. It comes from the logs alone,
// so a missing file can't change it.
import ./timing { Direction, Pace }
import ./track { FrameNumber, Track }

pub data Pair { number: FrameNumber, frame: FrameNumber }

pub type Alignment { pub readonly pace: Pace, pub readonly pairs: List<Pair> }
  claim every i in 0..@pairs.size {
    every j in 0..i { comes_before(@pairs[j], @pairs[i], @pace.direction) }
  }

pub fn comes_before(a: Pair, b: Pair, direction: Direction) -> Bool {
  a.number < b.number and if direction is :forward { a.frame < b.frame } else { a.frame > b.frame }
}

// The search for the pairs isn't proved, so their order is checked here.
pub fn Alignment.new(pace: Pace, take pairs: List<Pair>) -> Alignment {
  for i in 1..pairs.size {
    if not comes_before(pairs[i - 1], pairs[i], pace.direction) { panic("pairs are out of order") }
  }

  Alignment { pace, pairs }
}

// Returns the reference's alignment, in which every frame keeps its number.
pub fn Alignment.with_itself(reference: Track) -> Alignment {
  pairs = reference.samples.map(sample => Pair { number: sample.frame, frame: sample.frame })
  Alignment(timing.same_pace, pairs)
}

// Returns none if the number is outside the part of the move that the pass covers.
pub fn Alignment.last_pair_up_to(self, number: Int) -> Pair? {
  claim (result is not none)
    == (@pairs.size > 0 and @pairs[0].number <= number <= @pairs[@pairs.size - 1].number)
  claim if result is some(found) {
    @pairs.has(found)
      and found.number <= number
      and every pair in @pairs { pair.number <= found.number or pair.number > number }
  }

  if number > (try @pairs.last()).number { return none }
  @pairs.get(@pairs.partition_point(pair => pair.number <= number) - 1)
}
