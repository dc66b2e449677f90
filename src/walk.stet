// Follows a timing along a pass, and pairs its frames with the reference's.
//
// One timing usually holds for the whole pass. But a camera that drops a frame may not count it,
// and then the timing slips: every later frame is further along than its number says. So this walks
// outward from a frame where the timing is known to hold, and changes its offset where it has to.
part slips, rests

import ./alignment { Alignment, Pair, is_in_order }
import ./misses { MissLimit, frames_of_history, frames_to_suspect }
import ./reference { Reference }
import ./timing { Direction, Timing }
import ./track { FrameNumber, Sample, Track }

// The timing may not hold all along the pass, but it has to at the anchor.
pub fn follow_both_ways(
  reference: Reference,
  pass: Track,
  start: Timing,
  anchor: FrameNumber,
) -> Alignment {
  claim result.is_of(pass, reference.track)

  at = pass.samples.partition_point(sample => sample.frame < anchor)
  (onward, back) = (pass.samples[at..], pass.samples[..at + 1].reversed())
  (rising, falling) = match start.pace.direction {
    :forward => (onward, back[..])
    :backward => (back[..], onward)
  }

  // Both walks begin with the anchor.
  lower = follow(reference, start, ahead: falling, behind: rising, heading: :backward)
  higher = follow(reference, start, ahead: rising, behind: falling, heading: :forward)
  Alignment(start.pace, lower.reversed() + higher[1..])
}

// The number that a timing gives a frame, and how far the frame is from that number's sample.
data Landing { sample: Sample, number: Int, distance: F64 }

type Walk {
  reference: read Reference,
  heading: Direction,  // forward if the reference's numbers rise along the walk
  timing: Timing,
  landings: List<Landing>,
  limit: MissLimit,
  settled: Int,  // the last number that was matched well, which no slip may go back over
}
  claim every landing in @landings { @reference.track.logs(landing.number) }

  // The anchor comes first, and both the numbers and the frames go one way from it.
  claim @landings.size > 0 and not is_past(@landings[0].number, @settled, @heading)
  claim every i in 0..@landings.size {
    every j in 0..i {
      is_past(@landings[i].number, @landings[j].number, @heading)
        and is_next(@landings[i].sample, @landings[j].sample, @timing, @heading)
    }
  }

spec fn is_past(number: Int, other: Int, heading: Direction) -> Bool {
  if heading is :forward { number > other } else { number < other }
}

// Says that a walk reaches the sample after the other.
spec fn is_next(sample: Sample, other: Sample, followed: Timing, heading: Direction) -> Bool {
  if heading == followed.pace.direction {
    sample.frame > other.frame
  } else {
    sample.frame < other.frame
  }
}

fn follow(
  reference: Reference,
  start: Timing,
  ahead: [Sample],
  behind: [Sample],
  heading: Direction,
) -> List<Pair> {
  proved require every i in 0..ahead.size {
    every j in 0..i { is_next(ahead[i], ahead[j], start, heading) }
  }

  claim result.size > 0
    and result[0].frame == ahead[0].frame
    and start.number_of(ahead[0].frame) == result[0].number
  claim every pair in result {
    reference.track.logs(pair.number) and any sample in ahead { sample.frame == pair.frame }
  }

  claim is_in_order(
    if heading is :forward { result } else { result.reversed() },
    start.pace.direction,
  )

  anchor = landing_of(ahead[0], start, reference) else panic("the anchor voted for the timing")
  history = next_distances(behind, start, reference, frames_of_history).reversed()
  var walk = Walk {
    reference,
    heading,
    timing: start,
    landings: [anchor],
    limit: MissLimit(history, reference),
    settled: anchor.number,
  }

  for at in 1..ahead.size {
    invariant walk.heading == heading and walk.timing.pace == start.pace
    invariant identical(walk.reference, reference) and identical(walk.landings[0], anchor)
    invariant every landing in walk.landings { ahead.has(landing.sample) }

    // No landing is past the last frame that was placed, so the next one comes after them all.
    invariant every landing in walk.landings {
      not is_next(landing.sample, ahead[at - 1], start, heading)
    }

    walk.step(ahead[at..])
  }

  walk.landings.map(landing => Pair { number: landing.number, frame: landing.sample.frame })
}

// Places the first of the frames that are ahead.
fn Walk.step(edit self, ahead: [Sample]) {
  proved require ahead.size > 0
    and every landing in @landings { is_next(ahead[0], landing.sample, @timing, @heading) }
  claim @heading == old @heading and @timing.pace == old @timing.pace
  claim identical(@reference, old @reference) and identical(@landings[0], old @landings[0])
  claim every landing in @landings {
    landing.sample == ahead[0] or any before in old @landings { before.sample == landing.sample }
  }

  @limit.move_to(ahead, @timing.pace.speed, @reference)
  if @slip_at(ahead) is some(slipped) { @slip_to(slipped) }

  landing = landing_of(ahead[0], @timing, @reference) else return

  // A slip is found from one of the next few frames. If rows are missing, those before it may land
  // too, on numbers that are taken.
  if not @is_beyond(landing.number, @settled) { return }

  // After a slip back, this frame takes the place of those that had missed.
  while @landings.last() is some(last) and not @is_beyond(landing.number, last.number) {
    _ = @landings.pop()
  }

  @landings.push(landing)
  @limit.record(landing.distance)
  if landing.distance <= @limit.distance { @settled = landing.number }
}

fn Walk.is_beyond(self, number: Int, other: Int) -> Bool {
  if @heading is :forward { number > other } else { number < other }
}

// A drop in a slow stretch is only noticed once the rig speeds up, so this also moves the latest
// frames on, for as long as they fit better there. The anchor stays, since the other walk has it.
fn Walk.slip_to(edit self, slipped: Timing) {
  proved require slipped.pace == @timing.pace
  claim @heading == old @heading and @timing == slipped
  claim identical(@reference, old @reference) and identical(@landings[0], old @landings[0])
  claim @landings.size == old @landings.size
    and every i, landing in @landings { landing.sample == (old @landings)[i].sample }

  @timing = slipped
  for at in reverse 1..@landings.size {
    invariant at == @landings.size
      or slipped.number_of(@landings[at].sample.frame) == @landings[at].number

    before = @landings[at]
    moved = landing_of(before.sample, slipped, @reference) else break
    if moved.distance >= before.distance or not @is_beyond(moved.number, before.number) { break }
    @landings[at] = moved
  }
}

fn landing_of(sample: Sample, tried: Timing, reference: Reference) -> Landing? {
  number = try tried.number_of(sample.frame)
  distance = reference.capped_distance(sample, try reference.track.sample_of(number))
  Landing { sample, number, distance }
}

// Returns the first `count` frames that land, or fewer if most don't.
fn next_landings(
  samples: [Sample],
  tried: Timing,
  reference: Reference,
  count: Size,
) -> List<Landing> {
  var landings = List<Landing>()
  for sample in samples.first_items(2 * count * tried.pace.speed.frames) {
    if landings.size == count { break }
    if landing_of(sample, tried, reference) is some(landing) { landings.push(landing) }
  }

  landings
}

fn next_distances(
  samples: [Sample],
  tried: Timing,
  reference: Reference,
  count: Size,
) -> List<F64> {
  next_landings(samples, tried, reference, count).map(landing => landing.distance)
}
