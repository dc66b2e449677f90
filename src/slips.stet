// Finds where a walk's timing has slipped, and refuses what only looks like a slip.
part of walk

// Returns a new timing if the next few frames all miss, and fit much better somewhere else.
fn Walk.slip_at(self, ahead: [Sample]) -> Timing? {
  claim if result is some(found) { found.pace == @timing.pace }

  miss = try @least_miss(ahead, @limit.distance)

  // A search in a rest is slow, so a flicker is ruled out before it.
  if @is_flicker(ahead, miss) { return none }

  slip = try @find_slip(ahead, miss)
  is_refused = @slips_back_soon(ahead, slip)
    or @loses_first_frame(ahead, slip.timing)
    or @comes_back(ahead, slip.timing)
    or @is_sway(ahead, slip.timing, miss)
  if is_refused { none } else { slip.timing }
}

// Returns the least distance of the next few frames, or none unless they're all beyond the limit.
fn Walk.least_miss(self, ahead: [Sample], limit: F64) -> F64? {
  least = try @suspect_distances(ahead, @timing)?.min()
  if least > limit { least } else { none }
}

data Slip {
  timing: Timing,
  close_enough: F64,  // Any timing that's this close may be the true one.
  least_size: Int,    // the size of the smallest likely slip, which may not be this one
}

// The size is how far the offset would change, either way.
data Candidate { timing: Timing, size: Int, worst_distance: F64 }

// Returns the best of the timings that would at least halve the miss.
fn Walk.find_slip(self, ahead: [Sample], miss: F64) -> Slip? {
  claim if result is some(found) { found.timing.pace == @timing.pace }

  var candidates = @candidates(ahead, min(miss / 2.0, @reference.reach()))

  // A move that repeats itself fits a whole turn further on too, and noise mustn't choose that.
  close_enough = max(@limit.distance, min(miss / 4.0, @reference.reach()))
  least_size = (try likeliest(candidates, close_enough)).size
  candidates.retain(candidate => candidate.size <= 2 * least_size)

  Slip { timing: (try likeliest(candidates, close_enough: 0.0)).timing, close_enough, least_size }
}

// Where the rig stands still, many fit about as well, and the smallest slip is the likeliest.
fn likeliest(candidates: [Candidate], close_enough: F64) -> Candidate? {
  best = try candidates.map(candidate => candidate.worst_distance).min()
  likely = candidates.filter(candidate => candidate.worst_distance <= max(2.0 * best, close_enough))
  likely.min_by(candidate => candidate.size)
}

// Returns the timings under which the next few frames are all within the distance.
fn Walk.candidates(self, ahead: [Sample], max_distance: F64) -> List<Candidate> {
  claim every candidate in result { candidate.timing.pace == @timing.pace }

  pace = @timing.pace
  var found = List<Candidate>()

  // One of these frames lands, whatever the offset.
  for sample in ahead.first_items(pace.speed.frames) {
    for neighbor in @reference.near(sample) {
      if not @is_beyond(neighbor.frame, @settled) { continue }
      if @reference.capped_distance(neighbor, sample) > max_distance { continue }

      slipped = Timing { pace, offset: pace.offset_between(sample.frame, neighbor.frame) }
      worst_distance = @worst_distance(ahead, slipped) else continue
      if worst_distance <= max_distance {
        size = (slipped.offset - @timing.offset).abs()
        found.push(Candidate { timing: slipped, size, worst_distance })
      }
    }
  }

  found
}

// Few of a slower pass's frames land, and a knock or another drop may come before enough have. So
// the frames in between can speak for a timing too, though they have to fit twice as well.
fn Walk.worst_distance(self, ahead: [Sample], tried: Timing) -> F64? {
  landed = try @suspect_distances(ahead, tried)?.max()
  if tried.pace.speed.frames == 1 { return landed }

  next = ahead.first_items(max(frames_to_suspect, tried.pace.speed.frames))
  misses = next.map(sample => @reference.miss_of(sample, tried) else F64.infinity())
  min(landed, 2.0 * try misses.max())
}

// Returns none if too few frames land to tell.
fn Walk.suspect_distances(self, ahead: [Sample], tried: Timing) -> List<F64>? {
  distances = next_distances(ahead, tried, @reference, frames_to_suspect)
  if distances.size == frames_to_suspect { distances } else { none }
}

const longest_reference_drop = 50  // in frames, as far as `slips_back_soon` looks

// A frame that the reference dropped may match a whole turn further on. Returns true if leaving out
// the next few frames takes a much smaller slip than that.
fn Walk.slips_back_soon(self, ahead: [Sample], slip: Slip) -> Bool {
  most = min(slip.least_size / @timing.pace.speed.numbers / 2, longest_reference_drop)
  for left_out in 1..min(most, ahead.size) {
    rest = ahead[left_out..]

    // Once the rig stands still, any slip fits.
    if @least_miss(rest, slip.close_enough) is none { break }
    for candidate in @candidates(rest, slip.close_enough) {
      is_back = @is_beyond(@timing.offset, candidate.timing.offset)
      if is_back and 2 * candidate.size < slip.least_size { return true }
    }
  }

  false
}

// A slower pass's last frame before a drop may not land under the slip, and mustn't be lost to it.
// Returns true if the first frame fits better without the slip.
fn Walk.loses_first_frame(self, ahead: [Sample], slipped: Timing) -> Bool {
  first = landing_of(ahead[0], @timing, @reference) else return false
  @reference.miss_of(ahead[0], slipped) is some(miss) and miss > first.distance
}

const longest_push = 50  // A slip lasts, whereas a rig that was pushed is back within these frames.

// Returns true if a run of frames soon misses under the slip, and fits much better without it.
fn Walk.comes_back(self, ahead: [Sample], slipped: Timing) -> Bool {
  unslipped = next_distances(ahead, @timing, @reference, longest_push)
  var run = 0
  for at, distance in next_distances(ahead, slipped, @reference, unslipped.size) {
    run = if distance > @limit.distance and unslipped[at] <= distance / 2.0 { run + 1 } else { 0 }
    if run == frames_to_suspect { return true }
  }

  false
}
