// Compares two ways to pair a pass's frames with the reference's.
part of fit

// A reading starts from a timing, and may slip from that. Its pairs are in the pass's order, and
// its votes are those that agree with them.
data Reading {
  start: Timing,
  pairs: List<Pair>,
  votes: List<Vote>,
  walked: Alignment? = none,  // what the walk found, if the timing has been followed
}

fn Vote.pair(self) -> Pair { Pair { number: @number, frame: @sample.frame } }

fn unslipped(start: Timing, votes: [Vote]) -> Reading {
  in_favor = votes_for(start, votes)
  Reading { start, pairs: in_favor.map(vote => vote.pair()), votes: in_favor }
}

fn followed(start: Timing, votes: [Vote], reference: Reference, pass: Track) -> Reading {
  walked = walk.follow_both_ways(reference, pass, start, anchor_of(start, votes))
  pairs = walked.pairs.sorted_by(pair => pair.frame)
  paired = Set.of(pairs)
  Reading { start, pairs, votes: votes.filter(vote => paired.has(vote.pair())), walked }
}

fn Reading.score(self) -> F64 { @votes.sum(vote => vote.score) }

fn Reading.slips(self) -> Int { @pairs.chunks_by(pair => @timing_of(pair)).size - 1 }

fn Reading.timing_of(self, pair: Pair) -> Timing {
  Timing { pace: @start.pace, offset: @start.pace.offset_between(pair.frame, pair.number) }
}

// A frame that has no pair may go by the timing on either side of it.
fn Reading.timings_at(self, frame: Int) -> List<Timing> {
  before = @pairs.partition_point(pair => pair.frame <= frame) - 1
  after = @pairs.partition_point(pair => pair.frame < frame)
  @pairs[max(before, 0)..min(after + 1, @pairs.size)].map(pair => @timing_of(pair))
}

fn Reading.miss_of(self, shot: Sample, reference: Reference) -> F64 {
  misses = @timings_at(shot.frame).map(tried => reference.miss_of(shot, tried) else 0.0)
  misses.min() else panic("a reading has a pair")
}

fn Reading.is_as_good_as(self, best: Reading, reference: Reference) -> Bool {
  // In a coarse log a few exact matches can swing the score, but not the mean distance.
  is_as_near = mean_distance(@votes) <= 1.5 * mean_distance(best.votes)
  least_part = if is_as_near { 0.6 } else { 0.8 }
  @score() >= least_part * best.score() and not best.covers_more_than(self, reference)
}

// Under a wide tolerance a false reading may miss little, but the true one fits more closely.
fn Reading.is_better_than(self, other: Reading, reference: Reference) -> Bool {
  if @covers_more_than(other, reference) { return true }
  if @score() <= other.score() or not @is_nearer_than(other, reference) { return false }

  (pace, other_pace) = (@start.pace, other.start.pace)
  if pace == other_pace {
    // If it slips to the other's timing, the rig may just have trailed for a part of the move.
    return @votes.size >= other.votes.size and @pairs.all(pair => @timing_of(pair) != other.start)
  }

  // Noise mustn't choose a mirror, and with enough slips a retraced path fits at any speed.
  is_suspect = pace.speed == other_pace.speed
    or (pace.direction != other_pace.direction and @slips() > other.slips() + 1)
  not is_suspect and not other.covers_more_than(self, reference)
}

// The other is scored on the same frames, even those that it doesn't land.
fn Reading.is_nearer_than(self, other: Reading, reference: Reference) -> Bool {
  reach = reference.reach()
  @score()
    > 1.2 * @votes.sum(vote => {
      vote.share * closeness(min(other.miss_of(vote.sample, reference), reach), reach)
    })
}

fn mean_distance(votes: [Vote]) -> F64 {
  votes.sum(vote => vote.share * vote.distance) / votes.sum(vote => vote.share)
}

// Returns true if the frames that tell the two readings apart are mostly on this one's side.
fn Reading.covers_more_than(self, other: Reading, reference: Reference) -> Bool {
  wins = share_missed(@votes, other, reference)
  losses = share_missed(other.votes, self, reference)
  wins >= 2.0 * losses + 1.0
}

// Returns the share of the votes whose frames a rival reading misses by more than the rig's noise.
fn share_missed(votes: [Vote], rival: Reading, reference: Reference) -> F64 {
  far = reference.reach() + 4.0 * mean_distance(votes)
  votes.filter(vote => rival.miss_of(vote.sample, reference) > far).sum(vote => vote.share)
}
