// A reading is one way to pair a pass's frames with the reference's. This makes and compares them.
part of fit

// A reading starts from a timing, and may slip from that. Its pairs are in the pass's order, and
// its votes are those that agree with them.
data Reading {
  start: Timing,
  pairs: List<Pair>,
  votes: List<Vote>,
  walked: Alignment? = none,  // what the walk found, if the timing has been followed
}

// Says that if the reading has been followed, it pairs only frames that this search's logs have.
spec fn Search.logs(self, reading: Reading) -> Bool {
  if reading.walked is some(found) { found.is_of(@pass, @reference.track) }
}

// Returns the reading that keeps to one timing all along.
fn Search.unslipped(self, start: Timing) -> Reading {
  in_favor = votes_for(start, @votes)
  Reading { start, pairs: in_favor.map(vote => vote.pair()), votes: in_favor }
}

// Returns the reading that slips wherever the walk finds that it has to.
fn Search.followed(self, start: Timing) -> Reading {
  claim @logs(result)

  walked = walk.follow_both_ways(@reference, @pass, start, anchor_of(start, @votes))
  pairs = walked.pairs.sorted_by(pair => pair.frame)
  paired = Set.of(pairs)
  Reading { start, pairs, votes: @votes.filter(vote => paired.has(vote.pair())), walked }
}

fn Reading.score(self) -> F64 { @votes.sum(vote => vote.score) }

fn Reading.slips(self) -> Int { @pairs.chunks_by(pair => @timing_of(pair)).size - 1 }

fn Reading.timing_of(self, pair: Pair) -> Timing {
  Timing { pace: @start.pace, offset: @start.pace.offset_between(pair.frame, pair.number) }
}

// A frame that has no pair may go by the timing on either side of it.
fn Reading.timings_at(self, frame: Int) -> List<Timing> {
  before = @pairs.partition_point(pair => pair.frame <= frame) - 1
  after = @pairs.partition_point(pair => pair.frame < frame)
  @pairs[max(before, 0)..min(after + 1, @pairs.size)].map(pair => @timing_of(pair))
}

fn Reading.miss_of(self, shot: Sample, reference: Reference) -> F64 {
  misses = @timings_at(shot.frame).map(tried => reference.miss_of(shot, tried) else 0.0)
  misses.min() else panic("a reading has a pair")
}

// In a coarse log a few exact matches can swing the score, but not the mean distance. So a reading
// ties with less of the other's score if its mean distance is within this many times the other's.
const similar_distance_ratio = 1.5
const part_to_tie = 0.8
const part_to_tie_at_similar_distance = 0.6

// Returns true if no more than noise may have put the other ahead.
fn Reading.nearly_ties(self, best: Reading, reference: Reference) -> Bool {
  is_similar = mean_distance(@votes) <= similar_distance_ratio * mean_distance(best.votes)
  least_part = if is_similar { part_to_tie_at_similar_distance } else { part_to_tie }
  @slips() <= best.slips()
    and @score() >= least_part * best.score()
    and not best.wins_disputed_frames(self, reference)
}

// Returns true if this reading should take the place of the best so far. Under a wide tolerance a
// false reading may miss little, so fitting more closely can be enough.
fn Reading.unseats(self, holder: Reading, reference: Reference) -> Bool {
  if @wins_disputed_frames(holder, reference) { return true }
  if @score() <= holder.score() or not @outscores_on_own_frames(holder, reference) { return false }

  (pace, held_pace) = (@start.pace, holder.start.pace)
  if pace == held_pace {
    // If it slips to the holder's timing, the rig may just have trailed for a part of the move.
    return @votes.size >= holder.votes.size and @pairs.all(pair => @timing_of(pair) != holder.start)
  }

  // Noise mustn't choose a mirror, and with enough slips a retraced path fits at any speed.
  is_suspect = pace.speed == held_pace.speed
    or (pace.direction != held_pace.direction and @slips() > holder.slips() + 1)
  not is_suspect and not holder.wins_disputed_frames(self, reference)
}

const clear_score_ratio = 1.2

// The other is scored on this reading's frames, even those that it doesn't land.
fn Reading.outscores_on_own_frames(self, other: Reading, reference: Reference) -> Bool {
  reach = reference.reach()
  other_score = @votes.sum(vote => {
    vote.share * closeness(min(other.miss_of(vote.sample, reference), reach), reach)
  })

  @score() > clear_score_ratio * other_score
}

// To win the disputed frames takes this many for each one that's lost, and this many more.
const wins_per_loss = 2.0
const least_lead = 1.0

// A frame is disputed if one reading matches it and the other misses it. Returns true if those are
// mostly on this one's side.
fn Reading.wins_disputed_frames(self, other: Reading, reference: Reference) -> Bool {
  wins = share_missed(@votes, other, reference)
  losses = share_missed(other.votes, self, reference)
  wins >= wins_per_loss * losses + least_lead
}

// The rig's noise is taken to reach this many times the mean distance.
const noise_per_mean_distance = 4.0

// Returns the share of the votes whose frames a rival reading misses by more than the rig's noise.
fn share_missed(votes: [Vote], rival: Reading, reference: Reference) -> F64 {
  far = reference.reach() + noise_per_mean_distance * mean_distance(votes)
  votes.filter(vote => rival.miss_of(vote.sample, reference) > far).sum(vote => vote.share)
}

fn mean_distance(votes: [Vote]) -> F64 {
  votes.sum(vote => vote.share * vote.distance) / votes.sum(vote => vote.share)
}
