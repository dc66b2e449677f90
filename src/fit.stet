// Finds the one timing that best explains a pass's log.
//
// Each pair of a pass's frame and a reference frame that match is a vote. At any pace it's a vote
// for exactly one offset, and the true timing collects one from every frame.
import cores
import random
import ./reference { Reference }
import ./timing { Direction, Pace, Timing }
import ./track { FrameNumber, Sample, Track }
import ./geometry

// A frame's votes share one unit of `share`. A long stop therefore counts as much as one frame of
// the move, and can't outvote it. `score` is the share, scaled up for a close match.
data Vote { sample: Sample, number: FrameNumber, distance: F64, share: F64, score: F64 }

data Tally { timing: Timing, share: F64 = 0.0, score: F64 = 0.0 }

// The timing may not hold all along the pass, but it does at the anchor.
pub data Fit { timing: Timing, anchor: FrameNumber }

// Returns none if no frame of the pass is near the reference's path.
pub fn best_fit(reference: Reference, pass: Track) -> Fit? {
  votes = collect_votes(reference, pass)
  tallies = cores
    .map(paces(), pace => tallies_at(pace, votes).max_by(tally => tally.score))
    .filter_map(tally => tally)
  closest = widened(try tallies.max_by(tally => tally.score), votes, reference)

  // A rig repeats itself best in the same direction. So where a move retraces its path, a backward
  // pass may match a part of it closely forward, and the whole of it only roughly backward.
  opposed = tallies.filter(tally => tally.timing.pace.direction != closest.timing.pace.direction)
  closest_opposed = opposed.max_by(tally => tally.score) else panic("every pace has the same votes")
  rival = widened(closest_opposed, votes, reference)
  best = if rival.covers_more_than(closest, votes, reference) { rival } else { closest }

  // A move that goes out and back fits both directions, and noise mustn't choose between them.
  forward = Pace { ..best.timing.pace, direction: :forward }
  mirror = tallies.first_where(tally => {
    tally.timing.pace == forward and tally.is_as_good_as(best, votes, reference)
  })

  chosen = (mirror else best).timing
  Fit { timing: chosen, anchor: anchor_of(chosen, votes) }
}

fn votes_for(chosen: Timing, votes: [Vote]) -> List<Vote> {
  votes.filter(vote => chosen.number_of(vote.sample.frame) == vote.number)
}

const votes_around_anchor = 32

// Returns the frame in the middle of the timing's best run of votes. That's the middle by score,
// since the frames of a stop vote for every timing, whether or not it holds there.
fn anchor_of(chosen: Timing, votes: [Vote]) -> FrameNumber {
  in_favor = votes_for(chosen, votes)
  size = min(votes_around_anchor, in_favor.size)
  run_scores = List.filled_by(in_favor.size - size + 1, start => {
    in_favor[start..start + size].sum(vote => vote.score)
  })

  start = run_scores.find_max_by(score => score) else panic("there's at least one run")
  var score = 0.0
  for vote in in_favor[start..start + size] {
    score += vote.score
    if score >= run_scores[start] / 2.0 { return vote.sample.frame }
  }

  panic("a run's votes add up to its score")
}

// Of two paces that tie, the earlier one wins.
fn paces() -> List<Pace> {
  timing.speeds().flat_map(speed => Direction.all.map(direction => Pace { direction, speed }))
}

// Where the rig trails by a frame's travel, the next offset matches closely, and may outscore the
// one that matches all along.
fn widened(closest: Tally, votes: [Vote], reference: Reference) -> Tally {
  widest = tallies_at(closest.timing.pace, votes).max_by(tally => tally.share)
    else panic("the closest is among them")
  if widest.covers_more_than(closest, votes, reference) { widest } else { closest }
}

fn Tally.is_as_good_as(self, best: Tally, votes: [Vote], reference: Reference) -> Bool {
  // In a coarse log a few exact matches can swing the score, but not the mean distance.
  is_as_near =
    mean_distance(votes_for(@timing, votes)) <= 1.5 * mean_distance(votes_for(best.timing, votes))
  least_part = if is_as_near { 0.6 } else { 0.8 }
  @score >= least_part * best.score and not best.covers_more_than(self, votes, reference)
}

fn mean_distance(votes: [Vote]) -> F64 {
  votes.sum(vote => vote.share * vote.distance) / votes.sum(vote => vote.share)
}

// Returns true if the frames that tell the two timings apart are mostly on this one's side.
fn Tally.covers_more_than(self, other: Tally, votes: [Vote], reference: Reference) -> Bool {
  wins = share_missed(votes_for(@timing, votes), other.timing, reference)
  losses = share_missed(votes_for(other.timing, votes), @timing, reference)
  wins >= 2.0 * losses + 1.0
}

// Returns the share of the votes whose frames a rival timing misses by more than the rig's noise.
fn share_missed(votes: [Vote], rival: Timing, reference: Reference) -> F64 {
  far = reference.reach() + 4.0 * mean_distance(votes)
  votes.filter(vote => is_missed(vote.sample, rival, reference, far)).sum(vote => vote.share)
}

// A frame that falls between two numbers should be part of the way from one position to the next,
// and one by a number that the log skips may be anywhere. Beyond the log's ends the rig is taken to
// stand still, so a longer stop isn't a miss.
fn is_missed(sample: Sample, tried: Timing, reference: Reference, far: F64) -> Bool {
  (number, part) = tried.place_of(sample.frame)
  next = if part > 0.0 { number + 1 } else { number }
  log = reference.track
  (first, last) = (log.samples[0].frame, log.samples[log.samples.size - 1].frame)
  before = log.sample_of(number.clamp(first, last)) else return false
  after = log.sample_of(next.clamp(first, last)) else return false
  (reference.distance(before, sample) - part * reference.distance(before, after)).abs() > far
}

// Returns a tally for each offset that has a vote.
fn tallies_at(pace: Pace, votes: [Vote]) -> List<Tally> {
  var by_offset = Map<Int, Tally>()
  for vote in votes {
    offset = pace.offset_between(vote.sample.frame, vote.number)
    edit tally = by_offset.get_or_insert(offset, Tally { timing: Timing { pace, offset } })
    tally.share += vote.share
    tally.score += vote.score
  }

  by_offset.values()
}

const votes_per_pass = 250_000
const min_votes_per_frame = 16

// A stop of n frames would cast n² votes. So where frames have more neighbors than the budget
// allows, only a sample of them votes, with shares that make up for the rest. The sample is random,
// since a fixed stride could pick only frames that a slower pass shot between the reference's.
fn collect_votes(reference: Reference, pass: Track) -> List<Vote> {
  budget = max(votes_per_pass / max(pass.samples.size, 1), min_votes_per_frame)
  var votes = List<Vote>(), rng = random.new(0)
  for sample in pass.samples {
    stands_for = max(F64(reference.search_cost(sample)) / F64(budget), 1.0)
    if not rng.chance(1.0 / stands_for) { continue }

    neighbors = reference.near(sample)
    for neighbor in neighbors {
      share = stands_for / F64(neighbors.size)
      distance = reference.distance(sample, neighbor)
      score = share * closeness(distance, reference.reach())
      votes.push(Vote { sample, number: neighbor.frame, distance, share, score })
    }
  }

  votes
}

// This is 1 at the tolerance, and grows each time the distance halves. So the exact timing wins
// even if the tolerance is loose enough to admit the timings beside it. It's squared because few
// frames land at a speed such as 4/3, and they have to outvote many rough matches at speed 1.
fn closeness(distance: F64, tolerance: F64) -> F64 {
  finest = max(tolerance / 1000.0, geometry.resolution)
  (1.0 + ((tolerance + finest) / (distance + finest)).ln()).powi(2)
}
