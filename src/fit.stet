// Finds the one timing that best explains a pass's log.
//
// Each pair of a pass's frame and a reference frame that were shot near each other is a vote. At
// any pace it's a vote for exactly one offset, and the true timing collects one from every frame.
import cores
import random
import ./reference { Reference }
import ./timing { Direction, Pace, Timing }
import ./track { FrameNumber, Track }
import ./geometry

// A frame's votes share one unit of `share`. A long stop therefore counts as much as one frame of
// the move, and can't outvote it. `score` is the share, scaled up for a close match.
data Vote { frame: FrameNumber, number: FrameNumber, share: F64, score: F64 }

data Tally { timing: Timing, share: F64 = 0.0, score: F64 = 0.0 }

// The timing may not hold all along the pass, but it does at the anchor.
pub data Fit { timing: Timing, anchor: FrameNumber }

// Returns none if no frame of the pass is near the reference's path.
pub fn best_fit(reference: Reference, pass: Track) -> Fit? {
  votes = collect_votes(reference, pass)
  tallies = cores.map(paces(), pace => best_tally(votes, pace)).filter_map(tally => tally)
  best = try tallies.max_by(tally => tally.score)

  // A move that goes out and back fits both directions, and noise mustn't choose between them.
  forward = Pace { ..best.timing.pace, direction: :forward }
  rival = tallies.first_where(tally => tally.timing.pace == forward and tally.is_as_good_as(best))
  chosen = (rival else best).timing
  Fit { timing: chosen, anchor: anchor_of(chosen, votes) }
}

const votes_around_anchor = 32

// Returns the frame in the middle of the timing's best run of votes. That's the middle by score,
// since the frames of a stop vote for every timing, whether or not it holds there.
fn anchor_of(chosen: Timing, votes: [Vote]) -> FrameNumber {
  in_favor = votes.filter(vote => chosen.number_of(vote.frame) == vote.number)
  size = min(votes_around_anchor, in_favor.size)
  run_scores = List.filled_by(in_favor.size - size + 1, start => {
    in_favor[start..start + size].sum(vote => vote.score)
  })

  start = run_scores.find_max_by(score => score) else panic("there's at least one run")
  var score = 0.0
  for vote in in_favor[start..start + size] {
    score += vote.score
    if score >= run_scores[start] / 2.0 { return vote.frame }
  }

  panic("a run's votes add up to its score")
}

// Of two paces that tie, the earlier one wins.
fn paces() -> List<Pace> {
  timing.speeds().flat_map(speed => Direction.all.map(direction => Pace { direction, speed }))
}

fn Tally.is_as_good_as(self, best: Tally) -> Bool {
  @score >= 0.8 * best.score and @share > best.share - 1.0
}

fn best_tally(votes: [Vote], pace: Pace) -> Tally? {
  var by_offset = Map<Int, Tally>()
  for vote in votes {
    offset = pace.offset_between(vote.frame, vote.number)
    edit tally = by_offset.get_or_insert(offset, Tally { timing: Timing { pace, offset } })
    tally.share += vote.share
    tally.score += vote.score
  }

  by_offset.values().max_by(tally => tally.score)
}

const votes_per_pass = 250_000
const min_votes_per_frame = 16

// A stop of n frames would cast n² votes. So where frames have more neighbors than the budget
// allows, only a sample of them votes, with shares that make up for the rest. The sample is random,
// since a fixed stride could pick only frames that a slower pass shot between the reference's.
fn collect_votes(reference: Reference, pass: Track) -> List<Vote> {
  budget = max(votes_per_pass / max(pass.samples.size, 1), min_votes_per_frame)
  var votes = List<Vote>(), rng = random.new(0)
  for sample in pass.samples {
    stands_for = max(F64(reference.search_cost(sample.position)) / F64(budget), 1.0)
    if not rng.chance(1.0 / stands_for) { continue }

    neighbors = reference.near(sample.position)
    for neighbor in neighbors {
      share = stands_for / F64(neighbors.size)
      distance = sample.position.distance_to(neighbor.position)
      score = share * closeness(distance, F64(reference.tolerance))
      votes.push(Vote { frame: sample.frame, number: neighbor.frame, share, score })
    }
  }

  votes
}

// This is 1 at the tolerance, and grows each time the distance halves. So the exact timing wins
// even if the tolerance is loose enough to admit the timings beside it. It's squared because few
// frames land at a speed such as 4/3, and they have to outvote many rough matches at speed 1.
fn closeness(distance: F64, tolerance: F64) -> F64 {
  finest = max(tolerance / 1000.0, geometry.resolution)
  (1.0 + ((tolerance + finest) / (distance + finest)).ln()).powi(2)
}
