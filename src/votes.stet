// Finds which timings a pass's log supports.
//
// Each pair of a pass's frame and a reference frame that match is a vote. At any pace it's a vote
// for exactly one offset, and the true timing collects one from every frame up to a slip.
part of fit

// A frame's votes share one unit of `share`. A long stop therefore counts as much as one frame of
// the move, and can't outvote it. `score` is the share, scaled up for a close match.
data Vote { sample: Sample, number: FrameNumber, distance: F64, share: F64, score: F64 }

fn Vote.pair(self) -> Pair { Pair { number: @number, frame: @sample.frame } }

data Tally { timing: Timing, share: F64 = 0.0, score: F64 = 0.0 }

const votes_per_pass = 250_000
const min_votes_per_frame = 16

// A stop of n frames would cast n² votes. So where frames have more neighbors than the budget
// allows, only a sample of them votes, with shares that make up for the rest. The sample is random,
// since a fixed stride could pick only frames that a slower pass shot between the reference's.
fn collect_votes(reference: Reference, pass: Track) -> List<Vote> {
  budget = max(votes_per_pass / max(pass.samples.size, 1), min_votes_per_frame)
  var votes = List<Vote>(), rng = random.new(0)
  for sample in pass.samples {
    stands_for = max(F64(reference.search_cost(sample)) / F64(budget), 1.0)
    if not rng.chance(1.0 / stands_for) { continue }

    neighbors = reference.near(sample)
    for neighbor in neighbors {
      share = stands_for / F64(neighbors.size)
      distance = reference.distance(sample, neighbor)
      score = share * closeness(distance, reference.reach())
      votes.push(Vote { sample, number: neighbor.frame, distance, share, score })
    }
  }

  votes
}

// This is 1 at the tolerance, and grows each time the distance halves. So the exact timing wins
// even if the tolerance is loose enough to admit the timings beside it. It's squared because few
// frames land at a speed such as 4/3, and they have to outvote many rough matches at speed 1.
fn closeness(distance: F64, tolerance: F64) -> F64 {
  finest = max(tolerance / 1000.0, geometry.resolution)
  (1.0 + ((tolerance + finest) / (distance + finest)).ln()).powi(2)
}

// Returns a tally for each offset that has a vote.
fn tallies_at(pace: Pace, votes: [Vote]) -> List<Tally> {
  var by_offset = Map<Int, Tally>()
  for vote in votes {
    offset = pace.offset_between(vote.sample.frame, vote.number)
    edit tally = by_offset.get_or_insert(offset, Tally { timing: Timing { pace, offset } })
    tally.share += vote.share
    tally.score += vote.score
  }

  by_offset.values()
}

fn votes_for(chosen: Timing, votes: [Vote]) -> List<Vote> {
  votes.filter(vote => chosen.number_of(vote.sample.frame) == vote.number)
}

const votes_around_anchor = 32

// Returns the frame in the middle of the timing's best run of votes. That's the middle by score,
// since the frames of a stop vote for every timing, whether or not it holds there.
fn anchor_of(chosen: Timing, votes: [Vote]) -> FrameNumber {
  in_favor = votes_for(chosen, votes)
  size = min(votes_around_anchor, in_favor.size)
  run_scores = List.filled_by(in_favor.size - size + 1, start => {
    in_favor[start..start + size].sum(vote => vote.score)
  })

  start = run_scores.find_max_by(score => score) else panic("there's at least one run")
  var score = 0.0
  for vote in in_favor[start..start + size] {
    score += vote.score
    if score >= run_scores[start] / 2.0 { return vote.sample.frame }
  }

  panic("a run's votes add up to its score")
}
