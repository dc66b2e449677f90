// Finds the one timing that best explains a pass's log.
//
// Each pair of a pass's frame and a reference frame that match is a vote. At any pace it's a vote
// for exactly one offset, and the true timing collects one from every frame. But an uncounted drop
// splits those between two offsets, so the leaders are judged again with their slips followed.
part readings, turns

import cores
import random
import ./alignment { Alignment, Pair }
import ./reference { Reference }
import ./timing { Direction, Pace, Timing }
import ./track { FrameNumber, Sample, Track }
import ./geometry
import ./walk

// A frame's votes share one unit of `share`. A long stop therefore counts as much as one frame of
// the move, and can't outvote it. `score` is the share, scaled up for a close match.
data Vote { sample: Sample, number: FrameNumber, distance: F64, share: F64, score: F64 }

data Tally { timing: Timing, share: F64 = 0.0, score: F64 = 0.0 }

// The alignment starts from the timing, and may slip from it.
pub data Fit { timing: Timing, alignment: Alignment }

// Returns none if no frame of the pass is near the reference's path.
pub fn best_fit(reference: Reference, pass: Track) -> Fit? {
  claim if result is some(found) { found.alignment.is_of(pass, reference.track) }

  votes = collect_votes(reference, pass)
  tallies = cores
    .map(paces(), pace => tallies_at(pace, votes).max_by(tally => tally.score))
    .filter_map(tally => tally)
  leader = try tallies.max_by(tally => tally.score)
  closest = widened(leader, votes, reference)

  // A rig repeats itself best in the same direction. So where a move retraces its path, a backward
  // pass may match a part of it closely forward, and the whole of it only roughly backward.
  opposed = tallies.filter(tally => tally.timing.pace.direction != closest.start.pace.direction)
  closest_opposed = opposed.max_by(tally => tally.score) else panic("every pace has the same votes")
  rival = widened(closest_opposed, votes, reference)
  best = if rival.covers_more_than(closest, reference) { rival } else { closest }

  // A move that goes out and back fits both directions, and noise mustn't choose between them.
  mirror = mirror_of(best, tallies, votes)
  favorite = if mirror.is_as_good_as(best, reference) { mirror } else { best }

  // A drop may be all that made a wider timing seem better, so the leader gets another chance.
  leaders = [unslipped(leader.timing, votes), closest, rival]
  judged = judged_with_slips(favorite, leaders, tallies, votes, reference, pass)
  chosen = on_fullest_turn(judged, votes, reference, pass)
  Fit { timing: chosen.start, alignment: chosen.walked else panic("the winner was followed") }
}

// The favorite stands unless it's clearly beaten, since with enough slips a false timing fits too.
fn judged_with_slips(
  favorite: Reading,
  leaders: [Reading],
  tallies: [Tally],
  votes: [Vote],
  reference: Reference,
  pass: Track,
) -> Reading {
  // Following a timing takes a while, so those with next to no support are left out.
  least_score = favorite.score() / 16.0
  var starts = leaders.filter(leader => leader.score() >= least_score).map(leader => leader.start)
  starts.dedup()

  // Drops that come close together can pass for a change of speed.
  plainer = tallies
    .map(tally => tally.timing)
    .filter(tried => starts.any(start => tried.pace.may_pass_for(start.pace)))

  var best = followed(favorite.start, votes, reference, pass)
  for start in (starts + plainer).filter(each => each != favorite.start) {
    rival = followed(start, votes, reference, pass)
    if rival.is_better_than(best, reference) { best = rival }
  }

  if best.start.pace.direction is :forward { return best }

  forward = mirror_of(best, tallies, votes)
  if forward.score() < least_score { return best }

  mirror = followed(forward.start, votes, reference, pass)
  if mirror.slips() <= best.slips() and mirror.is_as_good_as(best, reference) {
    mirror
  } else {
    best
  }
}

// Returns the best forward timing at the same speed.
fn mirror_of(best: Reading, tallies: [Tally], votes: [Vote]) -> Reading {
  forward = Pace { ..best.start.pace, direction: :forward }
  mirror = tallies.first_where(tally => tally.timing.pace == forward)
    else panic("every pace has the same votes")
  unslipped(mirror.timing, votes)
}

fn votes_for(chosen: Timing, votes: [Vote]) -> List<Vote> {
  votes.filter(vote => chosen.number_of(vote.sample.frame) == vote.number)
}

const votes_around_anchor = 32

// Returns the frame in the middle of the timing's best run of votes. That's the middle by score,
// since the frames of a stop vote for every timing, whether or not it holds there.
fn anchor_of(chosen: Timing, votes: [Vote]) -> FrameNumber {
  in_favor = votes_for(chosen, votes)
  size = min(votes_around_anchor, in_favor.size)
  run_scores = List.filled_by(in_favor.size - size + 1, start => {
    in_favor[start..start + size].sum(vote => vote.score)
  })

  start = run_scores.find_max_by(score => score) else panic("there's at least one run")
  var score = 0.0
  for vote in in_favor[start..start + size] {
    score += vote.score
    if score >= run_scores[start] / 2.0 { return vote.sample.frame }
  }

  panic("a run's votes add up to its score")
}

// Of two paces that tie, the earlier one wins.
fn paces() -> List<Pace> {
  timing.speeds().flat_map(speed => Direction.all.map(direction => Pace { direction, speed }))
}

// Where the rig trails by a frame's travel, the next offset matches closely, and may outscore the
// one that matches all along.
fn widened(leader: Tally, votes: [Vote], reference: Reference) -> Reading {
  most = tallies_at(leader.timing.pace, votes).max_by(tally => tally.share)
    else panic("the leader is among them")
  (closest, widest) = (unslipped(leader.timing, votes), unslipped(most.timing, votes))
  if widest.covers_more_than(closest, reference) { widest } else { closest }
}

// Returns a tally for each offset that has a vote.
fn tallies_at(pace: Pace, votes: [Vote]) -> List<Tally> {
  var by_offset = Map<Int, Tally>()
  for vote in votes {
    offset = pace.offset_between(vote.sample.frame, vote.number)
    edit tally = by_offset.get_or_insert(offset, Tally { timing: Timing { pace, offset } })
    tally.share += vote.share
    tally.score += vote.score
  }

  by_offset.values()
}

const votes_per_pass = 250_000
const min_votes_per_frame = 16

// A stop of n frames would cast n² votes. So where frames have more neighbors than the budget
// allows, only a sample of them votes, with shares that make up for the rest. The sample is random,
// since a fixed stride could pick only frames that a slower pass shot between the reference's.
fn collect_votes(reference: Reference, pass: Track) -> List<Vote> {
  budget = max(votes_per_pass / max(pass.samples.size, 1), min_votes_per_frame)
  var votes = List<Vote>(), rng = random.new(0)
  for sample in pass.samples {
    stands_for = max(F64(reference.search_cost(sample)) / F64(budget), 1.0)
    if not rng.chance(1.0 / stands_for) { continue }

    neighbors = reference.near(sample)
    for neighbor in neighbors {
      share = stands_for / F64(neighbors.size)
      distance = reference.distance(sample, neighbor)
      score = share * closeness(distance, reference.reach())
      votes.push(Vote { sample, number: neighbor.frame, distance, share, score })
    }
  }

  votes
}

// This is 1 at the tolerance, and grows each time the distance halves. So the exact timing wins
// even if the tolerance is loose enough to admit the timings beside it. It's squared because few
// frames land at a speed such as 4/3, and they have to outvote many rough matches at speed 1.
fn closeness(distance: F64, tolerance: F64) -> F64 {
  finest = max(tolerance / 1000.0, geometry.resolution)
  (1.0 + ((tolerance + finest) / (distance + finest)).ln()).powi(2)
}
