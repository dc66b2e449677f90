// Chooses the reading that best explains a pass's log, in three stages.
//
// 1. The frames' votes pick a favorite timing and a few challengers. That's quick, but an uncounted
//    drop splits the true timing's votes between two offsets.
// 2. So each of those is followed along the pass, through its slips, and they're compared again.
// 3. If the move repeats itself, the winner is moved to the whole turn that links the most frames.
part votes, readings, turns

import cores
import random
import ./alignment { Alignment, Pair }
import ./geometry
import ./reference { Reference }
import ./timing { Direction, Pace, Timing }
import ./track { FrameNumber, Sample, Track }
import ./walk

// Returns none if no frame of the pass is near the reference's path.
pub fn best_fit(reference: Reference, pass: Track) -> Alignment? {
  claim if result is some(found) { found.is_of(pass, reference.track) }

  search = try Search.of(reference, pass)
  search.best_reading().walked else panic("the winner was followed")
}

fn Search.best_reading(self) -> Reading {
  shortlist = @shortlist_by_votes()
  winner = @best_with_slips(shortlist)
  @on_fullest_turn(winner)
}

// What every stage works from.
type Search {
  reference: read Reference,
  pass: read Track,
  votes: List<Vote>,
  leaders: List<Tally>,  // the timing with the highest score at each pace
}

// Returns none if there are no votes.
fn Search.of(reference: Reference, pass: Track) -> Search? {
  votes = collect_votes(reference, pass)
  if votes.is_empty() { return none }

  leaders = cores.map(paces(), pace => top_scorer(tallies_at(pace, votes)))
  Search { reference, pass, votes, leaders }
}

// Of two paces that tie, the earlier one wins.
fn paces() -> List<Pace> {
  timing.speeds().flat_map(speed => Direction.all.map(direction => Pace { direction, speed }))
}

fn top_scorer(tallies: [Tally]) -> Tally {
  tallies.max_by(tally => tally.score) else panic("a vote counts at every pace")
}

data Shortlist {
  favorite: Timing,
  challengers: List<Timing>,
  least_score: F64,  // what a timing needs from the votes to be worth following
}

// Following a timing takes a while, so those with under this part of the favorite's score aren't.
const part_worth_following = 1.0 / 16.0

fn Search.shortlist_by_votes(self) -> Shortlist {
  top = @unslipped(top_scorer(@leaders).timing)
  same_way = @widened(top)

  // A rig repeats itself best in the same direction. So where a move retraces its path, a backward
  // pass may match a part of it closely forward, and the whole of it only roughly backward.
  opposed = @leaders.filter(leader => leader.timing.pace.direction != top.start.pace.direction)
  other_way = @widened(@unslipped(top_scorer(opposed).timing))
  favorite = @preferring_forward(@wider_of(same_way, other_way))

  // A drop may be all that made another timing seem wider, so the top scorer gets another chance.
  least_score = part_worth_following * favorite.score()
  var finalists = [top, same_way, other_way]
    .filter(reading => reading.score() >= least_score)
    .map(reading => reading.start)
  finalists.dedup()

  challengers = (finalists + @plainer_than(finalists)).filter(start => start != favorite.start)
  Shortlist { favorite: favorite.start, challengers, least_score }
}

// Where the rig trails by a frame's travel, the next offset matches closely, and may outscore the
// one that matches all along.
fn Search.widened(self, leader: Reading) -> Reading {
  most = tallies_at(leader.start.pace, @votes).max_by(tally => tally.share)
    else panic("the leader is among them")
  @wider_of(leader, @unslipped(most.timing))
}

// Returns the first, unless the second clearly covers more of the pass.
fn Search.wider_of(self, first: Reading, second: Reading) -> Reading {
  if second.wins_disputed_frames(first, @reference) { second } else { first }
}

// Drops that come close together can pass for a change of speed. Returns the leading timings at the
// plain speeds that they could have disguised as one of these.
fn Search.plainer_than(self, seen: [Timing]) -> List<Timing> {
  @leaders
    .map(leader => leader.timing)
    .filter(plain => seen.any(start => plain.pace.may_pass_for(start.pace)))
}

// The favorite stands unless it's clearly beaten, since with enough slips a false timing fits too.
fn Search.best_with_slips(self, shortlist: Shortlist) -> Reading {
  claim @logs(result)

  var best = @followed(shortlist.favorite)
  for start in shortlist.challengers {
    challenger = @followed(start)
    if challenger.unseats(best, @reference) { best = challenger }
  }

  @preferring_forward(best, shortlist.least_score)
}

// A move that goes out and back fits both directions, and noise mustn't choose between them. So a
// backward reading gives way to its mirror, the forward one at its speed, if that nearly ties.
fn Search.preferring_forward(self, take best: Reading, least_score: F64 = 0.0) -> Reading {
  claim if @logs(old best) { @logs(result) }

  if best.start.pace.direction is :forward { return best }

  forward = Pace { ..best.start.pace, direction: :forward }
  leader = @leaders.first_where(tally => tally.timing.pace == forward)
    else panic("a vote counts at every pace")
  var mirror = @unslipped(leader.timing)
  if mirror.score() < least_score { return best }

  // Both have to have had the same chance to slip.
  if best.walked is not none { mirror = @followed(mirror.start) }
  if mirror.nearly_ties(best, @reference) { mirror } else { best }
}
