// Chooses among the readings of a move that repeats itself, which are whole turns apart.
part of fit

const turns_to_try = 4

// Returns the reading that links the most. The votes can't say which that is if a drop has split
// them, so this follows the timings that overlap the reference the most.
fn Search.on_fullest_turn(self, first: Reading) -> Reading {
  claim if @logs(first) { @logs(result) }

  var best = first
  starts = other_turns(first, @votes).sorted_by(start => -overlap(start, @reference.track, @pass))
  for start in starts.first_items(turns_to_try) {
    if best.spans(@pass) { break }

    rival = @followed(start)

    // One long stop laid on another may link more, but it misses the move.
    if rival.match_count(@reference, @pass) > best.match_count(@reference, @pass)
        and rival.is_turns_from(first, @reference)
        and not best.wins_disputed_frames(rival, @reference) {
      best = rival
    }
  }

  best
}

// A timing is well supported if it has this part of the largest share.
const well_supported_part = 0.25

// Each turn has a cluster of well supported timings. Returns the best of each, but for the
// reading's.
fn other_turns(first: Reading, votes: [Vote]) -> List<Timing> {
  pace = first.start.pace
  var tallies = tallies_at(pace, votes)
  most = tallies.map(tally => tally.share).max() else panic("the reading has a vote")
  tallies.retain(tally => tally.share >= well_supported_part * most)
  tallies.sort_by(tally => tally.timing.offset)

  var bests = List<Tally>()
  for at, tally in tallies {
    if at == 0 or tally.timing.offset - tallies[at - 1].timing.offset > pace.speed.numbers {
      bests.push(tally)
    } else if tally.score > bests[bests.size - 1].score {
      bests[bests.size - 1] = tally
    }
  }

  own = Set.of(first.pairs.map(pair => first.timing_of(pair)))
  bests.map(tally => tally.timing).filter(tried => not own.has(tried))
}

// Returns how many of the reference's numbers the pass would span.
fn overlap(tried: Timing, log: Track, pass: Track) -> Int {
  (first, last) = (pass.samples[0].frame, pass.samples[pass.samples.size - 1].frame)
  (
    log.nearest_in_range(tried.place_of(last).0) - log.nearest_in_range(tried.place_of(first).0)
  ).abs()
}

// Returns true if no frame at either end is left for another turn to link.
fn Reading.spans(self, pass: Track) -> Bool {
  (first, last) = (pass.samples[0].frame, pass.samples[pass.samples.size - 1].frame)
  max(@pairs[0].frame - first, last - @pairs[@pairs.size - 1].frame) < @start.pace.speed.frames
}

// This goes by the logs, so that a lost file can't change a frame's number.
fn Reading.match_count(self, reference: Reference, pass: Track) -> Int {
  @pairs.count(pair => {
    shot = pass.sample_of(pair.frame) else panic("a pair is logged")
    wanted = reference.track.sample_of(pair.number) else panic("a pair is logged")
    reference.is_matched(shot, wanted)
  })
}

// Returns true if, all along the pass, the rig goes away between the numbers that the two readings
// give a frame. A reading that's merely a frame or two out may link more too.
fn Reading.is_turns_from(self, other: Reading, reference: Reference) -> Bool {
  [1, 2, 3].all(quarter => {
    Pair { number, frame } = @pairs[@pairs.size * quarter / 4]
    other_number = other.timings_at(frame)[0].place_of(frame).0
    here = reference.track.sample_of(number) else panic("a pair is logged")
    reference.track.samples.any(row => {
      min(number, other_number) < row.frame < max(number, other_number)
        and reference.is_away(row, here)
    })
  })
}
