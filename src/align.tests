import ./moves { Move, Take }
import ./track { Sample }

fn aligned(move: Move, pass: [Sample]) -> List<Pair> {
  align(Reference(Take { move }.track(), 0.5), Track(copy pass)).pairs
}

// Returns the pairs that were shot at the same time in the move.
fn true_pairs(pass: Take, samples: [Sample]) -> List<Pair> {
  pairs = samples.filter_map(sample => {
    time = pass.time_of(sample.frame)
    if time != time.round() or time < 0.0 or time > 120.0 { return none }
    Pair { number: try time.to_int(), frame: sample.frame }
  })

  pairs.sorted_by(pair => pair.number)
}

table Run     | start: F64 | step: F64 | count: Int {
  early       | -15.0      | 1.0       | 150
  late        | 20.0       | 1.0       | 80
  backward    | 130.0      | -1.0      | 140
  double      | -9.0       | 2.0       | 70
  half        | -3.5       | 0.5       | 260
  double_back | 126.0      | -2.0      | 70
}

fn Run.of(self, move: Move, noise: F64 = 0.0, seed: u64 = 1) -> Take {
  Take { move, start: @start, step: @step, count: @count, first_frame: 1001, noise, seed }
}

test "rows that are missing from a log move no other frame" (run: Run, lost: Set<u8>, seed: u64) {
  pass = run.of(each(Move.dolly, Move.crane, Move.orbit), noise: 0.05, seed)
  samples = pass.samples().filter(sample => not lost.has(u8.wrap(sample.frame)))
  expect aligned(pass.move, samples) == true_pairs(pass, samples)
}

test "a bump moves no frame, even if it's to where the next frame belongs" (run: Run) {
  pass = run.of(:crane)
  var samples = pass.samples()
  samples[each(30, 31)].position = samples[32].position
  expect aligned(:crane, samples) == true_pairs(pass, samples)
}

test "another move has no pairs" {
  expect aligned(:dolly, Take { move: :orbit }.samples()).is_empty()
}
