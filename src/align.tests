import ./geometry
import ./moves { Move, Take }
import ./track { Sample }

fn aligned(move: Move, pass: [Sample]) -> List<Pair> {
  align(Reference(Take { move }.track(), 0.5), Track(copy pass)).pairs
}

// Returns the pairs that were shot at the same time in the move.
fn true_pairs(pass: Take, samples: [Sample]) -> List<Pair> {
  pairs = samples.filter_map(sample => {
    time = pass.time_of(sample.frame)
    if time != time.round() or time < 0.0 or time > 120.0 { return none }
    Pair { number: try time.to_int(), frame: sample.frame }
  })

  pairs.sorted_by(pair => pair.number)
}

table Run     | start: F64 | step: F64 | count: Int {
  early       | -15.0      | 1.0       | 150
  late        | 20.0       | 1.0       | 80
  backward    | 130.0      | -1.0      | 140
  double      | -9.0       | 2.0       | 70
  half        | -3.5       | 0.5       | 260
  double_back | 126.0      | -2.0      | 70
}

fn Run.of(self, move: Move, noise: F64 = 0.0, seed: u64 = 1) -> Take {
  Take { move, start: @start, step: @step, count: @count, first_frame: 1001, noise, seed }
}

test "rows that are missing from a log move no other frame" (run: Run, lost: Set<u8>, seed: u64) {
  pass = run.of(each(Move.dolly, Move.crane, Move.orbit), noise: 0.05, seed)
  samples = pass.samples().filter(sample => not lost.has(u8.wrap(sample.frame)))
  expect aligned(pass.move, samples) == true_pairs(pass, samples)
}

test "a bump moves no frame, even if it's to where the next frame belongs" (run: Run) {
  pass = run.of(:crane)
  var samples = pass.samples()
  samples[each(30, 31)].position = samples[32].position
  expect aligned(:crane, samples) == true_pairs(pass, samples)
}

test "a stretch that's pushed along the path for a moment moves no frame" (run: Run) {
  pass = run.of(each(Move.dolly, Move.creep))
  var samples = pass.samples()
  for at in 20..28 { samples[at].position = samples[at + 4].position }
  expect aligned(pass.move, samples) == true_pairs(pass, samples)
}

test "noise in a long stop opens no gap" (seed: u64) {
  reference = Take { move: :crane, count: 240, noise: 0.08 }
  pass = Take { ..reference, seed }
  pairs = align(Reference(reference.track(), 0.5), pass.track()).pairs
  expect pairs == List.filled_by(240, frame => Pair { number: frame, frame })
}

// Numbers the samples as a camera does that doesn't count the frames it drops.
fn closed_up(samples: [Sample]) -> List<Sample> {
  List.filled_by(samples.size, frame => Sample { ..samples[frame], frame })
}

fn expect_drops_found(pass: Take, dropped: [Int]) {
  kept = pass.samples().filter(sample => not dropped.has(sample.frame - pass.first_frame))
  found = aligned(pass.move, closed_up(kept))
  expect found.map(pair => Pair { ..pair, frame: kept[pair.frame].frame }) == true_pairs(pass, kept)
}

type Percent = Int where 25 <= it <= 75
type DropSize = Int where 1 <= it <= 5

test "frames that the camera didn't count move no other frame" (
  run: Run,
  at: Percent,
  size: DropSize,
  seed: u64,
) {
  pass = run.of(each(Move.dolly, Move.crane, Move.orbit), noise: 0.05, seed)
  expect_drops_found(pass, List.filled_by(size, i => run.count * at / 100 + i))
}

test "many uncounted drops are found" (run: Run) {
  expect_drops_found(
    run.of(:dolly),
    [20, 27, 28, 35, 46, 53, 54, 55, 62].filter(at => at < run.count - 15),
  )
}

test "uncounted drops at a strict, short interval pass for a speed, and still move no frame" {
  pass = Take { move: :dolly }
  kept = pass.samples().filter(sample => sample.frame % 7 != 3)
  found = aligned(:dolly, closed_up(kept))
  expect found.size >= 17 and found.all(pair => kept[pair.frame].frame == pair.number)
}

test "an uncounted drop is found even if its successors would be within the tolerance" {
  expect_drops_found(Take { move: :creep, count: 121 }, [30, 31, 80, 81])
  expect_drops_found(Take { move: :crane }, [each(3, 4, 116)])
}

test "a frame that the reference didn't count is left out of the others" {
  pass = Take { move: :crane }.samples()
  reference = closed_up(pass.filter(sample => sample.frame != 40))
  pairs = align(Reference(Track(reference), 0.5), Track(pass)).pairs
  expect pairs == List.filled_by(120, number => {
    Pair { number, frame: if number < 40 { number } else { number + 1 } }
  })
}

type Place = Int where 0 <= it <= 6

fn track_through(places: [Place]) -> Track {
  Track(List.filled_by(places.size, frame => {
    Sample { frame, position: geometry.Position { x: geometry.Length(places[frame]), y: 0, z: 0 } }
  }))
}

test "however a pass is cut up, its pairs are in order" (
  places: List<Place>,
  cuts: List<(u8, u8)>,
) {
  if places.is_empty() { return }

  var pass = List<Place>()
  for (start, size) in cuts {
    pass.extend(places[Int(start) % places.size..].first_items(Int(size) % 12))
  }

  if each(true, false) { pass.reverse() }

  // This panics if they aren't.
  _ = align(Reference(track_through(places), each(0, 1)), track_through(pass))
}

test "another move has no pairs" {
  expect aligned(:dolly, Take { move: :orbit }.samples()).is_empty()
}
